// A toy simulation of heat in a battery module: four round cells in potting, on a cooling plate.
//
// Its points are scattered through a cube, joined to those nearby, and numbered at random.
import parallel
import random

// Heating is in kelvin a step, and cooling is the share of the gap to the coolant that a step
// closes.
table Material | conductivity: F64 | heating: F64 | cooling: F64 {
  cell         | 0.5               | 0.02         | 0.0
  potting      | 0.1               | 0.0          | 0.0
  plate        | 1.0               | 0.0          | 0.02
}

const coolant_kelvin = 293.0

// In grid spacings. It gives a point about 14 neighbors, as a mesh of tetrahedra does.
const reach = 1.55

// Each coordinate is between 0 and 1.
data Place { x: F64, y: F64, z: F64 }

pub type Battery {
  pub readonly connections: List<(u32, u32)>,
  pub readonly kelvin: List<F64>,
  materials: List<Material>,
  places: List<Place>,
}

// Makes a module with a point somewhere in each cube of a grid, which has `side` cubes each way.
pub fn Battery.new(side: Size) -> Battery {
  var rng = random.new(1), numbers = List.filled_by(side.pow(3), number => u32(number))
  rng.shuffle(edit numbers)

  var places = List.filled(numbers.size, Place { x: 0.0, y: 0.0, z: 0.0 })
  for cube, number in numbers {
    places[number] = Place {
      x: (F64(cube % side) + 0.8 * rng.float()) / F64(side),
      y: (F64(cube / side % side) + 0.8 * rng.float()) / F64(side),
      z: (F64(cube / side / side) + 0.8 * rng.float()) / F64(side),
    }
  }

  Battery {
    connections: connect(side, numbers, places),
    kelvin: places.map(place => 298.0 + 3.0 * place.x),
    materials: places.map(material_at),
    places,
  }
}

pub fn Battery.material_numbers(self) -> List<u32> {
  @materials.map(material => u32(Int(material)))
}

pub fn Battery.advance(edit self) {
  // The cells make more heat near their tabs, at the top.
  var next = parallel.filled_by(@kelvin.size, point => {
    (material, kelvin) = (@materials[point], @kelvin[point])
    kelvin
      + material.heating * (1.0 + @places[point].z)
      + material.cooling * (coolant_kelvin - kelvin)
  })

  for (a, b) in @connections {
    conductivity = min(@materials[a].conductivity, @materials[b].conductivity)
    flow = conductivity / 27.0 * (@kelvin[a] - @kelvin[b])
    next[a] -= flow
    next[b] += flow
  }

  @kelvin = next
}

fn material_at(place: Place) -> Material {
  from_axis = (place.x % 0.5 - 0.25).hypot(place.y % 0.5 - 0.25)
  if place.z < 0.12 { :plate } else if from_axis < 0.21 { :cell } else { :potting }
}

// Joins each point to those within reach, of the 13 adjoining cubes that come after its own.
fn connect(side: Size, numbers: [u32], places: [Place]) -> List<(u32, u32)> {
  var connections = List<(u32, u32)>()
  for cube, number in numbers {
    for way in 14..27 {
      offset = way % 3 - 1 + side * (way / 3 % 3 - 1 + side * (way / 9 - 1))
      other = numbers.get(cube + offset) else continue
      (a, b) = (places[number], places[other])
      distance = ((a.x - b.x).powi(2) + (a.y - b.y).powi(2) + (a.z - b.z).powi(2)).sqrt()
      if distance * F64(side) < reach { connections.push((number, other)) }
    }
  }

  connections
}
