// A battery module's mesh of tetrahedra, with temperatures that are cheap to work out for any step.
import parallel
import random

// Each coordinate is between 0 and 1.
data Place { x: F64, y: F64, z: F64 }

// A point's temperature is its start, plus a share of a slow rise and of a faster swing.
data Warming { start: F64, rise: F32, swing: F32 }

pub type Tetrahedra {
  pub readonly materials: List<u32>,
  pub readonly connections: List<(u32, u32)>,
  warming: List<Warming>,
}

// A cube splits into six tetrahedra, one for each order in which to walk along its three axes.
const walks = [(0, 1), (0, 2), (1, 0), (1, 2), (2, 0), (2, 1)]

// Makes a mesh with `side` points each way. Its points are numbered at random, and its tetrahedra
// are listed at random, each as its six edges.
pub fn Tetrahedra.new(side: Size) -> Tetrahedra {
  var rng = random.new(1), numbers = List.filled_by(side.pow(3), number => u32(number))
  rng.shuffle(edit numbers)

  var materials = List.filled(numbers.size, u32(0))
  var warming = List.filled(numbers.size, Warming { start: 0.0, rise: 0.0, swing: 0.0 })
  for corner, number in numbers {
    place = Place {
      x: (F64(corner % side) + 0.4 * rng.float()) / F64(side),
      y: (F64(corner / side % side) + 0.4 * rng.float()) / F64(side),
      z: (F64(corner / side / side) + 0.4 * rng.float()) / F64(side),
    }

    materials[number] = material_at(place)
    warming[number] = warming_at(place)
  }

  cubes = side - 1
  strides = [1, side, side * side]
  var elements = List.filled_by(walks.size * cubes.pow(3), element => u32(element))
  rng.shuffle(edit elements)
  var connections = List.filled(6 * elements.size, (u32(0), u32(0)))
  connections.parallel_chunks(6, (start, edit edges) => {
    element = Int(elements[start / 6])
    (cube, (first, second)) = (element / walks.size, walks[element % walks.size])
    corner = cube % cubes + side * (cube / cubes % cubes + side * (cube / cubes / cubes))
    a = numbers[corner]
    b = numbers[corner + strides[first]]
    c = numbers[corner + strides[first] + strides[second]]
    d = numbers[corner + strides.sum()]
    edges.copy_from([(a, b), (a, c), (a, d), (b, c), (b, d), (c, d)])
  })

  Tetrahedra { materials, connections, warming }
}

// Fills in each point's temperature at a step, in kelvin, as both kinds of float.
pub fn Tetrahedra.temperatures(self, step: Int, edit doubles: [F64], edit singles: [F32]) {
  rise = 1.0 - (F64(-step) / 400.0).exp()
  swing = (F64(step) / 40.0).sin()
  parallel.each_index(@warming.size.ceil_div(4096), k => {
    edit some_doubles = doubles.chunk_up_to(k, 4096)
    edit some_singles = singles.chunk_up_to(k, 4096)
    for i, point in @warming.chunk_up_to(k, 4096) {
      kelvin = point.start + rise * F64(point.rise) + swing * F64(point.swing)
      (some_doubles[i], some_singles[i]) = (kelvin, F32(kelvin))
    }
  })
}

// Four round cells stand in potting, between a cooling plate and a busbar.
fn material_at(place: Place) -> u32 {
  from_axis = (place.x % 0.5 - 0.25).hypot(place.y % 0.5 - 0.25)
  if place.z < 0.12 { 0 } else if place.z > 0.94 { 1 } else if from_axis < 0.21 { 2 } else { 3 }
}

fn warming_at(place: Place) -> Warming {
  heating = [2.0, 9.0, 20.0, 12.0][material_at(place)]
  Warming {
    start: 298.0 + 3.0 * place.x,
    rise: F32(heating * (1.0 + place.z) * (1.0 + 0.2 * (6.0 * place.x).sin())),
    swing: F32(0.1 * heating * (4.0 * place.y + place.z).cos()),
  }
}
