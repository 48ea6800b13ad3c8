// Works out, once for a mesh, the order of its points and what each is predicted from.
//
// A point's *number* is the caller's, and its *position* is where it comes in the visiting order.
import crc
import parallel
import ./mesh { Mesh, MeshError, VisitingOrder }
import ./regions { Region, SpanSize, large_regions, usual_span_size }

// The positions of the four neighbors that predict a point. If it has fewer, they repeat. If it has
// none, all four are the number of points, which is a position whose change is always zero.
pub type Predictors = [u32; 4]

// A copy of a plan shares its tables, so any number of fields can use one at no cost.
pub type Plan {
  // The number of the point at each position, and the position of each number.
  pub readonly order: Frozen<List<u32>>,
  pub readonly positions: Frozen<List<u32>>,

  pub readonly predictors: Frozen<List<Predictors>>,
  pub readonly fingerprint: u64,
  internal readonly regions: Frozen<List<Region>>,
}
  // A point is predicted only from points that are decoded before it, or else from nothing.
  claim @predictors.size == @order.size
  claim every position in 0..@predictors.size {
    every chosen in @predictors[position] { chosen < position or chosen == @order.size }
  }

pub Plan is Equal

// Plans a mesh whose points are numbered from 0, with one item of `materials` for each. A
// connection joins two points both ways. Their order doesn't matter, and they may repeat.
pub fn Plan.new(materials: [u32], connections: [(u32, u32)]) -> Plan fails MeshError {
  Plan.with_spans(materials, connections, usual_span_size)
}

// The size of spans changes no packed byte. Tests choose small ones.
internal fn Plan.with_spans(
  materials: [u32],
  connections: [(u32, u32)],
  span_size: SpanSize,
) -> Plan fails MeshError {
  mesh = Mesh.new(materials, connections)
  VisitingOrder { points: order, region_starts } = mesh.visiting_order()
  var visits = List.filled(order.size, Visit { position: 0, material: 0 })
  for position, point in order {
    visits[point] = Visit { position: u32(position), material: materials[point] }
  }

  predictors = parallel.filled_by(order.size, position => {
    point = Visit { position: u32(position), material: materials[order[position]] }
    neighbors = mesh.neighbors(order[position]).map(neighbor => visits[neighbor])
    choose(point, neighbors) else [u32(order.size); 4]
  })

  fingerprint = fingerprint_of(order, predictors)
  regions = large_regions(region_starts, predictors, span_size)
  Plan {
    order: Frozen.of(order),
    positions: Frozen.of(visits.map(visit => visit.position)),
    predictors: Frozen.of(predictors),
    fingerprint,
    regions: Frozen.of(regions),
  }
}

pub fn Plan.point_count(self) -> Size { @order.size }

data Visit { position: u32, material: u32 }

fn choose(point: Visit, neighbors: [Visit]) -> Predictors? {
  spec has_visited = any other in neighbors { other.position < point.position }
  spec has_alike = any other in neighbors {
    other.position < point.position and other.material == point.material
  }

  claim (result is not none) == has_visited

  // Each is a visited neighbor, and none is across a boundary while there's one on this side.
  claim if result is some(predictors) {
    every chosen in predictors {
      chosen < point.position and any other in neighbors {
        other.position == chosen and (other.material == point.material or not has_alike)
      }
    }
  }

  earliest(candidates(point, neighbors))
}

// Returns the positions of the neighbors that may predict a point: those of its own material that
// come before it, or if there are none, those of any material that do.
fn candidates(point: Visit, neighbors: [Visit]) -> List<u32> {
  visited = neighbors.filter(neighbor => neighbor.position < point.position)
  alike = visited.filter(neighbor => neighbor.material == point.material)
  (if alike.is_empty() { visited } else { alike }).map(neighbor => neighbor.position)
}

// Picks the four lowest positions. The latest would predict about as well, but then unpacking would
// often have to wait for the point that it had only just worked out.
fn earliest(take positions: List<u32>) -> Predictors? {
  claim (result is none) == (old positions).is_empty()
  claim if result is some(picked) {
    every position in picked { (old positions).has(position) }
  }

  positions.sort()
  positions.dedup()
  match positions {
    [] => none
    [a] => [a, a, a, a]
    [a, b] => [a, b, a, b]
    [a, b, c] => [a, b, c, a]
    [a, b, c, d, ..] => [a, b, c, d]
  }
}

// Each packed step carries this, so that it's only ever unpacked by the plan that packed it.
fn fingerprint_of(order: [u32], predictors: [Predictors]) -> u64 {
  var fingerprint = u64(0), row = [u8(0); 20]
  for position, point in order {
    row.store_le32(0, point)
    for k, predictor in predictors[position] { row.store_le32(4 + 4 * k, predictor) }
    fingerprint = crc.crc64(fingerprint, row)
  }

  fingerprint
}
