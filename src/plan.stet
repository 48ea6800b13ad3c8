// Works out, once for a mesh, the order of its points and what each is predicted from.
//
// A point's *number* is the caller's, and its *position* is where it comes in the visiting order.
import crc
import parallel
import ./adjacency { Adjacency, connects, row_size }
import ./mesh { Mesh, MeshError, VisitingOrder, has_each_once, is_mesh }
import ./regions { Region, SpanSize, is_timetable, large_regions, usual_span_size }
import ./shuffle { Shuffle, usual_tile_bits }

// The positions of the four neighbors that predict a point. If it has fewer, they repeat. If it has
// none, all four are the number of points, which is a position whose stray is always zero.
pub type Predictors = [u32; 4]

// How many points ahead to prefetch.
const lookahead = 32

// A copy of a plan shares its tables, so any number of fields can use one at no cost.
pub type Plan {
  // The number of the point at each position, and the position of each number.
  pub readonly order: Frozen<List<u32>>,
  pub readonly positions: Frozen<List<u32>>,

  pub readonly predictors: Frozen<List<Predictors>>,
  pub readonly fingerprint: u64,
  internal readonly shuffle: Frozen<Shuffle>,
  internal readonly regions: Frozen<List<Region>>,
}
  // Each point is visited once, and `positions` says when.
  claim has_each_once(@order) and is_inverse(@positions, @order)
  claim @shuffle.is_for(@order)

  // A point is predicted only from points that are decoded before it, or else from nothing.
  claim @predictors.size == @order.size
  claim come_earlier(@predictors)

  // That also holds when they're read as offsets, and when regions are unpacked side by side.
  claim is_timetable(@regions, @predictors)

pub Plan is Equal

pub spec fn come_earlier(predictors: [Predictors]) -> Bool {
  every position in 0..predictors.size {
    every chosen in predictors[position] { chosen < position or chosen == predictors.size }
  }
}

// Plans a mesh whose points are numbered from 0, with one item of `materials` for each. A
// connection joins two points both ways. Their order doesn't matter, and they may repeat.
pub fn Plan.new(materials: [u32], connections: [(u32, u32)]) -> Plan fails MeshError {
  claim succeeds == is_mesh(materials.size, connections)
  claim if succeeds { result.is_for(materials, connections) }

  Plan.with_spans(materials, connections, usual_span_size)
}

// The plan has the mesh's points, and each has the right predictors.
pub spec fn Plan.is_for(self, materials: [u32], connections: [(u32, u32)]) -> Bool {
  @order.size == materials.size and every position, predictors in @predictors {
    are_well_chosen(predictors, position, @order, materials, connections)
  }
}

// If the point is connected to any that come before it, each predictor is one of those, and is of
// the point's own material if any of those is. Otherwise the point is predicted from nothing.
pub spec fn are_well_chosen(
  predictors: Predictors,
  position: Int,
  order: [u32],
  materials: [u32],
  connections: [(u32, u32)],
) -> Bool {
  opaque

  point = order.get(position) else return false
  has_visited = any earlier in 0..position { connects(connections, point, order[earlier]) }
  has_alike = any earlier in 0..position {
    connects(connections, point, order[earlier])
      and materials.get(order[earlier]) == materials.get(point)
  }

  every chosen in predictors {
    if not has_visited {
      chosen == order.size
    } else {
      chosen < position
        and connects(connections, point, order[chosen])
        and (materials.get(order[chosen]) == materials.get(point) or not has_alike)
    }
  }
}

// The size of spans changes no packed byte. Tests choose small ones.
internal fn Plan.with_spans(
  materials: [u32],
  connections: [(u32, u32)],
  span_size: SpanSize,
) -> Plan fails MeshError {
  claim succeeds == is_mesh(materials.size, connections)
  claim if succeeds { result.is_for(materials, connections) }

  mesh = Mesh.new(materials, connections)
  VisitingOrder { points: order, region_starts } = mesh.visiting_order()
  positions = inverse(order)
  predictors = choose_all(mesh, order, positions, proof_only(connections))
  fingerprint = fingerprint_of(order, predictors)
  regions = large_regions(region_starts, predictors, span_size)
  Plan {
    shuffle: Frozen.of(Shuffle.new(order, usual_tile_bits(order.size))),
    order: Frozen.of(order),
    positions: Frozen.of(positions),
    predictors: Frozen.of(predictors),
    fingerprint,
    regions: Frozen.of(regions),
  }
}

pub fn Plan.point_count(self) -> Size { @order.size }

fn inverse(order: [u32]) -> List<u32> {
  proved require has_each_once(order)
  claim is_inverse(result, order)

  var positions = List.filled(order.size, u32(0))
  for position, number in order {
    if order.get(position + lookahead) is some(later) { positions.prefetch(later) }
    positions[number] = u32(position)
  }

  positions
}

pub spec fn is_inverse(positions: [u32], order: [u32]) -> Bool {
  positions.size == order.size
    and (every position, number in order { positions.get(number) == position })
    and every number, position in positions { order.get(position) == number }
}

data Visit { position: u32, material: u32 }

fn choose_all(
  mesh: Mesh,
  order: [u32],
  positions: [u32],
  connections: ProofOnly<[(u32, u32)]>,
) -> List<Predictors> {
  proved require order.size == mesh.materials.size and is_inverse(positions, order)
  proved require mesh.adjacency.is_of(connections)
  claim result.size == order.size and come_earlier(result)
  claim every position, predictors in result {
    are_well_chosen(predictors, position, order, mesh.materials, connections)
  }

  visits = parallel.filled_by(order.size, number => {
    Visit { position: positions[number], material: mesh.materials[number] }
  })

  parallel.filled_by(order.size, position => {
    if order.get(position + lookahead) is some(later) {
      mesh.adjacency.prefetch(later)
      visits.prefetch(later)
    }

    number = order[position]
    point = Visit { position: u32(position), material: visits[number].material }
    choose_for(point, number, mesh.adjacency, visits) else [u32(order.size); 4]
  })
}

simd fn choose_for(
  point: Visit,
  number: u32,
  adjacency: Adjacency,
  visits: [Visit],
) -> Predictors? {
  spec has_visited = has_candidate(point, number, adjacency, visits, false)
  spec has_alike = has_candidate(point, number, adjacency, visits, true)

  claim (result is not none) == has_visited
  claim if result is some(predictors) {
    every chosen in predictors {
      chosen < point.position and any other, visit in visits {
        visit.position == chosen
          and is_listed(adjacency, number, other)
          and may_predict(visit, point, has_alike)
      }
    }
  }

  first = adjacency.first_neighbors(number)
  more = adjacency.more_neighbors(number)
  if more.is_empty() {
    var neighbors = [point; row_size]
    for k in 0..row_size { neighbors[k] = visits[first[k]] }
    prove are_neighbors(neighbors, number, adjacency, visits)
    return choose(point, neighbors)
  }

  var many = List<Visit>()
  many.reserve_exact(row_size + more.size)
  for other in first { many.push(visits[other]) }
  for other in more { many.push(visits[other]) }
  prove every k in 0..row_size { many[k] == visits[first[k]] }
  prove every k in 0..more.size { many[row_size + k] == visits[more[k]] }
  prove are_neighbors(many, number, adjacency, visits)
  choose(point, many)
}

spec fn is_listed(adjacency: Adjacency, number: u32, other: Int) -> Bool {
  0 <= other < 1 << 32 and adjacency.lists(number, u32(other))
}

spec fn are_neighbors(
  neighbors: [Visit],
  number: u32,
  adjacency: Adjacency,
  visits: [Visit],
) -> Bool {
  (every neighbor in neighbors {
    any other, visit in visits { visit == neighbor and is_listed(adjacency, number, other) }
  })
    and every other, visit in visits {
      not is_listed(adjacency, number, other) or any neighbor in neighbors { neighbor == visit }
    }
}

spec fn has_candidate(
  point: Visit,
  number: u32,
  adjacency: Adjacency,
  visits: [Visit],
  must_be_alike: Bool,
) -> Bool {
  any other, visit in visits {
    is_listed(adjacency, number, other) and may_predict(visit, point, must_be_alike)
  }
}

inline fn choose(point: Visit, neighbors: [Visit]) -> Predictors? {
  spec has_visited = any other in neighbors { other.position < point.position }
  spec has_alike = any other in neighbors {
    other.position < point.position and other.material == point.material
  }

  claim (result is not none) == has_visited

  // Each is a visited neighbor, and none is across a boundary while there's one on this side.
  claim if result is some(predictors) {
    every chosen in predictors {
      chosen < point.position and any other in neighbors {
        other.position == chosen and (other.material == point.material or not has_alike)
      }
    }
  }

  earliest(point, neighbors, true) else earliest(point, neighbors, false)
}

// Picks the four lowest positions before a point's own, from neighbors that don't repeat. The
// latest would predict about as well, but then unpacking would often have to wait for the point
// that it had only just worked out.
inline fn earliest(point: Visit, neighbors: [Visit], must_be_alike: Bool) -> Predictors? {
  claim (result is not none) == any other in neighbors { may_predict(other, point, must_be_alike) }
  claim if result is some(picked) {
    every chosen in picked { is_candidate(chosen, point, neighbors, must_be_alike) }
  }

  // These are kept in order, with the point's own position for a place that isn't filled.
  own = point.position
  var a = own, b = own, c = own, d = own
  for other in neighbors {
    invariant a <= b <= c <= d <= own

    is_barred = must_be_alike & (other.material != point.material)
    position = if is_barred { own } else { other.position }
    d = min(d, max(c, position))
    c = min(c, max(b, position))
    b = min(b, max(a, position))
    a = min(a, position)
  }

  if a == own { return none }
  second = if b == own { a } else { b }
  third = if c == own { a } else { c }
  [a, second, third, if d != own { d } else if c != own { a } else { second }]
}

spec fn may_predict(other: Visit, point: Visit, must_be_alike: Bool) -> Bool {
  other.position < point.position and (other.material == point.material or not must_be_alike)
}

spec fn is_candidate(position: u32, point: Visit, neighbors: [Visit], must_be_alike: Bool) -> Bool {
  any other in neighbors {
    other.position == position and may_predict(other, point, must_be_alike)
  }
}

// Each packed step carries this, so that it's only ever unpacked by the plan that packed it.
fn fingerprint_of(order: [u32], predictors: [Predictors]) -> u64 {
  var fingerprint = u64(0), rows = List.filled(20 * min(order.size, 1024), u8(0))
  for start in 0..order.size by 1024 {
    count = min(order.size - start, 1024)
    for i in 0..count {
      edit row = rows.chunk(i, 20)
      row.store_le32(0, order[start + i])
      for k, predictor in predictors[start + i] { row.store_le32(4 + 4 * k, predictor) }
    }

    fingerprint = crc.crc64(fingerprint, rows[..20 * count])
  }

  fingerprint
}
