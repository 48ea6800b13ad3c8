// A mesh's points and connections, and the order in which to visit them.
import parallel
import ./adjacency { Adjacency, are_within, row_size }

// Points are numbered by u32s, and a plan keeps one number to stand for no point.
const max_points = (1 << 32) - 1

// How many points ahead to prefetch their neighbors.
const lookahead = 16

pub type MeshError = too_many_points(count: Size) | no_such_point(connection: Size, point: u32)

MeshError is Shown {
  fn text(self) -> Text {
    match self {
      :too_many_points(count) => "the mesh has {count} points, and at most {max_points} fit"
      :no_such_point(connection, point) =>
        "connection {connection} names point {point}, which isn't in the mesh"
    }
  }
}

pub type Mesh { pub readonly materials: [u32], pub readonly adjacency: Adjacency }

pub fn Mesh.new(materials: [u32], connections: [(u32, u32)]) -> Mesh fails MeshError {
  claim succeeds == is_mesh(materials.size, connections)
  claim if succeeds {
    result.materials == materials and result.adjacency.is_of(connections)
  }

  check(materials.size, connections)
  Mesh { materials, adjacency: Adjacency.new(u32(materials.size), connections) }
}

// There are fewer than 2^32 points, and each connection is between two of them.
pub spec fn is_mesh(point_count: Int, connections: [(u32, u32)]) -> Bool {
  point_count < 1 << 32 and are_within(connections, point_count)
}

fn check(count: Size, connections: [(u32, u32)]) fails MeshError {
  claim succeeds == is_mesh(count, connections)
  claim if fails :too_many_points(reported) { reported == count and count >= 1 << 32 }
  claim if fails :no_such_point(index, point) {
    point >= count and connections.get(index) is some((a, b)) and (point == a or point == b)
  }

  if count > max_points { fail :too_many_points(count) }
  if parallel.find_where(connections, ((a, b)) => max(a, b) >= count) is some(index) {
    fail :no_such_point(index, max(connections[index].0, connections[index].1))
  }
}

pub fn Mesh.point_count(self) -> Size { @materials.size }

pub data VisitingOrder { points: List<u32>, region_starts: List<u32> }

// Returns each point once. A region, which is a connected stretch of one material, is finished
// before the next is begun, so only its first point lacks a visited neighbor of its own material.
// That point is reached across a boundary wherever there's one to cross.
pub fn Mesh.visiting_order(self) -> VisitingOrder {
  claim result.points.size == @materials.size and has_each_once(result.points)
  claim are_rising_below(result.region_starts, @materials.size)

  spread = (@materials.max() else 0) - (@materials.min() else 0)
  var walk = Walk { tags: @materials.map(tag_of), are_tags_exact: spread < 128 }
  walk.order.reserve_exact(@point_count())
  for start in 0..@point_count() {
    invariant walk.has_tags_for(@materials)
    invariant every point in 0..start { walk.tags[point] == visited }

    if walk.tags[start] == visited { continue }
    walk.entrances.push_back(u32(start))
    while walk.entrances.pop_front() is some(entrance) {
      invariant walk.has_tags_for(@materials)
      invariant every point in 0..start { walk.tags[point] == visited }
      invariant walk.tags[start] == visited or walk.entrances.items().has(u32(start))

      if walk.tags[entrance] != visited { walk.visit_region(self, entrance) }
    }
  }

  VisitingOrder { points: take walk.order, region_starts: take walk.region_starts }
}

// The list has each number that's below its size, just once.
pub spec fn has_each_once(points: [u32]) -> Bool {
  (every point in points { point < points.size })
    and are_distinct(points)
    and every number in 0..points.size {
      any point in points { point == number }
    }
}

spec fn are_distinct(points: [u32]) -> Bool {
  every j in 0..points.size {
    every i in 0..j { points[i] != points[j] }
  }
}

pub spec fn are_rising_below(starts: [u32], limit: Int) -> Bool {
  every j in 0..starts.size {
    starts[j] < limit and every i in 0..j { starts[i] < starts[j] }
  }
}

const visited = u8(0)

fn tag_of(material: u32) -> u8 {
  claim result == 128 + material % 128 by bits

  u8.wrap(material) | 128
}

// The entrances are points that were seen across a boundary, where a later region may begin.
type Walk {
  // Each point has a byte, which is `visited` or else stands for its material. Bytes stay in the
  // cache where materials wouldn't. Tags are exact if no two materials share one.
  tags: List<u8>,
  are_tags_exact: Bool,

  order: List<u32> = [],
  region_starts: List<u32> = [],
  entrances: Deque<u32> = Deque(),
}
  claim are_distinct(@order) and @order.size == @tags.count_of(visited)
  claim every point in @order { @tags.get(point) == visited }
  claim every number, tag in @tags {
    tag != visited or any point in @order { point == number }
  }
  claim are_rising_below(@region_starts, @order.size)

// Each point that isn't visited has its material's tag.
spec fn Walk.has_tags_for(self, materials: [u32]) -> Bool {
  @tags.size == materials.size
    and (every point, tag in @tags { tag == visited or tag == tag_of(materials[point]) })
    and (not @are_tags_exact or every a in materials {
      every b in materials { a - b < 128 }
    })
}

// The walk has only gone on: what was visited still is, and no entrance was dropped.
spec fn Walk.continues(self, earlier: Walk) -> Bool {
  @tags.size == earlier.tags.size
    and @are_tags_exact == earlier.are_tags_exact
    and (every point, tag in @tags { tag == visited or tag == earlier.tags[point] })
    and (every point, tag in earlier.tags { tag != visited or @tags[point] == visited })
    and earlier.entrances.items().is_prefix_of(@entrances.items())
}

// Visits a region breadth first. What each point leads to is sorted, so that the order doesn't
// depend on how the connections were listed.
simd fn Walk.visit_region(edit self, mesh: Mesh, entrance: u32) {
  proved require @tags.get(entrance) != visited and @has_tags_for(mesh.materials)
  claim @continues(old self) and @tags[entrance] == visited

  material = mesh.materials[entrance]
  var next = @order.size, found = [u32(0); row_size], many = List<u32>()
  @visit(entrance)
  @region_starts.push(u32(next))
  while next < @order.size {
    if @order.get(next + lookahead) is some(later) { mesh.adjacency.prefetch(later) }
    point = @order[next]
    var count = 0
    for neighbor in mesh.adjacency.first_neighbors(point) {
      found[count] = neighbor
      count += Int(@tags[neighbor] != visited)
    }

    more = mesh.adjacency.more_neighbors(point)
    if more.is_empty() {
      @reach(mesh, material, edit found[..count])
    } else {
      many.clear()
      many.extend(found[..count])
      for neighbor in more {
        if @tags[neighbor] != visited { many.push(neighbor) }
      }

      @reach(mesh, material, edit many)
    }

    next += 1
  }
}

inline fn Walk.reach(edit self, mesh: Mesh, material: u32, edit points: [u32]) {
  proved require @has_tags_for(mesh.materials) and mesh.materials.has(material)
  claim @continues(old self)

  if points.size > 1 { points.sort() }
  for point in points {
    if @is_in_region(mesh, material, point) { @visit(point) } else { @entrances.push_back(point) }
  }
}

inline fn Walk.is_in_region(self, mesh: Mesh, material: u32, point: u32) -> Bool {
  proved require @has_tags_for(mesh.materials) and mesh.materials.has(material)
  claim result == (@tags[point] != visited and mesh.materials[point] == material)

  @tags[point] == tag_of(material) and (@are_tags_exact or mesh.materials[point] == material)
}

inline fn Walk.visit(edit self, point: u32) {
  proved require @tags.get(point) != visited

  @tags[point] = visited
  @order.push(point)
}
