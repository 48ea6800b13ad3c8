// A mesh's points and connections, and the order in which to visit them.

// Points are numbered by u32s, and a plan keeps one number to stand for no point.
const max_points = (1 << 32) - 1

pub type MeshError = too_many_points(count: Size) | no_such_point(connection: Size, point: u32)

MeshError is Shown {
  fn text(self) -> Text {
    match self {
      :too_many_points(count) => "the mesh has {count} points, and at most {max_points} fit"
      :no_such_point(connection, point) =>
        "connection {connection} names point {point}, which isn't in the mesh"
    }
  }
}

// Point p's neighbors are `adjacent[starts[p]..starts[p + 1]]`.
pub type Mesh { pub readonly materials: [u32], starts: List<Int>, adjacent: List<u32> }

pub fn Mesh.new(materials: [u32], connections: [(u32, u32)]) -> Mesh fails MeshError {
  count = materials.size
  if count > max_points { fail :too_many_points(count) }

  var starts = List.filled(count + 1, 0)
  for index, (a, b) in connections {
    if max(a, b) >= count { fail :no_such_point(index, max(a, b)) }
    starts[a] += 1
    starts[b] += 1
  }

  // Each start begins at its row's end, and moves back as the row is filled.
  for point in 1..=count { starts[point] += starts[point - 1] }
  var adjacent = List.filled(2 * connections.size, u32(0))
  for (a, b) in connections {
    starts[a] -= 1
    adjacent[starts[a]] = b
    starts[b] -= 1
    adjacent[starts[b]] = a
  }

  Mesh { materials, starts, adjacent }
}

pub fn Mesh.point_count(self) -> Size { @materials.size }

// These are in no particular order, and may include repeats and the point itself.
pub fn Mesh.neighbors(self, point: u32) -> [u32] {
  @adjacent[@starts[point]..@starts[Int(point) + 1]]
}

pub data VisitingOrder { points: List<u32>, region_starts: List<u32> }

// Returns each point once. A region, which is a connected stretch of one material, is finished
// before the next is begun, so only its first point lacks a visited neighbor of its own material.
// That point is reached across a boundary wherever there's one to cross.
pub fn Mesh.visiting_order(self) -> VisitingOrder {
  var walk = Walk { is_visited: List.filled(@point_count(), false) }
  for start in 0..@point_count() {
    walk.entrances.push_back(u32(start))
    while walk.entrances.pop_front() is some(entrance) {
      if not walk.is_visited[entrance] { walk.visit_region(self, entrance) }
    }
  }

  VisitingOrder { points: take walk.order, region_starts: take walk.region_starts }
}

// The entrances are points that were seen across a boundary, where a later region may begin.
type Walk {
  is_visited: List<Bool>,
  order: List<u32> = [],
  region_starts: List<u32> = [],
  entrances: Deque<u32> = Deque(),
}

// Visits a region breadth first. What each point leads to is sorted, so that the order doesn't
// depend on how the connections were listed.
fn Walk.visit_region(edit self, mesh: Mesh, entrance: u32) {
  material = mesh.materials[entrance]
  var next = @order.size, across = List<u32>()
  @region_starts.push(u32(@order.size))
  @visit(entrance)
  while next < @order.size {
    first_found = @order.size
    for neighbor in mesh.neighbors(@order[next]) {
      if @is_visited[neighbor] { continue }
      if mesh.materials[neighbor] == material { @visit(neighbor) } else { across.push(neighbor) }
    }

    @order[first_found..].sort()
    across.sort()
    for neighbor in across { @entrances.push_back(neighbor) }
    across.clear()
    next += 1
  }
}

fn Walk.visit(edit self, point: u32) {
  @is_visited[point] = true
  @order.push(point)
}
