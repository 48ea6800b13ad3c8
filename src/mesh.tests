import ./samples

fn order_of(materials: [u32], connections: [(u32, u32)]) -> List<u32> {
  Mesh.new(materials, connections).visiting_order().points
}

test "a region is finished before its boundary is crossed" {
  // 0 - 4 - 2 is one material, and 3 - 1 another that touches point 0. Point 5 stands alone.
  expect order_of([7, 9, 7, 9, 7, 7], [(0, 3), (3, 1), (0, 4), (4, 2)]) == [0, 4, 2, 3, 1, 5]
}

test "a connection to a point that isn't there is refused" {
  expect order_of([0, 0], [(0, 1), (2, 1)]) fails :no_such_point(1, 2)
  expect order_of([0, 0], [(0, 0xffff_ffff)]) fails :no_such_point(0, 0xffff_ffff)
  expect order_of([], [(0, 0)]) fails :no_such_point(0, 0)
}

test "the most points that fit are accepted, and one more is refused" {
  most = 0xffff_ffff
  expect check(most, [(0, 0xffff_fffe)]) succeeds
  expect check(most, [(0, 0xffff_ffff)]) fails :no_such_point(0, 0xffff_ffff)
  expect check(most + 1, []) fails :too_many_points(0x1_0000_0000)
}

test "each point is visited once" (seed: u64) {
  sample = samples.tangle(seed)
  order = order_of(sample.materials, sample.connections)
  expect order.sorted() == List.filled_by(sample.materials.size, point => u32(point))
}

test "the order doesn't depend on how the mesh is written down" (seed: u64) {
  sample = samples.tangle(seed)
  other = sample.restated(seed)
  expect order_of(sample.materials, sample.connections)
    == order_of(other.materials, other.connections)
}
