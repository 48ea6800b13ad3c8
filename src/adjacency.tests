import random
import ./plain
import ./samples

fn expect_neighbors(count: Size, connections: [(u32, u32)], piece_size: Size) {
  adjacency = Adjacency.new(u32(count), connections, piece_size)
  for point, expected in plain.neighbors(count, connections) {
    number = u32(point)
    found = adjacency.first_neighbors(number)[..] + adjacency.more_neighbors(number)
    expect found.filter(other => other != number).sorted() == expected
  }
}

test "each neighbor is found once" (seed: u64) {
  sample = samples.tangle(seed)
  expect_neighbors(sample.materials.size, sample.connections, 7)
}

test "so is each one of a crowded point, over several ranges and batches" (seed: u64) {
  sample = samples.crowd(seed).restated(seed)
  expect_neighbors(sample.materials.size, sample.connections, 2)
}

test "a row that's just short of full, full or just over" {
  leaves = each(15, 16, 17, 40)
  for hub in [0, 20, 40] {
    others = List.filled_by(41, point => u32(point)).filter(point => point != hub)[..leaves].list()
    star = others.map(other => (u32(hub), other)) + [(u32(hub), u32(hub))]
    expect_neighbors(41, star + star, 3)
  }
}

test "a mesh with more ranges than a batch has pieces" {
  var rng = random.new(1)
  count = each(65_535, 65_536)
  last = u32(count - 1)
  connections = List.filled_by(2000, _ => (u32(rng.below(count)), u32(rng.below(count))))
  expect_neighbors(count, connections + [(0, last), (last - 1, last)], usual_piece_size)
}
