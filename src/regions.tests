import ./plan { Plan }

fn delays(materials: [u32], connections: [(u32, u32)]) -> List<Size> {
  Plan.with_spans(materials, connections, 2).regions.map(region => region.delay)
}

test "a region waits only for the span that has its entrance's predictors" {
  // A chain of seven points has spans 1-2, 3-4 and 5-6. A chain of three hangs from one point.
  materials: List<u32> = [0, 0, 0, 0, 0, 0, 0, 1, 1, 1]
  chains: List<(u32, u32)> = [(0, 1), (1, 2), (2, 3), (3, 4), (4, 5), (5, 6), (7, 8), (8, 9)]
  for (point, delay) in [(0, 0), (1, 1), (2, 1), (3, 2), (6, 3)] {
    expect delays(materials, chains + [(u32(point), 7)]) == [0, delay]
  }

  expect delays(materials, chains) == [0, 0]
}
