fn grouped(items: [Int], keys: [u32], group_count: Size) -> (List<Int>, List<Int>) {
  var starts = List.filled(group_count + 1, 0)
  sorted = sorted_into_groups(items, keys, 0, edit starts)
  (sorted, starts)
}

test "items keep their order in a group, and a group may be empty" {
  expect grouped([10, 20, 30, 40], [2, 0, 2, 0], 4) == ([20, 40, 10, 30], [0, 2, 2, 4, 4])
  expect grouped([], [], 0) == ([], [0])
}
