// A counting sort, which puts items in numbered groups and keeps their order within each.
part proofs/groups

// Each item goes in the group that its key names. Group g is `result[starts[g]..starts[g + 1]]`,
// and `starts` has to be all zeros at first.
internal inline fn sorted_into_groups<T: Plain>(
  items: [T],
  keys: [u32],
  take blank: T,
  edit starts: [Int],
) -> List<T> {
  require keys.size == items.size, starts.size >= 1
  proved require every start in starts { start == 0 }
  claim result.size == items.size and are_starts(starts, result.size)

  // No item is lost, and no group has one that doesn't belong there.
  claim every i in 0..items.size { group_has(result, starts, keys[i], items[i]) }
  claim every group in 0..starts.size - 1 {
    every slot in starts[group]..starts[group + 1] { is_item_of(items, keys, group, result[slot]) }
  }

  group_count = starts.size - 1
  for i, key in keys {
    invariant every j in 0..i { keys[j] < group_count }
    invariant every group in 0..starts.size { starts[group] == tally(keys, group, i) }

    starts[..group_count][key] += 1
  }

  // Each start begins at its group's end, and moves back as the group is filled.
  for group in 0..group_count { starts[group + 1] += starts[group] }

  var sorted = List.filled(items.size, blank)
  for i, key in reverse keys {
    invariant every group in 0..starts.size {
      starts[group] == below(keys, group) + tally(keys, group, i)
    }

    // Each item has a slot of its own, so none is overwritten.
    invariant every j in i..keys.size { identical(sorted[slot_of(keys, j)], items[j]) }

    starts[key] -= 1
    prove starts[key] == slot_of(keys, i)
    sorted[starts[key]] = items[i]
  }

  proof all_are_placed(items, keys, sorted, starts)
  sorted
}

// The groups are in order, and take up all the items.
pub spec fn are_starts(starts: [Int], size: Int) -> Bool {
  starts.size >= 1
    and starts[0] == 0
    and starts[starts.size - 1] == size
    and every j in 0..starts.size {
      0 <= starts[j] <= size and every i in 0..j { starts[i] <= starts[j] }
    }
}

pub spec fn group_has<T: Exact>(sorted: [T], starts: [Int], group: Int, item: T) -> Bool {
  0 <= group < starts.size - 1 and any slot in 0..sorted.size {
    starts[group] <= slot < starts[group + 1] and identical(sorted[slot], item)
  }
}

pub spec fn is_item_of<T: Exact>(items: [T], keys: [u32], group: Int, item: T) -> Bool {
  any i in 0..items.size { keys.get(i) == group and identical(items[i], item) }
}
