// Lemmas for groups.stet.
part of groups

// How many of the first keys are this one.
spec fn tally(keys: [u32], group: Int, count: Int) -> Int {
  require 0 <= count <= keys.size
  claim result >= 0

  if count == 0 {
    0
  } else {
    tally(keys, group, count - 1) + Int(keys[count - 1] == group)
  }
}

// How many keys are less than this one.
spec fn below(keys: [u32], group: Int) -> Int {
  claim 0 <= result <= keys.size

  keys.count(key => key < group)
}

// Where an item ends up.
spec fn slot_of(keys: [u32], i: Int) -> Int {
  opaque

  require 0 <= i < keys.size
  claim below(keys, keys[i]) <= result < below(keys, keys[i] + 1)

  proof tally_grows(keys, keys[i], i + 1, keys.size)

  below(keys, keys[i]) + tally(keys, keys[i], i)
}

proof fn next_group_follows(keys: [u32], group: Int) {
  about tally(keys, group, keys.size)
  claim below(keys, group + 1) == below(keys, group) + tally(keys, group, keys.size)
}

proof fn groups_are_in_order(keys: [u32], a: Int, b: Int) {
  require a <= b
  claim below(keys, a) <= below(keys, b)
}

proof fn tally_grows(keys: [u32], group: Int, a: Int, b: Int) {
  require 0 <= a <= b <= keys.size
  claim tally(keys, group, a) <= tally(keys, group, b)
}

proof fn slots_differ(keys: [u32], i: Int, j: Int) {
  about slot_of(keys, i), slot_of(keys, j)

  require 0 <= i < j < keys.size

  claim slot_of(keys, i) != slot_of(keys, j)
}

// The item that has this many of its group before it.
spec fn item_with_rank(keys: [u32], group: Int, rank: Int, count: Int) -> Int {
  require 0 <= count <= keys.size, 0 <= rank < tally(keys, group, count)
  claim 0 <= result < count and keys[result] == group and tally(keys, group, result) == rank

  if tally(keys, group, count - 1) == rank {
    count - 1
  } else {
    item_with_rank(keys, group, rank, count - 1)
  }
}

proof fn all_are_placed<T: Exact>(items: [T], keys: [u32], sorted: [T], starts: [Int]) {
  require items.size == keys.size, sorted.size == keys.size, starts.size >= 1
  require every key in keys { key < starts.size - 1 }
  require every group in 0..starts.size { starts[group] == below(keys, group) }
  require every i in 0..keys.size { identical(sorted[slot_of(keys, i)], items[i]) }
  claim are_starts(starts, sorted.size)
  claim every i in 0..items.size { group_has(sorted, starts, keys[i], items[i]) }
  claim every group in 0..starts.size - 1 {
    every slot in starts[group]..starts[group + 1] { is_item_of(items, keys, group, sorted[slot]) }
  }

  prove every j in 0..starts.size {
    every i in 0..j { starts[i] <= starts[j] }
  } by {
    groups_are_in_order(keys, i, j)
  }

  prove every i in 0..items.size { group_has(sorted, starts, keys[i], items[i]) } by {
    prove identical(sorted[slot_of(keys, i)], items[i])
  }

  prove every group in 0..starts.size - 1 {
    every slot in starts[group]..starts[group + 1] { is_item_of(items, keys, group, sorted[slot]) }
  } by {
    next_group_follows(keys, group)
    i = item_with_rank(keys, group, slot - starts[group], keys.size)
    prove slot_of(keys, i) == slot by { unfold slot_of(keys, i) }
  }
}
