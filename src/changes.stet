// Moves between a step's values, in the caller's numbering, and their changes, in visiting order.
//
// A point's *change* is its ordered integer less the one that it had at the last step. In a key
// step, that one is taken to be zero. Those of the last step are kept in the caller's numbering.
import parallel
import ./loops { in_runs }
import ./ordered { Value, Word }
import ./plan { Plan }
import ./shuffle { tile_of }

// How many points ahead to prefetch.
const lookahead = 512

// Each position has the change of its own point.
pub spec fn are_changes<T: Value>(
  changes: [T.Integer],
  values: [T],
  order: [u32],
  is_key: Bool,
  last: [T.Integer],
) -> Bool {
  changes.size == order.size and every position, number in order {
    number < values.size
      and identical(
        changes[position],
        values[number].to_ordered().minus(previous(last, is_key, number)),
      )
  }
}

pub spec fn previous<W: Word>(last: [W], is_key: Bool, number: Int) -> W {
  if is_key { W.narrow(0) } else { last.get(number) else W.narrow(0) }
}

// Changes and strays end with an extra zero, which predicts the points that have no predictors.
pub spec fn ends_with_zero<W: Word>(changes: [W], point_count: Int) -> Bool {
  changes.size - 1 == point_count >= 0 and identical(changes[point_count], W.narrow(0))
}

pub spec fn are_ordered<T: Value>(integers: [T.Integer], values: [T]) -> Bool {
  integers.size == values.size
    and every number, value in values { identical(integers[number], value.to_ordered()) }
}

// Each point has had the change at its own position added to it.
pub spec fn are_applied<T: Value>(
  values: [T],
  now: [T.Integer],
  changes: [T.Integer],
  positions: [u32],
  is_key: Bool,
  last: [T.Integer],
) -> Bool {
  values.size == positions.size
    and now.size == positions.size
    and every number, position in positions {
      position < changes.size
        and identical(now[number], previous(last, is_key, number).plus(changes[position]))
        and identical(values[number], T.from_ordered(now[number]))
    }
}

// Adding the changes undoes taking them, and gives each point its own value, bit for bit.
pub proof fn values_come_back<T: Value>(
  values: [T],
  found: [T],
  now: [T.Integer],
  changes: [T.Integer],
  plan: Plan,
  is_key: Bool,
  last: [T.Integer],
) {
  require values.size == plan.order.size
  require are_changes(changes, values, plan.order, is_key, last)
  require are_applied(found, now, changes, plan.positions, is_key, last)
  claim identical(found, values) and are_ordered(now, values)
}

// Fills in `changes`, and brings `last` up to date. `grouped` is scratch space.
pub fn find<T: Value>(
  values: [T],
  plan: Plan,
  is_key: Bool,
  edit last: [T.Integer],
  edit grouped: [T.Integer],
  edit changes: [T.Integer],
) {
  require values.size == last.size == grouped.size == changes.size == plan.order.size
  claim are_changes(changes, values, plan.order, is_key, old last) and are_ordered(last, values)

  spec by_number = changes_by_number(values, is_key, last)
  size = plan.shuffle.tile_size()
  proof plan.shuffle.tiles_cover(plan.order)
  parallel.each_index(plan.shuffle.tile_count(), k => {
    invariant every number in 0..last.size {
      identical(
        last[number],
        if number < k * size { values[number].to_ordered() } else { (old last)[number] },
      )
    }

    invariant every j in 0..k {
      plan.shuffle.is_sent(:to_positions, j, tile_of(by_number, size, j), tile_of(grouped, size, j))
    }

    edit tile_last = last.chunk_up_to(k, size)
    if is_key { tile_last.fill(T.Integer.narrow(0)) }
    var tile = zeros<T.Integer>(tile_last.size)
    subtract_last(values.chunk_up_to(k, size), edit tile_last, edit tile)
    plan.shuffle.send(:to_positions, k, tile, edit grouped.chunk_up_to(k, size))
  })

  parallel.each_index(plan.shuffle.tile_count(), k => {
    invariant every position in 0..min(k * size, changes.size) {
      identical(changes[position], by_number[plan.order[position]])
    }

    edit tile = changes.chunk_up_to(k, size)
    for i in 0..tile.size by 8 { tile.prefetch(i) }
    plan.shuffle.receive(:to_positions, k, grouped, edit tile)
    proof plan.shuffle.moves_each_item(
      :to_positions, plan.order, plan.positions, by_number, grouped, k, tile,
    )
  })
}

spec fn changes_by_number<T: Value>(values: [T], is_key: Bool, last: [T.Integer]) -> [T.Integer] {
  opaque

  claim result.size == values.size and every number, value in values {
    identical(result[number], value.to_ordered().minus(previous(last, is_key, number)))
  }

  range_list(0, values.size)
    .map(number => values[number].to_ordered().minus(previous(last, is_key, number)))
}

// Fills in `values`, and brings `last` up to date. It leaves `changes` in another order.
pub fn apply<T: Value>(
  edit changes: [T.Integer],
  plan: Plan,
  is_key: Bool,
  edit last: [T.Integer],
  edit values: [T],
) {
  require changes.size == last.size == values.size == plan.order.size
  claim are_applied(values, last, old changes, plan.positions, is_key, old last)

  size = plan.shuffle.tile_size()
  parallel.each_index(plan.shuffle.tile_count(), k => {
    invariant every position in k * size..changes.size {
      identical(changes[position], (old changes)[position])
    }

    invariant every j in 0..k {
      plan.shuffle.is_sent(:to_numbers, j, tile_of(old changes, size, j), tile_of(changes, size, j))
    }

    edit grouped = changes.chunk_up_to(k, size)
    tile = copy grouped
    plan.shuffle.send(:to_numbers, k, tile, edit grouped)
  })

  parallel.each_index(plan.shuffle.tile_count(), k => {
    invariant every number in 0..last.size {
      if number < k * size {
        identical(
          last[number],
          previous(old last, is_key, number).plus((old changes)[plan.positions[number]]),
        ) and identical(values[number], T.from_ordered(last[number]))
      } else {
        identical(last[number], (old last)[number])
      }
    }

    edit tile_last = last.chunk_up_to(k, size)
    if is_key { tile_last.fill(T.Integer.narrow(0)) }
    var tile = zeros<T.Integer>(tile_last.size)
    plan.shuffle.receive(:to_numbers, k, changes, edit tile)
    proof plan.shuffle.moves_each_item(
      :to_numbers,
      plan.order,
      plan.positions,
      old changes,
      changes,
      k,
      tile,
    )
    add_to_last(tile, edit tile_last, edit values.chunk_up_to(k, size))
  })
}

pub fn zeros<W: Word>(count: Size) -> List<W> { List.filled(count, W.narrow(0)) }

simd fn subtract_last<T: Value>(values: [T], edit last: [T.Integer], edit changes: [T.Integer]) {
  require last.size == values.size, changes.size == values.size
  claim are_ordered(last, values)
  claim every i in 0..values.size { identical(changes[i], last[i].minus((old last)[i])) }

  in_runs<16>(values.size, (i, begins_run) => {
    invariant every j in i..values.size { identical(last[j], (old last)[j]) }
    invariant every j in 0..i {
      identical(last[j], values[j].to_ordered())
        and identical(changes[j], last[j].minus((old last)[j]))
    }

    if begins_run { prefetch_run(values, last, i + lookahead) }
    now = values[i].to_ordered()
    changes[i] = now.minus(last[i])
    last[i] = now
  })
}

simd fn add_to_last<T: Value>(changes: [T.Integer], edit last: [T.Integer], edit values: [T]) {
  require last.size == changes.size, values.size == changes.size
  claim every i in 0..values.size {
    identical(last[i], (old last)[i].plus(changes[i]))
      and identical(values[i], T.from_ordered(last[i]))
  }

  in_runs<16>(values.size, (i, begins_run) => {
    invariant every j in i..values.size { identical(last[j], (old last)[j]) }
    invariant every j in 0..i {
      identical(last[j], (old last)[j].plus(changes[j]))
        and identical(values[j], T.from_ordered(last[j]))
    }

    if begins_run { prefetch_run(values, last, i + lookahead) }
    now = last[i].plus(changes[i])
    last[i] = now
    values[i] = T.from_ordered(now)
  })
}

// Sixteen values take one cache line, or two.
inline fn prefetch_run<T: Value>(values: [T], last: [T.Integer], at: Int) {
  values.prefetch(at)
  last.prefetch(at)
  if T.Integer.width == 64 {
    values.prefetch(at + 8)
    last.prefetch(at + 8)
  }
}
