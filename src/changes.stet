// Moves between a step's values, in the caller's numbering, and their changes, in visiting order.
//
// A point's *change* is its ordered integer less the one that it had at the last step. In a key
// step, that one is taken to be zero. Those of the last step are kept in the caller's numbering.
import parallel
import ./loops { in_runs }
import ./ordered { Value, Word }
import ./plan { Plan }

// How many points ahead to prefetch.
const lookahead = 512

// Fills in `changes`, and brings `last` up to date. `grouped` is scratch space.
pub fn find<T: Value>(
  values: [T],
  plan: Plan,
  is_key: Bool,
  edit last: [T.Integer],
  edit grouped: [T.Integer],
  edit changes: [T.Integer],
) {
  size = plan.shuffle.tile_size()
  parallel.each_index(plan.shuffle.tile_count(), k => {
    edit tile_last = last.chunk_up_to(k, size)
    if is_key { tile_last.fill(T.Integer.narrow(0)) }
    var tile = zeros<T.Integer>(tile_last.size)
    subtract_last(values.chunk_up_to(k, size), edit tile_last, edit tile)
    plan.shuffle.send(:to_positions, k, tile, edit grouped.chunk_up_to(k, size))
  })

  parallel.each_index(plan.shuffle.tile_count(), k => {
    edit tile = changes.chunk_up_to(k, size)
    for i in 0..tile.size by 8 { tile.prefetch(i) }
    plan.shuffle.receive(:to_positions, k, grouped, edit tile)
  })
}

// Fills in `values`, and brings `last` up to date. It leaves `changes` in another order.
pub fn apply<T: Value>(
  edit changes: [T.Integer],
  plan: Plan,
  is_key: Bool,
  edit last: [T.Integer],
  edit values: [T],
) {
  size = plan.shuffle.tile_size()
  parallel.each_index(plan.shuffle.tile_count(), k => {
    edit grouped = changes.chunk_up_to(k, size)
    tile = copy grouped
    plan.shuffle.send(:to_numbers, k, tile, edit grouped)
  })

  parallel.each_index(plan.shuffle.tile_count(), k => {
    edit tile_last = last.chunk_up_to(k, size)
    if is_key { tile_last.fill(T.Integer.narrow(0)) }
    var tile = zeros<T.Integer>(tile_last.size)
    plan.shuffle.receive(:to_numbers, k, changes, edit tile)
    add_to_last(tile, edit tile_last, edit values.chunk_up_to(k, size))
  })
}

pub fn zeros<W: Word>(count: Size) -> List<W> { List.filled(count, W.narrow(0)) }

simd fn subtract_last<T: Value>(values: [T], edit last: [T.Integer], edit changes: [T.Integer]) {
  require last.size == values.size, changes.size == values.size

  in_runs<16>(values.size, (i, begins_run) => {
    if begins_run { prefetch_run(values, last, i + lookahead) }
    now = values[i].to_ordered()
    changes[i] = now.minus(last[i])
    last[i] = now
  })
}

simd fn add_to_last<T: Value>(changes: [T.Integer], edit last: [T.Integer], edit values: [T]) {
  require last.size == changes.size, values.size == changes.size

  in_runs<16>(values.size, (i, begins_run) => {
    if begins_run { prefetch_run(values, last, i + lookahead) }
    now = last[i].plus(changes[i])
    last[i] = now
    values[i] = T.from_ordered(now)
  })
}

// Sixteen values take one cache line, or two.
inline fn prefetch_run<T: Value>(values: [T], last: [T.Integer], at: Int) {
  values.prefetch(at)
  last.prefetch(at)
  if T.Integer.width == 64 {
    values.prefetch(at + 8)
    last.prefetch(at + 8)
  }
}
