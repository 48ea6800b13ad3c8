// Moves between a step's values, in the caller's numbering, and their changes, in visiting order.
//
// A point's *change* is its ordered integer less the one that it had at the last step. In a key
// step, that one is taken to be zero.
import parallel
import ./ordered { Value }

const points_per_pass = 8192

// Points are picked into a tile that stays in the first cache, and vector code does the rest.
const tile_size = 512

// How many points ahead to prefetch. The two numberings are unrelated, so nearly every read misses.
const lookahead = 128

// Fills in `changes`, and brings `last` up to date. Both are in visiting order.
pub fn find<T: Value>(
  values: [T],
  order: [u32],
  is_key: Bool,
  edit last: [T.Integer],
  edit changes: [T.Integer],
) {
  parallel.each_index(order.size.ceil_div(points_per_pass), k => {
    edit some_last = last.chunk_up_to(k, points_per_pass)
    edit some_changes = changes.chunk_up_to(k, points_per_pass)
    if is_key { some_last.fill(T.Integer.narrow(0)) }
    subtract_last(values, order[k * points_per_pass..], edit some_last, edit some_changes)
  })
}

// Fills in `values`, and brings `last` up to date. Both are in the caller's numbering.
pub fn apply<T: Value>(
  changes: [T.Integer],
  positions: [u32],
  is_key: Bool,
  edit last: [T.Integer],
  edit values: [T],
) {
  parallel.each_index(positions.size.ceil_div(points_per_pass), k => {
    edit some_last = last.chunk_up_to(k, points_per_pass)
    edit some_values = values.chunk_up_to(k, points_per_pass)
    if is_key { some_last.fill(T.Integer.narrow(0)) }
    add_to_last(changes, positions[k * points_per_pass..], edit some_last, edit some_values)
  })
}

simd fn subtract_last<T: Value>(
  values: [T],
  order: [u32],
  edit last: [T.Integer],
  edit changes: [T.Integer],
) {
  require last.size == changes.size

  var tile = [T.from_ordered(T.Integer.narrow(0)); tile_size]
  for start in 0..last.size by tile_size {
    count = min(tile_size, last.size - start)
    pick(values, order[start..], edit tile[..count])
    for i in 0..count {
      now = tile[i].to_ordered()
      changes[start + i] = now.minus(last[start + i])
      last[start + i] = now
    }
  }
}

simd fn add_to_last<T: Value>(
  changes: [T.Integer],
  positions: [u32],
  edit last: [T.Integer],
  edit values: [T],
) {
  require last.size == values.size

  var tile = [T.Integer.narrow(0); tile_size]
  for start in 0..last.size by tile_size {
    count = min(tile_size, last.size - start)
    pick(changes, positions[start..], edit tile[..count])
    for i in 0..count {
      now = last[start + i].plus(tile[i])
      last[start + i] = now
      values[start + i] = T.from_ordered(now)
    }
  }
}

// Any indexes after those that are needed are used to prefetch for the next call.
inline fn pick<T: Plain>(items: [T], indexes: [u32], edit picked: [T]) {
  require picked.size <= indexes.size

  if picked.size + lookahead <= indexes.size {
    for i in 0..picked.size {
      items.prefetch(indexes[i + lookahead])
      picked[i] = items[indexes[i]]
    }
  } else {
    for i in 0..picked.size { picked[i] = items[indexes[i]] }
  }
}
