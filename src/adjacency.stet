// Finds each point's distinct neighbors, from connections that repeat and come in any order.
//
// Each point has a *row*, which is one cache line. A neighbor is kept there as a *key*, which is
// its number XOR the point's. So a connection has the same key at both ends, and an empty slot
// stands for the point itself. A row's keys are at its front, and any that don't fit go in a list.
//
// A connection is first added at one end only, its *owner*. The distinct ones, which are far fewer,
// are then copied to their other ends. Both times, the work is sorted by *range* of points, so that
// each core has rows of its own to write.
import parallel
import ./groups { sorted_into_groups }

pub const row_size = 16
pub type Row = [u32; row_size]

const range_count = 256

// The number of points in a range, as a power of two.
type RangeBits = Int where 0 <= it < 32

// A piece is sorted inside a core's cache. Each batch of them sweeps all the rows, so a larger
// batch is faster, but takes more memory.
const usual_piece_size = 1 << 15
const pieces_per_batch = 128

// How many of a piece's latest connections are remembered, as a power of two. Where a mesh's
// elements are listed near their neighbors, that catches most repeats before they're sorted.
const recent_bits = 12

// How many entries ahead to prefetch a row.
const lookahead = 96

// A point's number in the high half, and a key in the low half.
type Entry = u64

// Range r's entries are `entries[starts[r]..starts[r + 1]]`.
type Piece { entries: List<Entry> = [], starts: [Int; range_count + 1] = [0; range_count + 1] }

// The neighbors that didn't fit in a range's rows. Its point i has
// `points[starts[i]..starts[i + 1]]`.
type Overflow { points: List<u32>, starts: List<Int> }

pub type Adjacency { range_bits: RangeBits, rows: List<Row>, overflows: List<Overflow> }

// The connections have to be between points that are in the mesh.
pub fn Adjacency.new(
  point_count: u32,
  connections: [(u32, u32)],
  piece_size: Size = usual_piece_size,
) -> Adjacency {
  // A small mesh has fewer ranges, rather than tiny ones.
  range_bits = max(point_count.bit_width() - range_count.trailing_zeros(), 8)
  var table = Table {
    range_bits,
    rows: List.filled(point_count, [u32(0); row_size]),
    spills: List.filled(Int(point_count).ceil_div(1 << range_bits), List<Entry>()),
  }

  var pieces = List<Piece>()
  for batch in connections.chunks(piece_size * pieces_per_batch) {
    resize(edit pieces, batch.size.ceil_div(piece_size))
    pieces.parallel_each((k, edit piece) => {
      piece.fill(owners_entries(batch.chunk_up_to(k, piece_size)), range_bits)
    })

    table.add(pieces)
  }

  table.drop_repeated_spills()
  for first in 0..table.spills.size by pieces_per_batch {
    resize(edit pieces, min(pieces_per_batch, table.spills.size - first))
    pieces.parallel_each((k, edit piece) => piece.fill(table.other_ends(first + k), range_bits))
    table.add(pieces)
  }

  pieces.clear()
  var overflows = List.filled(table.spills.size, Overflow { points: [], starts: [] })
  edit spills = table.spills[..]
  parallel.each_index(spills.size, range => {
    overflows[range] = Overflow.of(spills[range].take(), range_bits)
  })

  Adjacency { range_bits, rows: take table.rows, overflows }
}

// A point's first neighbors, in no order. If it has fewer, the point itself fills the rest.
pub inline fn Adjacency.first_neighbors(self, point: u32) -> Row {
  var neighbors = @rows[point]
  for k in 0..row_size { neighbors[k] ^= point }
  neighbors
}

// Any others that it has.
pub inline fn Adjacency.more_neighbors(self, point: u32) -> [u32] {
  if @rows[point][row_size - 1] == 0 { return [] }
  overflow = @overflows[point >> @range_bits]
  if overflow.points.is_empty() { return [] }
  i = Int(point) & ((1 << @range_bits) - 1)
  overflow.points[overflow.starts[i]..overflow.starts[i + 1]]
}

pub inline fn Adjacency.prefetch(self, point: u32) { @rows.prefetch(point) }

// What an Adjacency is while it's being filled. Each range has a list of spilled entries.
type Table { range_bits: RangeBits, rows: List<Row>, spills: List<List<Entry>> }

fn Table.add(edit self, pieces: [Piece]) {
  range_size = 1 << @range_bits
  edit rows = @rows[..]
  edit spills = @spills[..]
  parallel.each_index(spills.size, range => {
    insert(
      pieces,
      range,
      range * range_size,
      edit rows.chunk_up_to(range, range_size),
      edit spills[range],
    )
  })
}

fn Table.drop_repeated_spills(edit self) {
  @spills.parallel_each((_, edit spill) => {
    spill.sort_by_int(entry => Int.wrap(entry))
    spill.dedup()
  })
}

// Returns an entry for the other end of each connection that a range's points own.
simd fn Table.other_ends(self, range: Size) -> List<Entry> {
  rows = @rows.chunk_up_to(range, 1 << @range_bits)
  var entries = List.filled(rows.size * row_size + @spills[range].size, u64(0)), count = 0
  for i, row in rows {
    point = u32((range << @range_bits) + i)
    for key in row {
      entries[count] = entry_of(point ^ key, key)
      count += Int(owner(point, point ^ key) != (point ^ key))
    }
  }

  for entry in @spills[range] {
    (point, key) = (point_of(entry), key_of(entry))
    entries[count] = entry_of(point ^ key, key)
    count += Int(owner(point, point ^ key) != (point ^ key))
  }

  entries.truncate(count)
  entries
}

// Returns an entry for the owner of each connection, less those that were seen only lately.
simd fn owners_entries(connections: [(u32, u32)]) -> List<Entry> {
  var entries = connections.map(((a, b)) => entry_of(owner(a, b), a ^ b))
  var recent = [u64(0); 1 << recent_bits], count = 0
  for i in 0..entries.size {
    entry = entries[i]
    slot = Int((entry *% 0x9e37_79b9_7f4a_7c15) >> (64 - recent_bits))
    entries[count] = entry
    count += Int(recent[slot] != entry)
    recent[slot] = entry
  }

  entries.truncate(count)
  entries
}

// Sorts entries into a piece, by range.
simd fn Piece.fill(edit self, entries: [Entry], range_bits: RangeBits) {
  ranges = entries.map(entry => u32(entry >> (32 + range_bits)))
  var starts = [0; range_count + 1]
  sorted = sorted_into_groups(entries, ranges, 0, edit starts)

  // The piece's own list was last read by other cores, so it's written in order afterward.
  @starts = starts
  @entries.clear()
  @entries.extend(sorted)
}

fn Piece.entries_for(self, range: Size) -> [Entry] { @entries[@starts[range]..@starts[range + 1]] }

// Adds the pieces' entries for one range, whose rows begin with that of point `first`.
simd fn insert(
  pieces: [Piece],
  range: Size,
  first: Size,
  edit rows: [Row],
  edit spill: List<Entry>,
) {
  // Most pieces come from other cores, and are fetched fastest by copying them.
  var entries = List<Entry>()
  entries.reserve(pieces.sum(piece => piece.entries_for(range).size))
  for k, piece in pieces {
    if pieces.get(k + 2) is some(later) {
      soon = later.entries_for(range)
      for i in 0..min(soon.size, 256) by 8 { soon.prefetch(i) }
    }

    entries.extend(piece.entries_for(range))
  }

  for i, entry in entries {
    if entries.get(i + lookahead) is some(later) { rows.prefetch(Int(point_of(later)) - first) }
    key = key_of(entry)
    at = Int(point_of(entry)) - first
    var row = rows[at], pushed = [u32(0); row_size], matches = u32(0)
    for k in 0..row_size {
      matches |= if row[k] == key { u32(1) << k } else { 0 }
    }

    is_new = (matches == 0) & (key != 0)
    if is_new & (row[row_size - 1] != 0) {
      spill.push(entry)
      continue
    }

    // The whole row is stored, new key or not. A branch would be hard to predict, and the next load
    // would have to wait for a store to one slot to know its address.
    mask = u32(0) -% u32(is_new)
    for k in 0..row_size {
      pushed[k] = if k >= 1 { row[k - 1] } else { key }
    }

    for k in 0..row_size { row[k] ^= (row[k] ^ pushed[k]) & mask }
    rows[at] = row
  }
}

fn Overflow.of(spill: [Entry], range_bits: RangeBits) -> Overflow {
  if spill.is_empty() { return Overflow { points: [], starts: [] } }
  range_size = 1 << range_bits
  places = spill.map(entry => u32(Int(point_of(entry)) & (range_size - 1)))
  neighbors = spill.map(entry => point_of(entry) ^ key_of(entry))
  var starts = List.filled(range_size + 1, 0)
  points = sorted_into_groups(neighbors, places, 0, edit starts)
  Overflow { points, starts }
}

// Each point owns about half of its connections, however the mesh is numbered.
inline fn owner(a: u32, b: u32) -> u32 {
  if (a ^ b) & 1 == 0 { min(a, b) } else { max(a, b) }
}

inline fn entry_of(point: u32, key: u32) -> Entry { (u64(point) << 32) | u64(key) }
inline fn point_of(entry: Entry) -> u32 { u32(entry >> 32) }
inline fn key_of(entry: Entry) -> u32 { u32.wrap(entry) }

fn resize(edit pieces: List<Piece>, count: Size) {
  pieces.truncate(count)
  pieces.grow_to(count, Piece {})
}
