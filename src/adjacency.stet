// Finds each point's distinct neighbors, from connections that repeat and come in any order.
//
// Each point has a *row*, which is one cache line. A neighbor is kept there as a *key*, which is
// its number XOR the point's. So a connection has the same key at both ends, and an empty slot
// stands for the point itself. A row's keys are at its front, and any that don't fit go in a list.
//
// A connection is first added at one end only, its *owner*. The distinct ones, which are far fewer,
// are then copied to their other ends. Both times, the work is sorted by *range* of points, so that
// each core has rows of its own to write.
part proofs/adjacency

import parallel
import ./groups { are_starts, group_has, sorted_into_groups }

pub const row_size = 16
pub type Row = [u32; row_size]

const range_count = 256

// The number of points in a range, as a power of two.
type RangeBits = Int where 0 <= it < 32

// A piece is sorted inside a core's cache. Each batch of them sweeps all the rows, so a larger
// batch is faster, but takes more memory.
const usual_piece_size = 1 << 15
const pieces_per_batch = 128

// How many of a piece's latest connections are remembered, as a power of two. Where a mesh's
// elements are listed near their neighbors, that catches most repeats before they're sorted.
const recent_bits = 12

// How many entries ahead to prefetch a row.
const lookahead = 96

// A point's number in the high half, and a key in the low half.
type Entry = u64

// Range r's entries are `entries[starts[r]..starts[r + 1]]`.
type Piece { entries: List<Entry> = [], starts: [Int; range_count + 1] = [0; range_count + 1] }
  claim are_starts(@starts, @entries.size)

// The neighbors that didn't fit in a range's rows. Its point i has
// `points[starts[i]..starts[i + 1]]`.
type Overflow { points: List<u32>, starts: List<Int> }
  claim @points.is_empty() or are_starts(@starts, @points.size)

pub type Adjacency { range_bits: RangeBits, rows: List<Row>, overflows: List<Overflow> }

// Whether one of the connections joins these two points, either way round.
pub spec fn connects(connections: [(u32, u32)], point: u32, other: u32) -> Bool {
  opaque

  any pair in connections { pair == (point, other) or pair == (other, point) }
}

pub spec fn are_within(connections: [(u32, u32)], point_count: Int) -> Bool {
  every pair in connections { pair.0 < point_count and pair.1 < point_count }
}

internal fn Adjacency.new(
  point_count: u32,
  connections: [(u32, u32)],
  piece_size: Size = usual_piece_size,
) -> Adjacency {
  proved require are_within(connections, point_count)
  claim result.is_of(connections)

  var table = Table.new(point_count), pieces = List<Piece>()
  table.add_owners(connections, piece_size, edit pieces)
  table.drop_repeated_spills()
  spec owners = table
  table.add_other_ends(edit pieces)
  pieces.clear()
  proof both_ends_are_listed(connections, owners, table)
  table.finish()
}

// A point's neighbors are just the other points that it's connected to.
pub spec fn Adjacency.is_of(self, connections: [(u32, u32)]) -> Bool {
  every point: u32 {
    every other: u32 {
      other == point or @lists(point, other) == connects(connections, point, other)
    }
  }
}

// Whether one of the next two functions gives `other` for this point.
pub spec fn Adjacency.lists(self, point: u32, other: u32) -> Bool {
  opaque

  point < @rows.size and (has_key(@rows[point], point ^ other) or @has_more(point, other))
}

// A point's first neighbors, in no order. If it has fewer, the point itself fills the rest.
pub inline fn Adjacency.first_neighbors(self, point: u32) -> Row {
  claim every other: u32 {
    @lists(point, other) == (has_key(result, other) or @has_more(point, other))
  }

  var neighbors = @rows[point]
  for k in 0..row_size { neighbors[k] ^= point }

  proof row_gives_neighbors(@rows[point], neighbors, point)
  neighbors
}

// Any others that it has.
pub inline fn Adjacency.more_neighbors(self, point: u32) -> [u32] {
  claim every other: u32 {
    @has_more(point, other) == any more in result { more == other }
  }

  if @rows[point][row_size - 1] == 0 { return [] }
  overflow = @overflows[point >> @range_bits]
  if overflow.points.is_empty() { return [] }
  i = place_of(point, @range_bits)
  overflow.points[overflow.starts[i]..overflow.starts[i + 1]]
}

pub inline fn Adjacency.prefetch(self, point: u32) { @rows.prefetch(point) }

// What an Adjacency is while it's being filled. Each range has a list of spilled entries.
type Table { range_bits: RangeBits, rows: List<Row>, spills: List<List<Entry>> }
  claim @rows.size <= @spills.size * (1 << @range_bits)
  claim every range, spill in @spills { is_spill_of(@rows, @range_bits, range, spill) }

fn Table.new(point_count: u32) -> Table {
  claim result.rows.size == point_count and result.spills.size <= range_count
  claim every entry: Entry { key_of(entry) == 0 or not result.has(entry) }

  // A small mesh has fewer ranges, rather than tiny ones.
  range_bits = max(point_count.bit_width() - range_count.trailing_zeros(), 8)
  Table {
    range_bits,
    rows: List.filled(point_count, [u32(0); row_size]),
    spills: List.filled(Int(point_count).ceil_div(1 << range_bits), List<Entry>()),
  }
}

// `pieces` is scratch space, here and in `add_other_ends`.
fn Table.add_owners(
  edit self,
  connections: [(u32, u32)],
  piece_size: Size,
  edit pieces: List<Piece>,
) {
  claim @rows.size == old @rows.size
  claim every entry: Entry {
    not @may_have(entry) or @has(entry) == ((old self).has(entry) or is_owners(connections, entry))
  }

  var done: Size = 0
  while done < connections.size {
    batch = connections[done..].first_items(piece_size * pieces_per_batch)
    sort_owners(batch, piece_size, @range_bits, edit pieces)
    @add(pieces)
    done += batch.size
  }
}

fn sort_owners(
  batch: [(u32, u32)],
  piece_size: Size,
  range_bits: RangeBits,
  edit pieces: List<Piece>,
) {
  claim every piece in pieces { piece.is_sorted_by(range_bits) }
  claim every entry: Entry {
    entry == 0 or any_has(pieces, range_of(entry, range_bits), entry) == is_owners(batch, entry)
  }

  resize(edit pieces, batch.size.ceil_div(piece_size))
  pieces.parallel_each((k, edit piece) => {
    invariant every entry: Entry {
      entry == 0
        or any_has(pieces[..k], range_of(entry, range_bits), entry)
          == is_owners(batch[..min(k * piece_size, batch.size)], entry)
    }

    piece.fill(owners_entries(batch.chunk_up_to(k, piece_size)), range_bits)
  })
}

fn Table.add_other_ends(edit self, edit pieces: List<Piece>) {
  claim @has_other_ends_of(old self, @spills.size)

  var done: Size = 0
  while done < @spills.size {
    // A copied entry isn't its connection's owner, so a later batch doesn't copy it back.
    invariant @has_other_ends_of(old self, done)

    count = min(pieces_per_batch, @spills.size - done)
    @sort_other_ends(done, count, edit pieces)
    @add(pieces)
    done += count
  }
}

fn Table.sort_other_ends(self, first: Size, count: Size, edit pieces: List<Piece>) {
  claim every piece in pieces { piece.is_sorted_by(@range_bits) }
  claim every entry: Entry {
    any_has(pieces, range_of(entry, @range_bits), entry)
      == @owns_other_end(entry, first, first + count)
  }

  resize(edit pieces, count)
  pieces.parallel_each((k, edit piece) => {
    invariant every entry: Entry {
      any_has(pieces[..k], range_of(entry, @range_bits), entry)
        == @owns_other_end(entry, first, first + k)
    }

    piece.fill(@other_ends(first + k), @range_bits)
  })
}

fn Table.add(edit self, pieces: [Piece]) {
  claim @is_shaped_like(old self)
  claim every entry: Entry {
    not @may_have(entry)
      or @has(entry)
        == ((old self).has(entry) or any_has(pieces, range_of(entry, @range_bits), entry))
  }

  range_size = 1 << @range_bits
  spec (bits, old_rows, old_spills) = (@range_bits, @rows, @spills)
  edit rows = @rows[..]
  edit spills = @spills[..]
  parallel.each_index(spills.size, range => {
    invariant every r in 0..spills.size {
      if r < range {
        are_added(
          rows_in(rows, bits, r),
          spills[r],
          rows_in(old_rows, bits, r),
          old_spills[r],
          r * range_size,
          pieces,
          r,
        )
      } else {
        spills[r] == old_spills[r]
      }
    }

    invariant every point in range * range_size..rows.size { rows[point] == old_rows[point] }

    insert(
      gathered(pieces, range),
      range * range_size,
      edit rows.chunk_up_to(range, range_size),
      edit spills[range],
    )
  })
}

fn Table.drop_repeated_spills(edit self) {
  claim @is_shaped_like(old self)
  claim every entry: Entry { @has(entry) == (old self).has(entry) }

  @spills.parallel_each((_, edit spill) => drop_repeats(edit spill))
}

fn drop_repeats(edit entries: List<Entry>) {
  claim have_same_entries(entries, old entries)

  entries.sort_by_int(entry => Int.wrap(entry))
  entries.dedup()
}

// Returns an entry for the other end of each connection that a range's points own.
simd fn Table.other_ends(self, range: Size) -> List<Entry> {
  claim every entry: Entry {
    has_entry(result, entry) == @owns_other_end(entry, range, range + 1)
  }

  rows = @rows.chunk_up_to(range, 1 << @range_bits)
  spill = @spills[range]
  first = range * (1 << @range_bits)
  var entries = List.filled(rows.size * row_size + spill.size, u64(0)), count = 0
  for i, row in rows {
    invariant 0 <= count <= entries.size

    point = u32(first + i)
    for k, key in row {
      invariant every entry: Entry {
        has_entry(entries[..count], flipped(entry))
          == (is_owned(entry)
            and (is_kept(rows[..i], [], first, entry)
              or point_of(entry) == point and any j in 0..k { row[j] == key_of(entry) }))
      }

      put_other_end(point, key, edit entries, edit count)
    }
  }

  for i, spilled in spill {
    invariant 0 <= count <= entries.size
    invariant every entry: Entry {
      has_entry(entries[..count], flipped(entry))
        == (is_owned(entry) and (is_kept(rows, [], first, entry) or has_entry(spill[..i], entry)))
    }

    put_other_end(point_of(spilled), key_of(spilled), edit entries, edit count)
  }

  entries.truncate(count)
  entries
}

// Adds to the first `count` entries, if the point owns this connection.
inline fn put_other_end(point: u32, key: u32, edit entries: [Entry], edit count: Int) {
  claim 0 <= old count <= count <= entries.size
  claim every entry: Entry {
    has_entry(entries[..count], flipped(entry))
      == (has_entry((old entries)[..old count], flipped(entry))
        or is_owned(entry) and point_of(entry) == point and key_of(entry) == key)
  }

  prove entry_of(point ^ key, key) == flipped(entry_of(point, key))

  entries[count] = entry_of(point ^ key, key)
  count += Int(owner(point, point ^ key) != (point ^ key))
}

fn Table.finish(take self) -> Adjacency {
  claim every point: u32 {
    every other: u32 { result.lists(point, other) == @has(link(point, other)) }
  }

  spec table = self
  Table { range_bits, rows, spills: all_spills } = take self
  var spills = take all_spills
  var overflows = List.filled(spills.size, Overflow { points: [], starts: [] })
  parallel.each_index(spills.size, range => {
    overflows[range] = Overflow.of(spills[range].take(), range_bits)
  })

  adjacency = Adjacency { range_bits, rows, overflows }
  prove every point: u32 {
    every other: u32 {
      adjacency.lists(point, other) == table.has(link(point, other))
    }
  } by {
    lists_the_same(adjacency, table, point, other)
  }

  adjacency
}

// Returns an entry for the owner of each connection, less those that were seen only lately.
simd fn owners_entries(connections: [(u32, u32)]) -> List<Entry> {
  claim every entry: Entry {
    entry == 0 or has_entry(result, entry) == is_owners(connections, entry)
  }

  var entries = connections.map(((a, b)) => owners_entry(a, b))
  spec all = entries
  var recent = [u64(0); 1 << recent_bits], count = 0
  for i in 0..entries.size {
    invariant every j in 0..count { has_entry(all, entries[j]) }
    invariant every j in 0..i { all[j] == 0 or has_entry(entries[..count], all[j]) }
    invariant every seen in recent { seen == 0 or has_entry(entries[..count], seen) }

    entry = entries[i]
    slot = Int((entry *% 0x9e37_79b9_7f4a_7c15) >> (64 - recent_bits))
    entries[count] = entry
    count += Int(recent[slot] != entry)
    recent[slot] = entry
  }

  entries.truncate(count)
  entries
}

// Sorts entries into a piece, by range.
simd fn Piece.fill(edit self, entries: [Entry], range_bits: RangeBits) {
  claim every entry: Entry {
    @has(range_of(entry, range_bits), entry) == has_entry(entries, entry)
  }

  claim @is_sorted_by(range_bits)

  ranges = entries.map(entry => range_of(entry, range_bits))
  var starts = [0; range_count + 1]
  sorted = sorted_into_groups(entries, ranges, 0, edit starts)

  // The piece's own list was last read by other cores, so it's written in order afterward.
  @starts = starts
  @entries.clear()
  @entries.extend(sorted)
}

fn Piece.entries_for(self, range: Size) -> [Entry] {
  claim every entry: Entry { has_entry(result, entry) == @has(range, entry) }

  @entries[@starts[range]..@starts[range + 1]]
}

// Returns the pieces' entries for one range. Most pieces come from other cores, and are fetched
// fastest by copying them.
inline fn gathered(pieces: [Piece], range: Size) -> List<Entry> {
  claim every entry: Entry { has_entry(result, entry) == any_has(pieces, range, entry) }

  var entries = List<Entry>()
  entries.reserve(pieces.sum(piece => piece.entries_for(range).size))
  for k, piece in pieces {
    if pieces.get(k + 2) is some(later) {
      soon = later.entries_for(range)
      for i in 0..min(soon.size, 256) by 8 { soon.prefetch(i) }
    }

    entries.extend(piece.entries_for(range))
  }

  entries
}

// Adds the entries for one range, whose rows begin with that of point `first`.
simd fn insert(entries: [Entry], first: Size, edit rows: [Row], edit spill: List<Entry>) {
  claim every entry: Entry {
    key_of(entry) == 0
      or is_kept(rows, spill, first, entry)
        == (is_kept(old rows, old spill, first, entry) or has_entry(entries, entry))
  }

  claim if spills_from(old rows, old spill, first) { spills_from(rows, spill, first) }

  for i, entry in entries {
    if entries.get(i + lookahead) is some(later) { rows.prefetch(Int(point_of(later)) - first) }
    insert_one(entry, first, edit rows, edit spill)
  }
}

inline fn insert_one(entry: Entry, first: Size, edit rows: [Row], edit spill: List<Entry>) {
  claim every other: Entry {
    key_of(other) == 0
      or is_kept(rows, spill, first, other)
        == (is_kept(old rows, old spill, first, other) or other == entry)
  }

  claim if spills_from(old rows, old spill, first) { spills_from(rows, spill, first) }

  key = key_of(entry)
  at = Int(point_of(entry)) - first
  row = rows[at]
  is_new = (not is_in_row(row, key)) & (key != 0)
  if is_new & (row[row_size - 1] != 0) {
    spill.push(entry)
  } else {
    // The whole row is stored, new key or not. A branch would be hard to predict, and the next load
    // would have to wait for a store to one slot to know its address.
    rows[at] = pushed_if(is_new, row, key)
  }
}

inline fn is_in_row(row: Row, key: u32) -> Bool {
  claim result == has_key(row, key)

  var matches = u32(0)
  for k in 0..row_size {
    matches |= if row[k] == key { u32(1) << k } else { 0 }
  }

  matches != 0
}

// Puts a key at the front of a row, which drops its last.
inline fn pushed_if(is_new: Bool, take row: Row, key: u32) -> Row {
  claim if not is_new { result == row }
  claim if is_new and row[row_size - 1] == 0 {
    every other: u32 {
      other == 0 or has_key(result, other) == (has_key(row, other) or other == key)
    }
  }

  spec before = row
  var pushed = [u32(0); row_size]
  mask = u32(0) -% u32(is_new)
  for k in 0..row_size {
    pushed[k] = if k >= 1 { row[k - 1] } else { key }
  }

  for k in 0..row_size {
    invariant every j in 0..row_size {
      row[j] == if is_new and j < k { pushed[j] } else { before[j] }
    }

    row[k] ^= (row[k] ^ pushed[k]) & mask
  }

  prove if is_new {
    row[0] == key and every k in 0..row_size - 1 { before[k] == row[k + 1] }
  }

  row
}

fn Overflow.of(spill: [Entry], range_bits: RangeBits) -> Overflow {
  claim result.holds_just(spill, range_bits)

  if spill.is_empty() { return Overflow { points: [], starts: [] } }
  range_size = 1 << range_bits
  places = spill.map(entry => u32(place_of(point_of(entry), range_bits)))
  neighbors = spill.map(other_of)
  var starts = List.filled(range_size + 1, 0)
  points = sorted_into_groups(neighbors, places, 0, edit starts)
  Overflow { points, starts }
}

// Each point owns about half of its connections, however the mesh is numbered.
inline fn owner(a: u32, b: u32) -> u32 {
  if (a ^ b) & 1 == 0 { min(a, b) } else { max(a, b) }
}

inline fn entry_of(point: u32, key: u32) -> Entry {
  claim point_of(result) == point and key_of(result) == key by bits

  (u64(point) << 32) | u64(key)
}

inline fn owners_entry(a: u32, b: u32) -> Entry { entry_of(owner(a, b), a ^ b) }
inline fn range_of(entry: Entry, range_bits: RangeBits) -> u32 { point_of(entry) >> range_bits }

// Where a point is in its range.
inline fn place_of(point: u32, range_bits: RangeBits) -> Int {
  Int(point) & ((1 << range_bits) - 1)
}

inline fn other_of(entry: Entry) -> u32 { point_of(entry) ^ key_of(entry) }
inline fn point_of(entry: Entry) -> u32 { u32(entry >> 32) }
inline fn key_of(entry: Entry) -> u32 { u32.wrap(entry) }

fn resize(edit pieces: List<Piece>, count: Size) {
  pieces.truncate(count)
  pieces.grow_to(count, Piece {})
}
