// The words and lemmas for adjacency.stet's proofs. They treat each list, row, piece and table as a
// set of entries, and leave out those whose key is 0, which join a point to itself.
part of adjacency

spec fn has_entry(entries: [Entry], entry: Entry) -> Bool {
  any other in entries { other == entry }
}

spec fn has_key(row: Row, key: u32) -> Bool {
  any k in 0..row_size { row[k] == key }
}

// It's the entry for the owner of one of these connections.
spec fn is_owners(connections: [(u32, u32)], entry: Entry) -> Bool {
  any pair in connections { owners_entry(pair.0, pair.1) == entry }
}

spec fn Piece.has(self, range: Int, entry: Entry) -> Bool {
  group_has(@entries, @starts, range, entry)
}

spec fn Piece.is_sorted_by(self, range_bits: RangeBits) -> Bool {
  every range in 0..range_count {
    every entry: Entry {
      not @has(range, entry) or range_of(entry, range_bits) == range
    }
  }
}

spec fn any_has(pieces: [Piece], range: Int, entry: Entry) -> Bool {
  any piece in pieces { piece.has(range, entry) }
}

// The entry is in one of these rows, which begin with that of point `first`, or else was spilled.
spec fn is_kept(rows: [Row], spill: [Entry], first: Int, entry: Entry) -> Bool {
  at = point_of(entry) - first
  0 <= at < rows.size and (has_key(rows[at], key_of(entry)) or has_entry(spill, entry))
}

// Each spilled entry belongs in one of these rows, which is full.
spec fn spills_from(rows: [Row], spill: [Entry], first: Int) -> Bool {
  every entry in spill {
    0 <= point_of(entry) - first < rows.size and rows[point_of(entry) - first][row_size - 1] != 0
  }
}

spec fn have_same_entries(a: [Entry], b: [Entry]) -> Bool {
  every entry: Entry { has_entry(a, entry) == has_entry(b, entry) }
}

// The entry that gives a point this neighbor.
spec fn link(point: u32, other: u32) -> Entry {
  opaque

  claim point_of(result) == point and key_of(result) == point ^ other and other_of(result) == other
  claim (key_of(result) == 0) == (point == other)

  entry_of(point, point ^ other)
}

// The entry for the other end of the same connection.
spec fn flipped(entry: Entry) -> Entry {
  opaque

  claim point_of(result) == other_of(entry) and key_of(result) == key_of(entry)

  entry_of(other_of(entry), key_of(entry))
}

spec fn is_owned(entry: Entry) -> Bool {
  owner(point_of(entry), other_of(entry)) != other_of(entry)
}

proof fn entries_differ_in_a_half(a: Entry, b: Entry) {
  require point_of(a) == point_of(b), key_of(a) == key_of(b)
  claim a == b by bits
}

proof fn flipping_twice_changes_nothing(entry: Entry) {
  about flipped(entry)
  claim flipped(flipped(entry)) == entry and other_of(flipped(entry)) == point_of(entry)
  claim not (is_owned(entry) and is_owned(flipped(entry)))
}

spec fn rows_in(rows: [Row], range_bits: RangeBits, range: Int) -> [Row] {
  require range >= 0

  rows[
    min(range * (1 << range_bits), rows.size)..min(
      range * (1 << range_bits) + (1 << range_bits),
      rows.size,
    )
  ]
}

spec fn is_spill_of(rows: [Row], range_bits: RangeBits, range: Int, spill: [Entry]) -> Bool {
  every entry in spill {
    range_of(entry, range_bits) == range
      and point_of(entry) < rows.size
      and rows[point_of(entry)][row_size - 1] != 0
  }
}

spec fn are_added(
  rows: [Row],
  spill: [Entry],
  old_rows: [Row],
  old_spill: [Entry],
  first: Int,
  pieces: [Piece],
  range: Int,
) -> Bool {
  (every entry: Entry {
    key_of(entry) == 0
      or is_kept(rows, spill, first, entry)
        == (is_kept(old_rows, old_spill, first, entry) or any_has(pieces, range, entry))
  }) and (spills_from(rows, spill, first) or not spills_from(old_rows, old_spill, first))
}

spec fn Table.has(self, entry: Entry) -> Bool {
  range = range_of(entry, @range_bits)
  point_of(entry) < @rows.size
    and (has_key(@rows[point_of(entry)], key_of(entry))
      or range < @spills.size and has_entry(@spills[range], entry))
}

spec fn Table.may_have(self, entry: Entry) -> Bool {
  key_of(entry) != 0 and point_of(entry) < @rows.size
}

spec fn Table.is_shaped_like(self, other: Table) -> Bool {
  @range_bits == other.range_bits
    and @rows.size == other.rows.size
    and @spills.size == other.spills.size
}

// The connection's other end is its owner, is in the table, and is in one of these ranges.
spec fn Table.owns_other_end(self, entry: Entry, from: Int, to: Int) -> Bool {
  is_owned(flipped(entry))
    and @has(flipped(entry))
    and from <= range_of(flipped(entry), @range_bits) < to
}

spec fn Table.has_other_ends_of(self, owners: Table, ranges: Int) -> Bool {
  @is_shaped_like(owners) and every entry: Entry {
    not @may_have(entry)
      or @has(entry) == (owners.has(entry) or owners.owns_other_end(entry, 0, ranges))
  }
}

proof fn both_ends_are_listed(connections: [(u32, u32)], owners: Table, table: Table) {
  require are_within(connections, table.rows.size)
  require table.has_other_ends_of(owners, table.spills.size)
  require every entry: Entry {
    not owners.may_have(entry) or owners.has(entry) == is_owners(connections, entry)
  }

  claim every point: u32 {
    every other: u32 {
      other == point or table.has(link(point, other)) == connects(connections, point, other)
    }
  }

  prove every point: u32 {
    every other: u32 {
      other == point or table.has(link(point, other)) == connects(connections, point, other)
    }
  } by {
    owners_entry_is_a_link(connections, other, point)
  }
}

proof fn owners_entry_is_a_link(connections: [(u32, u32)], point: u32, other: u32) {
  require point != other
  claim is_owners(connections, link(point, other))
    == (is_owned(link(point, other)) and connects(connections, point, other))

  prove every pair in connections {
    (owners_entry(pair.0, pair.1) == link(point, other))
      == (owner(point, other) == point and (pair == (point, other) or pair == (other, point)))
  } by {
    owners_entry_names_its_pair(pair.0, pair.1, point, other)
  }
}

proof fn owners_entry_names_its_pair(a: u32, b: u32, point: u32, other: u32) {
  claim (owners_entry(a, b) == link(point, other))
    == (owner(point, other) == point and (a == point and b == other or a == other and b == point))
}

spec fn Overflow.has(self, place: Int, other: u32) -> Bool {
  group_has(@points, @starts, place, other)
}

spec fn Overflow.holds_just(self, spill: [Entry], range_bits: RangeBits) -> Bool {
  every place: Int {
    every other: u32 {
      @has(place, other) == any entry in spill {
        place_of(point_of(entry), range_bits) == place and other_of(entry) == other
      }
    }
  }
}

pub spec fn Adjacency.has_more(self, point: u32, other: u32) -> Bool {
  range = point >> @range_bits
  point < @rows.size
    and @rows[point][row_size - 1] != 0
    and range < @overflows.size
    and @overflows[range].has(place_of(point, @range_bits), other)
}

proof fn row_gives_neighbors(keys: Row, neighbors: Row, point: u32) {
  require every k in 0..row_size { neighbors[k] == keys[k] ^ point }
  claim every other: u32 { has_key(neighbors, other) == has_key(keys, point ^ other) }
}

proof fn lists_the_same(adjacency: Adjacency, table: Table, point: u32, other: u32) {
  spec bits = table.range_bits

  require adjacency.range_bits == bits, adjacency.rows == table.rows
  require adjacency.overflows.size == table.spills.size
  require every r in 0..table.spills.size {
    adjacency.overflows[r].holds_just(table.spills[r], bits)
  }

  claim adjacency.lists(point, other) == table.has(link(point, other))

  if point >> bits < table.spills.size {
    spill = table.spills[point >> bits]
    prove every entry in spill {
      (place_of(point_of(entry), bits) == place_of(point, bits) and other_of(entry) == other)
        == (entry == link(point, other))
    } by {
      place_names_a_point(entry, point, other, bits)
    }
  }
}

proof fn place_names_a_point(entry: Entry, point: u32, other: u32, bits: RangeBits) {
  require range_of(entry, bits) == point >> bits
  claim (place_of(point_of(entry), bits) == place_of(point, bits) and other_of(entry) == other)
    == (entry == link(point, other))

  if place_of(point_of(entry), bits) == place_of(point, bits) and other_of(entry) == other {
    prove point_of(entry) == point
    entries_differ_in_a_half(entry, link(point, other))
  }
}
