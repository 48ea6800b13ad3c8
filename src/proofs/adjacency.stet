// The words and lemmas for adjacency.stet's proofs. They treat each list, row, piece and table as a
// set of entries, and leave out those whose key is 0, which join a point to itself.
part of adjacency

spec fn has_entry(entries: [Entry], entry: Entry) -> Bool {
  any other in entries { other == entry }
}

spec fn has_key(row: Row, key: u32) -> Bool {
  any k in 0..row_size { row[k] == key }
}

// It's the entry for the owner of one of these connections.
spec fn is_owners(connections: [(u32, u32)], entry: Entry) -> Bool {
  any pair in connections { owners_entry(pair.0, pair.1) == entry }
}

spec fn Piece.has(self, range: Int, entry: Entry) -> Bool {
  group_has(@entries, @starts, range, entry)
}

spec fn Piece.is_sorted_by(self, range_bits: RangeBits) -> Bool {
  every range in 0..range_count {
    every entry: Entry {
      not @has(range, entry) or range_of(entry, range_bits) == range
    }
  }
}

spec fn any_has(pieces: [Piece], range: Int, entry: Entry) -> Bool {
  any piece in pieces { piece.has(range, entry) }
}

// The entry is in one of these rows, which begin with that of point `first`, or else was spilled.
spec fn is_kept(rows: [Row], spill: [Entry], first: Int, entry: Entry) -> Bool {
  at = point_of(entry) - first
  0 <= at < rows.size and (has_key(rows[at], key_of(entry)) or has_entry(spill, entry))
}

// Each spilled entry belongs in one of these rows, which is full.
spec fn spills_from(rows: [Row], spill: [Entry], first: Int) -> Bool {
  every entry in spill {
    0 <= point_of(entry) - first < rows.size and rows[point_of(entry) - first][row_size - 1] != 0
  }
}
