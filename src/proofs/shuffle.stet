// The words and lemmas for shuffle.stet's proofs.
part of shuffle

spec fn are_group_starts(starts: [u32], size: Int) -> Bool {
  starts.size >= 1 and starts[starts.size - 1] == size and every j in 0..starts.size {
    starts[j] <= size and every i in 0..j { starts[i] <= starts[j] }
  }
}

spec fn Tile.offsets_in(self, group: Int) -> [u16] {
  if 0 <= group < @starts.size - 1 { @offsets[@starts[group]..@starts[group + 1]] } else { [] }
}

spec fn Tile.has(self, group: Int, offset: Int) -> Bool {
  any other in @offsets_in(group) { other == offset }
}

spec fn Tile.has_each_of(self, numbers: [u32], tile_bits: TileBits) -> Bool {
  every offset, number in numbers { @has(number >> tile_bits, offset) }
}

// These offsets in a tile of positions stand for the same points as those in a tile of numbers.
spec fn are_paired(
  order: [u32],
  size: Int,
  position_tile: Int,
  positions: [u16],
  number_tile: Int,
  numbers: [u16],
) -> Bool {
  positions.size == numbers.size and every i in 0..positions.size {
    order.get(position_tile * size + positions[i]) == number_tile * size + numbers[i]
  }
}

// `grouped` has the items of tile `k`, in the order of its offsets.
pub spec fn Shuffle.is_sent<T: Plain>(
  self,
  direction: Direction,
  k: Int,
  items: [T],
  grouped: [T],
) -> Bool {
  tile = @senders(direction).get(k) else return false
  grouped.size == tile.offsets.size and every i in 0..grouped.size {
    tile.offsets[i] < items.size and identical(grouped[i], items[tile.offsets[i]])
  }
}

// Tile `k` has an item at each offset that its groups from the first few senders name.
pub spec fn Shuffle.is_received<T: Plain>(
  self,
  direction: Direction,
  k: Int,
  grouped: [T],
  items: [T],
  sender_count: Int,
) -> Bool {
  every other in 0..sender_count {
    every offset in @group_for(direction, k, other) {
      @is_delivered(direction, k, grouped, items, offset)
    }
  }
}

spec fn Shuffle.group_for(self, direction: Direction, k: Int, other: Int) -> [u16] {
  if @receivers(direction).get(k) is some(tile) { tile.offsets_in(other) } else { [] }
}

// The item at this offset is one that was bound for it.
spec fn Shuffle.is_delivered<T: Plain>(
  self,
  direction: Direction,
  k: Int,
  grouped: [T],
  items: [T],
  offset: Int,
) -> Bool {
  0 <= offset < items.size and @is_bound_for(direction, k, grouped, offset, items[offset])
}

spec fn Shuffle.is_bound_for<T: Plain>(
  self,
  direction: Direction,
  k: Int,
  grouped: [T],
  offset: Int,
  item: T,
) -> Bool {
  any other in 0..@by_number.size {
    any i in 0..@group_for(direction, k, other).size {
      @carries(direction, k, other, i, grouped, offset, item)
    }
  }
}

// This is item `i` of the group that tile `other` sent to tile `k`, and it goes at this offset.
spec fn Shuffle.carries<T: Plain>(
  self,
  direction: Direction,
  k: Int,
  other: Int,
  i: Int,
  grouped: [T],
  offset: Int,
  item: T,
) -> Bool {
  sender = @senders(direction).get(other) else return false
  start = sender.starts.get(k) else return false
  at = other * (1 << @tile_bits) + start + i
  @group_for(direction, k, other).get(i) == offset
    and 0 <= at < grouped.size
    and identical(grouped[at], item)
}

proof fn Shuffle.receives_each_offset(
  self,
  direction: Direction,
  order: [u32],
  positions: [u32],
  k: Int,
  offset: Int,
) {
  spec size = 1 << @tile_bits

  require @is_for(order),
    is_inverse(positions, order),
    0 <= k < @by_number.size,
    0 <= offset < size,
    k * size + offset < order.size

  claim any other in 0..@by_number.size {
    any own in @group_for(direction, k, other) { own == offset }
  }

  position = if direction is :to_positions {
    k * size + offset
  } else {
    positions[k * size + offset]
  }

  (tile, place, group) = (position / size, position % size, order[position] >> @tile_bits)
  prove @by_position[tile].has(group, place)
}

proof fn Shuffle.pairs_both_ways(
  self,
  direction: Direction,
  order: [u32],
  positions: [u32],
  k: Int,
  other: Int,
  i: Int,
) {
  spec size = 1 << @tile_bits
  spec origins = if direction is :to_positions { order } else { positions }
  spec sender = @senders(direction)[other]

  require @is_for(order),
    is_inverse(positions, order),
    0 <= k < @by_number.size,
    0 <= other < @by_number.size
  require 0 <= i < @group_for(direction, k, other).size

  claim k < sender.starts.size
    and sender.starts[k] + i < sender.offsets.size
    and origins.get(k * size + @group_for(direction, k, other)[i])
      == other * size + sender.offsets[sender.starts[k] + i]

  (a, b) = if direction is :to_positions { (k, other) } else { (other, k) }
  prove are_paired(order, size, a, @by_position[a].offsets_in(b), b, @by_number[b].offsets_in(a))
}

proof fn Shuffle.carries_the_right_item<T: Plain>(
  self,
  direction: Direction,
  order: [u32],
  positions: [u32],
  source: [T],
  grouped: [T],
  k: Int,
  offset: Int,
  item: T,
) {
  spec size = 1 << @tile_bits
  spec origins = if direction is :to_positions { order } else { positions }

  require @is_for(order),
    is_inverse(positions, order),
    source.size == order.size,
    grouped.size == order.size
  require every other in 0..@by_number.size {
    @is_sent(direction, other, tile_of(source, size, other), tile_of(grouped, size, other))
  }

  require 0 <= k < @by_number.size, 0 <= offset, k * size + offset < order.size
  require @is_bound_for(direction, k, grouped, offset, item)

  claim identical(item, source[origins[k * size + offset]])

  prove every other in 0..@by_number.size {
    every i in 0..@group_for(direction, k, other).size {
      not @carries(direction, k, other, i, grouped, offset, item)
        or identical(item, source[origins[k * size + offset]])
    }
  } by {
    @pairs_both_ways(direction, order, positions, k, other, i)
  }
}
