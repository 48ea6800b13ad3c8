// Moves items between the caller's numbering and the visiting order, without reading at random.
//
// The two orders are unrelated. If each core picked out its own items, it would have to fetch
// nearly the whole list, and whoever next wrote the list would have to take it back from every
// core.
//
// So both orders are cut into *tiles* that fit in a core's cache. First each tile is *sent*: its
// items are grouped by the tile that they're bound for. Then each tile of the other order
// *receives* a group from every sender, and puts those items in their places.
part proofs/shuffle

import parallel
import ./groups { sorted_into_groups }
import ./loops { in_runs }
import ./plan { is_inverse }

// An offset in a tile is a u16.
pub type TileBits = Int where 0 <= it <= 16

// How many items ahead to prefetch.
const lookahead = 512

pub type Shuffle { tile_bits: TileBits, by_number: List<Tile>, by_position: List<Tile> }
  claim @by_number.size == @by_position.size

pub Shuffle is Equal

// A tile's offsets, in the order of its groups. Group g has `offsets[starts[g]..starts[g + 1]]`,
// and is in visiting order.
type Tile { offsets: List<u16>, starts: List<u32> }
  claim are_group_starts(@starts, @offsets.size)

Tile is Equal

pub type Direction = to_positions | to_numbers

// There's a group for each two tiles, so a large mesh needs larger tiles to keep its groups long.
pub fn usual_tile_bits(point_count: Size) -> TileBits {
  (u64(point_count).bit_width() / 2 + 4).clamp(14, 16)
}

pub fn Shuffle.new(order: [u32], tile_bits: TileBits) -> Shuffle {
  claim result.is_for(order)

  count = order.size.ceil_div(1 << tile_bits)
  by_position = parallel.filled_by(count, k => Tile.of_positions(order, tile_bits, count, k))
  by_number = parallel.filled_by(count, k => Tile.of_numbers(order, tile_bits, by_position, k))
  Shuffle { tile_bits, by_number, by_position }
}

fn Tile.of_positions(order: [u32], tile_bits: TileBits, count: Size, k: Size) -> Tile {
  claim result.starts.size == count + 1
    and result.has_each_of(tile_of(order, 1 << tile_bits, k), tile_bits)

  numbers = order.chunk_up_to(k, 1 << tile_bits)
  tiles = numbers.map(number => number >> tile_bits)
  var starts = List.filled(count + 1, 0)
  offsets = sorted_into_groups(List.filled_by(numbers.size, i => u16(i)), tiles, 0, edit starts)
  Tile { offsets, starts: starts.map(start => u32(start)) }
}

fn Tile.of_numbers(order: [u32], tile_bits: TileBits, by_position: [Tile], k: Size) -> Tile {
  claim result.starts.size == by_position.size + 1
  claim every other, tile in by_position {
    are_paired(order, 1 << tile_bits, other, tile.offsets_in(k), k, result.offsets_in(other))
  }

  size = 1 << tile_bits
  var starts = List.filled(by_position.size + 1, u32(0)), offsets = List<u16>()
  offsets.reserve_exact(order.chunk_up_to(k, size).size)
  for other, tile in by_position {
    spec before = offsets
    group = tile.group(k)
    for i, offset in group {
      invariant before.is_prefix_of(offsets) and offsets.size == before.size + i

      offsets.push(u16(Int(order[other * size + offset]) - k * size))
    }

    prove are_paired(order, size, other, group, k, offsets[before.size..])
    starts[other + 1] = u32(offsets.size)
  }

  Tile { offsets, starts }
}

// Each position is in the group for its number's tile, and that tile has the number in the same
// place in its own group.
pub spec fn Shuffle.is_for(self, order: [u32]) -> Bool {
  opaque

  size = 1 << @tile_bits
  count = order.size.ceil_div(size)
  @by_position.size == count
    and @by_number.size == count
    and (every tile in @by_number { tile.starts.size == count + 1 })
    and every k, tile in @by_position {
      tile.starts.size == count + 1
        and tile.has_each_of(tile_of(order, size, k), @tile_bits)
        and every other in 0..count {
          are_paired(order, size, k, tile.offsets_in(other), other, @by_number[other].offsets_in(k))
        }
    }
}

pub spec fn tile_of<T: Plain>(items: [T], size: Int, k: Int) -> [T] {
  require size >= 0, k >= 0

  items[min(k * size, items.size)..min(k * size + size, items.size)]
}

pub fn Shuffle.tile_size(self) -> Size { 1 << @tile_bits }
pub fn Shuffle.tile_count(self) -> Size { @by_number.size }

// Puts the items of tile `k` in their groups.
pub fn Shuffle.send<T: Plain>(self, direction: Direction, k: Size, items: [T], edit grouped: [T]) {
  claim @is_sent(direction, k, items, grouped)

  offsets = @senders(direction)[k].offsets[..]
  if offsets.size != grouped.size { panic("a tile has an offset for each item") }
  in_runs<8>(offsets.size, (i, begins_run) => {
    if begins_run {
      offsets.prefetch(i + lookahead)
      grouped.prefetch(i + lookahead)
    }

    grouped[i] = items[offsets[i]]
  })
}

// Fills in the items of tile `k`, given what all the tiles of the other order sent.
pub fn Shuffle.receive<T: Plain>(
  self,
  direction: Direction,
  k: Size,
  grouped: [T],
  edit items: [T],
) {
  claim @is_received(direction, k, grouped, items, @senders(direction).size)

  tile = @receivers(direction)[k]
  senders = @senders(direction)
  for other, sender in senders {
    offsets = tile.group(other)
    group = grouped[(other << @tile_bits) + sender.starts[k]..][..offsets.size]
    later = other + 2
    later_start = if senders.get(later) is some(next) {
      (later << @tile_bits) + next.starts[k]
    } else {
      0
    }

    in_runs<8>(offsets.size, (i, begins_run) => {
      invariant @is_received(direction, k, grouped, items, other)
      invariant every j in 0..i { @is_delivered(direction, k, grouped, items, offsets[j]) }

      prove @carries(direction, k, other, i, grouped, offsets[i], group[i])
      if begins_run {
        offsets.prefetch(i + lookahead)
        grouped.prefetch(later_start + i)
      }

      items[offsets[i]] = group[i]
    })
  }
}

pub proof fn Shuffle.tiles_cover(self, order: [u32]) {
  require @is_for(order)
  claim order.size <= @tile_count() * @tile_size()
}

// If every tile of `source` was sent, a tile that has received its groups has just its own items.
pub proof fn Shuffle.moves_each_item<T: Plain>(
  self,
  direction: Direction,
  order: [u32],
  positions: [u32],
  source: [T],
  grouped: [T],
  k: Int,
  items: [T],
) {
  spec size = @tile_size()
  spec origins = if direction is :to_positions { order } else { positions }

  require @is_for(order),
    is_inverse(positions, order),
    source.size == order.size,
    grouped.size == order.size
  require every other in 0..@tile_count() {
    @is_sent(direction, other, tile_of(source, size, other), tile_of(grouped, size, other))
  }

  require 0 <= k < @tile_count(), items.size == tile_of(order, size, k).size
  require @is_received(direction, k, grouped, items, @tile_count())

  claim every offset in 0..items.size {
    identical(items[offset], source[origins[k * size + offset]])
  }

  prove every offset in 0..items.size {
    identical(items[offset], source[origins[k * size + offset]])
  } by {
    @receives_each_offset(direction, order, positions, k, offset)
    @carries_the_right_item(direction, order, positions, source, grouped, k, offset, items[offset])
  }
}

fn Shuffle.senders(self, direction: Direction) -> [Tile] {
  if direction is :to_positions { @by_number } else { @by_position }
}

fn Shuffle.receivers(self, direction: Direction) -> [Tile] {
  if direction is :to_positions { @by_position } else { @by_number }
}

fn Tile.group(self, group: Size) -> [u16] {
  claim result == @offsets_in(group)

  @offsets[@starts[group]..@starts[group + 1]]
}
