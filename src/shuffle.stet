// Moves items between the caller's numbering and the visiting order, without reading at random.
//
// The two orders are unrelated. If each core picked out its own items, it would have to fetch
// nearly the whole list, and whoever next wrote the list would have to take it back from every
// core.
//
// So both orders are cut into *tiles* that fit in a core's cache. First each tile is *sent*: its
// items are grouped by the tile that they're bound for. Then each tile of the other order
// *receives* a group from every sender, and puts those items in their places.
import parallel
import ./groups { sorted_into_groups }
import ./loops { in_runs }

// An offset in a tile is a u16.
pub type TileBits = Int where 0 <= it <= 16

// How many items ahead to prefetch.
const lookahead = 512

pub type Shuffle { tile_bits: TileBits, by_number: List<Tile>, by_position: List<Tile> }

pub Shuffle is Equal

// A tile's offsets, in the order of its groups. Group g has `offsets[starts[g]..starts[g + 1]]`,
// and is in visiting order.
data Tile { offsets: List<u16>, starts: List<u32> }

pub type Direction = to_positions | to_numbers

// There's a group for each two tiles, so a large mesh needs larger tiles to keep its groups long.
pub fn usual_tile_bits(point_count: Size) -> TileBits {
  (u64(point_count).bit_width() / 2 + 4).clamp(14, 16)
}

pub fn Shuffle.new(order: [u32], tile_bits: TileBits) -> Shuffle {
  size = 1 << tile_bits
  count = order.size.ceil_div(size)
  by_position = parallel.filled_by(count, k => {
    numbers = order.chunk_up_to(k, size)
    tiles = numbers.map(number => number >> tile_bits)
    var starts = List.filled(count + 1, 0)
    offsets = sorted_into_groups(List.filled_by(numbers.size, i => u16(i)), tiles, 0, edit starts)
    Tile { offsets, starts: starts.map(start => u32(start)) }
  })

  by_number = parallel.filled_by(count, k => {
    var starts = List.filled(count + 1, u32(0)), offsets = List<u16>()
    offsets.reserve_exact(order.chunk_up_to(k, size).size)
    for other, tile in by_position {
      for offset in tile.group(k) {
        offsets.push(u16(Int(order[other * size + offset]) - k * size))
      }

      starts[other + 1] = u32(offsets.size)
    }

    Tile { offsets, starts }
  })

  Shuffle { tile_bits, by_number, by_position }
}

pub fn Shuffle.tile_size(self) -> Size { 1 << @tile_bits }
pub fn Shuffle.tile_count(self) -> Size { @by_number.size }

// Puts the items of tile `k` in their groups.
pub fn Shuffle.send<T: Plain>(self, direction: Direction, k: Size, items: [T], edit grouped: [T]) {
  offsets = @senders(direction)[k].offsets[..]
  if offsets.size != grouped.size { panic("a tile has an offset for each item") }
  in_runs<8>(offsets.size, (i, begins_run) => {
    if begins_run {
      offsets.prefetch(i + lookahead)
      grouped.prefetch(i + lookahead)
    }

    grouped[i] = items[offsets[i]]
  })
}

// Fills in the items of tile `k`, given what all the tiles of the other order sent.
pub fn Shuffle.receive<T: Plain>(
  self,
  direction: Direction,
  k: Size,
  grouped: [T],
  edit items: [T],
) {
  tile = @receivers(direction)[k]
  senders = @senders(direction)
  for other, sender in senders {
    offsets = tile.group(other)
    group = grouped[(other << @tile_bits) + sender.starts[k]..][..offsets.size]
    later = other + 2
    later_start = if senders.get(later) is some(next) {
      (later << @tile_bits) + next.starts[k]
    } else {
      0
    }

    in_runs<8>(offsets.size, (i, begins_run) => {
      if begins_run {
        offsets.prefetch(i + lookahead)
        grouped.prefetch(later_start + i)
      }

      items[offsets[i]] = group[i]
    })
  }
}

fn Shuffle.senders(self, direction: Direction) -> [Tile] {
  if direction is :to_positions { @by_number } else { @by_position }
}

fn Shuffle.receivers(self, direction: Direction) -> [Tile] {
  if direction is :to_positions { @by_position } else { @by_number }
}

fn Tile.group(self, group: Size) -> [u16] { @offsets[@starts[group]..@starts[group + 1]] }
