import random

fn Shuffle.moved(self, direction: Direction, items: [u32]) -> List<u32> {
  size = @tile_size()
  var grouped = List.filled(items.size, u32(0)), moved = List.filled(items.size, u32(0))
  for k in 0..@tile_count() {
    @send(direction, k, items.chunk_up_to(k, size), edit grouped.chunk_up_to(k, size))
  }

  for k in 0..@tile_count() {
    @receive(direction, k, grouped, edit moved.chunk_up_to(k, size))
  }

  moved
}

fn expect_moved(count: Size, tile_bits: TileBits, seed: u64) {
  numbers = List.filled_by(count, number => u32(number))
  var rng = random.new(seed), order = copy numbers
  rng.shuffle(edit order)
  shuffle = Shuffle.new(order, tile_bits)
  expect shuffle.moved(:to_positions, numbers) == order
  expect shuffle.moved(:to_numbers, order) == numbers
}

test "each item moves to its position, and back to its number" (count: u8, seed: u64) {
  expect_moved(count, each(0, 2, 6, 14), seed)
}

test "so does one at the end of the largest tile" { expect_moved(65_540, 16, 1) }

test usual_tile_bits {
  0           => 14
  1_000_000   => 14
  4_000_000   => 15
  20_000_000  => 16
  0xffff_ffff => 16
}
