import random
import ./plain

fn decoded<W: Word>(block: [u8], count: Size) -> List<W>? {
  var errors = List.filled(count, W.narrow(0))
  if decode([block], edit errors) { errors } else { none }
}

fn expect_coded<W: Word + Equal>(errors: [W]) {
  block = encode(errors)
  expect block == plain.block(errors.map(error => i128(error.widen())))
  expect decoded<W>(block, errors.size) == errors.list()
}

test "a block, worked by hand" {
  // These fold to 6, 0, 5 and 4. Size 0 has the codeword 0, and size 3 has 1.
  expect encode([3, 0, -3, 2]) == [0, 3, 0x01, 0x10, 1, 0, 0b1101, 0b00_01_10]
}

test "a block of perfect predictions takes four bytes" {
  expect encode(List.filled(max_errors, 0)) == [0, 0, 0, 0]
}

test "any errors are coded as the plain version codes them, and come back" (seed: u64) {
  var rng = random.new(seed)
  errors = List.filled_by(1 + rng.below(60), _ => Int.wrap(rng.next()) >> rng.below(64))
  expect_coded(errors)
  expect_coded(errors.map(error => i32.wrap(error)))
}

test "every size, at every place in a byte" {
  for shift in 0..64 {
    for offset in 0..8 {
      expect_coded([-1 << offset, Int.min_value() >> shift, Int.max_value() >> shift, 0])
    }
  }
}

test "a full block with a run of the longest codewords" {
  // The first 50 sizes are rare, and of the rest, each is half as common as the one before.
  expect_coded(
    List.filled_by(max_errors, i => 1 << (if i < 50 { 62 - i } else { i.trailing_zeros() }))
  )
}

test "a block that's too short or too long is refused" {
  block = encode([900, -4, 0, 77_000, 5])
  for size in 0..block.size { expect decoded<Int>(block[..size], 5) is none }
  expect decoded<Int>(block + [0], 5) is none
}

test "an error that's wider than its float is refused" {
  expect decoded<i32>(encode([1 << 31]), 1) is none
}

test "no damage to a block makes the decoder panic" (seed: u64) {
  var rng = random.new(seed)
  var block = encode(List.filled_by(40, _ => Int.wrap(rng.next()) >> rng.below(64)))
  for _ in 0..20 {
    block[rng.below(block.size)] = u8.wrap(rng.next())
    _ = decoded<Int>(block, 1 + rng.below(200))
  }

  expect decoded<Int>(block, max_errors) is none
}

test "errors that are all of one size, which fill each store as far as it goes" {
  for shift in 0..64 {
    expect_coded([1] + List.filled(25, Int.min_value() >> shift))
  }
}

test "rows of errors of any spread are coded as the plain version codes them" (seed: u64) {
  var rng = random.new(seed)
  (least, spread) = (rng.below(64), 1 + rng.below(1 << rng.below(7)))
  errors = List.filled_by(
    64 + rng.below(200),
    _ => Int.wrap(rng.next()) >> min(least + rng.below(spread), 63),
  )

  expect_coded(errors)
  expect_coded(errors.map(error => i32.wrap(error >> 32)))
}

test "a row of each size, which is joined as far as it can be, at every place in a byte" {
  shift = each(0..64)
  for offset in 0..8 {
    expect_coded([-1 << offset] + List.filled(63, 0) + List.filled(66, Int.min_value() >> shift))
  }
}

// Sizes from a few to many, and from even to very skewed, so that a lookup finds one to five.
fn skewed_errors(seed: u64, count: Size) -> List<Int> {
  var rng = random.new(seed)
  (least, draws) = (rng.below(40), 1 + rng.below(3))
  List.filled_by(count, _ => {
    var size = least
    for _ in 0..draws { size += rng.next().trailing_zeros() }
    Int.wrap(rng.next()) >> max(63 - size, 0)
  })
}

test "errors with short codewords come back, and are refused if a byte is missing" (seed: u64) {
  errors = skewed_errors(seed, 300)
  expect_coded(errors)
  block = encode(errors)
  expect decoded<Int>(block[..block.size - 1], errors.size) is none
}

test "several blocks that are decoded together each come back, or are refused" {
  errors = skewed_errors(1, max_errors) + List.filled(max_errors, 0) + skewed_errors(2, 500)
  blocks = errors.chunks(max_errors).map(chunk => encode(chunk))
  var found = List.filled(errors.size, 0)
  expect decode(blocks.map(block => block[..]), edit found) and found == errors

  for spoiled in 0..blocks.size {
    cut = List.filled_by(blocks.size, k => blocks[k][..blocks[k].size - Int(k == spoiled)])
    expect not decode(cut, edit found)
  }
}

test "a block that runs out long before its errors do is refused" {
  expect decoded<Int>([64, 64, 0, 0, 7], max_errors) is none
  expect decoded<Int>([0, 1, 0x11, 1, 0, 7], max_errors) is none
}
