import random
import cursor/low_bits

fn code_for(counts: [(Int, u32)]) -> Code {
  var all = [u32(0); symbol_count]
  for (symbol, count) in counts { all[symbol] = count }
  Code.for_counts(all)
}

fn Code.written(self) -> List<u8> {
  var output = List<u8>()
  @write(edit output)
  output
}

fn Code.decoded(self, input: [u8], count: Size) -> List<u8>? {
  var decoder = Decoder.new(self, input, count)
  while decoder.advance() {}
  decoder.finish()
}

fn read_code(bytes: [u8]) -> Code? {
  var input = cursor.new(bytes)
  Code.read(edit input)
}

test "a code, worked by hand" {
  // The codewords are 10, 0 and 11, which are stored backward.
  code = code_for([(3, 1), (4, 5), (6, 2)])
  expect code.written() == [3, 6, 0x12, 0x20]
  expect code.codewords()[3..7].map(codeword => codeword.bits) == [0b01, 0, 0, 0b11]
}

test "a lone symbol takes no bits" {
  code = code_for([(64, 9)])
  expect code.written() == [64, 64] and read_code([64, 64]) == code
  expect code.decoded([], 3) == [64, 64, 64] and code.decoded([0], 3) is none
}

test "however skewed the counts, a code reads back and decodes each codeword" (seed: u64) {
  var rng = random.new(seed)
  counts =
    List.filled_by(1 + rng.below(200), _ => (rng.below(symbol_count), u32(1) << rng.below(20)))
  code = code_for(counts)
  expect read_code(code.written()) == code

  // Each symbol is there, and is followed by others at random.
  symbols = counts.flat_map(((symbol, _)) => [u8(symbol), u8(counts[rng.below(counts.size)].0)])
  codewords = code.codewords()
  var writer = low_bits.Writer.new()
  for symbol in symbols { writer.put(codewords[symbol].bits, codewords[symbol].length) }
  expect code.decoded(writer.finish(), symbols.size) == symbols
}

test "an impossible code is refused" {
  expect read_code([0]) is none and read_code([0, 2, 0x21]) is none  // It's cut short.
  expect read_code([65, 65]) is none and read_code([2, 1, 0x11]) is none  // Its range is wrong.
  expect read_code([0, 1, 0x21]) is none  // Some bits match no codeword.
  expect read_code([0, 2, 0x11, 0x01]) is none  // Some match two.
  expect read_code([0, 2, 0x11, 0x0b]) is none  // A codeword is too long.
}

test "the deepest trees that a block's counts can make still give a complete code" {
  // Each count is the sum of the two before, until they fill a block. Any other symbols occur once.
  var counts = [u32(each(0, 1)); symbol_count], (a, b) = (u32(1), u32(1))
  for symbol in 0..18 {
    counts[symbol] = a
    (a, b) = (b, a + b)
  }

  code = Code.for_counts(counts)
  expect read_code(code.written()) == code
}

data Tree { weight: Int, symbols: List<Int> }

// Joins the two lightest trees until one is left, and returns each symbol's depth in it.
fn plain_depths(counts: [u32; symbol_count], least_count: Int) -> [u8; symbol_count] {
  var trees = List<Tree>(), depths = [u8(0); symbol_count]
  for symbol, count in counts {
    if count > 0 {
      trees.push(Tree { weight: max(Int(count), least_count), symbols: [symbol] })
    }
  }

  trees.sort_by(tree => -tree.weight)
  while trees.pop() is some(a) and trees.pop() is some(b) {
    joined = Tree { weight: a.weight + b.weight, symbols: a.symbols + b.symbols }
    for symbol in joined.symbols { depths[symbol] += 1 }
    trees.insert(trees.partition_point(tree => tree.weight > joined.weight), joined)
  }

  depths
}

// Codewords count up through the symbols of each length, starting with the shortest.
fn Code.plain_codewords(self) -> [Codeword; symbol_count] {
  var codewords = [Codeword { bits: 0, length: 0 }; symbol_count], next = u16(0)
  for length in u8(1)..=max_length {
    next <<= 1
    for symbol in @first..=@last {
      if @lengths[symbol] != length { continue }
      codewords[symbol] = Codeword { bits: next.reverse_bits() >> (16 - length), length }
      next += 1
    }
  }

  codewords
}

test "a tree and its codewords are those of the plain version, even with many ties" (seed: u64) {
  var rng = random.new(seed), counts = [u32(0); symbol_count]
  most = 1 << rng.below(12)
  for _ in 0..=rng.below(200) { counts[rng.below(symbol_count)] = u32(1 + rng.below(most)) }
  least_count = 1 + rng.below(4)
  expect tree_depths(counts, least_count) == plain_depths(counts, least_count)

  code = Code.for_counts(counts)
  expect code.codewords() == code.plain_codewords()
}
