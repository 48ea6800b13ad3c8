import random

fn code_for(counts: [(Int, u32)]) -> Code {
  var all = [u32(0); symbol_count]
  for (symbol, count) in counts { all[symbol] = count }
  Code.for_counts(all)
}

fn Code.written(self) -> List<u8> {
  var output = List<u8>()
  @write(edit output)
  output
}

fn read_code(bytes: [u8]) -> Code? {
  var input = cursor.new(bytes)
  Code.read(edit input)
}

test "a code, worked by hand" {
  // The codewords are 10, 0 and 11, which are stored backward.
  code = code_for([(3, 1), (4, 5), (6, 2)])
  expect code.written() == [3, 6, 0x12, 0x20]
  expect code.codewords()[3..7].map(codeword => codeword.bits) == [0b01, 0, 0, 0b11]
}

test "a lone symbol takes no bits" {
  code = code_for([(64, 9)])
  expect code.written() == [64, 64] and read_code([64, 64]) == code
  expect code.matches().all(found => found == Match { symbol: 64, length: 0 })
}

test "however skewed the counts, a code reads back and decodes each codeword" (seed: u64) {
  var rng = random.new(seed)
  counts =
    List.filled_by(1 + rng.below(200), _ => (rng.below(symbol_count), u32(1) << rng.below(20)))
  code = code_for(counts)
  expect read_code(code.written()) == code

  (codewords, matches) = (code.codewords(), code.matches())
  for (symbol, _) in counts {
    Codeword { bits, length } = codewords[symbol]
    followed = (Int(bits) | (rng.below(table_size) << length)) % table_size
    expect matches[followed] == Match { symbol: u8(symbol), length }
  }
}

test "an impossible code is refused" {
  expect read_code([0]) is none and read_code([0, 2, 0x21]) is none  // It's cut short.
  expect read_code([65, 65]) is none and read_code([2, 1, 0x11]) is none  // Its range is wrong.
  expect read_code([0, 1, 0x21]) is none  // Some bits match no codeword.
  expect read_code([0, 2, 0x11, 0x01]) is none  // Some match two.
  expect read_code([0, 2, 0x11, 0x0b]) is none  // A codeword is too long.
}
