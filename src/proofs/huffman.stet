// The words and lemmas for huffman.stet's proofs.
part of huffman

// How many of the ten-bit strings start with the codeword of one of the first few symbols.
spec fn covered_by(lengths: [Length; symbol_count], count: Int) -> Int {
  require 0 <= count <= symbol_count

  if count == 0 { return 0 }
  covered_by(lengths, count - 1)
    + if lengths[count - 1] == 0 { 0 } else { table_size >> lengths[count - 1] }
}

// How many of the first few symbols have this length.
spec fn tally(lengths: [Length; symbol_count], length: Int, count: Int) -> Int {
  require 0 <= count <= symbol_count
  claim result >= 0

  if count == 0 {
    0
  } else {
    tally(lengths, length, count - 1) + Int(lengths[count - 1] == length)
  }
}

// The next codeword of this length, as a number, once the first few symbols have had theirs.
spec fn number_at(lengths: [Length; symbol_count], length: Int, count: Int) -> Int {
  require 0 <= count <= symbol_count
  decreases length
  claim result >= 0

  if length <= 0 {
    0
  } else {
    2 * number_at(lengths, length - 1, symbol_count) + tally(lengths, length, count)
  }
}

proof fn tally_grows(lengths: [Length; symbol_count], length: Int, from: Int, to: Int) {
  require 0 <= from <= to <= symbol_count
  claim tally(lengths, length, from) <= tally(lengths, length, to)
}

proof fn longer_numbers_come_later(lengths: [Length; symbol_count], short: Int, long: Int) {
  require 0 < short <= long <= max_length
  claim number_at(lengths, long, symbol_count)
    >= number_at(lengths, short, symbol_count) << (long - short)
  claim short == long
    or number_at(lengths, long, 0) >= number_at(lengths, short, symbol_count) << (long - short)

  if short < long { longer_numbers_come_later(lengths, short, long - 1) }
}

// What `covered_by` adds up, in order of length.
spec fn weighted_tally(lengths: [Length; symbol_count], longest: Int, count: Int) -> Int {
  require 0 <= count <= symbol_count

  if longest <= 0 {
    0
  } else {
    2 * weighted_tally(lengths, longest - 1, count) + tally(lengths, longest, count)
  }
}

proof fn one_symbol_adds_its_share(lengths: [Length; symbol_count], longest: Int, symbol: Int) {
  require 0 <= symbol < symbol_count, 0 <= longest <= max_length
  claim weighted_tally(lengths, longest, symbol + 1)
    == weighted_tally(lengths, longest, symbol)
      + if 0 < lengths[symbol] <= longest { 1 << (longest - lengths[symbol]) } else { 0 }

  if longest > 0 { one_symbol_adds_its_share(lengths, longest - 1, symbol) }
}

proof fn weighted_tally_is_covered(lengths: [Length; symbol_count], count: Int) {
  require 0 <= count <= symbol_count
  claim weighted_tally(lengths, max_length, count) == covered_by(lengths, count)

  if count > 0 {
    weighted_tally_is_covered(lengths, count - 1)
    one_symbol_adds_its_share(lengths, max_length, count - 1)
  }
}

proof fn number_fits(code: Code, symbol: Int) {
  spec length = code.length_of(symbol)

  require length > 0

  claim number_at(code.lengths, length, symbol) < 1 << length

  tally_grows(code.lengths, length, symbol + 1, symbol_count)
  longer_numbers_come_later(code.lengths, length, max_length)
  weighted_tally_is_covered(code.lengths, symbol_count)

  prove number_at(code.lengths, length, symbol) < number_at(code.lengths, length, symbol_count)
}

proof fn prefixes_differ(first: u16, short: u8, second: u16, long: u8) {
  require 0 < short <= long <= max_length, first < 1 << short, second < 1 << long
  require second >> (long - short) != first
  claim backward(second, long) & ((1 << short) - 1) != backward(first, short) by bits
}
