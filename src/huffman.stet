// A canonical Huffman code for the sizes of errors, which run from 0 to 64 bits. It's written as:
//
//   1 byte    the first symbol that's used
//   1 byte    the last one. If it's the first again, the symbol takes no bits and nothing follows
//   the rest  a 4-bit codeword length for each symbol from first to last, low half of a byte first.
//             An unused symbol's is 0
part proofs/huffman, proofs/matches

import cursor { Cursor }
import cursor/low_bits
import ./bit_fields { Reader, all_fit, has_field, has_fields }

pub const symbol_count = 65

// This keeps the decoder's table small, and lets five codewords share one load or store.
pub const max_length = 10
pub const table_size = 1 << max_length

pub type Symbol = u8 where it < symbol_count
pub type Length = u8 where it <= max_length

pub type Code { first: Symbol, pub readonly last: Symbol, lengths: [Length; symbol_count] }
  claim is_complete(@first, @last, @lengths)

// Only the symbols from first to last have codewords, and any bits start with just one of those.
// A lone symbol has none.
spec fn is_complete(first: Int, last: Int, lengths: [Length; symbol_count]) -> Bool {
  first <= last
    and (every symbol in 0..symbol_count {
      lengths[symbol] == 0 or first <= symbol <= last and first < last
    })
    and (first == last or covered_by(lengths, symbol_count) == table_size)
}

// Returns none unless the lengths make a complete code.
fn Code.of(first: Symbol, last: Symbol, lengths: [Length; symbol_count]) -> Code? {
  claim (result is not none) == is_complete(first, last, lengths)
  claim if result is some(code) {
    code.first == first and code.last == last and code.lengths == lengths
  }

  var covered = 0
  for symbol, length in lengths {
    if length == 0 { continue }
    if symbol < first or symbol > last or first == last { return none }
    covered += table_size >> length
  }

  if first == last or (first < last and covered == table_size) {
    Code { first, last, lengths }
  } else {
    none
  }
}

// Whether the code can stand for this symbol.
pub fn Code.has(self, symbol: Int) -> Bool {
  if @first == @last { symbol == @first } else { (@lengths.get(symbol) else 0) > 0 }
}

// The first bit to be written is the lowest.
pub data Codeword { bits: u16, length: Length }

// Returns a short code for symbols that occur this often.
pub fn Code.for_counts(counts: [u32; symbol_count]) -> Code {
  claim every symbol, count in counts { count == 0 or result.has(symbol) }
  claim counts[result.last] > 0

  first = counts.find_where(count => count > 0) else panic("a code needs a symbol")
  last = counts.find_last_where(count => count > 0) else panic("a code needs a symbol")

  // If the tree is too deep, rare symbols are taken to be commoner until it isn't.
  var least_count = counts.sum(count => Int(count)) / table_size + 1
  var depths = tree_depths(counts, least_count)
  while depths.any(depth => depth > max_length) {
    least_count *= 2
    depths = tree_depths(counts, least_count)
  }

  var lengths: [Length; symbol_count] = [0; symbol_count]
  for symbol, depth in depths { lengths[symbol] = depth }

  // The tree isn't proved, so it's checked, since a bad code would lose a step without a word.
  code = Code.of(u8(first), u8(last), lengths) else panic("a Huffman code is complete")
  for symbol, count in counts {
    if count > 0 and not code.has(symbol) { panic("a Huffman code has each symbol") }
  }

  code
}

// Joins the two lightest trees until one is left, and returns each symbol's depth in it. Ties are
// part of the format: a leaf goes before a joined tree, a higher symbol before a lower one, and an
// older tree before a newer one.
fn tree_depths(counts: [u32; symbol_count], least_count: Int) -> [u8; symbol_count] {
  // The leaves come first, from the lightest. Joined trees follow, and are made in order of weight.
  var weights = [0; 2 * symbol_count], symbols = [0; symbol_count], leaf_count = 0
  for symbol, count in counts {
    if count == 0 { continue }
    weight = max(Int(count), least_count)
    var at = leaf_count
    while at > 0 and weights[at - 1] >= weight {
      (weights[at], symbols[at]) = (weights[at - 1], symbols[at - 1])
      at -= 1
    }

    (weights[at], symbols[at]) = (weight, symbol)
    leaf_count += 1
  }

  root = 2 * leaf_count - 2
  var parents = [0; 2 * symbol_count], next_leaf = 0, next_joined = leaf_count
  for parent in leaf_count..=root {
    for _ in 0..2 {
      is_leaf = next_leaf < leaf_count
        and (next_joined == parent or weights[next_leaf] <= weights[next_joined])
      child = if is_leaf { next_leaf } else { next_joined }
      if is_leaf { next_leaf += 1 } else { next_joined += 1 }
      weights[parent] += weights[child]
      parents[child] = parent
    }
  }

  var node_depths = [u8(0); 2 * symbol_count], depths = [u8(0); symbol_count]
  for node in reverse 0..root { node_depths[node] = node_depths[parents[node]] + 1 }
  for leaf in 0..leaf_count { depths[symbols[leaf]] = node_depths[leaf] }
  depths
}

pub spec fn Code.written_size(self) -> Int {
  if @first == @last { 2 } else { 3 + (@last - @first) / 2 }
}

// The bytes begin with this code.
pub spec fn Code.is_written_in(self, bytes: [u8]) -> Bool {
  bytes.size >= @written_size()
    and bytes[0] == @first
    and bytes[1] == @last
    and (@first == @last or every i in 0..@last - @first + 1 {
      half_byte(bytes[2 + i / 2], i) == @lengths[@first + i]
    })
}

inline fn half_byte(byte: u8, i: Int) -> u8 { (byte >> ((i & 1) * 4)) & 15 }

pub fn Code.write(self, edit output: List<u8>) {
  claim if (old output).is_empty() { @is_written_in(output) and output.size == @written_size() }

  output.extend([@first, @last])
  if @first == @last { return }
  used = @lengths[@first..@last + 1]
  for k in 0..used.size.ceil_div(2) {
    invariant if (old output).is_empty() {
      output.size == 2 + k
        and output[0] == @first
        and output[1] == @last
        and every i in 0..min(2 * k, used.size) { half_byte(output[2 + i / 2], i) == used[i] }
    }

    output.push(used[2 * k] | ((used.get(2 * k + 1) else 0) << 4))
  }
}

// Returns none unless the code is complete.
pub fn Code.read(edit input: Cursor) -> Code? {
  spec bytes = old input.rest

  // Any code reads back.
  claim every code: Code {
    if code.is_written_in(bytes) {
      result == code and input.rest == bytes[code.written_size()..]
    }
  }

  first = try Symbol.of(input.u8() catch _ { return none })
  last = try Symbol.of(input.u8() catch _ { return none })
  var lengths: [Length; symbol_count] = [0; symbol_count]
  if first < last {
    pairs = input.bytes((last - first) / 2 + 1) catch _ { return none }
    for i in 0..Int(last - first) + 1 {
      lengths[first + i] = try Length.of(half_byte(pairs[i / 2], i))
    }
  }

  Code.of(first, last, lengths)
}

pub spec fn Code.length_of(self, symbol: Int) -> u8 {
  claim result <= max_length

  @lengths.get(symbol) else 0
}

// Codewords count up through the symbols of each length, starting with the shortest.
pub spec fn Code.bits_of(self, symbol: Int) -> u16 {
  opaque

  claim result >> @length_of(symbol) == 0

  length = @length_of(symbol)
  if length == 0 { return 0 }
  proof number_fits(self, symbol)
  backward(u16(number_at(@lengths, length, symbol)), length)
}

pub spec fn Code.bits_of_each(self, symbols: [u8]) -> [u64] {
  opaque

  claim result.size == symbols.size
    and every i in 0..symbols.size { result[i] == @bits_of(symbols[i]) }
  claim all_fit(result, @length_of_each(symbols))

  symbols.map(symbol => u64(@bits_of(symbol)))
}

pub spec fn Code.length_of_each(self, symbols: [u8]) -> [u8] {
  opaque

  claim result.size == symbols.size
    and every i in 0..symbols.size { result[i] == @length_of(symbols[i]) }

  symbols.map(symbol => @length_of(symbol))
}

inline fn backward(number: u16, length: Length) -> u16 {
  require length > 0

  number.reverse_bits() >> (16 - length)
}

pub spec fn Code.has_codewords(self, codewords: [Codeword; symbol_count]) -> Bool {
  every symbol in 0..symbol_count {
    codewords[symbol].bits == @bits_of(symbol) and codewords[symbol].length == @length_of(symbol)
  }
}

pub fn Code.codewords(self) -> [Codeword; symbol_count] {
  claim @has_codewords(result)

  var counts = [u16(0); max_length + 1], next = [u16(0); max_length + 1]
  for symbol in Int(@first)..Int(@last) + 1 { counts[@lengths[symbol]] += 1 }

  prove every length in 1..max_length + 1 {
    counts[length] == tally(@lengths, length, symbol_count)
  }

  for length in 1..max_length {
    invariant every shorter in 1..length + 1 { next[shorter] == number_at(@lengths, shorter, 0) }

    next[length + 1] = (next[length] + counts[length]) << 1
  }

  var codewords = [Codeword { bits: 0, length: 0 }; symbol_count]
  for symbol in Int(@first)..Int(@last) + 1 {
    invariant every length in 1..max_length + 1 {
      next[length] == number_at(@lengths, length, symbol)
    }

    invariant every other in 0..symbol_count {
      codewords[other].bits == (if other < symbol { @bits_of(other) } else { 0 })
        and codewords[other].length == if other < symbol { @length_of(other) } else { 0 }
    }

    length = @lengths[symbol]
    if length == 0 { continue }
    codewords[symbol] = Codeword { bits: backward(next[length], length), length }
    next[length] += 1
  }

  codewords
}

// No codeword starts with another.
pub proof fn Code.is_prefix_free(self, a: Int, b: Int) {
  require a != b, 0 < @length_of(a) <= @length_of(b)
  claim @bits_of(b) & ((1 << @length_of(a)) - 1) != @bits_of(a)

  (short, long) = (@length_of(a), @length_of(b))
  (first, second) = (number_at(@lengths, short, a), number_at(@lengths, long, b))
  number_fits(self, a)
  if short == long {
    tally_grows(@lengths, short, min(a, b) + 1, max(a, b))
  } else {
    tally_grows(@lengths, short, a + 1, symbol_count)
    longer_numbers_come_later(@lengths, short, long)
  }

  prefixes_differ(u16(first), short, u16(second), long)
}

// The bytes have these symbols' codewords, starting at this bit.
pub spec fn Code.spells(self, bytes: [u8], position: Int, symbols: [u8]) -> Bool {
  (every symbol in symbols { @has(symbol) })
    and has_fields(bytes, position, @bits_of_each(symbols), @length_of_each(symbols))
}

pub spec fn Code.bit_count(self, symbols: [u8]) -> Int { @length_of_each(symbols).sum() }

// The bytes have just these symbols' codewords, padded to a whole byte.
pub spec fn Code.is_encoding(self, bytes: [u8], symbols: [u8]) -> Bool {
  opaque

  @spells(bytes, 0, symbols) and bytes.size == @bit_count(symbols).ceil_div(8)
}

// Decodes a known number of symbols. `advance` does most of them and `finish` does the rest, so
// that a caller can have several decoders take turns. Each lookup has to wait for the one before,
// and the processor can then work on another's in the meantime.
pub type Decoder {
  code: Code,
  matches: List<Match>,
  input: Reader,
  symbols: List<u8>,
  decoded: Size,
}
  claim @decoded <= @symbols.size
  claim if @code.first == @code.last { @decoded == @symbols.size } else { @code.is_table(@matches) }

  // The symbols so far are those whose codewords have been read.
  claim @code.spells(@input.input(), 0, @symbols[..@decoded])
  claim @input.position == @code.bit_count(@symbols[..@decoded])

// What a decoder was made for, which never changes.
pub spec data Job { code: Code, input: List<u8>, count: Int }

pub spec fn Decoder.job(self) -> Job {
  Job { code: @code, input: @input.input(), count: @symbols.size }
}

// What some bits start with. Its lowest byte is how many of them that takes, the next is a count of
// up to five symbols, and those follow.
type Match = u64

// Five lookups take at most 50 bits, so they can share a load. Each stores eight bytes.
const lookups_per_turn = 5
const room_for_turn = 8 * lookups_per_turn

pub fn Decoder.new(code: Code, input: [u8], count: Size) -> Decoder {
  claim result.job() == Job { code, input, count }

  is_lone = code.first == code.last
  symbols = List.filled(count, u8(code.first))
  decoded = if is_lone { count } else { 0 }
  Decoder {
    code,
    matches: if is_lone { [] } else { code.matches() },
    input: Reader.new(input),
    symbols,
    decoded,
  }
}

// Returns false, and does nothing, if it's too near the end.
pub inline fn Decoder.advance(edit self) -> Bool {
  claim @job() == (old self).job()

  if @decoded + room_for_turn > @symbols.size or @input.is_past_end() { return false }
  spec done = @symbols[..@decoded]
  (width, count) =
    look_up(@matches, @input, edit @symbols[@decoded..@decoded + room_for_turn], proof_only(@code))
  proof spelling_goes_on(
    @code,
    @input.input(),
    0,
    done,
    @symbols[@decoded..@decoded + room_for_turn][..count],
  )
  @input.skip(width)
  @decoded += count
  true
}

// Puts the next few symbols in `next`, and returns how many bits they take and how many they are.
inline fn look_up(
  tables: [Match],
  input: Reader,
  edit next: [u8],
  code: ProofOnly<Code>,
) -> (u8, Int) {
  proved require code.is_table(tables) and next.size == room_for_turn
  claim 0 <= result.1 <= next.size and result.0 == code.bit_count(next[..result.1])
  claim code.spells(input.input(), input.position, next[..result.1])

  matches = tables[table_size..2 * table_size]
  var upcoming = input.peek(), total = u64(0)
  for turn in 0..lookups_per_turn {
    // Neither sum outgrows its byte, and the load has enough bits left.
    invariant width_of(total) <= max_length * turn and count_of(total) <= 5 * turn
    invariant width_of(total) == code.bit_count(next[..count_of(total)])

    spec done = next[..count_of(total)]
    found = matches[upcoming % table_size]
    proof match_is_in_input(
      code,
      tables,
      input.input(),
      input.position + width_of(total),
      upcoming,
      56 - width_of(total),
    )
    proof totals_add_up(total, found)
    upcoming >>= found & 63
    next.store_le64(Int((total >> 8) & 31), found >> 16)
    proof symbols_are_stored(next, count_of(total), found)
    proof spelling_goes_on(code, input.input(), input.position, done, symbols_of(found))

    // This adds up the bits and the counts at once. What it makes of the symbols isn't used.
    total +%= found
  }

  (u8.wrap(total), Int((total >> 8) & 31))
}

// Returns the symbols, or none unless their codewords take up just the whole input.
pub fn Decoder.finish(take self) -> List<u8>? {
  claim if result is some(symbols) {
    symbols.size == @symbols.size and every symbol in symbols { symbol <= @code.last }
  }

  // Any symbols come back from their codewords.
  claim every wanted: List<u8> {
    if wanted.size == @symbols.size and @code.is_encoding(@input.input(), wanted) {
      result == wanted
    }
  }

  Decoder { code, matches, input: reader, symbols: found, decoded } = take self
  var input = take reader, symbols = take found
  spec bytes = input.input()
  spec count = symbols.size
  prove every wanted: List<u8> {
    if wanted.size == count and code.is_encoding(bytes, wanted) {
      symbols[..decoded] == wanted[..decoded]
    }
  } by {
    spellings_agree(code, bytes, symbols[..decoded], wanted, decoded)
  }

  for i in decoded..symbols.size {
    invariant every wanted: List<u8> {
      if wanted.size == count and code.is_encoding(bytes, wanted) {
        symbols[..i] == wanted[..i] and input.position == code.bit_count(wanted[..i])
      }
    }

    upcoming = input.peek()
    prove every wanted: List<u8> {
      if wanted.size == count and code.is_encoding(bytes, wanted) {
        input.position <= 8 * bytes.size
          and symbol_in(matches[table_size + upcoming % table_size], 0) == wanted[i]
          and code.bit_count(wanted[..i + 1]) == input.position + code.length_of(wanted[i])
      }
    } by {
      next_symbol_is_found(code, matches, bytes, wanted, i, upcoming)
    }

    if input.is_past_end() { return none }
    proof first_symbol_is_in_range(code, matches, upcoming % table_size)
    symbols[i] = u8.wrap(matches[table_size + upcoming % table_size] >> 16)
    input.skip(code.lengths[symbols[i]])
  }

  if input.is_in_last_byte() { symbols } else { none }
}

// Returns a table for each number of bits, where the one for n bits starts at 2^n. An entry is a
// first symbol followed by an entry of a smaller table.
fn Code.matches(self) -> List<Match> {
  claim @is_table(result)

  var matches = List.filled(2 * table_size, u64(0))
  codewords = @codewords()
  for width in 1..max_length + 1 {
    invariant width <= max_length or @are_found(matches, symbol_count)

    // Each codeword is taken to use up at least two bits, which keeps an entry to five symbols. So
    // nothing would read this table.
    if width == max_length - 1 { continue }
    for symbol in Int(@first)..Int(@last) + 1 {
      invariant @are_true(matches)
      invariant width < max_length or @are_found(matches, symbol)

      Codeword { bits, length } = codewords[symbol]
      if length == 0 or length > width { continue }
      rest_size = 1 << rest_width(width, length)
      for i in 0..1 << (width - length) {
        invariant @are_true(matches)
        invariant width < max_length or @are_found(matches, symbol)
        invariant width < max_length or every j in 0..i { @is_found(matches, symbol, j) }

        found = after(u8(symbol), length, matches[rest_size + (i & (rest_size - 1))])
        proof tables_stay_true(self, matches, width, u8(symbol), i)
        matches[(1 << width) + bits + (i << length)] = found
      }
    }
  }

  matches
}

inline fn rest_width(width: Size, length: u8) -> Int { max(width - max(Int(length), 2), 0) }

// A symbol, and then the rest.
inline fn after(symbol: u8, length: u8, rest: Match) -> Match {
  head = (u64(symbol) << 16) | (1 << 8) | u64(length)
  head +% (rest & 0xffff) +% ((rest >> 16) <<% 24)
}
