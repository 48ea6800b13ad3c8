// A canonical Huffman code for the sizes of errors, which run from 0 to 64 bits. It's written as:
//
//   1 byte    the first symbol that's used
//   1 byte    the last one. If it's the first again, the symbol takes no bits and nothing follows
//   the rest  a 4-bit codeword length for each symbol from first to last, low half of a byte first.
//             An unused symbol's is 0
import cursor { Cursor }

pub const symbol_count = 65

// This keeps the decoder's table small, and lets five codewords share one load or store.
pub const max_length = 10
pub const table_size = 1 << max_length

pub type Symbol = u8 where it < symbol_count
pub type Length = u8 where it <= max_length

pub type Code { first: Symbol, pub readonly last: Symbol, lengths: [Length; symbol_count] }

// The first bit to be written is the lowest.
pub data Codeword { bits: u16, length: Length }
pub data Match { symbol: Symbol, length: Length }

// Returns a short code for symbols that occur this often.
pub fn Code.for_counts(counts: [u32; symbol_count]) -> Code {
  first = counts.find_where(count => count > 0) else panic("a code needs a symbol")
  last = counts.find_last_where(count => count > 0) else panic("a code needs a symbol")

  // If the tree is too deep, rare symbols are taken to be commoner until it isn't.
  var least_count = counts.sum(count => Int(count)) / table_size + 1
  var depths = tree_depths(counts, least_count)
  while depths.any(depth => depth > max_length) {
    least_count *= 2
    depths = tree_depths(counts, least_count)
  }

  var lengths: [Length; symbol_count] = [0; symbol_count]
  for symbol, depth in depths { lengths[symbol] = depth }
  Code { first: u8(first), last: u8(last), lengths }
}

data Tree { weight: Int, symbols: List<Int> }

// Joins the two lightest trees until one is left, and returns each symbol's depth in it.
fn tree_depths(counts: [u32; symbol_count], least_count: Int) -> [u8; symbol_count] {
  var trees = List<Tree>(), depths = [u8(0); symbol_count]
  for symbol, count in counts {
    if count > 0 {
      trees.push(Tree { weight: max(Int(count), least_count), symbols: [symbol] })
    }
  }

  trees.sort_by(tree => -tree.weight)
  while trees.pop() is some(a) and trees.pop() is some(b) {
    joined = Tree { weight: a.weight + b.weight, symbols: a.symbols + b.symbols }
    for symbol in joined.symbols { depths[symbol] += 1 }
    trees.insert(trees.partition_point(tree => tree.weight > joined.weight), joined)
  }

  depths
}

pub fn Code.write(self, edit output: List<u8>) {
  output.extend([@first, @last])
  if @first == @last { return }
  for pair in @lengths[@first..@last + 1].chunks(2) {
    output.push(pair[0] | ((pair.get(1) else 0) << 4))
  }
}

// Returns none unless the code is complete, which means that any bits start with just one codeword.
pub fn Code.read(edit input: Cursor) -> Code? {
  first = try Symbol.of(input.u8() catch _ { return none })
  last = try Symbol.of(input.u8() catch _ { return none })
  var lengths: [Length; symbol_count] = [0; symbol_count]
  if first == last { return Code { first, last, lengths } }
  if first > last { return none }

  pairs = input.bytes((last - first) / 2 + 1) catch _ { return none }
  var covered = 0
  for i in 0..=Int(last - first) {
    length = try Length.of((pairs[i / 2] >> (i % 2 * 4)) & 15)
    lengths[first + i] = length
    if length > 0 { covered += table_size >> length }
  }

  if covered == table_size { Code { first, last, lengths } } else { none }
}

// Codewords count up through the symbols of each length, starting with the shortest.
pub fn Code.codewords(self) -> [Codeword; symbol_count] {
  var codewords = [Codeword { bits: 0, length: 0 }; symbol_count], next = u16(0)
  for length in 1..=max_length {
    next <<= 1
    for symbol in @first..=@last {
      if @lengths[symbol] != length { continue }
      codewords[symbol] = Codeword {
        bits: next.reverse_bits() >> (16 - length),
        length: u8(length),
      }

      next += 1
    }
  }

  codewords
}

// Returns what each value of a stream's next `max_length` bits starts with.
pub fn Code.matches(self) -> [Match; table_size] {
  var matches = [Match { symbol: @first, length: 0 }; table_size]
  for symbol, codeword in @codewords() {
    if codeword.length == 0 { continue }
    for bits in Int(codeword.bits)..table_size by 1 << codeword.length {
      matches[bits] = Match { symbol: u8(symbol), length: codeword.length }
    }
  }

  matches
}
