// Codes a block of prediction errors, each as its size and its low bits.
//
// The errors 0, -1, 1, -2, 2… are first folded to 0, 1, 2, 3, 4…. A folded error's *size* is the
// number of bits that it needs, and its *low bits* are those below its leading 1. A block holds:
//
//   a Huffman code for the sizes (huffman.stet)
//   2 bytes, little-endian, with the length in bytes of the next part
//   the codeword of each error's size
//   the low bits of each error
//
// The last two parts go lowest bit first, and each is padded with zeros to a whole byte.
import cursor
import cursor/low_bits { peek_at }
import ./bit_fields { Writer, row_size }
import ./huffman { Code, Codeword, Match, Symbol, symbol_count, table_size }
import ./ordered { Word }

// Each block has its own code, so it can follow the errors as they vary across a mesh, and can be
// coded on any core. Blocks of this size stay in a core's cache.
pub const max_errors = 8192

// The most bits that one 64-bit load or store can move, wherever in a byte they start.
const max_run = 56
const codewords_per_run = max_run / huffman.max_length

// The leading 1 of a folded error of each size, and the bits below it. Size 0 has neither.
data Shape { leading_one: u64, low_mask: u64, low_count: Int where 0 <= it < 64 }

const shapes = all_shapes()

fn all_shapes() -> [Shape; symbol_count] {
  var all = [Shape { leading_one: 0, low_mask: 0, low_count: 0 }; symbol_count]
  for size in 1..symbol_count {
    leading_one = u64(1) << (size - 1)
    all[size] = Shape { leading_one, low_mask: leading_one - 1, low_count: size - 1 }
  }

  all
}

pub fn encode<W: Word>(errors: [W]) -> List<u8> {
  require 1 <= errors.size <= max_errors

  sizes = sizes_of(errors)
  counts = count_sizes(sizes)
  code = Code.for_counts(counts)
  codewords = code.codewords()

  var size_bits = 0, low_bits = 0
  for size, count in counts {
    size_bits += Int(count) * codewords[size].length
    low_bits += Int(count) * low_count(u8(size))
  }

  var header = List<u8>()
  code.write(edit header)
  header.put_le16(u16(size_bits.ceil_div(8)))
  lows_start = header.size + size_bits.ceil_div(8)
  end = lows_start + low_bits.ceil_div(8)

  // A writer spills into the next eight bytes, so the parts have to be written in order.
  var block = List.filled(end + 8, u8(0))
  block[..header.size].copy_from(header)
  if size_bits > 0 { write_sizes(sizes, codewords, edit block[header.size..]) }
  if low_bits > 0 { write_low_bits(errors, sizes, edit block[lows_start..]) }
  block.truncate(end)
  block
}

// Fills `errors` from a block, and returns false if the block doesn't hold just that many.
pub simd fn decode<W: Word>(block: [u8], edit errors: [W]) -> Bool {
  require errors.size <= max_errors

  var input = cursor.new(block)
  code = Code.read(edit input) else return false
  if code.last > W.width { return false }
  sizes = input.bytes(input.le16()) catch _ { return false }
  lows = input.rest
  matches = code.matches()

  // Past the end of a part, `peek_at` gives zeros, so the lengths are checked only once.
  var sizes_at = 0, lows_at = 0, upcoming = u64(0)
  in_runs<codewords_per_run>(errors.size, (i, begins_run) => {
    if begins_run { upcoming = peek_at(sizes, sizes_at) }
    Match { symbol: size, length } = matches[upcoming % table_size]
    upcoming >>= length
    sizes_at += length
    errors[i] = W.narrow(unfold(read_folded(lows, lows_at, size)))
    lows_at += shapes[size].low_count
  })

  sizes_at.ceil_div(8) == sizes.size and lows_at.ceil_div(8) == lows.size
}

fn fold(error: Int) -> u64 {
  claim unfold(result) == error by bits

  u64.wrap((error <<% 1) ^ (error >> 63))
}

fn unfold(folded: u64) -> Int { Int.wrap((folded >> 1) ^ (u64(0) -% (folded & 1))) }

inline fn size_of<W: Word>(error: W) -> u8 { u8(fold(error.widen()).bit_width()) }
inline fn low_count(size: u8) -> u8 { max(size, 1) - 1 }

inline fn low_bits_of<W: Word>(error: W, count: u8) -> u64 {
  fold(error.widen()) & ~(u64.max_value() <<% (count & 63))
}

simd fn sizes_of<W: Word>(errors: [W]) -> List<u8> {
  var sizes = List.filled(errors.size, u8(0)), at: Size = 0
  while at + row_size <= errors.size {
    var row = [u8(0); row_size]
    for k in 0..row_size { row[k] = size_of(errors[at + k]) }
    for k in 0..row_size { sizes[at + k] = row[k] }
    at += row_size
  }

  for i in at..errors.size { sizes[i] = size_of(errors[i]) }
  sizes
}

// A block's sizes are mostly close together, so a vector pass for each beats counting them singly.
simd fn count_sizes(sizes: [u8]) -> [u32; symbol_count] {
  require sizes.size <= max_errors

  whole = sizes.size / row_size * row_size
  var counts = [u32(0); symbol_count], least = u8(64), most = u8(0)
  for size in sizes[whole..] { counts[size] += 1 }
  for size in sizes[..whole] { (least, most) = (min(least, size), max(most, size)) }
  for size in least..=most {
    // A block has 128 rows, so a byte can hold a lane's count.
    var lanes = [u8(0); row_size], at: Size = 0
    while at + row_size <= sizes.size {
      for k in 0..row_size { lanes[k] +%= u8(sizes[at + k] == size) }
      at += row_size
    }

    var count = u32(0)
    for k in 0..row_size { count += lanes[k] }
    counts[size] += count
  }

  counts
}

simd fn write_sizes(sizes: [u8], codewords: [Codeword; symbol_count], edit output: [u8]) {
  // One shuffle can look up a row in a table of 64 bytes, which leaves out only the last size.
  var low_bytes = [u8(0); 64], high_bytes = [u8(0); 64], lengths = [u8(0); 64]
  for size, Codeword { bits, length } in codewords[..64] {
    (low_bytes[size], high_bytes[size], lengths[size]) = (u8.wrap(bits), u8(bits >> 8), length)
  }

  last = codewords[64]
  (last_low, last_high) = (u8.wrap(last.bits), u8(last.bits >> 8))
  var writer = Writer.new(), at: Size = 0
  while at + row_size <= sizes.size {
    var low = [u8(0); row_size], high = [u8(0); row_size], widths = [u8(0); row_size]
    for k in 0..row_size {
      size = sizes[at + k]
      (a, b, c) = (low_bytes[size & 63], high_bytes[size & 63], lengths[size & 63])
      low[k] = if size == 64 { last_low } else { a }
      high[k] = if size == 64 { last_high } else { b }
      widths[k] = if size == 64 { last.length } else { c }
    }

    var narrow = [u16(0); row_size], bits = [u64(0); row_size]
    for k in 0..row_size { narrow[k] = u16(low[k]) | (u16(high[k]) << 8) }
    for k in 0..row_size { bits[k] = narrow[k] }
    writer.put_row(edit output, bits, widths)
    at += row_size
  }

  for size in sizes[at..] {
    writer.put(edit output, codewords[size].bits, codewords[size].length)
  }
}

simd fn write_low_bits<W: Word>(errors: [W], sizes: [u8], edit output: [u8]) {
  require sizes.size == errors.size

  var writer = Writer.new(), at: Size = 0
  while at + row_size <= sizes.size {
    var bits = [u64(0); row_size], widths = [u8(0); row_size]
    for k in 0..row_size { widths[k] = low_count(sizes[at + k]) }
    for k in 0..row_size { bits[k] = low_bits_of(errors[at + k], widths[k]) }
    writer.put_row(edit output, bits, widths)
    at += row_size
  }

  for i in at..sizes.size {
    width = low_count(sizes[i])
    writer.put(edit output, low_bits_of(errors[i], width), width)
  }
}

// Reads the low bits that start at bit `at`, and puts their leading 1 back.
inline fn read_folded(lows: [u8], at: Int, size: Symbol) -> u64 {
  shape = shapes[size]
  var bits = peek_at(lows, at)
  if shape.low_count > max_run {
    bits = (bits & 0xffff_ffff) | (peek_at(lows, at + 32) <<% 32)
  }

  shape.leading_one | (bits & shape.low_mask)
}

// Visits 0 up to `count`, and says which numbers begin a run. The loop over a whole run is
// unrolled, so that costs no branch.
inline fn in_runs<run_size>(count: Size, visit: fn(Int, Bool)) {
  var start: Size = 0
  while start + run_size <= count {
    for k in 0..run_size { visit(start + k, k == 0) }
    start += run_size
  }

  for i in start..count { visit(i, i == start) }
}
