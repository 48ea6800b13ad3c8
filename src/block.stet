// Codes a block of prediction errors, each as its size and its low bits.
//
// The errors 0, -1, 1, -2, 2… are first folded to 0, 1, 2, 3, 4…. A folded error's *size* is the
// number of bits that it needs, and its *low bits* are those below its leading 1. A block holds:
//
//   a Huffman code for the sizes (huffman.stet)
//   2 bytes, little-endian, with the length in bytes of the next part
//   the codeword of each error's size
//   the low bits of each error
//
// The last two parts go lowest bit first, and each is padded with zeros to a whole byte.
import cursor
import cursor/low_bits { flush_bytes, peek_at }
import ./huffman { Code, Codeword, Match, Symbol, symbol_count, table_size }
import ./ordered { Word }

// Each block has its own code, so it can follow the errors as they vary across a mesh, and can be
// coded on any core. Blocks of this size stay in a core's cache.
pub const max_errors = 8192

// The most bits that one 64-bit load or store can move, wherever in a byte they start.
const max_run = 56
const codewords_per_run = max_run / huffman.max_length

// The leading 1 of a folded error of each size, and the bits below it. Size 0 has neither.
data Shape { leading_one: u64, low_mask: u64, low_count: Int where 0 <= it < 64 }

const shapes = all_shapes()

fn all_shapes() -> [Shape; symbol_count] {
  var all = [Shape { leading_one: 0, low_mask: 0, low_count: 0 }; symbol_count]
  for size in 1..symbol_count {
    leading_one = u64(1) << (size - 1)
    all[size] = Shape { leading_one, low_mask: leading_one - 1, low_count: size - 1 }
  }

  all
}

pub simd fn encode<W: Word>(errors: [W]) -> List<u8> {
  require 1 <= errors.size <= max_errors

  sizes = errors.map(error => Symbol(fold(error.widen()).bit_width()))
  counts = count_sizes(sizes)
  code = Code.for_counts(counts)
  codewords = code.codewords()

  var size_bits = 0, low_bits = 0
  for size, count in counts {
    size_bits += Int(count) * codewords[size].length
    low_bits += Int(count) * shapes[size].low_count
  }

  var block = List<u8>()
  code.write(edit block)
  block.put_le16(u16(size_bits.ceil_div(8)))
  sizes_start = block.size
  lows_start = sizes_start + size_bits.ceil_div(8)
  end = lows_start + low_bits.ceil_div(8)

  // Each store is of eight bytes, so it needs spare room, and the parts have to be written in
  // order.
  block.grow_to(end + 8, 0)
  write_sizes(sizes, codewords, edit block[sizes_start..])
  write_low_bits(errors, sizes, code.last, edit block[lows_start..])
  block.truncate(end)
  block
}

// Fills `errors` from a block, and returns false if the block doesn't hold just that many.
pub simd fn decode<W: Word>(block: [u8], edit errors: [W]) -> Bool {
  require errors.size <= max_errors

  var input = cursor.new(block)
  code = Code.read(edit input) else return false
  if code.last > W.width { return false }
  sizes = input.bytes(input.le16()) catch _ { return false }
  lows = input.rest
  matches = code.matches()

  // Past the end of a part, `peek_at` gives zeros, so the lengths are checked only once.
  var sizes_at = 0, lows_at = 0, upcoming = u64(0)
  in_runs<codewords_per_run>(errors.size, (i, begins_run) => {
    if begins_run { upcoming = peek_at(sizes, sizes_at) }
    Match { symbol: size, length } = matches[upcoming % table_size]
    upcoming >>= length
    sizes_at += length
    errors[i] = W.narrow(unfold(read_folded(lows, lows_at, size)))
    lows_at += shapes[size].low_count
  })

  sizes_at.ceil_div(8) == sizes.size and lows_at.ceil_div(8) == lows.size
}

fn fold(error: Int) -> u64 {
  claim unfold(result) == error by bits

  u64.wrap((error <<% 1) ^ (error >> 63))
}

fn unfold(folded: u64) -> Int { Int.wrap((folded >> 1) ^ (u64(0) -% (folded & 1))) }

fn count_sizes(sizes: [Symbol]) -> [u32; symbol_count] {
  var counts = [u32(0); symbol_count]
  for size in sizes { counts[size] += 1 }
  counts
}

inline fn write_sizes(sizes: [Symbol], codewords: [Codeword; symbol_count], edit output: [u8]) {
  write_fields<codewords_per_run>(sizes.size, edit output, i => {
    Codeword { bits, length } = codewords[sizes[i]]
    (u64(bits), Int(length))
  })
}

// The smaller a block's errors are, the more of them can share a store.
inline fn write_low_bits<W: Word>(
  errors: [W],
  sizes: [Symbol],
  largest: Symbol,
  edit output: [u8],
) {
  require sizes.size == errors.size

  widest = shapes[largest].low_count
  if 3 * widest <= max_run {
    write_fields<3>(errors.size, edit output, i => low_bits_of(errors[i].widen(), sizes[i]))
  } else if widest <= max_run {
    write_fields<1>(errors.size, edit output, i => low_bits_of(errors[i].widen(), sizes[i]))
  } else {
    // These may not fit in one store, so each is written in two halves.
    write_fields<1>(2 * errors.size, edit output, half => {
      (bits, count) = low_bits_of(errors[half / 2].widen(), sizes[half / 2])
      if half % 2 == 0 {
        (bits & 0xffff_ffff, min(count, 32))
      } else {
        (bits >> 32, max(count - 32, 0))
      }
    })
  }
}

// Returns an error's low bits, and how many there are.
inline fn low_bits_of(error: Int, size: Symbol) -> (u64, Int) {
  (fold(error) & shapes[size].low_mask, shapes[size].low_count)
}

// Writes `count` bit fields, `per_store` at a time. `field` gives the value and the width of each.
inline fn write_fields<per_store>(count: Size, edit output: [u8], field: fn(Int) -> (u64, Int)) {
  var at = 0, pending = u64(0), pending_count = 0
  in_runs<per_store>(count, (i, begins_run) => {
    if begins_run {
      flush_bytes(edit output, edit at, edit pending, edit pending_count)
    }

    (bits, width) = field(i)
    pending |= bits <<% pending_count
    pending_count += width
  })

  flush_bytes(edit output, edit at, edit pending, edit pending_count)
}

// Reads the low bits that start at bit `at`, and puts their leading 1 back.
inline fn read_folded(lows: [u8], at: Int, size: Symbol) -> u64 {
  shape = shapes[size]
  var bits = peek_at(lows, at)
  if shape.low_count > max_run {
    bits = (bits & 0xffff_ffff) | (peek_at(lows, at + 32) <<% 32)
  }

  shape.leading_one | (bits & shape.low_mask)
}

// Visits 0 up to `count`, and says which numbers begin a run. The loop over a whole run is
// unrolled, so that costs no branch.
inline fn in_runs<run_size>(count: Size, visit: fn(Int, Bool)) {
  var start: Size = 0
  while start + run_size <= count {
    for k in 0..run_size { visit(start + k, k == 0) }
    start += run_size
  }

  for i in start..count { visit(i, i == start) }
}
