// Codes a block of prediction errors, each as its size and its low bits.
//
// The errors 0, -1, 1, -2, 2… are first folded to 0, 1, 2, 3, 4…. A folded error's *size* is the
// number of bits that it needs, and its *low bits* are those below its leading 1. A block holds:
//
//   a Huffman code for the sizes (huffman.stet)
//   2 bytes, little-endian, with the length in bytes of the next part
//   the codeword of each error's size
//   the low bits of each error
//
// The last two parts go lowest bit first, and each is padded with zeros to a whole byte.
import cursor
import cursor/low_bits { add_bits, flush_bytes, peek_at }
import ./huffman { Code, Codeword, Match, Symbol, symbol_count, table_size }
import ./ordered { Word }

// Each block has its own code, so it can follow the errors as they vary across a mesh, and can be
// coded on any core. Blocks of this size stay in a core's cache.
pub const max_errors = 8192

// The most bits that one 64-bit load or store can move, wherever in a byte they start.
const max_run = 56
const codewords_per_run = max_run / huffman.max_length

pub simd fn encode<W: Word>(errors: [W]) -> List<u8> {
  require 1 <= errors.size <= max_errors

  sizes = errors.map(error => Symbol(fold(error.widen()).bit_width()))
  counts = count_sizes(sizes)
  code = Code.for_counts(counts)
  codewords = code.codewords()

  var size_bits = 0, low_bits = 0
  for size, count in counts {
    size_bits += Int(count) * codewords[size].length
    low_bits += Int(count) * low_bit_count(u8(size))
  }

  var block = List<u8>()
  code.write(edit block)
  block.put_le16(u16(size_bits.ceil_div(8)))
  sizes_start = block.size
  lows_start = sizes_start + size_bits.ceil_div(8)
  end = lows_start + low_bits.ceil_div(8)

  // Each store is of eight bytes, so it needs spare room, and the parts have to be written in
  // order.
  block.grow_to(end + 8, 0)
  write_sizes(sizes, codewords, edit block[sizes_start..])
  write_low_bits(errors, edit block[lows_start..])
  block.truncate(end)
  block
}

// Fills `errors` from a block, and returns false if the block doesn't hold just that many.
pub simd fn decode<W: Word>(block: [u8], edit errors: [W]) -> Bool {
  require errors.size <= max_errors

  var input = cursor.new(block)
  code = Code.read(edit input) else return false
  if code.last > W.width { return false }
  sizes = input.bytes(input.le16()) catch _ { return false }
  lows = input.rest
  matches = code.matches()

  // Past the end of a part, `peek_at` gives zeros, so the lengths are checked only once.
  var sizes_at = 0, lows_at = 0
  for edit error in errors {
    Match { symbol: size, length } = matches[peek_at(sizes, sizes_at) % table_size]
    sizes_at += length
    error = W.narrow(unfold(read_folded(lows, lows_at, size)))
    lows_at += low_bit_count(size)
  }

  sizes_at.ceil_div(8) == sizes.size and lows_at.ceil_div(8) == lows.size
}

fn fold(error: Int) -> u64 {
  claim unfold(result) == error by bits

  u64.wrap((error <<% 1) ^ (error >> 63))
}

fn unfold(folded: u64) -> Int { Int.wrap((folded >> 1) ^ (u64(0) -% (folded & 1))) }

fn low_bit_count(size: Symbol) -> Int { Int(size) - Int(size > 0) }

fn count_sizes(sizes: [Symbol]) -> [u32; symbol_count] {
  var counts = [u32(0); symbol_count]
  for size in sizes { counts[size] += 1 }
  counts
}

inline fn write_sizes(sizes: [Symbol], codewords: [Codeword; symbol_count], edit output: [u8]) {
  var at = 0, pending = u64(0), pending_count = 0
  for run in sizes.chunks(codewords_per_run) {
    for size in run {
      add_bits(edit pending, edit pending_count, codewords[size].bits, codewords[size].length)
    }

    flush_bytes(edit output, edit at, edit pending, edit pending_count)
  }
}

inline fn write_low_bits<W: Word>(errors: [W], edit output: [u8]) {
  var at = 0, pending = u64(0), pending_count = 0
  for error in errors {
    var bits = fold(error.widen()), count = low_bit_count(u8(bits.bit_width()))
    if count > max_run {
      add_bits(edit pending, edit pending_count, bits, 32)
      flush_bytes(edit output, edit at, edit pending, edit pending_count)
      bits >>= 32
      count -= 32
    }

    add_bits(edit pending, edit pending_count, bits, count)
    flush_bytes(edit output, edit at, edit pending, edit pending_count)
  }
}

// Reads the low bits that start at bit `at`, and puts their leading 1 back.
inline fn read_folded(lows: [u8], at: Int, size: Symbol) -> u64 {
  count = low_bit_count(size)
  var bits = peek_at(lows, at)
  if count > max_run {
    bits = (bits & 0xffff_ffff) | (peek_at(lows, at + 32) <<% 32)
  }

  (u64(size > 0) << count) | (bits & ((u64(1) << count) - 1))
}
