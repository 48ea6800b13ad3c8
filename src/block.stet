// Codes a block of prediction errors, each as its size and its low bits.
//
// The errors 0, -1, 1, -2, 2… are first folded to 0, 1, 2, 3, 4…. A folded error's *size* is the
// number of bits that it needs, and its *low bits* are those below its leading 1. A block holds:
//
//   a Huffman code for the sizes (huffman.stet)
//   2 bytes, little-endian, with the length in bytes of the next part
//   the codeword of each error's size
//   the low bits of each error
//
// The last two parts go lowest bit first, and each is padded with zeros to a whole byte.
part proofs/block

import cursor
import cursor/low_bits { low_mask }
import ./bit_fields {
  Reader, Writer, all_fit, are_read, fits, has_fields, more_fields, one_more_field, row_size,
}
import ./huffman { Code, Codeword, Decoder, Job, symbol_count }
import ./ordered { Word, wrapped }

// Each block has its own code, so it can follow the errors as they vary across a mesh, and can be
// coded on any core. Blocks of this size stay in a core's cache.
pub const max_errors = 8192

// This many Huffman decoders keep a core busy, and their tables fit in its first cache.
pub const blocks_at_once = 3

// The block holds these errors, in the format above.
pub spec fn is_block<W: Word>(block: [u8], errors: [W]) -> Bool {
  opaque

  any code: Code { is_block_in(code, block, errors) }
}

pub fn encode<W: Word>(errors: [W]) -> List<u8> {
  require 1 <= errors.size <= max_errors
  claim is_block(result, errors)

  sizes = sizes_of(errors)
  counts = count_sizes(sizes)
  code = Code.for_counts(counts)
  codewords = code.codewords()
  proof code_suits_errors(code, errors, counts)

  var size_bits = 0, low_bits = 0
  for size, count in counts {
    invariant size_bits == total_below(sizes, code.length_of_each(sizes), size)
    invariant low_bits == total_below(sizes, low_counts(sizes), size)

    proof one_more_size(sizes, code.length_of_each(sizes), u8(size), codewords[size].length)
    proof one_more_size(sizes, low_counts(sizes), u8(size), low_count(u8(size)))
    size_bits += Int(count) * codewords[size].length
    low_bits += Int(count) * low_count(u8(size))
  }

  proof all_sizes_are_below(sizes, code.length_of_each(sizes))
  proof all_sizes_are_below(sizes, low_counts(sizes))
  var header = List<u8>()
  code.write(edit header)
  header.put_le16(u16(size_bits.ceil_div(8)))
  prove code.is_written_in(header) and header.le16(code.written_size()) == size_bits.ceil_div(8)
  lows_start = header.size + size_bits.ceil_div(8)
  end = lows_start + low_bits.ceil_div(8)

  // A writer spills into the next eight bytes, so the parts have to be written in order.
  var block = List.filled(end + 8, u8(0))
  block[..header.size].copy_from(header)
  if size_bits > 0 {
    write_sizes(sizes, codewords, edit block[header.size..], proof_only(code))
  }

  proof bit_fields.fields_are_in_their_bytes(
    block[header.size..],
    code.bits_of_each(sizes),
    code.length_of_each(sizes),
  )
  spec codeword_part = block[header.size..][..size_bits.ceil_div(8)]
  if low_bits > 0 { write_low_bits(errors, sizes, edit block[lows_start..]) }
  proof bit_fields.fields_are_in_their_bytes(
    block[lows_start..],
    low_bits_of_each(errors),
    low_counts(sizes),
  )
  spec low_part = block[lows_start..][..low_bits.ceil_div(8)]
  block.truncate(end)
  proof parts_make_a_block(code, errors, block, header, codeword_part, low_part)
  block
}

// Fills `errors` from a few blocks in a row, and returns false unless they hold just that many.
// It's fastest with `blocks_at_once` of them.
pub fn decode<W: Word>(blocks: [[u8]], edit errors: [W]) -> Bool {
  require blocks.size == errors.size.ceil_div(max_errors)

  // Any errors come back from their blocks.
  claim if could_hold<W>(blocks, errors.size) { result }
  claim if result {
    every k, block in blocks { is_decoded(block, errors_of_block(errors, k)) }
  }

  var decoders = List<Decoder>(), lows = List<[u8]>()
  for k, block in blocks {
    invariant decoders.size == k and lows.size == k
    invariant every j in 0..k {
      is_opened<W>(blocks[j], decoders[j].job(), lows[j], count_in_block(errors.size, j))
    }

    (decoder, low_part) = open<W>(block, errors.chunk_up_to(k, max_errors).size) else return false
    decoders.push(decoder)
    lows.push(low_part)
  }

  take_turns(edit decoders)
  for k, decoder in take decoders {
    invariant every j in 0..k { is_decoded(blocks[j], errors_of_block(errors, j)) }

    if not finish(decoder, lows[k], edit errors.chunk_up_to(k, max_errors), proof_only(blocks[k])) {
      return false
    }
  }

  true
}

pub spec fn count_in_block(count: Int, k: Int) -> Int { min(count - k * max_errors, max_errors) }

pub spec fn errors_of_block<W: Word>(errors: [W], k: Int) -> [W] {
  require k >= 0

  errors[min(k * max_errors, errors.size)..min(k * max_errors + max_errors, errors.size)]
}

// Each block holds its share of this many errors.
pub spec fn could_hold<W: Word>(blocks: [[u8]], count: Int) -> Bool {
  every k, block in blocks { holds_some<W>(block, count_in_block(count, k)) }
}

pub spec fn holds_some<W: Word>(block: [u8], count: Int) -> Bool {
  any errors: List<W> { errors.size == count and is_block(block, errors) }
}

// If the block holds this many errors, then they're these.
pub spec fn is_decoded<W: Word>(block: [u8], errors: [W]) -> Bool {
  opaque

  every wanted: List<W> {
    not (wanted.size == errors.size and is_block(block, wanted)) or identical(errors, wanted[..])
  }
}

// Returns a decoder for a block's sizes, and its low bits.
fn open<W: Word>(block: [u8], count: Size) -> (Decoder, [u8])? {
  claim if holds_some<W>(block, count) { result is not none }
  claim if result is some((decoder, lows)) { is_opened<W>(block, decoder.job(), lows, count) }

  var input = cursor.new(block)
  code = try Code.read(edit input)
  if code.last > W.width { return none }
  codewords = input.bytes(input.le16()) catch _ { return none }
  (Decoder.new(code, codewords, count), input.rest)
}

simd fn take_turns(edit decoders: [Decoder]) {
  claim every k in 0..decoders.size { decoders[k].job() == (old decoders)[k].job() }

  var has_advanced = true
  while has_advanced {
    has_advanced = false
    for edit decoder in decoders {
      if decoder.advance() { has_advanced = true }
    }
  }
}

// Decodes the rest of a block's sizes, and joins them to its low bits.
fn finish<W: Word>(
  take decoder: Decoder,
  lows: [u8],
  edit errors: [W],
  block: ProofOnly<List<u8>>,
) -> Bool {
  proved require is_opened<W>(block, decoder.job(), lows, errors.size)
  claim if holds_some<W>(block, errors.size) { result }
  claim if result { is_decoded(block, errors) }

  sizes = decoder.finish() else return false
  if not read_low_bits(sizes, lows, edit errors) { return false }
  spec fields = errors
  complete_errors(sizes, edit errors)
  prove every wanted: List<W> {
    not (wanted.size == errors.size and is_block(block, wanted)) or identical(errors, wanted[..])
  } by {
    errors_come_back(wanted, lows, fields, errors)
  }

  true
}

fn fold(error: Int) -> u64 {
  claim unfold(result) == error by bits

  u64.wrap((error <<% 1) ^ (error >> 63))
}

fn unfold(folded: u64) -> Int { Int.wrap((folded >> 1) ^ (u64(0) -% (folded & 1))) }

// The same in narrower lanes, of which a vector has twice as many.
fn unfold_32(folded: u32) -> i32 {
  claim result == unfold(folded) by bits

  i32.wrap((folded >> 1) ^ (u32(0) -% (folded & 1)))
}

inline fn size_of<W: Word>(error: W) -> u8 { u8(fold(error.widen()).bit_width()) }
inline fn low_count(size: u8) -> u8 { max(size, 1) - 1 }

inline fn low_bits_of<W: Word>(error: W, count: u8) -> u64 { lowest(fold(error.widen()), count) }

inline fn lowest(bits: u64, count: u8) -> u64 {
  claim if count < 64 { fits(result, count) } by bits

  bits & ~(u64.max_value() <<% (count & 63))
}

simd fn sizes_of<W: Word>(errors: [W]) -> List<u8> {
  claim result == size_of_each(errors)

  var sizes = List.filled(errors.size, u8(0)), at: Size = 0
  while at + row_size <= errors.size {
    invariant at <= sizes.size == errors.size
      and every i in 0..at { sizes[i] == size_of(errors[i]) }

    var row = [u8(0); row_size]
    for k in 0..row_size { row[k] = size_of(errors[at + k]) }
    for k in 0..row_size { sizes[at + k] = row[k] }
    at += row_size
  }

  for i in at..errors.size { sizes[i] = size_of(errors[i]) }
  sizes
}

// A block's sizes are mostly close together, so a vector pass for each beats counting them singly.
simd fn count_sizes(sizes: [u8]) -> [u32; symbol_count] {
  require sizes.size <= max_errors
  claim every size in 0..symbol_count { result[size] == sizes.count_of(u8(size)) }

  whole = sizes.size / row_size * row_size
  (rows, rest) = (sizes[..whole], sizes[whole..])
  var counts = [u32(0); symbol_count], least = u8(64), most = u8(0)
  for i, size in rest {
    invariant every other in 0..symbol_count { counts[other] == rest[..i].count_of(u8(other)) }

    counts[size] += 1
  }

  for i, size in rows {
    invariant every j in 0..i { least <= rows[j] <= most }

    (least, most) = (min(least, size), max(most, size))
  }

  for size in Int(least)..Int(most) + 1 { counts[size] += count_in_rows(rows, u8(size)) }

  counts
}

// Each lane counts in a byte, which is proved not to wrap.
inline fn count_in_rows(sizes: [u8], size: u8) -> u32 {
  proved require sizes.size <= max_errors and sizes.size % row_size == 0
  claim result == sizes.count_of(size)

  var lanes = [u8(0); row_size], at: Size = 0
  while at + row_size <= sizes.size {
    invariant at <= sizes.size and at % row_size == 0

    // A lane counts at most one for each row, and a block has too few rows to fill a byte.
    invariant every k in 0..row_size { lanes[k] <= at / row_size }
    invariant lanes[..].sum() == sizes[..at].count_of(size)

    for k in 0..row_size {
      invariant lanes[..].sum() == sizes[..at + k].count_of(size)

      lanes[k] +%= u8(sizes[at + k] == size)
    }

    at += row_size
  }

  var count = u32(0)
  for k in 0..row_size { count += lanes[k] }

  count
}

simd fn write_sizes(
  sizes: [u8],
  codewords: [Codeword; symbol_count],
  edit output: [u8],
  code: ProofOnly<Code>,
) {
  spec fields = code.bits_of_each(sizes)
  spec all_widths = code.length_of_each(sizes)

  proved require code.has_codewords(codewords) and every size in sizes { size < symbol_count }
  claim has_fields(output, 0, fields, all_widths)

  // One shuffle can look up a row in a table of 64 bytes, which leaves out only the last size.
  var low_bytes = [u8(0); 64], high_bytes = [u8(0); 64], lengths = [u8(0); 64]
  for size, Codeword { bits, length } in codewords[..64] {
    (low_bytes[size], high_bytes[size], lengths[size]) = (u8.wrap(bits), u8(bits >> 8), length)
  }

  last = codewords[64]
  (last_low, last_high) = (u8.wrap(last.bits), u8(last.bits >> 8))
  var writer = Writer.new(), at: Size = 0
  while at + row_size <= sizes.size {
    invariant writer.has_written(output, fields, all_widths, at)

    var low = [u8(0); row_size], high = [u8(0); row_size], widths = [u8(0); row_size]
    for k in 0..row_size {
      invariant every j in 0..k {
        256 * Int(high[j]) + low[j] == fields[at + j] and widths[j] == all_widths[at + j]
      }

      size = sizes[at + k]
      (a, b, c) = (low_bytes[size & 63], high_bytes[size & 63], lengths[size & 63])
      low[k] = if size == 64 { last_low } else { a }
      high[k] = if size == 64 { last_high } else { b }
      widths[k] = if size == 64 { last.length } else { c }
    }

    var narrow = [u16(0); row_size], bits = [u64(0); row_size]
    for k in 0..row_size { narrow[k] = u16(low[k]) | (u16(high[k]) << 8) }
    for k in 0..row_size { bits[k] = narrow[k] }
    prove bits[..] == fields[at..at + row_size] and widths[..] == all_widths[at..at + row_size]
    spec before = output
    writer.put_row(edit output, bits, widths)
    proof more_fields(output, before, 0, fields, all_widths, at, at + row_size)
    at += row_size
  }

  for i in at..sizes.size {
    invariant writer.has_written(output, fields, all_widths, i)

    spec before = output
    writer.put(edit output, codewords[sizes[i]].bits, codewords[sizes[i]].length)
    proof one_more_field(output, before, 0, fields, all_widths, i)
  }
}

simd fn write_low_bits<W: Word>(errors: [W], sizes: [u8], edit output: [u8]) {
  spec fields = low_bits_of_each(errors)
  spec all_widths = low_counts(sizes)

  require sizes.size == errors.size
  proved require sizes == size_of_each(errors)
  claim has_fields(output, 0, fields, all_widths)

  var writer = Writer.new(), at: Size = 0
  while at + row_size <= sizes.size {
    invariant writer.has_written(output, fields, all_widths, at)

    var bits = [u64(0); row_size], widths = [u8(0); row_size]
    for k in 0..row_size { widths[k] = low_count(sizes[at + k]) }
    for k in 0..row_size { bits[k] = low_bits_of(errors[at + k], widths[k]) }
    prove bits[..] == fields[at..at + row_size] and widths[..] == all_widths[at..at + row_size]
    spec before = output
    writer.put_row(edit output, bits, widths)
    proof more_fields(output, before, 0, fields, all_widths, at, at + row_size)
    at += row_size
  }

  for i in at..sizes.size {
    invariant writer.has_written(output, fields, all_widths, i)

    width = low_count(sizes[i])
    spec before = output
    writer.put(edit output, low_bits_of(errors[i], width), width)
    proof one_more_field(output, before, 0, fields, all_widths, i)
  }
}

// Returns false unless the low bits take up just the whole of `lows`.
simd fn read_low_bits<W: Word>(sizes: [u8], lows: [u8], edit fields: [W]) -> Bool {
  spec all_widths = low_counts(sizes)

  require sizes.size == fields.size
  proved require every size in sizes { size <= W.width and size <= 64 }
  claim result == (lows.size == all_widths.sum().ceil_div(8))
  claim if result { are_read(lows, 0, fields, all_widths) }

  var reader = Reader.new(lows), at: Size = 0
  while at + row_size <= sizes.size {
    invariant at <= sizes.size
      and reader.input() == lows
      and reader.position == all_widths[..at].sum()

    var widths = [u8(0); row_size]
    for k in 0..row_size { widths[k] = low_count(sizes[at + k]) }
    prove widths[..] == all_widths[at..at + row_size]
    reader.read_row(widths, edit fields[at..at + row_size])
    proof bit_fields.more_are_read(lows, fields, all_widths, at, at + row_size)
    if reader.is_past_end() { return false }
    at += row_size
  }

  for i in at..sizes.size {
    invariant reader.input() == lows and reader.position == all_widths[..i].sum()
    invariant are_read(lows, 0, fields[..i], all_widths[..i])

    bits = reader.read(low_count(sizes[i]))
    fields[i] = W.narrow(Int.wrap(bits))
  }

  reader.is_in_last_byte()
}

// Replaces each field of low bits by its error.
simd fn complete_errors<W: Word>(sizes: [u8], edit errors: [W]) {
  require sizes.size == errors.size
  claim every i in 0..sizes.size { identical(errors[i], error_of(sizes[i], (old errors)[i])) }

  var at: Size = 0
  while at + 16 <= sizes.size {
    invariant at <= sizes.size and every i in 0..sizes.size {
      identical(
        errors[i],
        if i < at { error_of(sizes[i], (old errors)[i]) } else { (old errors)[i] },
      )
    }

    var row = [W.narrow(0); 16]
    for k in 0..16 { row[k] = error_of(sizes[at + k], errors[at + k]) }
    for k in 0..16 { errors[at + k] = row[k] }
    at += 16
  }

  for i in at..sizes.size { errors[i] = error_of(sizes[i], errors[i]) }
}

// Puts the leading 1 back above an error's low bits, in place of whatever is there.
inline fn error_of<W: Word>(size: u8, low_bits: W) -> W {
  // An error comes back from its size and its low bits, whatever bits are read in above those.
  claim every error: Int {
    if error == wrapped(error, W.width) and is_split(error, size, low_bits.widen()) {
      result.widen() == error
    }
  }

  if W.width == 32 {
    W.narrow(error_of_32(size, u32.wrap(low_bits.widen())))
  } else {
    W.narrow(error_of_64(size, u64.wrap(low_bits.widen())))
  }
}

inline fn error_of_64(size: u8, low_bits: u64) -> Int {
  spare = (u64(0) -% u64(size)) & 63
  folded = ((low_bits <<% spare) | (1 << 63)) >> spare
  unfold(if u64(size) == 0 { 0 } else { folded })
}

inline fn error_of_32(size: u8, low_bits: u32) -> i32 {
  spare = (u32(0) -% u32(size)) & 31
  folded = ((low_bits <<% spare) | (1 << 31)) >> spare
  unfold_32(if u32(size) == 0 { 0 } else { folded })
}

// The size is the error's, and the field has its low bits, under any others.
spec fn is_split(error: Int, size: u8, field: Int) -> Bool {
  opaque

  size == fold(error).bit_width()
    and lowest(u64.wrap(field), low_count(size)) == lowest(fold(error), low_count(size))
}
