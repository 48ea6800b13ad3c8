// Writes and reads fields of up to 63 bits, lowest bit first.
//
// A field's place depends on all those before it, so fields are stored one at a time. To do that
// less often, vector code first joins a *row* of them in pairs, for as long as the pairs fit. A
// reader likewise loads short fields together, and then splits them.
part proofs/bit_fields

import cursor/low_bits { bit_at, word_matches }
import ./ordered { Word }

pub const row_size = 64

// The most bits that one 64-bit load or store can move, wherever in a byte they start.
const max_run = 56

// The bytes have the field's lowest bits, starting at this bit.
pub spec fn has_field(bytes: [u8], position: Int, field: u64, width: Int) -> Bool {
  word_matches(field, bytes, position, 0, width)
}

// The same for fields that follow one another.
pub spec fn has_fields(bytes: [u8], position: Int, fields: [u64], widths: [u8]) -> Bool {
  opaque

  fields.size == widths.size and every k in 0..fields.size {
    has_field(bytes, position + widths[..k].sum(), fields[k], widths[k])
  }
}

pub spec fn fits(field: u64, width: Int) -> Bool { 0 <= width < 64 and field >> width == 0 }

pub spec fn all_fit(fields: [u64], widths: [u8]) -> Bool {
  fields.size == widths.size and every k in 0..fields.size { fits(fields[k], widths[k]) }
}

// A store is of eight bytes, so the output needs that many to spare. It's always up to date, and is
// padded with zeros to a whole byte.
pub type Writer { at: Int = 0, pending: u64 = 0, pending_count: Int where 0 <= it < 8 = 0 }

pub fn Writer.new() -> Writer { Writer {} }

pub spec fn Writer.position(self) -> Int { 8 * @at + @pending_count }

// The pending bits are those that the output has in its last byte.
pub spec fn Writer.is_in_step_with(self, output: [u8]) -> Bool {
  @at >= 0
    and fits(@pending, @pending_count)
    and has_field(output, 8 * @at, @pending, @pending_count)
}

// The writer has moved on by this many bits, and has left the earlier ones alone.
pub spec fn Writer.has_advanced(
  self,
  output: [u8],
  earlier: Writer,
  before: [u8],
  width: Int,
) -> Bool {
  @is_in_step_with(output)
    and @position() == earlier.position() + width
    and output.size == before.size
    and have_same_bits(output, before, earlier.position())
}

// The output has just the first few of these fields so far.
pub spec fn Writer.has_written(
  self,
  output: [u8],
  fields: [u64],
  widths: [u8],
  count: Int,
) -> Bool {
  0 <= count <= fields.size == widths.size
    and @is_in_step_with(output)
    and @position() == widths[..count].sum()
    and has_fields(output, 0, fields[..count], widths[..count])
}

internal inline fn Writer.put(edit self, edit output: [u8], bits: u64, width: u8) {
  proved require @is_in_step_with(output) and fits(bits, width)
  claim @has_advanced(output, old self, old output, width)
  claim has_field(output, (old self).position(), bits, width)

  if width <= max_run {
    @put_run(edit output, bits, width)
  } else {
    @put_run(edit output, bits & 0xffff_ffff, 32)
    @put_run(edit output, bits >> 32, width - 32)
  }
}

internal inline fn Writer.put_row(
  edit self,
  edit output: [u8],
  bits: [u64; row_size],
  widths: [u8; row_size],
) {
  proved require @is_in_step_with(output) and all_fit(bits, widths)
  claim @has_advanced(output, old self, old output, widths[..].sum())
  claim has_fields(output, (old self).position(), bits, widths)

  twos = paired_widths<64, 32>(widths)
  if not are_within(twos, max_run) {
    if are_within(widths, max_run) {
      @put_runs(edit output, bits, widths)
    } else {
      for k in 0..row_size {
        invariant @has_advanced(output, old self, old output, widths[..k].sum())
        invariant has_fields(output, (old self).position(), bits[..k], widths[..k])

        @put(edit output, bits[k], widths[k])
      }
    }

    return
  }

  bits_in_twos = joined<64, 32>(bits, widths, proof_only(twos))
  fours = paired_widths<32, 16>(twos)
  if not are_within(fours, max_run) { return @put_runs(edit output, bits_in_twos, twos) }

  bits_in_fours = joined<32, 16>(bits_in_twos, twos, proof_only(fours))
  eights = paired_widths<16, 8>(fours)
  if not are_within(eights, max_run) { return @put_runs(edit output, bits_in_fours, fours) }
  @put_runs(edit output, joined<16, 8>(bits_in_fours, fours, proof_only(eights)), eights)
}

inline fn Writer.put_runs<n>(edit self, edit output: [u8], bits: [u64; n], widths: [u8; n]) {
  proved require @is_in_step_with(output) and all_fit(bits, widths)
  proved require every width in widths { width <= max_run }
  claim @has_advanced(output, old self, old output, widths[..].sum())
  claim has_fields(output, (old self).position(), bits, widths)

  for k in 0..n {
    invariant @has_advanced(output, old self, old output, widths[..k].sum())
    invariant has_fields(output, (old self).position(), bits[..k], widths[..k])

    @put_run(edit output, bits[k], widths[k])
  }
}

inline fn Writer.put_run(edit self, edit output: [u8], bits: u64, width: u8) {
  proved require @is_in_step_with(output) and fits(bits, width) and width <= max_run
  claim @has_advanced(output, old self, old output, width)
  claim has_field(output, (old self).position(), bits, width)

  word = @pending | (bits <<% @pending_count)
  count = @pending_count + width
  output.store_le64(@at, word)
  proof word_is_stored(output, old output, @at, @pending, @pending_count, bits, width, word)
  @at += count >> 3
  @pending = word >> (count & 56)
  @pending_count = count & 7
}

// A row's loads all lie within this many bytes, whatever its widths are.
const row_reach = row_size * 256 / 8 + 8

// Reads from a copy of the input that has zeros after it, so that a load needs no test. A caller
// has to stop within a row of passing the end.
pub type Reader { padded: List<u8>, size: Size, pub readonly position: Size = 0 }
  claim @size <= @padded.size and every i in @size..@padded.size { @padded[i] == 0 }

pub fn Reader.new(input: [u8]) -> Reader {
  claim result.input() == input and result.position == 0

  var padded = List<u8>()
  padded.reserve_exact(input.size + row_reach)
  padded.extend(input)
  padded.grow_by(row_reach, 0)
  Reader { padded, size: input.size }
}

pub spec fn Reader.input(self) -> [u8] { @padded[..@size] }

pub fn Reader.is_past_end(self) -> Bool { @position > 8 * @size }
pub fn Reader.is_in_last_byte(self) -> Bool { @position.ceil_div(8) == @size }

// Returns at least the next 56 bits.
pub inline fn Reader.peek(self) -> u64 {
  claim has_field(@input(), @position, result, max_run)

  load_run(@padded, @position)
}

pub inline fn Reader.skip(edit self, width: u8) { @position += width }

// Returns the next field in the lowest bits. Those above it are whatever came next.
internal inline fn Reader.read(edit self, width: u8) -> u64 {
  proved require width <= 64
  claim @input() == (old self).input() and @position == old @position + width
  claim has_field(@input(), old @position, result, width)

  var bits = @peek()
  if width > max_run {
    high = load_run(@padded, @position + 32)
    proof padding_adds_no_bits(self)
    bits = (bits & 0xffff_ffff) | (high <<% 32)
  }

  @skip(width)
  bits
}

// The words have these fields of the bytes in their lowest bits.
pub spec fn are_read<W: Word>(bytes: [u8], position: Int, fields: [W], widths: [u8]) -> Bool {
  fields.size == widths.size and every k in 0..fields.size {
    has_field(bytes, position + widths[..k].sum(), u64.wrap(fields[k].widen()), widths[k])
  }
}

// Reads a row, whose fields go in the lowest bits of `fields`.
internal inline fn Reader.read_row<W: Word>(edit self, widths: [u8; row_size], edit fields: [W]) {
  require fields.size == row_size
  proved require every width in widths { width <= W.width and width <= 64 }
  claim @input() == (old self).input() and @position == old @position + widths[..].sum()
  claim are_read(@input(), old @position, fields, widths)

  if are_within(widths, max_run / 4) {
    short = @read_short_row(widths)
    for k in 0..row_size { fields[k] = W.narrow(short[k]) }
  } else if are_within(widths, max_run) {
    @read_runs(widths, edit fields)
  } else {
    for k in 0..row_size {
      invariant @input() == (old self).input() and @position == old @position + widths[..k].sum()

      bits = @read(widths[k])
      fields[k] = W.narrow(Int.wrap(bits))
    }
  }
}

// Loads four fields at a time, and then splits them in half twice.
inline fn Reader.read_short_row(edit self, widths: [u8; row_size]) -> [u16; row_size] {
  proved require every width in widths { width <= max_run / 4 }
  claim @input() == (old self).input() and @position == old @position + widths[..].sum()
  claim every k in 0..row_size {
    has_field(@input(), old @position + widths[..k].sum(), result[k], widths[k])
  }

  two_widths = paired_widths<64, 32>(widths)
  four_widths = paired_widths<32, 16>(two_widths)
  var fours = [0; 16], twos = [u32(0); 32], ones = [u16(0); 64]
  @read_runs(four_widths, edit fours)
  for k in 0..16 {
    invariant every j in 0..2 * k {
      has_field(@input(), old @position + two_widths[..j].sum(), twos[j], two_widths[j])
    }

    four = u64.wrap(fours[k])
    twos[2 * k] = u32.wrap(four)
    twos[2 * k + 1] = u32.wrap(four >> (two_widths[2 * k] & 63))
    proof pair_splits(
      @input(),
      old @position,
      four_widths,
      two_widths,
      k,
      four,
      twos[2 * k],
      twos[2 * k + 1],
      32,
    )
  }

  for k in 0..32 {
    ones[2 * k] = u16.wrap(twos[k])
    ones[2 * k + 1] = u16.wrap(twos[k] >> (widths[2 * k] & 31))
    proof pair_splits(
      @input(),
      old @position,
      two_widths,
      widths,
      k,
      twos[k],
      ones[2 * k],
      ones[2 * k + 1],
      16,
    )
  }

  ones
}

inline fn Reader.read_runs<n, W: Word>(edit self, widths: [u8; n], edit fields: [W]) {
  require fields.size == n
  proved require every width in widths { width <= W.width and width <= max_run }
  claim @input() == (old self).input() and @position == old @position + widths[..].sum()
  claim are_read(@input(), old @position, fields, widths)

  var offset = @position & 7
  window = @padded[@position / 8..][..row_reach]
  for k in 0..n {
    invariant offset == (@position & 7) + widths[..k].sum()

    bits = load_run(window, offset)
    fields[k] = W.narrow(Int.wrap(bits))
    proof window_has_the_input(self, @position / 8, offset, bits)
    offset += widths[k]
  }

  @position = (@position & ~7) + offset
}

inline fn load_run(bytes: [u8], position: Int) -> u64 {
  claim 0 <= position
    and position + max_run <= 8 * bytes.size
    and has_field(bytes, position, result, max_run)

  word = bytes.load_le64(position >> 3)
  proof low_bits.shifted_load_matches(bytes, position)
  word >> (position & 7)
}

inline fn are_within<n>(widths: [u8; n], limit: u8) -> Bool {
  claim result == every width in widths { width <= limit }

  var too_wide = u64(0)
  for k in 0..n {
    too_wide |= if widths[k] > limit { u64(1) << k } else { 0 }
  }

  too_wide == 0
}

inline fn paired_widths<n, half>(widths: [u8; n]) -> [u8; half] {
  proved require n == 2 * half and every width in widths { width < 128 }
  claim are_sums(result, widths) and result[..].sum() == widths[..].sum()

  var sums = [u8(0); half]
  for k in 0..half { sums[k] = widths[2 * k] +% widths[2 * k + 1] }
  proof pairs_start_together(sums, widths, half)
  sums
}

inline fn joined<n, half>(
  bits: [u64; n],
  widths: [u8; n],
  sums: ProofOnly<[u8; half]>,
) -> [u64; half] {
  proved require all_fit(bits, widths) and are_sums(sums, widths)
  proved require every sum in sums { sum <= max_run }
  claim all_fit(result, sums) and are_joined(result, sums, bits, widths)

  var pairs = [u64(0); half]
  for k in 0..half {
    pairs[k] = bits[2 * k] | (bits[2 * k + 1] <<% (widths[2 * k] & 63))
    proof parts_join(pairs[k], bits[2 * k], widths[2 * k], bits[2 * k + 1], widths[2 * k + 1])
  }

  pairs
}
