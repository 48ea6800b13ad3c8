// Writes and reads fields of up to 63 bits, lowest bit first.
//
// A field's place depends on all those before it, so fields are stored one at a time. To do that
// less often, vector code first joins a *row* of them in pairs, for as long as the pairs fit. A
// reader likewise loads short fields together, and then splits them.
import ./ordered { Word }

pub const row_size = 64

// The most bits that one 64-bit load or store can move, wherever in a byte they start.
const max_run = 56

// A store is of eight bytes, so the output needs that many to spare. It's always up to date, and is
// padded with zeros to a whole byte.
pub type Writer { at: Int = 0, pending: u64 = 0, pending_count: Int where 0 <= it < 8 = 0 }

pub fn Writer.new() -> Writer { Writer {} }

// `bits` has to fit in `width`.
pub inline fn Writer.put(edit self, edit output: [u8], bits: u64, width: u8) {
  if width <= max_run {
    @put_run(edit output, bits, width)
  } else {
    @put_run(edit output, bits & 0xffff_ffff, 32)
    @put_run(edit output, bits >> 32, width - 32)
  }
}

pub inline fn Writer.put_row(
  edit self,
  edit output: [u8],
  bits: [u64; row_size],
  widths: [u8; row_size],
) {
  twos = paired_widths<64, 32>(widths)
  if not are_within(twos, max_run) {
    if are_within(widths, max_run) {
      @put_runs(edit output, bits, widths)
    } else {
      for k in 0..row_size { @put(edit output, bits[k], widths[k]) }
    }

    return
  }

  bits_in_twos = joined<64, 32>(bits, widths)
  fours = paired_widths<32, 16>(twos)
  if not are_within(fours, max_run) { return @put_runs(edit output, bits_in_twos, twos) }

  bits_in_fours = joined<32, 16>(bits_in_twos, twos)
  eights = paired_widths<16, 8>(fours)
  if not are_within(eights, max_run) { return @put_runs(edit output, bits_in_fours, fours) }
  @put_runs(edit output, joined<16, 8>(bits_in_fours, fours), eights)
}

inline fn Writer.put_runs<n>(edit self, edit output: [u8], bits: [u64; n], widths: [u8; n]) {
  for k in 0..n { @put_run(edit output, bits[k], widths[k]) }
}

inline fn Writer.put_run(edit self, edit output: [u8], bits: u64, width: u8) {
  word = @pending | (bits <<% @pending_count)
  count = @pending_count + width
  output.store_le64(@at, word)
  @at += count >> 3
  @pending = word >> (count & 56)
  @pending_count = count & 7
}

// A row's loads all lie within this many bytes, whatever its widths are.
const row_reach = row_size * 256 / 8 + 8

// Reads from a copy of the input that has zeros after it, so that a load needs no test. A caller
// has to stop within a row of passing the end.
pub type Reader { padded: List<u8>, size: Size, position: Size = 0 }

pub fn Reader.new(input: [u8]) -> Reader {
  var padded = List<u8>()
  padded.reserve_exact(input.size + row_reach)
  padded.extend(input)
  padded.grow_by(row_reach, 0)
  Reader { padded, size: input.size }
}

pub fn Reader.is_past_end(self) -> Bool { @position > 8 * @size }
pub fn Reader.is_in_last_byte(self) -> Bool { @position.ceil_div(8) == @size }

// Returns at least the next 56 bits.
pub inline fn Reader.peek(self) -> u64 { load_run(@padded, @position) }
pub inline fn Reader.skip(edit self, width: u8) { @position += width }

// Returns the next field in the lowest bits. Those above it are whatever came next.
pub inline fn Reader.read(edit self, width: u8) -> u64 {
  var bits = @peek()
  if width > max_run {
    bits = (bits & 0xffff_ffff) | (load_run(@padded, @position + 32) <<% 32)
  }

  @skip(width)
  bits
}

// The same for a row, whose fields go in the lowest bits of `fields`.
pub inline fn Reader.read_row<W: Word>(edit self, widths: [u8; row_size], edit fields: [W]) {
  require fields.size == row_size

  if are_within(widths, max_run / 4) {
    short = @read_short_row(widths)
    for k in 0..row_size { fields[k] = W.narrow(short[k]) }
  } else if are_within(widths, max_run) {
    @read_runs(widths, (k, bits) => { fields[k] = W.narrow(Int.wrap(bits)) })
  } else {
    for k in 0..row_size { fields[k] = W.narrow(Int.wrap(@read(widths[k]))) }
  }
}

// Loads four fields at a time, and then splits them in half twice.
inline fn Reader.read_short_row(edit self, widths: [u8; row_size]) -> [u16; row_size] {
  two_widths = paired_widths<64, 32>(widths)
  var fours = [u64(0); 16], twos = [u32(0); 32], ones = [u16(0); 64]
  @read_runs(paired_widths<32, 16>(two_widths), (k, bits) => { fours[k] = bits })
  for k in 0..16 {
    twos[2 * k] = u32.wrap(fours[k])
    twos[2 * k + 1] = u32.wrap(fours[k] >> (two_widths[2 * k] & 63))
  }

  for k in 0..32 {
    ones[2 * k] = u16.wrap(twos[k])
    ones[2 * k + 1] = u16.wrap(twos[k] >> (widths[2 * k] & 31))
  }

  ones
}

inline fn Reader.read_runs<n>(edit self, widths: [u8; n], store: fn(Int, u64)) {
  var offset = @position & 7
  window = @padded[@position / 8..][..row_reach]
  for k in 0..n {
    store(k, load_run(window, offset))
    offset += widths[k]
  }

  @position = (@position & ~7) + offset
}

inline fn load_run(bytes: [u8], position: Int) -> u64 {
  bytes.load_le64(position >> 3) >> (position & 7)
}

inline fn are_within<n>(widths: [u8; n], limit: u8) -> Bool {
  var too_wide = u64(0)
  for k in 0..n {
    too_wide |= if widths[k] > limit { u64(1) << k } else { 0 }
  }

  too_wide == 0
}

// The widths are under 64, so their sums fit.
inline fn paired_widths<n, half>(widths: [u8; n]) -> [u8; half] {
  var sums = [u8(0); half]
  for k in 0..half { sums[k] = widths[2 * k] +% widths[2 * k + 1] }
  sums
}

inline fn joined<n, half>(bits: [u64; n], widths: [u8; n]) -> [u64; half] {
  var pairs = [u64(0); half]
  for k in 0..half {
    pairs[k] = bits[2 * k] | (bits[2 * k + 1] <<% (widths[2 * k] & 63))
  }

  pairs
}
