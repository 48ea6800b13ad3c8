// Writes and reads fields of up to 63 bits, lowest bit first.
//
// A field's place depends on all those before it, so fields are stored one at a time. To do that
// less often, vector code first joins a *row* of them in pairs, for as long as the pairs fit.

pub const row_size = 64

// The most bits that one 64-bit load or store can move, wherever in a byte they start.
const max_run = 56

// A store is of eight bytes, so the output needs that many to spare. It's always up to date, and is
// padded with zeros to a whole byte.
pub type Writer { at: Int = 0, pending: u64 = 0, pending_count: Int where 0 <= it < 8 = 0 }

pub fn Writer.new() -> Writer { Writer {} }

// `bits` has to fit in `width`.
pub inline fn Writer.put(edit self, edit output: [u8], bits: u64, width: u8) {
  if width <= max_run {
    @put_run(edit output, bits, width)
  } else {
    @put_run(edit output, bits & 0xffff_ffff, 32)
    @put_run(edit output, bits >> 32, width - 32)
  }
}

pub inline fn Writer.put_row(
  edit self,
  edit output: [u8],
  bits: [u64; row_size],
  widths: [u8; row_size],
) {
  twos = paired_widths<64, 32>(widths)
  if not are_runs(twos) {
    if are_runs(widths) {
      @put_runs(edit output, bits, widths)
    } else {
      for k in 0..row_size { @put(edit output, bits[k], widths[k]) }
    }

    return
  }

  bits_in_twos = joined<64, 32>(bits, widths)
  fours = paired_widths<32, 16>(twos)
  if not are_runs(fours) { return @put_runs(edit output, bits_in_twos, twos) }

  bits_in_fours = joined<32, 16>(bits_in_twos, twos)
  eights = paired_widths<16, 8>(fours)
  if not are_runs(eights) { return @put_runs(edit output, bits_in_fours, fours) }
  @put_runs(edit output, joined<16, 8>(bits_in_fours, fours), eights)
}

inline fn Writer.put_runs<n>(edit self, edit output: [u8], bits: [u64; n], widths: [u8; n]) {
  for k in 0..n { @put_run(edit output, bits[k], widths[k]) }
}

inline fn Writer.put_run(edit self, edit output: [u8], bits: u64, width: u8) {
  word = @pending | (bits <<% @pending_count)
  count = @pending_count + width
  output.store_le64(@at, word)
  @at += count >> 3
  @pending = word >> (count & 56)
  @pending_count = count & 7
}

inline fn are_runs<n>(widths: [u8; n]) -> Bool {
  var too_wide = u64(0)
  for k in 0..n {
    too_wide |= if widths[k] > max_run { u64(1) << k } else { 0 }
  }

  too_wide == 0
}

// The widths are under 64, so their sums fit.
inline fn paired_widths<n, half>(widths: [u8; n]) -> [u8; half] {
  var sums = [u8(0); half]
  for k in 0..half { sums[k] = widths[2 * k] +% widths[2 * k + 1] }
  sums
}

inline fn joined<n, half>(bits: [u64; n], widths: [u8; n]) -> [u64; half] {
  var pairs = [u64(0); half]
  for k in 0..half {
    pairs[k] = bits[2 * k] | (bits[2 * k + 1] <<% (widths[2 * k] & 63))
  }

  pairs
}
