// The words and lemmas for bit_fields.stet's proofs.
part of bit_fields

pub spec fn have_same_bits(a: [u8], b: [u8], count: Int) -> Bool {
  every position in 0..count { bit_at(a, position) == bit_at(b, position) }
}

// The whole has one field in its lowest bits, and the other above it.
spec fn is_joined(whole: u64, low: u64, low_width: Int, high: u64, high_width: Int) -> Bool {
  opaque

  0 <= low_width
    and 0 <= high_width
    and low_width + high_width <= 64
    and (every i in 0..low_width { has_bit(whole, i) == has_bit(low, i) })
    and every i in 0..high_width { has_bit(whole, low_width + i) == has_bit(high, i) }
}

spec fn are_sums(sums: [u8], widths: [u8]) -> Bool {
  widths.size == 2 * sums.size
    and every k in 0..sums.size { sums[k] == Int(widths[2 * k]) + widths[2 * k + 1] }
}

spec fn are_joined(pairs: [u64], sums: [u8], fields: [u64], widths: [u8]) -> Bool {
  opaque

  are_sums(sums, widths)
    and fields.size == widths.size
    and pairs.size == sums.size
    and every k in 0..pairs.size {
      is_joined(pairs[k], fields[2 * k], widths[2 * k], fields[2 * k + 1], widths[2 * k + 1])
    }
}

proof fn parts_join(whole: u64, low: u64, low_width: Int, high: u64, high_width: Int) {
  require fits(low, low_width), fits(high, high_width), low_width + high_width < 64
  require whole == low | (high <<% low_width)
  claim fits(whole, low_width + high_width) and is_joined(whole, low, low_width, high, high_width)

  prove fits(whole, low_width + high_width) by bits
}

pub proof fn fields_follow(bytes: [u8], position: Int, fields: [u64], widths: [u8], count: Int) {
  require 0 <= count <= fields.size, fields.size == widths.size
  require has_fields(bytes, position, fields[..count], widths[..count])
  require has_fields(bytes, position + widths[..count].sum(), fields[count..], widths[count..])
  claim has_fields(bytes, position, fields, widths)
}

// The fields from `from` up to `to` were just written, after the earlier ones.
pub proof fn more_fields(
  bytes: [u8],
  before: [u8],
  position: Int,
  fields: [u64],
  widths: [u8],
  from: Int,
  to: Int,
) {
  spec start = position + widths[..from].sum()

  require 0 <= position, 0 <= from <= to <= fields.size, fields.size == widths.size
  require has_fields(before, position, fields[..from], widths[..from]),
    have_same_bits(bytes, before, start)
  require has_fields(bytes, start, fields[from..to], widths[from..to])

  claim has_fields(bytes, position, fields[..to], widths[..to])
  claim widths[..to].sum() == widths[..from].sum() + widths[from..to].sum()
}

pub proof fn one_more_field(
  bytes: [u8],
  before: [u8],
  position: Int,
  fields: [u64],
  widths: [u8],
  k: Int,
) {
  spec start = position + widths[..k].sum()

  require 0 <= position, 0 <= k < fields.size, fields.size == widths.size
  require has_fields(before, position, fields[..k], widths[..k]),
    have_same_bits(bytes, before, start)
  require has_field(bytes, start, fields[k], widths[k])

  claim has_fields(bytes, position, fields[..k + 1], widths[..k + 1])
}

proof fn pairs_start_together(sums: [u8], widths: [u8], k: Int) {
  require are_sums(sums, widths), 0 <= k <= sums.size
  claim sums[..k].sum() == widths[..2 * k].sum()

  if k > 0 { pairs_start_together(sums, widths, k - 1) }
}

proof fn pairs_have_their_parts(
  bytes: [u8],
  position: Int,
  pairs: [u64],
  sums: [u8],
  fields: [u64],
  widths: [u8],
) {
  about are_joined(pairs, sums, fields, widths), has_fields(bytes, position, pairs, sums)

  require are_joined(pairs, sums, fields, widths), has_fields(bytes, position, pairs, sums)

  claim has_fields(bytes, position, fields, widths)

  prove every i in 0..fields.size {
    has_field(bytes, position + widths[..i].sum(), fields[i], widths[i])
  } by {
    k = i / 2
    pairs_start_together(sums, widths, k)
  }
}

proof fn word_is_stored(
  output: [u8],
  before: [u8],
  at: Int,
  pending: u64,
  pending_count: Int,
  bits: u64,
  width: Int,
  word: u64,
) {
  spec count = pending_count + width

  require 0 <= pending_count < 8,
    0 <= width <= max_run,
    fits(pending, pending_count),
    fits(bits, width)
  require word == pending | (bits <<% pending_count), has_le64(output, at, word)
  require output.size == before.size, every i in 0..at { output[i] == before[i] }
  require has_field(before, 8 * at, pending, pending_count)

  claim have_same_bits(output, before, 8 * at + pending_count)
  claim has_field(output, 8 * at + pending_count, bits, width)
  claim fits(word >> (count & 56), count & 7)
  claim has_field(output, 8 * (at + (count >> 3)), word >> (count & 56), count & 7)

  parts_join(word, pending, pending_count, bits, width)
  low_bits.stored_word_matches(word, output, at)
  rest_fits(word, count)
}

proof fn rest_fits(word: u64, count: Int) {
  require fits(word, count)
  claim fits(word >> (count & 56), count & 7) by bits
}

proof fn padding_adds_no_bits(reader: Reader) {
  claim every position: Int {
    bit_at(reader.padded, position) == bit_at(reader.input(), position)
  }
}

proof fn window_has_the_input(reader: Reader, start: Int, offset: Int, bits: u64) {
  require 0 <= start,
    start + row_reach <= reader.padded.size,
    0 <= offset,
    offset + max_run <= 8 * row_reach
  require has_field(reader.padded[start..][..row_reach], offset, bits, max_run)
  claim has_field(reader.input(), 8 * start + offset, bits, max_run)
}

// Only a field's lowest bits matter.
proof fn copy_keeps_field(
  bytes: [u8],
  position: Int,
  field: u64,
  width: Int,
  copied: u64,
  kept: Int,
) {
  require 0 <= width <= kept <= 64, has_field(bytes, position, field, width)
  require copied & low_bits.low_mask(kept) == field & low_bits.low_mask(kept)
  claim has_field(bytes, position, copied, width)
}

// `low` and `high` keep this many bits of the two parts of pair `k`.
proof fn pair_splits(
  bytes: [u8],
  position: Int,
  sums: [u8],
  widths: [u8],
  k: Int,
  pair: u64,
  low: u64,
  high: u64,
  kept: Int,
) {
  spec mask = low_bits.low_mask(kept)

  require are_sums(sums, widths),
    0 <= k < sums.size,
    widths[2 * k] <= kept,
    widths[2 * k + 1] <= kept,
    kept <= 32
  require has_field(bytes, position + sums[..k].sum(), pair, sums[k])
  require low == pair & mask, high == (pair >> widths[2 * k]) & mask

  claim has_field(bytes, position + widths[..2 * k].sum(), low, widths[2 * k])
  claim has_field(bytes, position + widths[..2 * k + 1].sum(), high, widths[2 * k + 1])

  start = position + widths[..2 * k].sum()
  pairs_start_together(sums, widths, k)
  copy_keeps_field(bytes, start, pair, widths[2 * k], low, kept)
  copy_keeps_field(
    bytes,
    start + widths[2 * k],
    pair >> widths[2 * k],
    widths[2 * k + 1],
    high,
    kept,
  )
}

// Two fields that are in the same place have the same low bits.
pub proof fn fields_agree(bytes: [u8], position: Int, a: u64, b: u64, width: Int) {
  require 0 <= width < 64,
    has_field(bytes, position, a, width),
    has_field(bytes, position, b, width)
  claim a & low_bits.low_mask(width) == b & low_bits.low_mask(width)

  low_bits.field_is_number(a, bytes, position, 0, width)
  low_bits.field_is_number(b, bytes, position, 0, width)
}

pub proof fn more_are_read<W: Word>(bytes: [u8], fields: [W], widths: [u8], from: Int, to: Int) {
  require 0 <= from <= to <= fields.size, fields.size == widths.size
  require are_read(bytes, 0, fields[..from], widths[..from])
  require are_read(bytes, widths[..from].sum(), fields[from..to], widths[from..to])
  claim are_read(bytes, 0, fields[..to], widths[..to])
  claim widths[..to].sum() == widths[..from].sum() + widths[from..to].sum() <= widths.sum()
}

// Fields take just the bytes that they reach, and those with no bits need no writing.
pub proof fn fields_are_in_their_bytes(bytes: [u8], fields: [u64], widths: [u8]) {
  spec size = widths.sum().ceil_div(8)

  require fields.size == widths.size, size <= bytes.size
  require widths.sum() == 0 or has_fields(bytes, 0, fields, widths)

  claim has_fields(bytes[..size], 0, fields, widths)

  if widths.sum() == 0 {
    prove every k in 0..widths.size { widths[k] == 0 }
  }
}
