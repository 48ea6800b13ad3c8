// Lemmas for block.stet.
part of block

proof fn comes_back_in_64(error: Int, size: u8, field: Int) {
  about is_split(error, size, field)

  require is_split(error, size, field)

  claim error_of_64(size, u64.wrap(field)) == error

  leading_one_goes_back(fold(error), size, u64.wrap(field))
}

proof fn comes_back_in_32(error: Int, size: u8, field: Int) {
  about is_split(error, size, field)

  require error == wrapped(error, 32), is_split(error, size, field)

  claim error_of_32(size, u32.wrap(field)) == error

  size_fits(i32(error))
  widths_agree(size, u64.wrap(field))
}

proof fn leading_one_goes_back(folded: u64, size: u8, field: u64) {
  require size == folded.bit_width()
  require lowest(field, low_count(size)) == lowest(folded, low_count(size))
  claim error_of_64(size, field) == unfold(folded) by bits
}

proof fn widths_agree(size: u8, field: u64) {
  require size <= 32
  claim error_of_32(size, u32.wrap(field)) == error_of_64(size, field) by bits
}

proof fn size_fits(error: i32) { claim fold(error).bit_width() <= 32 by bits }

spec fn size_of_each<W: Word>(errors: [W]) -> [u8] {
  opaque

  claim result.size == errors.size
  claim every i in 0..errors.size { result[i] == size_of(errors[i]) and result[i] < symbol_count }

  errors.map(error => size_of(error))
}

spec fn low_counts(sizes: [u8]) -> [u8] {
  opaque

  claim result.size == sizes.size and every i in 0..sizes.size { result[i] == low_count(sizes[i]) }

  sizes.map(size => low_count(size))
}

spec fn low_bits_of_each<W: Word>(errors: [W]) -> [u64] {
  opaque

  claim result.size == errors.size
  claim every i in 0..errors.size {
    result[i] == low_bits_of(errors[i], low_count(size_of(errors[i])))
  }

  claim all_fit(result, low_counts(size_of_each(errors)))

  errors.map(error => low_bits_of(error, low_count(size_of(error))))
}

spec fn is_block_in<W: Word>(code: Code, block: [u8], errors: [W]) -> Bool {
  start = code.written_size() + 2
  length = block.le16(start - 2) else return false
  code.is_written_in(block)
    and code.last <= W.width
    and start + length <= block.size
    and are_parts(code, block[start..start + length], block[start + length..], errors)
}

spec fn are_parts<W: Word>(code: Code, codewords: [u8], lows: [u8], errors: [W]) -> Bool {
  code.is_encoding(codewords, size_of_each(errors)) and are_lows(lows, errors)
}

spec fn are_lows<W: Word>(lows: [u8], errors: [W]) -> Bool {
  widths = low_counts(size_of_each(errors))
  has_fields(lows, 0, low_bits_of_each(errors), widths) and lows.size == widths.sum().ceil_div(8)
}

// Whatever errors the block holds, the job and the low bits are its two parts.
spec fn is_opened<W: Word>(block: [u8], job: Job, lows: [u8], count: Int) -> Bool {
  opaque

  claim if result { job.count == count and job.code.last <= W.width }

  job.count == count and job.code.last <= W.width and every errors: List<W> {
    not is_block(block, errors) or are_parts(job.code, job.input, lows, errors)
  }
}

// The sum of the widths whose sizes are below a limit.
spec fn total_below(sizes: [u8], widths: [u8], limit: Int) -> Int {
  claim if limit <= 0 { result == 0 }

  last = sizes.last() else return 0
  rest = total_below(sizes[..sizes.size - 1], widths, limit)
  if last < limit { rest + (widths.get(sizes.size - 1) else 0) } else { rest }
}

proof fn one_more_size(sizes: [u8], widths: [u8], size: u8, width: Int) {
  require sizes.size <= widths.size,
    every i in 0..sizes.size { sizes[i] != size or widths[i] == width }
  claim total_below(sizes, widths, size + 1)
    == total_below(sizes, widths, size) + sizes.count_of(size) * width

  if sizes.size > 0 { one_more_size(sizes[..sizes.size - 1], widths, size, width) }
}

proof fn all_sizes_are_below(sizes: [u8], widths: [u8]) {
  require sizes.size <= widths.size, every size in sizes { size < symbol_count }
  claim total_below(sizes, widths, symbol_count) == widths[..sizes.size].sum()

  if sizes.size > 0 { all_sizes_are_below(sizes[..sizes.size - 1], widths) }
}

proof fn code_suits_errors<W: Word>(code: Code, errors: [W], counts: [u32; symbol_count]) {
  spec sizes = size_of_each(errors)

  require every size in 0..symbol_count { counts[size] == sizes.count_of(u8(size)) }
  require counts[code.last] > 0, every size, count in counts { count == 0 or code.has(size) }

  claim code.last <= W.width and every size in sizes { code.has(size) }

  prove every i in 0..sizes.size { sizes[i] <= W.width } by {
    if W.width == 32 { size_fits(i32(errors[i].widen())) }
  }

  prove sizes.has(code.last)
}

proof fn parts_make_a_block<W: Word>(
  code: Code,
  errors: [W],
  block: [u8],
  header: [u8],
  codewords: [u8],
  lows: [u8],
) {
  spec sizes = size_of_each(errors)

  require block == header + codewords + lows, header.size == code.written_size() + 2
  require code.is_written_in(header), header.le16(code.written_size()) == codewords.size
  require code.last <= W.width,
    code.spells(codewords, 0, sizes),
    codewords.size == code.bit_count(sizes).ceil_div(8)
  require are_lows(lows, errors)

  claim is_block(block, errors)

  prove block[header.size..header.size + codewords.size] == codewords
    and block[header.size + codewords.size..] == lows
}

proof fn errors_come_back<W: Word>(errors: [W], lows: [u8], fields: [W], found: [W]) {
  spec sizes = size_of_each(errors)
  spec widths = low_counts(sizes)

  require are_lows(lows, errors), are_read(lows, 0, fields, widths), found.size == errors.size
  require every i in 0..errors.size { identical(found[i], error_of(sizes[i], fields[i])) }

  claim identical(found, errors)

  prove every i in 0..errors.size { identical(found[i], errors[i]) } by {
    (error, field) = (errors[i].widen(), fields[i].widen())
    bit_fields.fields_agree(
      lows,
      widths[..i].sum(),
      low_bits_of_each(errors)[i],
      u64.wrap(field),
      widths[i],
    )
    masks_keep_the_lowest(fold(error), u64.wrap(field), widths[i])
    prove is_split(error, sizes[i], field)
    prove found[i].widen() == error
  }
}

proof fn masks_keep_the_lowest(folded: u64, field: u64, count: u8) {
  require count < 64, lowest(folded, count) & low_mask(count) == field & low_mask(count)
  claim lowest(field, count) == lowest(folded, count) by bits
}
