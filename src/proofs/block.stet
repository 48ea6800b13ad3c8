// Lemmas for block.stet.
part of block

proof fn comes_back_in_64(error: Int, size: u8, field: Int) {
  about is_split(error, size, field)

  require is_split(error, size, field)

  claim error_of_64(size, u64.wrap(field)) == error

  unfold is_split(error, size, field)
  leading_one_goes_back(fold(error), size, u64.wrap(field))
}

proof fn comes_back_in_32(error: Int, size: u8, field: Int) {
  about is_split(error, size, field)

  require error == wrapped(error, 32), is_split(error, size, field)

  claim error_of_32(size, u32.wrap(field)) == error

  comes_back_in_64(error, size, field)
  unfold is_split(error, size, field)
  size_fits(i32(error))
  prove u32.wrap(field) == u32.wrap(u64.wrap(field)) by bits
  widths_agree(size, u64.wrap(field))
}

proof fn leading_one_goes_back(folded: u64, size: u8, field: u64) {
  require size == folded.bit_width()
  require lowest(field, low_count(size)) == lowest(folded, low_count(size))
  claim error_of_64(size, field) == unfold(folded) by bits
}

proof fn widths_agree(size: u8, field: u64) {
  require size <= 32
  claim error_of_32(size, u32.wrap(field)) == error_of_64(size, field) by bits
}

proof fn size_fits(error: i32) { claim fold(error).bit_width() <= 32 by bits }

spec fn size_of_each<W: Word>(errors: [W]) -> [u8] {
  opaque

  claim result.size == errors.size
  claim every i in 0..errors.size { result[i] == size_of(errors[i]) and result[i] < symbol_count }

  errors.map(error => size_of(error))
}

spec fn low_counts(sizes: [u8]) -> [u8] {
  opaque

  claim result.size == sizes.size and every i in 0..sizes.size { result[i] == low_count(sizes[i]) }

  sizes.map(size => low_count(size))
}

spec fn low_bits_of_each<W: Word>(errors: [W]) -> [u64] {
  opaque

  claim result.size == errors.size
  claim every i in 0..errors.size {
    result[i] == low_bits_of(errors[i], low_count(size_of(errors[i])))
  }

  claim all_fit(result, low_counts(size_of_each(errors)))

  errors.map(error => low_bits_of(error, low_count(size_of(error))))
}
