// Lemmas for block.stet.
part of block

proof fn comes_back_in_64(error: Int, size: u8, field: Int) {
  about is_split(error, size, field)

  require is_split(error, size, field)

  claim error_of_64(size, u64.wrap(field)) == error

  unfold is_split(error, size, field)
  leading_one_goes_back(fold(error), size, u64.wrap(field))
}

proof fn comes_back_in_32(error: Int, size: u8, field: Int) {
  about is_split(error, size, field)

  require error == wrapped(error, 32), is_split(error, size, field)

  claim error_of_32(size, u32.wrap(field)) == error

  comes_back_in_64(error, size, field)
  unfold is_split(error, size, field)
  size_fits(i32(error))
  prove u32.wrap(field) == u32.wrap(u64.wrap(field)) by bits
  widths_agree(size, u64.wrap(field))
}

proof fn leading_one_goes_back(folded: u64, size: u8, field: u64) {
  require size == folded.bit_width()
  require lowest(field, low_count(size)) == lowest(folded, low_count(size))
  claim error_of_64(size, field) == unfold(folded) by bits
}

proof fn widths_agree(size: u8, field: u64) {
  require size <= 32
  claim error_of_32(size, u32.wrap(field)) == error_of_64(size, field) by bits
}

proof fn size_fits(error: i32) { claim fold(error).bit_width() <= 32 by bits }
