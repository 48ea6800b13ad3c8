test "the two zeros are apart, and next to each other" {
  expect (0.0).to_ordered() == 0 and (-0.0).to_ordered() == -1
  expect F32(0.0).to_ordered() == 0 and F32(-0.0).to_ordered() == -1
}

test "a lower float has a lower integer" (a: F64, b: F64, c: F32, d: F32) {
  if a < b { expect a.to_ordered() < b.to_ordered() }
  if c < d { expect c.to_ordered() < d.to_ordered() }
}

test "a float comes back from its integer" (double: F64, single: F32) {
  expect F64.from_ordered(double.to_ordered()).bits() == double.bits()
  expect F32.from_ordered(single.to_ordered()).bits() == single.bits()
}

test "a NaN that's given as bits keeps its sign and payload" {
  double: u64 = each(0x7ff0_0000_0000_0001, 0xfff8_0000_dead_beef, 0xffff_ffff_ffff_ffff)
  single: u32 = each(0x7f80_0001, 0xffc0_beef, 0xffff_ffff)
  expect u64.from_ordered(double.to_ordered()) == double
  expect u32.from_ordered(single.to_ordered()) == single
}
