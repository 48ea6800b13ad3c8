// Maps floats to integers that are in the same order, so that close floats have a small difference
// and all the arithmetic of a prediction is exact.

// A signed integer as wide as a float. Arithmetic is done on Ints, and `narrow` wraps the answer.
pub trait Word: Plain {
  const width: Int

  widen(self) -> Int uses nothing
    claim Self.width == 64 or (Self.width == 32 and -(1 << 31) <= result < 1 << 31)
    claim never panics
    claim terminates

  narrow(number: Int) -> Self uses nothing
    claim result.widen() == wrapped(number, Self.width)
    claim every word: Self { word.widen() != result.widen() or identical(word, result) }
    claim never panics
    claim terminates
}

// The signed number of this width that has the same low bits.
pub spec fn wrapped(number: Int, width: Int) -> Int {
  if width == 32 { Int(i32.wrap(number)) } else { Int.wrap(number) }
}

pub fn Word.plus(self, other: Self) -> Self { Self.narrow(@widen() +% other.widen()) }

pub fn Word.minus(self, other: Self) -> Self {
  claim identical(other.plus(result), self)

  Self.narrow(@widen() -% other.widen())
}

pub Int is Word {
  width = 64
  fn widen(self) -> Int { self }
  fn narrow(number: Int) -> Int { number }
}

pub i32 is Word {
  width = 32
  fn widen(self) -> Int { Int(self) }
  fn narrow(number: Int) -> i32 { i32.wrap(number) }
}

// What a field holds at each point: an F64 or an F32, or the bits of one in a u64 or a u32.
pub trait Value: Plain {
  type Integer: Word

  to_ordered(self) -> Self.Integer uses nothing
    claim never panics
    claim terminates

  from_ordered(ordered: Self.Integer) -> Self uses nothing
    // A value comes back from its ordered integer, bit for bit.
    claim every value: Self {
      if value.to_ordered().widen() == ordered.widen() { identical(result, value) }
    }
    claim never panics
    claim terminates
}

pub u64 is Value {
  Integer = Int
  fn to_ordered(self) -> Int { ordered_64(self) }
  fn from_ordered(ordered: Int) -> u64 { bits_64(ordered) }
}

pub u32 is Value {
  Integer = i32
  fn to_ordered(self) -> i32 { ordered_32(self) }
  fn from_ordered(ordered: i32) -> u32 { bits_32(ordered) }
}

pub F64 is Value {
  Integer = Int
  fn to_ordered(self) -> Int { ordered_64(@bits()) }
  fn from_ordered(ordered: Int) -> F64 { F64.from_bits(bits_64(ordered)) }
}

pub F32 is Value {
  Integer = i32
  fn to_ordered(self) -> i32 { ordered_32(@bits()) }
  fn from_ordered(ordered: i32) -> F32 { F32.from_bits(bits_32(ordered)) }
}

// Flips a negative float's magnitude, so that 0.0 is 0, -0.0 is -1 and lower floats count down.
fn ordered_64(bits: u64) -> Int {
  claim bits_64(result) == bits by bits
  claim result == if bits < 1 << 63 { bits } else { (1 << 63) - 1 - bits } by bits

  signed = Int.wrap(bits)
  signed ^ ((signed >> 63) & 0x7fff_ffff_ffff_ffff)
}

fn bits_64(ordered: Int) -> u64 {
  u64.wrap(ordered ^ ((ordered >> 63) & 0x7fff_ffff_ffff_ffff))
}

fn ordered_32(bits: u32) -> i32 {
  claim bits_32(result) == bits by bits
  claim result == if bits < 1 << 31 { bits } else { (1 << 31) - 1 - bits } by bits

  signed = i32.wrap(bits)
  signed ^ ((signed >> 31) & 0x7fff_ffff)
}

fn bits_32(ordered: i32) -> u32 { u32.wrap(ordered ^ ((ordered >> 31) & 0x7fff_ffff)) }
