// A slow and obvious writer of the format, which the fast one is compared with. A round trip alone
// would still pass if packing and unpacking shared a mistake.
import ./huffman { Code, symbol_count }
import ./plan { Plan }

pub fn block(errors: [i128]) -> List<u8> {
  folded = errors.map(error => if error >= 0 { 2 * error } else { -2 * error - 1 })
  var counts = [u32(0); symbol_count]
  for number in folded { counts[digits(number).size] += 1 }
  code = Code.for_counts(counts)
  codewords = code.codewords()

  var sizes = List<Bool>(), lows = List<Bool>()
  for number in folded {
    var bits = digits(number)
    codeword = codewords[bits.size]
    for i in 0..codeword.length { sizes.push((codeword.bits >> i) & 1 == 1) }
    bits.pop()
    lows.append(bits)
  }

  var output = List<u8>()
  code.write(edit output)
  output.put_le16(u16(to_bytes(sizes).size))
  output + to_bytes(sizes) + to_bytes(lows)
}

// A number's binary digits, from the lowest to the leading 1.
fn digits(number: i128) -> List<Bool> {
  var bits = List<Bool>(), rest = number
  while rest > 0 {
    bits.push(rest % 2 == 1)
    rest /= 2
  }

  bits
}

fn to_bytes(bits: [Bool]) -> List<u8> {
  var bytes = List.filled((bits.size + 7) / 8, u8(0))
  for i, bit in bits { bytes[i / 8] |= u8(bit) << (i % 8) }
  bytes
}

// The errors of a step of 64-bit floats in visiting order, given the bits of it and of the last.
pub fn errors(plan: Plan, last: [u64], now: [u64]) -> List<i128> {
  changes = plan.order.map(point => wrapped(ordered(now[point]) - ordered(last[point])))
  List.filled_by(changes.size, position => {
    theirs = plan.predictors[position].map(chosen => changes.get(chosen) else 0)
    mean = theirs[0] + wrapped(theirs.sum() - 4 * theirs[0] + 2).floor_div(4)
    wrapped(changes[position] - mean)
  })
}

fn ordered(bits: u64) -> i128 {
  magnitude = i128(bits % (1 << 63))
  if bits >= 1 << 63 { -1 - magnitude } else { magnitude }
}

fn wrapped(number: i128) -> i128 { Int.wrap(number) }
