// A slow and obvious planner and writer of the format, which the fast ones are compared with. A
// round trip alone would still pass if packing and unpacking shared a mistake.
import crc
import ./huffman { Code, symbol_count }
import ./plan { Plan }

pub fn block(errors: [i128]) -> List<u8> {
  folded = errors.map(error => if error >= 0 { 2 * error } else { -2 * error - 1 })
  var counts = [u32(0); symbol_count]
  for number in folded { counts[digits(number).size] += 1 }
  code = Code.for_counts(counts)
  codewords = code.codewords()

  var sizes = List<Bool>(), lows = List<Bool>()
  for number in folded {
    var bits = digits(number)
    codeword = codewords[bits.size]
    for i in 0..codeword.length { sizes.push((codeword.bits >> i) & 1 == 1) }
    bits.pop()
    lows.append(bits)
  }

  var output = List<u8>()
  code.write(edit output)
  output.put_le16(u16(to_bytes(sizes).size))
  output + to_bytes(sizes) + to_bytes(lows)
}

// A number's binary digits, from the lowest to the leading 1.
fn digits(number: i128) -> List<Bool> {
  var bits = List<Bool>(), rest = number
  while rest > 0 {
    bits.push(rest % 2 == 1)
    rest /= 2
  }

  bits
}

fn to_bytes(bits: [Bool]) -> List<u8> {
  var bytes = List.filled((bits.size + 7) / 8, u8(0))
  for i, bit in bits { bytes[i / 8] |= u8(bit) << (i % 8) }
  bytes
}

// The errors of a step of 64-bit floats in visiting order, given the bits of it and of the steps
// that it looks back on.
pub fn errors(plan: Plan, earlier: [List<u64>], now: [u64]) -> List<i128> {
  strays = plan.order.map(point => {
    expected = extended(earlier.map(values => ordered(values[point])), earlier.size)
    wrapped(ordered(now[point]) - expected)
  })

  List.filled_by(strays.size, position => {
    theirs = plan.predictors[position].map(chosen => strays.get(chosen) else 0)
    mean = theirs[0] + wrapped(theirs.sum() - 4 * theirs[0] + 2).floor_div(4)
    wrapped(strays[position] - mean)
  })
}

// The next number on the polynomial through the last `count` of these, by Lagrange's formula.
pub fn extended(numbers: [i128], count: Int) -> i128 {
  var next = i128(0)
  for back in 1..=count {
    var above = 1, below = 1
    for other in 1..=count {
      if other != back { (above, below) = (above * other, below * (other - back)) }
    }

    next += numbers[numbers.size - back] * above / below
  }

  next
}

fn ordered(bits: u64) -> i128 {
  magnitude = i128(bits % (1 << 63))
  if bits >= 1 << 63 { -1 - magnitude } else { magnitude }
}

fn wrapped(number: i128) -> i128 { Int.wrap(number) }

// Each point's other neighbors, in order of their numbers.
pub fn neighbors(count: Size, connections: [(u32, u32)]) -> List<List<u32>> {
  var all = List.filled(count, List<u32>())
  for (a, b) in connections {
    if a == b { continue }
    all[a].push_unique(b)
    all[b].push_unique(a)
  }

  all.map(some_points => some_points.sorted())
}

// Breadth first through each region, and then on to the first point that was seen across a
// boundary.
pub fn order(materials: [u32], connections: [(u32, u32)]) -> List<u32> {
  adjacent = neighbors(materials.size, connections)
  var visited = Set<u32>(), entrances = Deque<u32>(), queue = Deque<u32>()
  for start in 0..materials.size {
    entrances.push_back(u32(start))
    while entrances.pop_front() is some(entrance) {
      if visited.has(entrance) { continue }
      visited.add(entrance)
      queue.push_back(entrance)
      while queue.pop_front() is some(point) {
        for other in adjacent[point] {
          if visited.has(other) { continue }
          if materials[other] == materials[point] {
            visited.add(other)
            queue.push_back(other)
          } else {
            entrances.push_back(other)
          }
        }
      }
    }
  }

  visited.keys()
}

pub fn predictors(materials: [u32], connections: [(u32, u32)], visits: [u32]) -> List<[u32; 4]> {
  adjacent = neighbors(materials.size, connections)
  var positions = List.filled(visits.size, u32(0))
  for position, point in visits { positions[point] = u32(position) }
  visits.map(point => {
    earlier = adjacent[point].filter(other => positions[other] < positions[point])
    alike = earlier.filter(other => materials[other] == materials[point])
    match (if alike.is_empty() { earlier } else { alike }).map(other => positions[other]).sorted() {
      [] => [u32(visits.size); 4]
      [a] => [a, a, a, a]
      [a, b] => [a, b, a, b]
      [a, b, c] => [a, b, c, a]
      [a, b, c, d, ..] => [a, b, c, d]
    }
  })
}

pub fn fingerprint(plan: Plan) -> u64 {
  var bytes = List<u8>()
  for position, point in plan.order {
    bytes.put_le32(point)
    for predictor in plan.predictors[position] { bytes.put_le32(predictor) }
  }

  crc.crc64(0, bytes)
}
