// These see only what a user of the package does.
import meshpack { Packer, Plan, Unpacker }
import random
import /src/samples

fn chain(count: Size) -> Plan {
  Plan.new(List.filled(count, u32(0)), List.filled_by(max(count - 1, 0), i => (u32(i), u32(i + 1))))
}

test "any bits on any mesh come back at their own points" (seed: u64) {
  sample = samples.tangle(seed)
  restated = sample.restated(seed)
  plan = Plan.new(sample.materials, sample.connections)
  readers_plan = Plan.new(restated.materials, restated.connections)
  var wide = Packer<u64>.new(plan), wide_reader = Unpacker<u64>.new(readers_plan)
  var narrow = Packer<u32>.new(plan), narrow_reader = Unpacker<u32>.new(readers_plan)
  var rng = random.new(seed), doubles = List.filled(plan.point_count(), rng.next())
  for _ in 0..4 {
    for edit bits in doubles { bits ^= rng.next() >> rng.below(64) }
    singles = doubles.map(bits => u32.wrap(bits))
    expect wide_reader.unpack(wide.pack(doubles)) == doubles
    expect narrow_reader.unpack(narrow.pack(singles)) == singles
  }
}

// Both zeros, the least subnormal, the largest float, both infinities, and four kinds of NaN.
const odd_doubles: List<u64> = [
  0, 0x8000_0000_0000_0000, 1, 0x7fef_ffff_ffff_ffff, 0x7ff0_0000_0000_0000, 0xfff0_0000_0000_0000,
  0x7ff8_0000_0000_0000, 0x7ff0_0000_0000_0001, 0x7fff_ffff_ffff_ffff, 0xffff_ffff_ffff_ffff,
]

const odd_singles: List<u32> = [
  0, 0x8000_0000, 1, 0x7f7f_ffff, 0x7f80_0000, 0xff80_0000,
  0x7fc0_0000, 0x7f80_0001, 0x7fff_ffff, 0xffff_ffff,
]

test "each odd float comes back, beside and after every other" {
  plan = chain(2)
  var wide = Packer<u64>.new(plan), wide_reader = Unpacker<u64>.new(plan)
  var narrow = Packer<u32>.new(plan), narrow_reader = Unpacker<u32>.new(plan)
  for a in 0..odd_doubles.size {
    for b in 0..=a {
      for picks in [[a, b], [b, a], [a, b]] {
        (doubles, singles) = (picks.map(i => odd_doubles[i]), picks.map(i => odd_singles[i]))
        expect wide_reader.unpack(wide.pack(doubles)) == doubles
        expect narrow_reader.unpack(narrow.pack(singles)) == singles
      }
    }
  }
}

test "Stet's own floats come back, with negative zero and NaN" {
  plan = chain(odd_doubles.size)
  doubles = odd_doubles.map(bits => F64.from_bits(bits))
  singles = odd_singles.map(bits => F32.from_bits(bits))
  var wide = Packer<F64>.new(plan), wide_reader = Unpacker<F64>.new(plan)
  var narrow = Packer<F32>.new(plan), narrow_reader = Unpacker<F32>.new(plan)
  expect wide_reader.unpack(wide.pack(doubles)).map(x => x.bits()) == doubles.map(x => x.bits())
  expect narrow_reader.unpack(narrow.pack(singles)).map(x => x.bits()) == singles.map(x => x.bits())
}

test "reading a NaN's payload as a float doesn't spoil the next step" {
  var packer = Packer<u64>.new(chain(1)), unpacker = Unpacker<F64>.new(chain(1))
  expect unpacker.unpack(packer.pack([0xfff8_0000_dead_beef]))[0].is_nan()
  expect unpacker.unpack(packer.pack([(298.15).bits()])) == [298.15]
}

test "meshes that end at the edges of a block" {
  count = each(0, 1, 8191, 8192, 8193, 16_384)
  plan = chain(count)
  var rng = random.new(count), packer = Packer<F64>.new(plan), unpacker = Unpacker<F64>.new(plan)
  for _ in 0..2 {
    values = List.filled_by(count, _ => rng.normal())
    expect unpacker.unpack(packer.pack(values)) == values
  }
}
