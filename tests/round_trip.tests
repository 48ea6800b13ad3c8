// These see only what a user of the package does.
import meshpack { Packer, Plan, Unpacker, Value }
import random
import /src/samples
import ./helpers { chain, everywhere, four_points, odd_doubles, odd_singles, pack_run }

test "any bits on any mesh come back at their own points" (seed: u64) {
  sample = samples.tangle(seed)
  restated = sample.restated(seed)
  plan = Plan.new(sample.materials, sample.connections)
  readers_plan = Plan.new(restated.materials, restated.connections)
  var wide = Packer<u64>.new(plan), wide_reader = Unpacker<u64>.new(readers_plan)
  var narrow = Packer<u32>.new(plan), narrow_reader = Unpacker<u32>.new(readers_plan)
  var rng = random.new(seed), doubles = List.filled(plan.point_count(), rng.next())
  for _ in 0..4 {
    for edit bits in doubles { bits ^= rng.next() >> rng.below(64) }
    singles = doubles.map(bits => u32.wrap(bits))
    expect wide_reader.unpack(wide.pack(doubles)) == doubles
    expect narrow_reader.unpack(narrow.pack(singles)) == singles
  }
}

test "each odd float comes back, beside and after every other" {
  plan = chain(2)
  var wide = Packer<u64>.new(plan), wide_reader = Unpacker<u64>.new(plan)
  var narrow = Packer<u32>.new(plan), narrow_reader = Unpacker<u32>.new(plan)
  for a in 0..odd_doubles.size {
    for b in 0..=a {
      for picks in [[a, b], [b, a], [a, b]] {
        (doubles, singles) = (picks.map(i => odd_doubles[i]), picks.map(i => odd_singles[i]))
        expect wide_reader.unpack(wide.pack(doubles)) == doubles
        expect narrow_reader.unpack(narrow.pack(singles)) == singles
      }
    }
  }
}

test "Stet's own floats come back, with negative zero and NaN" {
  plan = chain(odd_doubles.size)
  doubles = odd_doubles.map(bits => F64.from_bits(bits))
  singles = odd_singles.map(bits => F32.from_bits(bits))
  var wide = Packer<F64>.new(plan), wide_reader = Unpacker<F64>.new(plan)
  var narrow = Packer<F32>.new(plan), narrow_reader = Unpacker<F32>.new(plan)
  expect wide_reader.unpack(wide.pack(doubles)).map(x => x.bits()) == doubles.map(x => x.bits())
  expect narrow_reader.unpack(narrow.pack(singles)).map(x => x.bits()) == singles.map(x => x.bits())
}

test "reading a NaN's payload as a float doesn't spoil the next step" {
  var packer = Packer<u64>.new(chain(1)), unpacker = Unpacker<F64>.new(chain(1))
  expect unpacker.unpack(packer.pack([0xfff8_0000_dead_beef]))[0].is_nan()
  expect unpacker.unpack(packer.pack([(298.15).bits()])) == [298.15]
}

test "meshes that end at the edges of a block" {
  count = each(0, 1, 8191, 8192, 8193, 16_384)
  plan = chain(count)
  var rng = random.new(count), packer = Packer<F64>.new(plan), unpacker = Unpacker<F64>.new(plan)
  for _ in 0..2 {
    values = List.filled_by(count, _ => rng.normal())
    expect unpacker.unpack(packer.pack(values)) == values
  }
}

test "another mesh can read the steps just when it has the same plan" {
  line: List<(u32, u32)> = [(0, 1), (1, 2), (2, 3)]
  run = [20.0, 21.0].map(everywhere)
  var packer = Packer<F64>.new(Plan.new([0, 0, 0, 0], line), "temperature", 8)
  steps = pack_run(edit packer, run)
  for plan in [Plan.new([7, 7, 9, 9], line), Plan.new([0, 0, 1, 1], line + [(1, 3)])] {
    var reader = Unpacker<F64>.new(plan, "temperature")
    expect steps.map(packed => reader.unpack(packed)) == run
  }

  var other = Unpacker<F64>.new(Plan.new([0, 0, 0, 0], line + [(1, 3)]), "temperature")
  for packed in steps { expect other.unpack(packed) fails :wrong_mesh }
}

fn packed_at_depth_8<T: Value>(run: [List<T>]) -> List<List<u8>> {
  var packer = Packer<T>.new(four_points(), "temperature", 8)
  pack_run(edit packer, run)
}

test "floats and their bits are packed into the same bytes" {
  doubles: List<List<F64>> = [
    [20.0, -0.0, 0.0, -3.5],
    [21.0, 0.0, -0.0, F64.infinity()],
    [22.0, -0.0, 0.0, -4.5],
  ]

  singles = doubles.map(values => values.map(x => F32(x)))
  expect doubles[0][1].bits() == 1 << 63 and singles[0][1].bits() == 1 << 31
  expect packed_at_depth_8(doubles)
    == packed_at_depth_8(doubles.map(values => values.map(x => x.bits())))
  expect packed_at_depth_8(singles)
    == packed_at_depth_8(singles.map(values => values.map(x => x.bits())))
}
