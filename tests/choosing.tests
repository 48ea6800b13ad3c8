// Which look a Packer takes, on generated meshes and runs.
import meshpack { Depth, LookBack, Packer, Plan, Unpacker, Value, label_of, look_back_of }
import random
import /src/plain
import /src/samples { Snapshot }
import /src/step
import ./helpers { pack_run }

fn packed_sample<T: Value>(
  plan: Plan,
  depth: Depth,
  run: [Snapshot],
  convert: fn(u64) -> T,
) -> List<List<u8>> {
  var packer = Packer<T>.new(plan, depth: depth)
  restarts = List.filled_by(run.size, t => t).filter(t => run[t].is_key)
  pack_run(edit packer, run.map(snapshot => snapshot.values.map(convert)), restarts: restarts)
}

fn expect_plain_choices(plan: Plan, depth: Depth, run: [Snapshot]) {
  var earlier = List<List<u64>>()
  for t, packed in packed_sample(plan, depth, run, bits => bits) {
    if run[t].is_key { earlier.clear() }
    choices = List.filled_by(min(earlier.size, depth) + 1, look => {
      errors = plain.errors(plan, earlier.last_items(look), run[t].values)
      step.with_blocks(packed, errors.chunks(8192).map(chunk => plain.block(chunk)))
    })

    var look = if run[t].is_key { 0 } else { 1 }
    for other in look..choices.size {
      if choices[other].size < choices[look].size { look = other }
    }

    expect look_back_of(packed) == LookBack { depth, steps: look }
    expect packed == choices[look]
    earlier.push(run[t].values)
  }
}

test "a step is the first of the smallest that the plain version can write" (
  seed: u64,
  depth: Depth,
) {
  sample = samples.tangle(seed)
  plan = Plan.new(sample.materials, sample.connections)
  expect_plain_choices(plan, depth, samples.run(plan.point_count(), seed))
}

test "a look is chosen for all of a step's blocks together" {
  // The last block's points move in lines. The first block's stand still, or else jump once.
  plan = Plan.new(List.filled(8192 + 100, u32(0)), [])
  jump = each(0, 1000)
  run = List.filled_by(3, t => {
    values = List.filled_by(8192 + 100, p => u64(if p < 8192 { min(t, 1) * jump } else { t * p }))
    Snapshot { values, is_key: t == 0 }
  })

  expect look_back_of(packed_sample(plan, 2, run, bits => bits)[2]).steps
    == if jump == 0 { 2 } else { 1 }
}

fn expect_no_harm_from_depth<T: Value + Equal>(plan: Plan, run: [Snapshot], convert: fn(u64) -> T) {
  var shallower = packed_sample(plan, 1, run, convert)
  for depth in 2..=8 {
    deeper = packed_sample(plan, depth, run, convert)
    var reader = Unpacker<T>.new(plan), latecomer = Unpacker<T>.new(plan)
    for t, packed in deeper {
      expect packed.size <= shallower[t].size
      if run[t].is_key { latecomer = Unpacker<T>.new(plan) }
      values = run[t].values.map(convert)
      expect reader.unpack(packed) == values and latecomer.unpack(packed) == values
    }

    shallower = deeper
  }
}

test "a greater depth makes no step larger, and each comes back from any key step" (seed: u64) {
  sample = samples.tangle(seed)
  plan = Plan.new(sample.materials, sample.connections)
  run = samples.run(plan.point_count(), seed)
  expect_no_harm_from_depth(plan, run, bits => bits)
  expect_no_harm_from_depth(plan, run, bits => u32.wrap(bits))
}

fn expect_no_harm_from_numbers<T: Value + Equal>(
  plan: Plan,
  depth: Depth,
  run: [Snapshot],
  seed: u64,
  convert: fn(u64) -> T,
) {
  var rng = random.new(seed), packer = Packer<T>.new(plan, depth: depth), number = -1
  var reader = Unpacker<T>.new(plan), latecomer = Unpacker<T>.new(plan)
  for t, unnumbered in packed_sample(plan, depth, run, convert) {
    if run[t].is_key {
      packer.restart()
      latecomer = Unpacker<T>.new(plan)
    }

    number += 1 + rng.below(2) * rng.below(1 << rng.below(29))
    values = run[t].values.map(convert)
    packed = packer.pack_numbered(values, u32(number))
    expect label_of(packed)?.number == number
    expect look_back_of(packed) == look_back_of(unnumbered) and packed.size <= unnumbered.size + 4
    expect number > t or packed == unnumbered
    expect reader.unpack(packed) == values and latecomer.unpack(packed) == values
  }
}

test "numbers change no look, cost at most four bytes, and come back with the values" (
  seed: u64,
  depth: Depth,
) {
  sample = samples.tangle(seed)
  plan = Plan.new(sample.materials, sample.connections)
  run = samples.run(plan.point_count(), seed)
  expect_no_harm_from_numbers(plan, depth, run, seed, bits => bits)
  expect_no_harm_from_numbers(plan, depth, run, seed, bits => u32.wrap(bits))
}

test "the generated runs call for every look" {
  var looks = Set<Int>()
  plan = Plan.new(List.filled(20, u32(0)), [])
  for seed in 0..40 {
    for packed in packed_sample(plan, 8, samples.run(20, u64(seed)), bits => bits) {
      looks.add(look_back_of(packed).steps)
    }
  }

  expect looks.size == 9
}
