import random
import ./src/block

fn triangle() -> Plan { Plan.new([0, 0, 0], [(0, 1), (1, 2), (2, 0)]) }

const warming = [[20.0, 21.0, 22.0], [20.5, 21.5, 22.75], [21.0, 22.25, 23.0]]

fn packed_run(steps: [[F64; 3]]) -> List<List<u8>> {
  var packer = Packer<F64>.new(triangle())
  steps.map(values => packer.pack(values))
}

test "the wrong number of values is refused, and changes nothing" {
  var packer = Packer<F64>.new(triangle())
  _ = packer.pack(warming[0])
  expect packer.pack([1.0, 2.0]) fails WrongValueCount { points: 3, values: 2 }
  expect packer.pack([1.0, 2.0, 3.0, 4.0]) fails WrongValueCount { points: 3, values: 4 }
  expect packer.pack(warming[1]) == packed_run(warming)[1]
}

test "a step that's early, repeated or from another run is refused, and changes nothing" {
  steps = packed_run(warming)
  var unpacker = Unpacker<F64>.new(triangle())
  expect unpacker.unpack(steps[1]) fails :out_of_order
  expect unpacker.unpack(steps[0]) == warming[0]
  expect unpacker.unpack(steps[2]) fails :wrong_number(1, 2)
  expect unpacker.unpack(packed_run(warming[1..])[1]) fails :out_of_order
  expect unpacker.unpack(steps[1]) == warming[1]
  expect unpacker.unpack(steps[1]) fails :wrong_number(2, 1)
  expect unpacker.unpack(steps[2]) == warming[2]
}

test "a step for other connections, materials or points is refused" {
  plans = [
    Plan.new([0, 0, 0], [(0, 1), (1, 2)]),
    Plan.new([0, 1, 0], [(0, 1), (1, 2), (2, 0)]),
    Plan.new([0, 0, 0, 0], [(0, 1), (1, 2), (2, 0)]),
  ]

  for plan in plans {
    var unpacker = Unpacker<F64>.new(plan)
    expect unpacker.unpack(packed_run(warming)[0]) fails :wrong_mesh
  }
}

test "a step of wider floats is refused" {
  var unpacker = Unpacker<F32>.new(triangle())
  expect unpacker.unpack(packed_run(warming)[0]) fails :wrong_width(64)
}

test "bad blocks under a good checksum are refused, and change nothing" {
  steps = packed_run(warming)
  var unpacker = Unpacker<F64>.new(triangle())
  _ = unpacker.unpack(steps[0])

  good = block.encode([5, -6, 700])
  expect unpacker.unpack(step.with_blocks(steps[1], [])) fails :damaged
  expect unpacker.unpack(step.with_blocks(steps[1], [good, good])) fails :damaged
  expect unpacker.unpack(step.with_blocks(steps[1], [good + [0]])) fails :damaged
  expect unpacker.unpack(steps[1]) == warming[1]
}

test "a step that's refused after some of its blocks were decoded changes nothing" {
  count = block.blocks_at_once * block.max_errors + 5
  plan = Plan.new(List.filled(count, u32(0)), [(0, 1)])
  (first, second) = (List.filled_by(count, i => u32(i)), List.filled_by(count, i => u32(3 * i)))
  var packer = Packer<u32>.new(plan), unpacker = Unpacker<u32>.new(plan), values = List<u32>()
  unpacker.unpack_into(packer.pack(first), edit values)

  // A key step is the worst case, since accepting one forgets the last step.
  var other_packer = Packer<u32>.new(plan)
  other_packer.restart(1)
  key_step = other_packer.pack(second)
  var blocks = step.blocks_of(key_step)
  blocks[block.blocks_at_once].push(0)
  expect unpacker.unpack_into(step.with_blocks(key_step, blocks), edit values) fails :damaged
  expect values == first
  expect unpacker.unpack(packer.pack(second)) == second
}

fn quickening(t: Int) -> [F64; 3] {
  [20.0, 21.0 + F64(t * t) / 64.0, 22.0 + F64(t * t * t) / 512.0]
}

test "a look beyond the last key step, or a new depth, is damage and changes nothing" {
  own_depth = each(1, 3, 8)
  var packer = Packer<F64>.new(triangle(), depth: own_depth)
  var unpacker = Unpacker<F64>.new(triangle()), key_number = 0
  for t in 0..14 {
    if t == 10 {
      packer.restart()
      key_number = t
    }

    packed = packer.pack(quickening(t))
    for depth in 1..=8 {
      for look in 1..=depth {
        if t == key_number { continue }
        forged = step.with_look_back(packed, LookBack { depth, steps: look })
        if depth != own_depth or look > t - key_number {
          expect unpacker.unpack(forged) fails :damaged
        } else {
          var other = copy unpacker
          expect other.unpack(forged).size == 3
        }
      }
    }

    expect unpacker.unpack(packed) == quickening(t)
  }
}

test "bad blocks don't change what later steps look back on, even in a key step of another depth" {
  var packer = Packer<F64>.new(triangle(), depth: 8), unpacker = Unpacker<F64>.new(triangle())
  for t in 0..8 {
    packed = packer.pack(quickening(t))
    key_step = step.with_look_back(packed, LookBack { depth: 2, steps: 0 })
    bad = block.encode([5, -6, 700]) + [0]
    expect unpacker.unpack(step.with_blocks(each(packed, key_step), [bad])) fails :damaged
    expect unpacker.unpack(packed) == quickening(t)
    expect t < 4 or look_back_of(packed).steps == 4
  }
}

test "a deep step that's out of order is called that, and not damaged" {
  var packer = Packer<F64>.new(triangle(), depth: 8), unpacker = Unpacker<F64>.new(triangle())
  steps = List.filled_by(6, t => packer.pack(quickening(t)))
  expect unpacker.unpack(steps[5]) fails :out_of_order
  _ = unpacker.unpack(steps[0])
  expect unpacker.unpack(steps[5]) fails :wrong_number(1, 5)
  for packed in steps[1..5] { _ = unpacker.unpack(packed) }
  unpacker.restart()
  expect unpacker.unpack(steps[5]) fails :out_of_order
}

test "a key step is in order if it has the number that's due, or skipped ahead from just there" {
  var unpacker = Unpacker<F64>.new(triangle())
  steps = packed_run(warming)
  for packed in steps { _ = unpacker.unpack(packed) }

  number = each(0..7)
  skipped = each(0..=number)
  packed = step.with_label(steps[0], Label { name: "", number }, u32(skipped))
  if number == 3 or [(4, 1), (5, 2), (6, 3)].has((number, skipped)) {
    expect unpacker.unpack(packed) == warming[0]
  } else {
    expect unpacker.unpack(packed) fails :wrong_number(3, found) and found == number
  }
}

// Spoils a step's one block in several ways, each under a good checksum.
fn expect_spoiled_blocks_handled<T: Value + Equal>(first: [T], second: [T], seed: u64) {
  plan = Plan.new(List.filled(first.size, u32(0)), [])
  var rng = random.new(seed), packer = Packer<T>.new(plan), unpacker = Unpacker<T>.new(plan)
  _ = unpacker.unpack(packer.pack(first))
  packed = packer.pack(second)
  blocks = step.blocks_of(packed)
  for _ in 0..8 {
    cut = blocks[0][..rng.below(blocks[0].size)].list()
    expect unpacker.unpack(step.with_blocks(packed, [cut])) fails :damaged

    // The first 40 bytes have the Huffman code, so they're changed more often than the rest.
    var changed = copy blocks[0], other = copy unpacker
    reach = if rng.chance(0.5) { min(changed.size, 40) } else { changed.size }
    changed[rng.below(reach)] = u8.wrap(rng.next())

    // The change may happen to make a good block of other values.
    values = other.unpack(step.with_blocks(packed, [changed])) catch :damaged {
      other.unpack(packed)
    }

    expect values.size == second.size
  }

  expect unpacker.unpack(packed) == second.list()
}

test "at either width, a cut block is refused and a changed one causes no panic" (seed: u64) {
  var rng = random.new(seed)
  (least, spread) = (rng.below(64), 1 + rng.below(1 << rng.below(7)))
  first = List.filled_by(1 + rng.below(400), _ => rng.next())
  second = first.map(bits => bits ^ (rng.next() >> min(least + rng.below(spread), 63)))
  expect_spoiled_blocks_handled(first, second, seed)
  expect_spoiled_blocks_handled(
    first.map(bits => u32.wrap(bits)),
    second.map(bits => u32.wrap(bits)),
    seed,
  )
}

test "a reader can start at any key step, and skip or go back to one after a restart" {
  var packer = Packer<F64>.new(triangle())
  first = packer.pack(warming[0])
  packer.restart()
  second = packer.pack(warming[1])
  third = packer.pack(warming[2])
  expect is_key_step(first) and is_key_step(second) and not is_key_step(third)

  var unpacker = Unpacker<F64>.new(triangle())
  for _ in 0..2 {
    expect unpacker.unpack(second) == warming[1]
    expect unpacker.unpack(third) == warming[2]
    unpacker.restart()
    expect unpacker.unpack(first) == warming[0]
    unpacker.restart()
  }
}

test "unpack_into resizes the caller's list, and leaves it alone if the step is refused" {
  steps = packed_run(warming)
  before = List.filled(each(0, 3, 5), -1.0)
  var unpacker = Unpacker<F64>.new(triangle()), values = copy before
  expect unpacker.unpack_into(steps[1], edit values) fails :out_of_order
  expect values == before
  unpacker.unpack_into(steps[0], edit values)
  expect values == warming[0]
}

test "a failure's message has its numbers the right way round" {
  expect WrongValueCount { points: 3, values: 2 }.text()
    == "there are 2 values for a mesh of 3 points"
  expect NumberTooSmall { least: 21, number: 7 }.text()
    == "the step can't be number 7, since the least that would do is 21"
  expect MeshError.no_such_point(4, 9).text()
    == "connection 4 names point 9, which isn't in the mesh"
  expect UnpackError.wrong_width(64).text() == "the step was packed from 64-bit floats"
  expect UnpackError.wrong_field("voltage").text() == `the step was packed for the field "voltage"`
  expect UnpackError.wrong_number(2, 3).text()
    == "the step is out of order: number 2 was due, and it's number 3"
}

test "a step with the greatest number causes no panic, and is the last that can be read" {
  label = Label { name: "", number: Int.max_value() - 1 }
  packed = step.with_label(packed_run(warming)[0], label)
  var unpacker = Unpacker<F64>.new(triangle())
  expect unpacker.unpack(packed) == warming[0]
  expect unpacker.unpack(packed) fails :wrong_number(due, _) and due == Int.max_value()
}
