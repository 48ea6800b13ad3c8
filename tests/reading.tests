// Compares a reader with a plain model of which steps it accepts, and why it refuses the others.
import meshpack { Depth, Label, Packer, Plan, UnpackError, Unpacker }
import random
import /src/step { Header }

// What the model knows of a step. No two steps hold the same value, so that tells them apart.
// `least` is the number that it would have had if it hadn't been given one.
data Saved { packed: List<u8>, value: u64, follows: u64?, label: Label?, least: Int }

fn refusal(name: Str, last: Saved?, next: Saved) -> UnpackError? {
  if next.label is some(label) and label.name != name { return :wrong_field(label.name) }
  if last?.label is some(before) {
    label = next.label else return :out_of_order
    due = before.number + 1
    if due != label.number and due != next.least { return :wrong_number(due, label.number) }
  }

  if next.follows is none or next.follows == last?.value { none } else { :out_of_order }
}

// Six steps that hold the values from `first` on. Some are key steps, and some of those are
// restarted at a number. Any step may be packed with a number that's up to `max_skip` ahead.
fn run(
  plan: Plan,
  name: Str,
  depth: Depth,
  first: u64,
  max_skip: Size,
  edit rng: random.Rng,
) -> List<Saved> {
  var packer = Packer<u64>.new(plan, name, depth), steps = List<Saved>()
  var number = 0, follows: u64? = none
  for value in first..first + 6 {
    if rng.chance(0.15) {
      number = rng.below(6)
      packer.restart(u32(number))
      follows = none
    } else if rng.chance(0.3) {
      packer.restart()
      follows = none
    }

    least = number
    packed = if rng.chance(0.5) {
      packer.pack([value])
    } else {
      number += rng.below(max_skip + 1)
      packer.pack_numbered([value], u32(number))
    }

    steps.push(Saved { packed, value, follows, label: Label { name, number }, least })

    number += 1
    follows = value
  }

  steps
}

// The same steps as the first version would have saved them.
fn without_labels(steps: [Saved]) -> List<Saved> {
  var last_checksum = u64(0)
  steps.map(saved => {
    step.Step { header, blocks, .. } = step.parse(saved.packed)
    (packed, checksum) = step.write(
      Header {
        ..header,
        follows: header.follows.map(_ => last_checksum),
        label: none,
        is_hashed: false,
      },
      blocks.map(block => block.list()),
    )

    last_checksum = checksum
    Saved { ..saved, packed, label: none }
  })
}

test "a reader agrees with the model on a mix of fields, runs and versions" (
  seed: u64,
  depths: [Depth; 3],
) {
  plan = Plan.new([0], [])
  var rng = random.new(seed)
  max_skip = each(0, 3)
  steps = run(plan, "mine", depths[0], 0, max_skip, edit rng)
    + run(plan, "mine", depths[1], 10, max_skip, edit rng)
    + run(plan, "other", depths[2], 20, max_skip, edit rng)
    + without_labels(run(plan, "", 1, 30, 0, edit rng))

  var reader = Unpacker<u64>.new(plan, "mine"), last: Saved? = none, at = 0
  for _ in 0..60 {
    if rng.chance(0.1) {
      reader.restart()
      last = none
    }

    at = if rng.chance(0.6) { (at + 1) % steps.size } else { rng.below(steps.size) }
    if refusal("mine", last, steps[at]) is some(expected) {
      expect reader.unpack(steps[at].packed) fails reason and reason == expected
    } else {
      expect reader.unpack(steps[at].packed) == [steps[at].value]
      last = steps[at]
    }
  }
}
