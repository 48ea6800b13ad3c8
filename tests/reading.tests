// Compares a reader with a plain model of which steps it accepts, and why it refuses the others.
import meshpack { Depth, Label, Packer, Plan, UnpackError, Unpacker }
import random
import ./helpers { as_earlier }

// What the model knows of a step. No two steps hold the same value, so that tells them apart.
// `follows` is the value of the step that it's tied to, and `least` is the number that it would
// have had if it hadn't been given one.
data Modeled {
  packed: List<u8>,
  value: u64,
  is_key: Bool,
  follows: u64?,
  label: Label?,
  least: Int,
}

fn refusal(name: Str, last: Modeled?, next: Modeled) -> UnpackError? {
  if next.label is some(label) and label.name != name { return :wrong_field(label.name) }
  if last?.label is some(before) {
    label = next.label else return :out_of_order
    due = before.number + 1
    if due != label.number and due != next.least { return :wrong_number(due, label.number) }
  }

  if next.is_key and last?.label is none { return none }
  if next.follows is none or next.follows == last?.value { none } else { :out_of_order }
}

// Six steps that hold the values from `first` on. Some are key steps, and some of those are
// restarted at a number. Any step may be packed with a number that's up to `max_skip` ahead.
fn run(
  plan: Plan,
  name: Str,
  depth: Depth,
  first: u64,
  max_skip: Size,
  edit rng: random.Rng,
) -> List<Modeled> {
  var packer = Packer<u64>.new(plan, name, depth), steps = List<Modeled>()
  var number = 0, follows: u64? = none
  for value in first..first + 6 {
    var is_key = value == first
    if rng.chance(0.15) {
      number = rng.below(6)
      packer.restart(u32(number))
      (is_key, follows) = (true, none)
    }

    if rng.chance(0.3) {
      packer.restart()
      is_key = true
    }

    least = number
    packed = if rng.chance(0.5) {
      packer.pack([value])
    } else {
      number += rng.below(max_skip + 1)
      packer.pack_numbered([value], u32(number))
    }

    steps.push(Modeled { packed, value, is_key, follows, label: Label { name, number }, least })

    number += 1
    follows = value
  }

  steps
}

// What the model knows of the same steps, if an earlier version had saved them.
fn from_earlier_version(steps: [Modeled], is_labeled: Bool) -> List<Modeled> {
  earlier = as_earlier(steps.map(modeled => modeled.packed), is_labeled)
  List.filled_by(steps.size, t => Modeled {
    ..steps[t],
    packed: earlier[t],
    follows: if steps[t].is_key { none } else { steps[t].follows },
    label: if is_labeled { steps[t].label } else { none },
  })
}

test "a reader agrees with the model on a mix of fields, runs and versions" (
  seed: u64,
  depths: [Depth; 3],
) {
  plan = Plan.new([0], [])
  var rng = random.new(seed)
  max_skip = each(0, 3)
  steps = run(plan, "mine", depths[0], 0, max_skip, edit rng)
    + run(plan, "mine", depths[1], 10, max_skip, edit rng)
    + run(plan, "other", depths[2], 20, max_skip, edit rng)
    + from_earlier_version(run(plan, "", 1, 30, 0, edit rng), false)
    + from_earlier_version(run(plan, "mine", depths[2], 40, max_skip, edit rng), true)

  var reader = Unpacker<u64>.new(plan, "mine"), last: Modeled? = none, at = 0
  for _ in 0..60 {
    if rng.chance(0.1) {
      reader.restart()
      last = none
    }

    // The next place in another run is where a reader is likeliest to slip.
    leap = if rng.chance(0.6) {
      0
    } else if rng.chance(0.5) {
      6 * rng.below(5)
    } else {
      rng.below(steps.size)
    }

    at = (at + 1 + leap) % steps.size
    if refusal("mine", last, steps[at]) is some(expected) {
      expect reader.unpack(steps[at].packed) fails reason and reason == expected
    } else {
      expect reader.unpack(steps[at].packed) == [steps[at].value]
      last = steps[at]
    }
  }
}
