// The rules that span several calls. This file is only here for their proofs, and the package's
// users can't import it.
import ./meshpack { Depth, Label, Packer, Plan, Unpacker, Value, label_of }

pub data Saved<T: Value> { values: List<T>, is_key: Bool }

// Every value of every step comes back, bit for bit and at its own point.
pub fn round_trip<T: Value>(
  plan: Plan,
  name: Str,
  depth: Depth,
  steps: [Saved<T>],
) -> List<List<T>> {
  claim succeeds == every step in steps { step.values.size == plan.point_count() }
  claim if succeeds {
    result.size == steps.size and every k, step in steps { identical(result[k], step.values) }
  }

  var packer = Packer<T>.new(plan, name, depth)
  var unpacker = Unpacker<T>.new(plan, name)
  var found = List<List<T>>()
  for k, step in steps {
    invariant unpacker.can_follow(packer, plan)
    invariant found.size == k and every j in 0..k {
      identical(found[j], steps[j].values) and steps[j].values.size == plan.point_count()
    }

    if step.is_key { packer.restart() }
    spec earlier = packer
    packed = packer.pack(step.values)
    proof unpacker.expects_step(earlier, plan, packed, step.values)
    found.push(unpacker.unpack(packed))
  }

  found
}

// Gives a reader any bytes in any order, and returns the labels of the steps that it accepts.
pub fn accepted_labels<T: Value>(plan: Plan, name: Str, arrivals: [List<u8>]) -> List<Label?> {
  claim succeeds and are_consecutive(result) and are_of_field(result, name)

  var unpacker = Unpacker<T>.new(plan, name), labels = List<Label?>()
  for packed in arrivals {
    invariant labels.is_empty() or unpacker.is_after(labels[labels.size - 1])

    _ = unpacker.unpack(packed) catch _ { continue }
    labels.push(label_of(packed))
  }

  labels
}

// From the first numbered step on, none is missed, repeated or swapped.
spec fn are_consecutive(labels: [Label?]) -> Bool {
  every k in 1..labels.size {
    if labels[k - 1] is some(before) { labels[k]?.number == before.number + 1 }
  }
}

// Each step that has a name has this one.
spec fn are_of_field(labels: [Label?], name: Str) -> Bool {
  every label in labels { label is none or label?.name == name }
}
