// The rules that span several calls. This file is only here for their proofs, and the package's
// users can't import it.
import ./meshpack { Depth, Label, LookBack, Packer, Plan, Unpacker, Value, label_of, look_back_of }

pub data Saved<T: Value> { values: List<T>, is_key: Bool }

// Every value of every step comes back, bit for bit and at its own point.
pub fn round_trip<T: Value>(
  plan: Plan,
  name: Str,
  depth: Depth,
  steps: [Saved<T>],
) -> List<List<T>> {
  claim succeeds == every step in steps { step.values.size == plan.point_count() }
  claim if succeeds {
    result.size == steps.size and every k, step in steps { identical(result[k], step.values) }
  }

  var packer = Packer<T>.new(plan, name, depth)
  var unpacker = Unpacker<T>.new(plan, name)
  var found = List<List<T>>()
  for k, step in steps {
    invariant unpacker.can_follow(packer, plan)
    invariant found.size == k and every j in 0..k {
      identical(found[j], steps[j].values) and steps[j].values.size == plan.point_count()
    }

    if step.is_key { packer.restart() }
    spec earlier = packer
    packed = packer.pack(step.values)
    proof unpacker.expects_step(earlier, plan, packed, step.values)
    found.push(unpacker.unpack(packed))
  }

  found
}

// Packs a run at two depths, and returns how many bytes the greater one saves on each step.
pub fn savings<T: Value>(
  plan: Plan,
  name: Str,
  less: Depth,
  more: Depth,
  steps: [Saved<T>],
) -> List<Int> {
  require less <= more
  claim succeeds == every step in steps { step.values.size == plan.point_count() }
  claim if succeeds {
    result.size == steps.size and every saving in result { saving >= 0 }
  }

  var shallow = Packer<T>.new(plan, name, less), deep = Packer<T>.new(plan, name, more)
  var found = List<Int>()
  for k, step in steps {
    invariant deep.knows_as_much_as(shallow, plan)
    invariant found.size == k
      and every j in 0..k { found[j] >= 0 and steps[j].values.size == plan.point_count() }

    if step.is_key {
      shallow.restart()
      deep.restart()
    }

    proof deep.has_the_same_choices(shallow, plan, step.values)
    found.push(shallow.pack(step.values).size - deep.pack(step.values).size)
  }

  found
}

// Gives a reader any bytes in any order, and returns the labels of the steps that it accepts.
pub fn accepted_labels<T: Value>(plan: Plan, name: Str, arrivals: [List<u8>]) -> List<Label?> {
  claim succeeds and are_consecutive(result) and are_of_field(result, name)

  var unpacker = Unpacker<T>.new(plan, name), labels = List<Label?>()
  for packed in arrivals {
    invariant labels.is_empty() or unpacker.is_after(labels[labels.size - 1])

    _ = unpacker.unpack(packed) catch _ { continue }
    labels.push(label_of(packed))
  }

  labels
}

// The same, but returns how far each step that it accepts says that it looked back.
pub fn accepted_looks<T: Value>(plan: Plan, name: Str, arrivals: [List<u8>]) -> List<LookBack> {
  claim succeeds and stay_within_their_runs(result)

  var unpacker = Unpacker<T>.new(plan, name), looks = List<LookBack>()
  for packed in arrivals {
    invariant unpacker.has_read(looks) and stay_within_their_runs(looks)

    _ = unpacker.unpack(packed) catch _ { continue }
    looks.push(look_back_of(packed))
  }

  looks
}

// No step looks back beyond its depth, the first step or a key step, or on a step of another depth.
spec fn stay_within_their_runs(looks: [LookBack]) -> Bool {
  every k, look in looks {
    look.steps <= min(look.depth, k)
      and (every j in k - look.steps + 1..k { looks[j].steps > 0 })
      and every j in k - look.steps..k { looks[j].depth == look.depth }
  }
}

// From the first numbered step on, none is missed, repeated or swapped.
spec fn are_consecutive(labels: [Label?]) -> Bool {
  every k in 1..labels.size {
    if labels[k - 1] is some(before) { labels[k]?.number == before.number + 1 }
  }
}

// Each step that has a name has this one.
spec fn are_of_field(labels: [Label?], name: Str) -> Bool {
  every label in labels { label is none or label?.name == name }
}
