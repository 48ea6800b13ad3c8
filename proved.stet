// The rule that spans several calls. This file is only here for its proof, and the package's users
// can't import it.
import ./meshpack { Packer, Plan, Unpacker, Value }

pub data Saved<T: Value> { values: List<T>, is_key: Bool }

// Every value of every step comes back, bit for bit and at its own point.
pub fn round_trip<T: Value>(plan: Plan, steps: [Saved<T>]) -> List<List<T>> {
  claim succeeds == every step in steps { step.values.size == plan.point_count() }
  claim if succeeds {
    result.size == steps.size and every k, step in steps { identical(result[k], step.values) }
  }

  var packer = Packer<T>.new(plan), unpacker = Unpacker<T>.new(plan), found = List<List<T>>()
  for k, step in steps {
    invariant unpacker.can_follow(packer, plan)
    invariant found.size == k and every j in 0..k {
      identical(found[j], steps[j].values) and steps[j].values.size == plan.point_count()
    }

    if step.is_key { packer.restart() }
    spec earlier = packer
    packed = packer.pack(step.values)
    proof unpacker.expects_step(earlier, plan, packed, step.values)
    found.push(unpacker.unpack(packed))
  }

  found
}
