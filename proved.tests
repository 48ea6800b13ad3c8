import random
import ./src/samples

// The proof says nothing about a call that panics, so this shows that calls do return.
test "a run with key steps comes back, on a mesh with crowded points" (seed: u64) {
  sample = samples.crowd(seed)
  plan = Plan.new(sample.materials, sample.connections)
  var rng = random.new(seed), steps = List<Saved<u64>>()
  var values = List.filled(plan.point_count(), rng.next())
  for _ in 0..4 {
    for edit bits in values { bits ^= rng.next() >> rng.below(64) }
    steps.push(Saved { values, is_key: rng.chance(0.3) })
  }

  expect round_trip(plan, steps) == steps.map(step => step.values)
}
