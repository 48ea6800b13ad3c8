import random
import ./src/samples
import ./tests/helpers { pack_run }

// The proof says nothing about a call that panics, so this shows that calls do return.
test "a run with key steps comes back, on a mesh with crowded points" (seed: u64, depth: Depth) {
  sample = samples.crowd(seed)
  plan = Plan.new(sample.materials, sample.connections)
  var rng = random.new(seed), requests = List<Request<u64>>()
  var values = List.filled(plan.point_count(), rng.next())
  for t in 0..4 {
    for edit bits in values { bits ^= rng.next() >> rng.below(64) }
    number: u32? = if rng.chance(0.5) { u32(10 * t) } else { none }
    requests.push(Request { values, is_key: rng.chance(0.3), number })
  }

  expect round_trip(plan, "temperature", depth, requests) == requests.map(request => request.values)
}

test "of steps that arrive in any order, a reader accepts just the one that's due" (seed: u64) {
  plan = Plan.new([0, 0], [(0, 1)])
  var rng = random.new(seed), packer = Packer<u64>.new(plan)
  run = List.filled_by(5, _ => [rng.next(), rng.next()].list())
  steps = pack_run(edit packer, run, restarts: [0, 1, 2, 3, 4].filter(_ => rng.chance(0.5)))

  var arrivals = [steps[0]].list(), expected: List<Label?> = [Label { name: "", number: 0 }]
  for _ in 0..12 {
    number = rng.below(steps.size)
    arrivals.push(steps[number])
    if number == expected.size { expected.push(Label { name: "", number }) }
  }

  expect accepted_labels<u64>(plan, "", arrivals).map(one => one.label) == expected
}

test "of numbered steps that arrive in any order, a reader accepts just the next" (seed: u64) {
  var rng = random.new(seed), requests = List<Request<u64>>(), number = u32(0)
  for _ in 0..5 {
    number += u32(1 + rng.below(3))
    requests.push(Request { values: [rng.next(), rng.next()], is_key: rng.chance(0.5), number })
  }

  var arrivals: List<Size> = [0], expected: List<Size> = [0]
  for _ in 0..12 {
    place = rng.below(requests.size)
    arrivals.push(place)
    if place == expected.size { expected.push(place) }
  }

  expect accepted_places(Plan.new([0, 0], [(0, 1)]), "", 8, requests, arrivals) == expected
}

test "only a step itself leads on to the next, even if that's a key step" {
  plan = Plan.new([0], [])
  var packer = Packer<u64>.new(plan), other_packer = copy packer, unpacker = Unpacker<u64>.new(plan)
  (first, second) = (
    Request { values: [u64(5)], is_key: true },
    Request { values: [u64(6)], is_key: each(false, true) },
  )
  value = each(u64(5), 7)
  other = other_packer.pack([value])
  found = step_replaced(edit packer, first, second, edit unpacker, other)
  expect if value == 5 { found == other } else { found is none }
}

test "a reader skips a step that claims to look back beyond the key step" {
  plan = Plan.new([0], [])
  var packer = Packer<u64>.new(plan, depth: 8)
  steps = List.filled_by(3, t => packer.pack([u64(t) << 40]))
  forged = step.with_look_back(steps[1], LookBack { depth: 8, steps: 2 })
  expect look_back_of(forged) == LookBack { depth: 8, steps: 2 }
  expect accepted_looks<u64>(plan, "", [steps[0], forged, steps[1], steps[2]])
      .map(look_back => look_back.steps)
    == [0, 1, 2]
}

test "a greater depth saves bytes on a run that moves in lines, once it has two steps to go by" {
  plan = Plan.new([0, 0], [(0, 1)])
  requests =
    List.filled_by(4, t => Request { values: [u64(t) << 40, u64(t) << 50].list(), is_key: false })
  expect savings(plan, "", 1, 8, requests).map(saving => saving.sign()) == [0, 0, 1, 1]
}
