// The rules that span several calls. This file is only here for their proofs, and the package's
// users can't import it.
import ./meshpack { Depth, Label, LookBack, Packer, Plan, Unpacker, Value, label_of, look_back_of }
import ./src/step

// What a caller asks of one step: its values, whether to restart before it, and any number for it.
pub data Request<T: Value> { values: List<T>, is_key: Bool, number: u32? = none }

fn pack<T: Value>(edit packer: Packer<T>, request: Request<T>) -> List<u8> {
  claim succeeds == (old packer).takes(request.values, request.number)
  claim if succeeds {
    packer.has_just_packed(result, request.values, skipped_by(request, old packer), old packer)
  }

  if request.number is some(number) {
    packer.pack_numbered(request.values, number)
  } else {
    packer.pack(request.values)
  }
}

// Every value of every step comes back, bit for bit and at its own point.
pub fn round_trip<T: Value>(
  plan: Plan,
  name: Str,
  depth: Depth,
  requests: [Request<T>],
) -> List<List<T>> {
  claim succeeds == are_fit(requests, plan)
  claim if succeeds {
    result.size == requests.size
      and every k, request in requests { identical(result[k], request.values) }
  }

  var packer = Packer<T>.new(plan, name, depth)
  var unpacker = Unpacker<T>.new(plan, name)
  var found = List<List<T>>()
  for k, request in requests {
    invariant unpacker.can_follow(packer, plan)
    invariant packer.next_number() == number_of(requests, k - 1) + 1
    invariant found.size == k and every j in 0..k {
      identical(found[j], requests[j].values) and is_fit(requests, j, plan)
    }

    if request.is_key { packer.restart() }
    spec earlier = packer
    packed = pack(edit packer, request)
    proof unpacker.expects_step(earlier, plan, packed, request.values)
    found.push(unpacker.unpack(packed))
  }

  found
}

// Packs a run at two depths, and returns how many bytes the greater one saves on each step.
pub fn savings<T: Value>(
  plan: Plan,
  name: Str,
  less: Depth,
  more: Depth,
  requests: [Request<T>],
) -> List<Int> {
  require less <= more
  claim succeeds == are_fit(requests, plan)
  claim if succeeds {
    result.size == requests.size and every saving in result { saving >= 0 }
  }

  var shallow = Packer<T>.new(plan, name, less), deep = Packer<T>.new(plan, name, more)
  var found = List<Int>()
  for k, request in requests {
    invariant deep.knows_as_much_as(shallow, plan)
    invariant deep.next_number() == number_of(requests, k - 1) + 1

    if request.is_key {
      shallow.restart()
      deep.restart()
    }

    spec earlier = (shallow, deep)
    (larger, smaller) = (pack(edit shallow, request), pack(edit deep, request))
    proof earlier.1.packs_no_larger(
      earlier.0,
      plan,
      request.values,
      skipped_by(request, earlier.0),
      smaller,
      larger,
    )
    found.push(larger.size - smaller.size)
  }

  found
}

// Returns the bytes of a run's steps, each of which has the number that it should.
pub fn packed_run<T: Value>(
  plan: Plan,
  name: Str,
  depth: Depth,
  requests: [Request<T>],
) -> List<List<u8>> {
  claim succeeds == are_fit(requests, plan)
  claim if succeeds {
    result.size == requests.size and are_numbered(result, requests)
  }

  var packer = Packer<T>.new(plan, name, depth), run = List<List<u8>>()
  for k, request in requests {
    invariant packer.has_plan(plan) and packer.next_number() == number_of(requests, k - 1) + 1
    invariant run.size == k
      and are_numbered(run, requests)
      and every j in 0..k { is_fit(requests, j, plan) }

    if request.is_key { packer.restart() }
    run.push(pack(edit packer, request))
  }

  run
}

// Gives a reader a run's steps in any order, by their places in the run, and returns the places of
// those that it accepts. Whatever numbers they were given, none is missed, repeated or swapped.
pub fn accepted_places<T: Value>(
  plan: Plan,
  name: Str,
  depth: Depth,
  requests: [Request<T>],
  arrivals: [Size],
) -> List<Size> {
  require arrivals.all(place => place < requests.size)
  claim succeeds == are_fit(requests, plan)
  claim if succeeds {
    every k in 1..result.size { result[k] == result[k - 1] + 1 }
  }

  run = packed_run(plan, name, depth, requests)
  proof numbers_rise(requests, plan, requests.size)
  var unpacker = Unpacker<T>.new(plan, name), places = List<Size>()
  for place in arrivals {
    invariant if places.last() is some(last) {
      last < requests.size and unpacker.due_number() == number_of(requests, last) + 1
    }

    _ = unpacker.unpack(run[place]) catch _ { continue }
    places.push(place)
  }

  places
}

// Any Packer packs two steps, with or without a plain restart between them. Any reader is given
// some other bytes, and then the second step. If it accepts both, this returns the first step.
pub fn step_replaced<T: Value>(
  edit packer: Packer<T>,
  first: Request<T>,
  second: Request<T>,
  edit unpacker: Unpacker<T>,
  other: [u8],
) -> List<u8>? {
  // No other run's numbered step can stand in for it, short of having its checksum.
  claim if succeeds and result is some(own) {
    step.has_label(other, none) or step.checksum_in(other) == step.checksum_in(own)
  }

  if first.is_key { packer.restart() }
  own = pack(edit packer, first)
  if second.is_key { packer.restart() }
  next = pack(edit packer, second)
  _ = unpacker.unpack(other) catch _ { return none }
  _ = unpacker.unpack(next) catch _ { return none }
  own
}

pub data Accepted { label: Label?, skipped: u32 }

// Gives a reader any bytes in any order, and returns the labels of the steps that it accepts.
pub fn accepted_labels<T: Value>(plan: Plan, name: Str, arrivals: [List<u8>]) -> List<Accepted> {
  claim succeeds and are_consecutive(result) and are_of_field(result, name)

  var unpacker = Unpacker<T>.new(plan, name), accepted = List<Accepted>()
  for packed in arrivals {
    invariant accepted.is_empty() or unpacker.is_after(accepted[accepted.size - 1].label)

    _ = unpacker.unpack(packed) catch _ { continue }
    accepted.push(Accepted {
      label: label_of(packed),
      skipped: step.parse(packed).header.skipped(),
    })
  }

  accepted
}

// The same, but returns how far each step that it accepts says that it looked back.
pub fn accepted_looks<T: Value>(plan: Plan, name: Str, arrivals: [List<u8>]) -> List<LookBack> {
  claim succeeds and stay_within_their_runs(result)

  var unpacker = Unpacker<T>.new(plan, name), look_backs = List<LookBack>()
  for packed in arrivals {
    invariant unpacker.has_read(look_backs) and stay_within_their_runs(look_backs)

    _ = unpacker.unpack(packed) catch _ { continue }
    look_backs.push(look_back_of(packed))
  }

  look_backs
}

spec fn skipped_by<T: Value>(request: Request<T>, packer: Packer<T>) -> u32 {
  number = request.number else return 0
  u32(max(number - packer.next_number(), 0))
}

// The number that step k should have: the one that it's given, or else one more than the last.
spec fn number_of<T: Value>(requests: [Request<T>], k: Int) -> Int {
  request = requests.get(k) else return -1
  if request.number is some(given) { Int(given) } else { number_of(requests, k - 1) + 1 }
}

// Step k has a value for each point, and a greater number than the last.
spec fn is_fit<T: Value>(requests: [Request<T>], k: Int, plan: Plan) -> Bool {
  requests.get(k)?.values.size == plan.point_count()
    and number_of(requests, k) > number_of(requests, k - 1)
}

spec fn are_fit<T: Value>(requests: [Request<T>], plan: Plan) -> Bool {
  every k in 0..requests.size { is_fit(requests, k, plan) }
}

// Each step says that it has its number, and that it skipped those since the last step's.
spec fn are_numbered<T: Value>(run: [List<u8>], requests: [Request<T>]) -> Bool {
  every k, packed in run {
    any header: step.Header {
      step.has_header(packed, header)
        and header.stamp?.label.number == number_of(requests, k)
        and header.skipped() == number_of(requests, k) - number_of(requests, k - 1) - 1
    }
  }
}

proof fn numbers_rise<T: Value>(requests: [Request<T>], plan: Plan, end: Int) {
  require are_fit(requests, plan), 0 <= end <= requests.size
  claim every k in 0..end {
    every j in -1..k { number_of(requests, j) < number_of(requests, k) }
  }

  if end > 0 { numbers_rise(requests, plan, end - 1) }
}

// No step looks back beyond its depth, the first step or a key step, or on a step of another depth.
spec fn stay_within_their_runs(look_backs: [LookBack]) -> Bool {
  every k, look_back in look_backs {
    look_back.steps <= min(look_back.depth, k)
      and (every j in k - look_back.steps + 1..k { look_backs[j].steps > 0 })
      and every j in k - look_back.steps..k { look_backs[j].depth == look_back.depth }
  }
}

// From the first numbered step on, each has the next number, or says that it skipped just those
// between.
spec fn are_consecutive(accepted: [Accepted]) -> Bool {
  every k in 1..accepted.size {
    if accepted[k - 1].label is some(before) {
      accepted[k].label?.number == before.number + 1
        or accepted[k].label?.number == before.number + 1 + accepted[k].skipped
    }
  }
}

// Each step that has a name has this one.
spec fn are_of_field(accepted: [Accepted], name: Str) -> Bool {
  every one in accepted { one.label is none or one.label?.name == name }
}
