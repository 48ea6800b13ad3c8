// A reader that's given the steps of two runs of its field, as a user of the package sees it.
import meshpack { Depth, LookBack, Packer, Plan, Unpacker, Value, is_key_step, look_back_of }
import ./helpers { chain, everywhere, four_points, pack_run }

// Each step gives every point one value, and they're numbered `gap` apart.
fn run<T: Value>(mesh: Plan, depth: Depth, values: [T], gap: Size = 1) -> List<List<u8>> {
  var packer = Packer<T>.new(mesh, "temperature", depth)
  List.filled_by(values.size, t => {
    packer.pack_numbered(List.filled(mesh.point_count(), values[t]), u32(gap * t))
  })
}

// Returns a new reader that has read these steps, which each gave every point one value.
fn reader_after<T: Value + Equal>(mesh: Plan, steps: [List<u8>], values: [T]) -> Unpacker<T> {
  var reader = Unpacker<T>.new(mesh, "temperature")
  expect steps.map(packed => reader.unpack(packed))
    == values.map(value => List.filled(mesh.point_count(), value))
  reader
}

test "a run's later steps don't follow those of a second run that replaced its first three" {
  mesh = if each(false, true) { chain() } else { four_points() }
  (depth, gap) = (each(8, 2, 1), each(1, 10))
  a = run(mesh, depth, [20.0, 23.0, 23.0, 24.0, 25.0], gap)
  b = run(mesh, depth, [20.0, 22.5, 25.0, 28.0], gap)
  var reader = reader_after(mesh, b[..3], [20.0, 22.5, 25.0])
  expect reader.unpack(a[3]) fails :out_of_order
  expect reader.unpack(a[4]) fails :wrong_number(due, found)
    and (due, found) == (2 * gap + 1, 4 * gap)
  expect reader.unpack(b[3]) == List.filled(mesh.point_count(), 28.0)
  _ = reader_after(mesh, a, [20.0, 23.0, 23.0, 24.0, 25.0])
}

test "nor do they as F32" {
  first = run<F32>(four_points(), 2, [300.0, 305.0, 308.0, 350.0])
  second = run<F32>(four_points(), 2, [300.0, 306.0, 304.0])
  var reader = reader_after<F32>(four_points(), second, [300.0, 306.0, 304.0])
  expect reader.unpack(first[3]) fails :out_of_order
}

test "of 441 runs that differ by half degrees, a reader follows only its own" {
  (mesh, depth) = (four_points(), each(1..=8))
  values =
    List.filled_by(441, k => [20.0, 20.0 + F64(k / 21) / 2.0, 20.0 + F64(k % 21) / 2.0, 350.0])
  runs = values.map(own => run(mesh, depth, own))
  for k, own in runs {
    var reader = reader_after(mesh, own[..3], values[k][..3])
    for j, other in runs {
      if j != k { expect reader.unpack(other[3]) fails :out_of_order }
    }

    expect reader.unpack(own[3]) == everywhere(350.0)
  }
}

// The steps 0 = 20, 10 = 21, 20 = 22, a key step 30 = 23, and 40 = 24.
fn abandoned(depth: Depth) -> List<List<u8>> {
  var packer = Packer<F64>.new(four_points(), "temperature", depth)
  values = [20.0, 21.0, 22.0, 23.0, 24.0].map(everywhere)
  pack_run(edit packer, values, [0, 10, 20, 30, 40], restarts: [3])
}

// Goes back to that run's 10, and packs 52 with this number, and then a key step 30 = 53.
fn resumed(depth: Depth, number: u32) -> List<List<u8>> {
  var packer = Packer<F64>.new(four_points(), "temperature", depth)
  packer.restart(11)
  pack_run(edit packer, [52.0, 53.0].map(everywhere), [number, 30], restarts: [1])
}

test "an abandoned run's key step doesn't follow the step that replaced the one before it" {
  (depth, number) = (each(8, 1), each(u32(20), 29))
  (a, b) = (abandoned(depth), resumed(depth, number))
  var reader = reader_after(four_points(), [a[0], a[1], b[0]], [20.0, 21.0, 52.0])
  expect reader.unpack(a[3]) fails :out_of_order
  expect reader.unpack(a[4]) fails :wrong_number(due, 40) and due == number + 1
  expect reader.unpack(b[1]) == everywhere(53.0)
}

test "it's still a key step, at which a new or restarted reader can start" {
  (a, b) = (abandoned(8), resumed(8, 20))
  _ = reader_after(four_points(), a, [20.0, 21.0, 22.0, 23.0, 24.0])
  expect is_key_step(a[3]) and look_back_of(a[3]) == LookBack { depth: 8, steps: 0 }
  _ = reader_after(four_points(), a[3..], [23.0, 24.0])

  var reader = reader_after(four_points(), a[..2], [20.0, 21.0])
  expect reader.unpack(a[3]) fails :wrong_number(11, 30)
  expect reader.unpack(b[0]) == everywhere(52.0)
  reader.restart()
  expect a[3..].map(packed => reader.unpack(packed)) == [23.0, 24.0].map(everywhere)
}

test "a step after a restart at a number follows any run, even if a plain restart came too" {
  var packer = Packer<F64>.new(four_points(), "temperature", 8)
  before = [20.0, 21.0, 22.0].map(value => packer.pack(everywhere(value)))
  if each(false, true) { packer.restart() }
  packer.restart(2)
  if each(true, false) { packer.restart() }
  after = [32.0, 33.0].map(value => packer.pack(everywhere(value)))
  _ = reader_after(four_points(), before[..2] + after, [20.0, 21.0, 32.0, 33.0])
  _ = reader_after(four_points(), run(four_points(), 8, [20.0, 41.0]) + after, [
    20.0, 41.0, 32.0, 33.0,
  ])
}

test "so does a Packer's first step, wherever its number fits" {
  var packer = Packer<F64>.new(four_points(), "temperature", 8)
  if each(false, true) { packer.restart() }
  first = packer.pack_numbered(everywhere(32.0), 2)
  _ = reader_after(four_points(), run(four_points(), 8, [20.0, 41.0]) + [first], [20.0, 41.0, 32.0])
}

test "a tie takes eight bytes, and a restart at a number leaves no trace of the earlier steps" {
  var packer = Packer<F64>.new(four_points(), "temperature", 8)
  var eager = copy packer, untied = copy packer, fresh = copy packer
  values = [20.0, 21.0].map(everywhere)
  steps = pack_run(edit packer, values, restarts: [1])
  expect steps.map(packed => Int(packed.size)) == [96, 104]

  eager.restart()
  first = eager.pack(values[0])
  eager.restart()
  eager.restart()
  expect steps == [first, eager.pack(values[1])]

  _ = untied.pack(values[0])
  untied.restart(1)
  fresh.restart(1)
  second = untied.pack(values[1])
  expect second.size == 96 and second == fresh.pack(values[1])
}

test "two runs count as one for as long as they have the same steps" {
  a = run(four_points(), 8, [20.0, 21.0, 22.0, 23.0])
  b = run(four_points(), 8, [20.0, 21.0, 52.0, 53.0])
  expect a[..2] == b[..2]
  var reader = reader_after(four_points(), [a[0], a[1], b[2]], [20.0, 21.0, 52.0])
  expect reader.unpack(a[3]) fails :out_of_order
  expect reader.unpack(b[3]) == everywhere(53.0)
}

test "the same values at another depth are another run, and aren't called damaged" {
  values = [20.0, 21.0, 22.0, 23.0]
  (deep, shallow) = (run(four_points(), 8, values), run(four_points(), 2, values))
  var reader = reader_after(four_points(), deep[..1], [20.0])
  expect reader.unpack(shallow[1]) fails :out_of_order
  expect reader.unpack(deep[1]) == everywhere(21.0)
}

// The steps `first`, 21, 22 and 23. The 21 comes after a restart, at this number if there is one,
// and the 23 comes after a plain restart.
fn twice_restarted(first: F64, number: u32?) -> List<List<u8>> {
  var packer = Packer<F64>.new(four_points(), "temperature", 8)
  packed = packer.pack(everywhere(first))
  packer.restart(number)
  [packed].list() + pack_run(edit packer, [21.0, 22.0, 23.0].map(everywhere), restarts: [2])
}

test "runs that began differently stay apart, however many plain restarts come after" {
  (a, b) = (twice_restarted(20.0, none), twice_restarted(50.0, none))
  var reader = reader_after(four_points(), a[..3], [20.0, 21.0, 22.0])
  expect reader.unpack(b[3]) fails :out_of_order
  expect reader.unpack(a[3]) == everywhere(23.0)
}

test "but they're one run from a restart at a number on" {
  (a, b) = (twice_restarted(20.0, 1), twice_restarted(50.0, 1))
  expect a[1..] == b[1..]
  _ = reader_after(four_points(), a[..3] + b[3..], [20.0, 21.0, 22.0, 23.0])
}
