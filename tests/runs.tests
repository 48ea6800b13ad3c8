// A reader that's given the steps of two runs of its field, as a user of the package sees it.
import meshpack { Depth, Packer, Plan, Unpacker, Value }
import ./helpers { chain }

fn plan() -> Plan { Plan.new([0, 0, 0, 1], [(0, 1), (1, 2), (2, 0), (2, 3)]) }

// Each step gives every point one value, and they're numbered `gap` apart.
fn run<T: Value>(mesh: Plan, depth: Depth, values: [T], gap: Size = 1) -> List<List<u8>> {
  var packer = Packer<T>.new(mesh, "temperature", depth)
  List.filled_by(values.size, t => {
    packer.pack_numbered(List.filled(mesh.point_count(), values[t]), u32(gap * t))
  })
}

// Returns a new reader that has read these steps, which each gave every point one value.
fn reader_after<T: Value + Equal>(mesh: Plan, steps: [List<u8>], values: [T]) -> Unpacker<T> {
  var reader = Unpacker<T>.new(mesh, "temperature")
  expect steps.map(packed => reader.unpack(packed))
    == values.map(value => List.filled(mesh.point_count(), value))
  reader
}

test "a run's later steps don't follow those of a second run that replaced its first three" {
  mesh = if each(false, true) { chain() } else { plan() }
  (depth, gap) = (each(8, 2, 1), each(1, 10))
  a = run(mesh, depth, [20.0, 23.0, 23.0, 24.0, 25.0], gap)
  b = run(mesh, depth, [20.0, 22.5, 25.0, 28.0], gap)
  var reader = reader_after(mesh, b[..3], [20.0, 22.5, 25.0])
  expect reader.unpack(a[3]) fails :out_of_order
  expect reader.unpack(a[4]) fails :wrong_number(due, found)
    and (due, found) == (2 * gap + 1, 4 * gap)
  expect reader.unpack(b[3]) == List.filled(mesh.point_count(), 28.0)
  _ = reader_after(mesh, a, [20.0, 23.0, 23.0, 24.0, 25.0])
}

test "nor do they as F32" {
  first = run<F32>(plan(), 2, [300.0, 305.0, 308.0, 350.0])
  second = run<F32>(plan(), 2, [300.0, 306.0, 304.0])
  var reader = reader_after<F32>(plan(), second, [300.0, 306.0, 304.0])
  expect reader.unpack(first[3]) fails :out_of_order
}

test "of 441 runs that differ by half degrees, a reader follows only its own" {
  (mesh, depth) = (plan(), each(1..=8))
  values =
    List.filled_by(441, k => [20.0, 20.0 + F64(k / 21) / 2.0, 20.0 + F64(k % 21) / 2.0, 350.0])
  runs = values.map(own => run(mesh, depth, own))
  for k, own in runs {
    var reader = reader_after(mesh, own[..3], values[k][..3])
    for j, other in runs {
      if j != k { expect reader.unpack(other[3]) fails :out_of_order }
    }

    expect reader.unpack(own[3]) == List.filled(4, 350.0)
  }
}
