// Steps' names and numbers, as a user of the package sees them.
import meshpack { Label, Packer, Plan, Unpacker, WrongValueCount, is_key_step, label_of }
import ./helpers { everywhere, four_points, six_steps, temperatures }

fn new_reader() -> Unpacker<F64> { Unpacker<F64>.new(four_points(), "temperature") }

fn voltages() -> List<List<u8>> { six_steps("voltage", [3.5; 6]) }

test "steps are numbered from 0, and a plain restart leaves the counting alone" {
  for number, packed in temperatures() {
    expect label_of(packed) == Label { name: "temperature", number }
  }
}

test "a damaged step can't be asked for its label" {
  packed = temperatures()[4]
  expect label_of(packed[..packed.size - 1]) fails :damaged
  expect label_of("temperature") fails :not_a_step
}

test "a restart can set the next number, forward or back, and a plain one then keeps it" {
  var packer = Packer<F64>.new(four_points(), "temperature")
  for number in [u32(7), 0, 2] {
    packer.restart(number)
    if each(false, true) { packer.restart() }
    packed = packer.pack(everywhere(20.0))
    expect is_key_step(packed) and label_of(packed) == Label { name: "temperature", number }
  }
}

test "counting goes on past 2^32 - 1, and a refused call takes no number" {
  var packer = Packer<F64>.new(four_points()), reader = Unpacker<F64>.new(four_points())
  packer.restart(4_294_967_295)
  expect packer.pack([1.0, 2.0, 3.0]) fails WrongValueCount { points: 4, values: 3 }
  (first, second) = (packer.pack(everywhere(20.0)), packer.pack(everywhere(21.0)))
  expect label_of(first) == Label { name: "", number: 4_294_967_295 }
  expect label_of(second) == Label { name: "", number: 4_294_967_296 }
  expect reader.unpack(first) == everywhere(20.0)
  expect reader.unpack(second) == everywhere(21.0)
}

test "a lost step is noticed, even just before a key step" {
  t = temperatures()
  var reader = new_reader()
  expect reader.unpack(t[0]) == everywhere(20.0)
  expect reader.unpack(t[1]) == everywhere(21.0)
  expect reader.unpack(t[3]) fails :wrong_number(2, 3)
  expect reader.unpack(t[2]) == everywhere(22.0)
  expect reader.unpack(t[3]) == everywhere(23.0)
}

test "a key step can't be read twice, until the reader is restarted" {
  t = temperatures()
  var reader = new_reader()
  for packed in t[..4] { _ = reader.unpack(packed) }
  expect reader.unpack(t[3]) fails :wrong_number(4, 3)
  expect reader.unpack(t[0]) fails :wrong_number(4, 0)
  reader.restart()
  expect reader.unpack(t[4]) fails :out_of_order
  expect reader.unpack(t[0]) == everywhere(20.0)
}

test "a new reader can start at a later key step" {
  var reader = new_reader()
  expect temperatures()[3..].map(packed => reader.unpack(packed))
    == [everywhere(23.0), everywhere(24.0), everywhere(25.0)]
}

test "a new Packer can carry on a run, but its steps don't follow those that they replace" {
  t = temperatures()
  var packer = Packer<F64>.new(four_points(), "temperature")
  packer.restart(2)
  (a, b) = (packer.pack(everywhere(30.0)), packer.pack(everywhere(31.0)))

  var reader = new_reader(), other = copy reader
  expect [t[0], t[1], a, b].map(packed => reader.unpack(packed))
    == [20.0, 21.0, 30.0, 31.0].map(everywhere)

  for packed in t[..3] { _ = other.unpack(packed) }
  expect other.unpack(b) fails :out_of_order
}

test "another field's key step is refused, even if it has the number that's due" {
  t = temperatures()
  var reader = new_reader()
  for packed in t[..3] { _ = reader.unpack(packed) }
  expect reader.unpack(voltages()[3]) fails :wrong_field("voltage")
  expect reader.unpack(voltages()[0]) fails :wrong_field("voltage")
  expect reader.unpack(t[3]) == everywhere(23.0)
}

test "names are compared exactly, and a restart keeps the reader's" {
  var reader = each(
    Unpacker<F64>.new(four_points()),
    Unpacker<F64>.new(four_points(), each("Temperature", "temperature ")),
  )
  expect reader.unpack(temperatures()[0]) fails :wrong_field("temperature")

  var named = new_reader()
  named.restart()
  expect named.unpack(six_steps("", [20.0; 6])[0]) fails :wrong_field("")
}

test "reasons are tried in the order damage, width, mesh, field, order" {
  (packed, other_mesh) = (temperatures()[1], Plan.new([0, 0, 0, 1], []))
  var narrow = Unpacker<F32>.new(other_mesh, "voltage")
  expect narrow.unpack(packed[..packed.size - 1]) fails :damaged
  expect narrow.unpack(packed) fails :wrong_width(64)

  var elsewhere = Unpacker<F64>.new(other_mesh, "voltage")
  expect elsewhere.unpack(packed) fails :wrong_mesh

  var reader = Unpacker<F64>.new(four_points(), "voltage")
  expect reader.unpack(packed) fails :wrong_field("temperature")

  var narrow_here = Unpacker<F32>.new(four_points(), "voltage")
  expect narrow_here.unpack(temperatures()[0]) fails :wrong_width(64)
}

test "a name may be long, or hold any character" {
  name = each("a\0b\n", "温度 🌡", "x".repeat(100_000))
  var reader = Unpacker<F64>.new(four_points(), name)
  var other = Unpacker<F64>.new(four_points(), name + "x")
  packed = six_steps(name, [20.0; 6])[0]
  expect reader.unpack(packed) == everywhere(20.0)
  expect other.unpack(packed) fails :wrong_field(found) and found == name
}
