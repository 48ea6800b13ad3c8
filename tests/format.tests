// Saved steps have to stay readable, so these fail if the format or the planning ever changes.
import codec
import meshpack {
  Label, LookBack, Packer, Plan, UnpackError, Unpacker, is_key_step, label_of, look_back_of,
}
import random
import /src/plain
import /src/samples
import /src/step
import ./helpers { as_earlier, everywhere, four_points, pack_run, temperatures }

fn from_hex(steps: [Str]) -> List<List<u8>> {
  steps.map(hex => codec.from_hex(hex) else panic("it's hex"))
}

fn expect_plain_blocks(plan: Plan, seed: u64) {
  var rng = random.new(seed), packer = Packer<u64>.new(plan)
  var last = List.filled(plan.point_count(), u64(0))
  for _ in 0..2 {
    now = last.map(bits => bits ^ (rng.next() >> rng.below(64)))
    expected = plain.errors(plan, [last], now).chunks(8192).map(errors => plain.block(errors))
    packed = packer.pack(now)
    expect step.blocks_of(packed) == expected
    last = now
  }
}

test "a step has the blocks that the plain version writes" (seed: u64) {
  sample = samples.tangle(seed)
  expect_plain_blocks(Plan.new(sample.materials, sample.connections), seed)
}

// Three materials in stripes, with each point joined to four that are scattered through the mesh.
fn scattered(count: u32) -> Plan {
  points = List.filled_by(count, point => u32(point))
  Plan.new(
    points.map(point => point / 7 % 3),
    points.flat_map(
      point => [u32(2), 3, 5, 11].map(factor => (point, (point * factor + 1) % count))
    ),
  )
}

test "so does one whose points are predicted from another block" {
  expect_plain_blocks(scattered(8300), 1)
}

test "a mesh is planned as the first version planned it" {
  expect scattered(100).fingerprint.hex(16) == "62192018e82629d6"
}

test "steps that the first version packed still unpack" {
  saved = [
    "4d504b3120f5cda63e3f6bb8a00021042033002203000000000000000000"
      + "000303002f714c00002c07c0039703fc19147491c19017c94628",
    "4d504b3120f5cda63e3f6bb8a0017491c19017c9462814000a0300330022"
      + "03030019f55c80072e07f83328d7065f1ac4499cc4",
  ]

  var unpacker = Unpacker<F32>.new(scattered(9))
  for index, packed in from_hex(saved) {
    expected = List.filled_by(9, point => 300.0 + F32(point * point * (index + 1)) / 4096.0)
    expect unpacker.unpack(packed) == expected
  }
}

// The first version saved these two steps, which hold 20 and 21.
fn unlabeled() -> List<List<u8>> {
  saved = [
    "4d504b314097390564376fafbf002e004001000000000000000000000000000000000000000000000000000000"
      + "00000000010100010000000000006800604dbf6fe7232d09",
    "4d504b314097390564376fafbf01604dbf6fe7232d092600320100000000000000000000000000000000000000"
      + "00000000000101000100000000000000ca4c3bd74b49dcec",
  ]

  from_hex(saved)
}

test "a step that the first version saved has no label" {
  for packed in unlabeled() { expect label_of(packed) is none }
}

test "it has depth 1, and looked back on one step unless it's a key step" {
  for look, packed in unlabeled() {
    expect look_back_of(packed) == LookBack { depth: 1, steps: look }
  }
}

test "a step keeps any name, and grows by just that and 16 bytes" (name: Text) {
  var packer = Packer<F64>.new(four_points(), name)
  for number, saved in unlabeled() {
    packed = packer.pack(everywhere(20.0 + F64(number)))
    expect label_of(packed) == Label { name, number }
    expect packed.size == saved.size + name.size + 16
  }
}

test "steps with no label read as they did, but not after a numbered step" {
  (t, saved) = (temperatures(), unlabeled())
  var reader = Unpacker<F64>.new(four_points(), "temperature")
  expect reader.unpack(saved[0]) == everywhere(20.0)
  expect reader.unpack(saved[1]) == everywhere(21.0)
  expect reader.unpack(saved[1]) fails :out_of_order
  expect reader.unpack(saved[0]) == everywhere(20.0)
  expect reader.unpack(t[3]) == everywhere(23.0)
  expect reader.unpack(saved[0]) fails :out_of_order
  expect reader.unpack(t[4]) == everywhere(24.0)
  reader.restart()
  expect reader.unpack(saved[0]) == everywhere(20.0)
}

// Two steps, of 20 and 21, are as `saved` says. They only differ from the `earlier` version's in
// their signatures and checksums, and both can be read.
fn expect_bytes(numbers: [u32; 2], saved: [Str], earlier: [Str]) {
  plan = four_points()
  run = [20.0, 21.0].map(everywhere)
  var packer = Packer<F64>.new(plan, "temperature")
  steps = pack_run(edit packer, run, numbers)
  expect steps == from_hex(saved) and as_earlier(steps) == from_hex(earlier)
  for version in [saved, earlier] {
    var unpacker = Unpacker<F64>.new(plan, "temperature")
    expect from_hex(version).map(packed => unpacker.unpack(packed)) == run
  }
}

test "steps with a name and a number keep their bytes" {
  saved = [
    "4d504b344097390564376fafbf0000000000000000000b0000000000000074656d70657261747572"
      + "652e0040010000000000000000000000000000000000000000000000000000000000000001010001"
      + "0000000000006800389fc8df0726cb0e",
    "4d504b344097390564376fafbf01389fc8df0726cb0e01000000000000000b000000000000007465"
      + "6d706572617475726526003201000000000000000000000000000000000000000000000000010100"
      + "0100000000000000aff44135284bcee5",
  ]

  earlier = [
    "4d504b324097390564376fafbf0000000000000000000b0000000000000074656d70657261747572"
      + "652e0040010000000000000000000000000000000000000000000000000000000000000001010001"
      + "00000000000068006843a5838914a02a",
    "4d504b324097390564376fafbf016843a5838914a02a01000000000000000b000000000000007465"
      + "6d706572617475726526003201000000000000000000000000000000000000000000000000010100"
      + "0100000000000000432005c78a0edc63",
  ]

  expect_bytes([0, 1], saved, earlier)
}

test "so do steps that skipped numbers" {
  saved = [
    "4d504b544097390564376fafbf0005000000000000000b0000000000000074656d70657261747572"
      + "65050000002e00400100000000000000000000000000000000000000000000000000000000000000"
      + "0101000100000000000068009905ddaa3c8b1c4e",
    "4d504b544097390564376fafbf019905ddaa3c8b1c4efa000000000000000b000000000000007465"
      + "6d7065726174757265f4000000260032010000000000000000000000000000000000000000000000"
      + "0001010001000000000000004be2749fe3b3585c",
  ]

  earlier = [
    "4d504b534097390564376fafbf0005000000000000000b0000000000000074656d70657261747572"
      + "65050000002e00400100000000000000000000000000000000000000000000000000000000000000"
      + "010100010000000000006800e867c5f53e9bff02",
    "4d504b534097390564376fafbf01e867c5f53e9bff02fa000000000000000b000000000000007465"
      + "6d7065726174757265f4000000260032010000000000000000000000000000000000000000000000"
      + "00010100010000000000000032da4ce7bed9c868",
  ]

  expect_bytes([5, 250], saved, earlier)
}

test "with no depth, or depth 1, only signatures and checksums differ from before there were depths" {
  saved = [
    "4d504b324097390564376fafbf00000000000000000000000000000000002e004001000000000000000000000000"
      + "000000000000000000000000000000000000000101000100000000000068009eae6b5c7a481ddd",
    "4d504b324097390564376fafbf019eae6b5c7a481ddd010000000000000000000000000000002600320100000000"
      + "00000000000000000000000000000000000000000101000100000000000000dedacf826c7960ed",
  ]

  var packer = each(Packer<F64>.new(four_points()), Packer<F64>.new(four_points(), depth: 1))
  run = [20.0, 21.0].map(value => packer.pack(everywhere(value)))
  expect as_earlier(run) == from_hex(saved)
  for look, packed in run {
    expect look_back_of(packed) == LookBack { depth: 1, steps: look }
  }
}

// One point's 20, 21, 22 and 23, saved with CRCs. There was a plain restart before the last.
fn saved_in_tens() -> List<List<u8>> {
  saved = [
    "4d504b3240b9cdca4429201fb97000000000000000000b0000000000000074656d70657261747572"
      + "650c4040000000000000000068009d0310e37c15db93",
    "4d504b5340b9cdca4429201fb9719d0310e37c15db930a000000000000000b000000000000007465"
      + "6d7065726174757265090000000b323200000000000000000071568d29c61ba61a",
    "4d504b5340b9cdca4429201fb97271568d29c61ba61a14000000000000000b000000000000007465"
      + "6d706572617475726509000000040000000075b6c099e9857257",
    "4d504b5340b9cdca4429201fb9701e000000000000000b0000000000000074656d70657261747572"
      + "65090000000c404000000000000000006e00ac81409736a188ae",
  ]

  from_hex(saved)
}

test "a new Packer carries on a deep run that was saved with CRCs, and one reader reads it all" {
  (plan, saved) = (Plan.new([0], []), saved_in_tens())
  for t, look in [0, 1, 2, 0] {
    expect label_of(saved[t])?.number == 10 * t
    expect look_back_of(saved[t]) == LookBack { depth: 8, steps: look }
  }

  var packer = Packer<F64>.new(plan, "temperature", 8)
  packer.restart(31)
  run = saved + [packer.pack_numbered([24.0], 40), packer.pack_numbered([25.0], 50)]
  var reader = Unpacker<F64>.new(plan, "temperature")
  expect run.flat_map(packed => reader.unpack(packed)) == [20.0, 21.0, 22.0, 23.0, 24.0, 25.0]
}

// The same run as it's packed today.
fn packed_in_tens() -> List<List<u8>> {
  var packer = Packer<F64>.new(Plan.new([0], []), "temperature", 8)
  pack_run(edit packer, [[20.0], [21.0], [22.0], [23.0]], [0, 10, 20, 30], restarts: [3])
}

test "a run with a tied key step keeps its bytes" {
  saved = [
    "4d504b3440b9cdca4429201fb97000000000000000000b0000000000000074656d70657261747572"
      + "650c4040000000000000000068005e2b6d1de160cb5b",
    "4d504b5440b9cdca4429201fb9715e2b6d1de160cb5b0a000000000000000b000000000000007465"
      + "6d7065726174757265090000000b3232000000000000000000c0780042742c8b59",
    "4d504b5440b9cdca4429201fb972c0780042742c8b5914000000000000000b000000000000007465"
      + "6d7065726174757265090000000400000000212b833bd9d68d59",
    "4d504b5440b9cdca4429201fb9f0212b833bd9d68d591e000000000000000b000000000000007465"
      + "6d7065726174757265090000000c404000000000000000006e00886f3e282611d032",
  ]

  expect packed_in_tens() == from_hex(saved) and as_earlier(packed_in_tens()) == saved_in_tens()
  var reader = Unpacker<F64>.new(Plan.new([0], []), "temperature")
  expect from_hex(saved).flat_map(packed => reader.unpack(packed)) == [20.0, 21.0, 22.0, 23.0]
}

test "a key step that was saved with a CRC isn't tied, and a tied one doesn't follow such steps" {
  var reader = Unpacker<F64>.new(Plan.new([0], []), "temperature"), other = copy reader
  for packed in packed_in_tens()[..3] { _ = reader.unpack(packed) }
  expect reader.unpack(saved_in_tens()[3]) == [23.0]

  for packed in saved_in_tens()[..3] { _ = other.unpack(packed) }
  expect other.unpack(packed_in_tens()[3]) fails :out_of_order
}

test "every call gives the same reason for bytes that aren't one whole step" {
  var packer = Packer<F64>.new(four_points(), "temperature", 8)
  steps = pack_run(edit packer, [20.0, 21.0].map(everywhere))
  unsigned = steps[0][4..]
  var reader = Unpacker<F64>.new(four_points(), "temperature")
  for bytes in [List<u8>(), concat(["MPK"]), concat(["MPK3", unsigned])] {
    expect_refused(edit reader, bytes, :not_a_step)
  }

  expect_refused(edit reader, "MPK4", :damaged)
  expect_refused(edit reader, steps[0] + steps[1], :damaged)
  for signature in ["MPK1", "MPK2", "MPKS", "MPKT"] {
    expect_refused(edit reader, concat([signature, unsigned]), :damaged)
  }

  expect reader.unpack(steps[0]) == everywhere(20.0)
}

fn expect_refused(edit reader: Unpacker<F64>, bytes: [u8], expected: UnpackError) {
  expect reader.unpack(bytes) fails reason and reason == expected
  expect is_key_step(bytes) fails reason and reason == expected
  expect label_of(bytes) fails reason and reason == expected
  expect look_back_of(bytes) fails reason and reason == expected
}
