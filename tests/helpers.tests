// The meshes, values and helpers that several files of tests share.
import meshpack { Packer, Plan, Unpacker, Value, look_back_of }
import /src/step { Header, Stamp }

// A triangle of one material, and a point of another that hangs from it.
pub fn four_points() -> Plan { Plan.new([0, 0, 0, 1], [(0, 1), (1, 2), (2, 0), (2, 3)]) }

// A step that gives each of the four points this value.
pub fn everywhere(value: F64) -> List<F64> { List.filled(4, value) }

pub fn chain(count: Size = 1000) -> Plan {
  Plan.new(List.filled(count, u32(0)), List.filled_by(max(count - 1, 0), p => (u32(p), u32(p + 1))))
}

// Both zeros, the least subnormal, the largest float, both infinities, and five kinds of NaN.
pub const odd_doubles: List<u64> = [
  0, 0x8000_0000_0000_0000, 1, 0x7fef_ffff_ffff_ffff, 0x7ff0_0000_0000_0000, 0xfff0_0000_0000_0000,
  0x7ff8_0000_0000_0000, 0x7ff8_0000_0000_0001, 0x7ff0_0000_0000_0001, 0x7fff_ffff_ffff_ffff,
  0xffff_ffff_ffff_ffff,
]

// The same floats at the other width.
pub const odd_singles: List<u32> = [
  0, 0x8000_0000, 1, 0x7f7f_ffff, 0x7f80_0000, 0xff80_0000,
  0x7fc0_0000, 0x7fc0_0001, 0x7f80_0001, 0x7fff_ffff,
  0xffff_ffff,
]

// Twelve steps in which each point follows a cubic. The values are exact at both widths.
pub fn cubic() -> List<List<F64>> {
  List.filled_by(12, t => List.filled_by(1000, p => 300.0 + F64(p * p % 1009 * t.pow(3)) / 32768.0))
}

pub const cubic_looks = [0, 1, 2, 3, 4, 4, 4, 4, 4, 4, 4, 4]

// Packs a run, with a plain restart before the step at each place in `restarts`. If there are
// `numbers`, each step is given the one at its place.
pub fn pack_run<T: Value>(
  edit packer: Packer<T>,
  run: [List<T>],
  numbers: [u32] = [],
  restarts: [Int] = [],
) -> List<List<u8>> {
  List.filled_by(run.size, t => {
    if restarts.has(t) { packer.restart() }
    if numbers.is_empty() { packer.pack(run[t]) } else { packer.pack_numbered(run[t], numbers[t]) }
  })
}

// Six steps of the four points, of which the first and the fourth are key steps.
pub fn six_steps(name: Str, values: [F64; 6]) -> List<List<u8>> {
  var packer = Packer<F64>.new(four_points(), name)
  pack_run(edit packer, values.map(everywhere), restarts: [3])
}

pub fn temperatures() -> List<List<u8>> {
  six_steps("temperature", [20.0, 21.0, 22.0, 23.0, 24.0, 25.0])
}

pub fn looks(steps: [List<u8>]) -> List<Int> { steps.map(packed => look_back_of(packed).steps) }

pub fn expect_reads<T: Value + Equal>(steps: [List<u8>], run: [List<T>]) {
  var reader = Unpacker<T>.new(chain())
  expect steps.map(packed => reader.unpack(packed)) == run
}

// The same run as an earlier version would have saved it. Those ended a step with a CRC and tied no
// key step to the step before, and the first gave steps no label.
pub fn as_earlier(steps: [List<u8>], is_labeled: Bool = true) -> List<List<u8>> {
  var last_checksum = u64(0)
  steps.map(packed => {
    earlier = step.with_header(packed, header => Header {
      ..header,
      kind: if header.kind is :delta(_, look) { :delta(last_checksum, look) } else { :untied_key },
      stamp: if is_labeled { Stamp { ..step.stamp_of(header), checksum_type: :crc } } else { none },
    })

    last_checksum = step.parse(earlier).checksum
    earlier
  })
}
