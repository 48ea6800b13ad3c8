// A mesh, a run and some helpers that several files of tests share.
import meshpack { Plan, Unpacker, Value, look_back_of }
import /src/step { Header }

pub fn chain() -> Plan {
  Plan.new(List.filled(1000, u32(0)), List.filled_by(999, p => (u32(p), u32(p + 1))))
}

// Twelve steps in which each point follows a cubic. The values are exact at both widths.
pub fn cubic() -> List<List<F64>> {
  List.filled_by(12, t => List.filled_by(1000, p => 300.0 + F64(p * p % 1009 * t.pow(3)) / 32768.0))
}

pub const cubic_looks = [0, 1, 2, 3, 4, 4, 4, 4, 4, 4, 4, 4]

pub fn looks(steps: [List<u8>]) -> List<Int> { steps.map(packed => look_back_of(packed).steps) }

pub fn expect_reads<T: Value + Equal>(steps: [List<u8>], run: [List<T>]) {
  var reader = Unpacker<T>.new(chain())
  expect steps.map(packed => reader.unpack(packed)) == run
}

// The same run as an earlier version would have saved it. Those ended a step with a CRC and tied no
// key step to the step before, and the first gave steps no label.
pub fn as_earlier(steps: [List<u8>], is_labeled: Bool = true) -> List<List<u8>> {
  var last_checksum = u64(0)
  steps.map(packed => {
    earlier = step.with_header(packed, header => Header {
      ..header,
      follows: if header.is_key() { none } else { last_checksum },
      label: if is_labeled { header.label } else { none },
      is_hashed: false,
    })

    last_checksum = step.parse(earlier).checksum
    earlier
  })
}
