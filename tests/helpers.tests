// A mesh, a run and some helpers that several files of tests share.
import meshpack { Plan, Unpacker, Value, look_back_of }
import /src/step { Header }

pub fn chain() -> Plan {
  Plan.new(List.filled(1000, u32(0)), List.filled_by(999, p => (u32(p), u32(p + 1))))
}

// Twelve steps in which each point follows a cubic. The values are exact at both widths.
pub fn cubic() -> List<List<F64>> {
  List.filled_by(12, t => List.filled_by(1000, p => 300.0 + F64(p * p % 1009 * t.pow(3)) / 32768.0))
}

pub const cubic_looks = [0, 1, 2, 3, 4, 4, 4, 4, 4, 4, 4, 4]

pub fn looks(steps: [List<u8>]) -> List<Int> { steps.map(packed => look_back_of(packed).steps) }

pub fn expect_reads<T: Value + Equal>(steps: [List<u8>], run: [List<T>]) {
  var reader = Unpacker<T>.new(chain())
  expect steps.map(packed => reader.unpack(packed)) == run
}

// The same run as it would have been saved before checksums were hashes.
pub fn with_crcs(steps: [List<u8>]) -> List<List<u8>> {
  var last_checksum = u64(0)
  steps.map(packed => {
    step.Step { header, blocks, .. } = step.parse(packed)
    (earlier, checksum) = step.write(
      Header {
        ..header,
        follows: if header.is_key() { none } else { last_checksum },
        is_hashed: false,
      },
      blocks.map(block => block.list()),
    )

    last_checksum = checksum
    earlier
  })
}
