// The same step under a good checksum, but with a header that's been changed.
pub fn with_header(packed: [u8], change: fn(Header) -> Header) -> List<u8> {
  Step { header, blocks, .. } = parse(packed)
  write(change(header), blocks.map(block => block.list())).0
}

// The same, but claiming another depth or look. With a look of 0, it's a key step that isn't tied.
pub fn with_look_back(packed: [u8], look_back: LookBack) -> List<u8> {
  with_header(packed, header => {
    tie = header.kind.tie() else 0
    kind: Kind = if look_back.steps == 0 { :untied_key } else { :delta(tie, look_back.steps) }
    Header { ..header, kind, stamp: Stamp { ..stamp_of(header), depth: look_back.depth } }
  })
}

// The same, but with another label and count of skipped numbers.
pub fn with_label(packed: [u8], label: Label, skipped: u32 = 0) -> List<u8> {
  with_header(packed, header => Header {
    ..header,
    stamp: Stamp { ..stamp_of(header), label, skipped },
  })
}

// The same, but with other blocks.
pub fn with_blocks(packed: [u8], blocks: [List<u8>]) -> List<u8> {
  write(parse(packed).header, blocks).0
}

pub fn blocks_of(packed: [u8]) -> List<List<u8>> { parse(packed).blocks.map(block => block.list()) }

pub fn stamp_of(header: Header) -> Stamp { header.stamp else panic("it has a label") }

fn sample(
  label: Label?,
  checksum_type: ChecksumType,
  look_back: LookBack = LookBack { depth: 1, steps: 1 },
  skipped: u32 = 0,
) -> List<u8> {
  kind: Kind = if look_back.steps == 0 { :tied_key(6) } else { :delta(6, look_back.steps) }
  stamp = label.map(given => Stamp { label: given, skipped, depth: look_back.depth, checksum_type })
  header = Header { width: 64, fingerprint: 5, kind, stamp }
  write(header, [[7, 8], [9]]).0
}

// Adds the checksum that the signature calls for.
fn sealed(take bytes: List<u8>) -> List<u8> {
  if bytes[3] is '4' | 'T' {
    var hashes = List<u8>()
    for piece in bytes.chunks(65_536) { hashes.put_le64(xxh.xxh64(piece)) }
    bytes.put_le64(xxh.xxh64(hashes))
  } else {
    bytes.put_le64(crc.crc64(0, bytes))
  }

  bytes
}

test "a step, worked by hand" {
  (start, checksum_type) = each(("MPK4", ChecksumType.hash), ("MPK2", ChecksumType.crc))
  header = concat([start, [64], u64(5).le_bytes(), [1], u64(6).le_bytes()])
  label = concat([u64(4).le_bytes(), u64(3).le_bytes(), [0xc2, 0xb0, 'C']])
  expect sample(Label { name: "°C", number: 4 }, checksum_type)
    == sealed(header + label + [2, 7, 8, 1, 9])
}

test "a step with no label, worked by hand" {
  header = concat(["MPK1", [64], u64(5).le_bytes(), [1], u64(6).le_bytes()])
  expect sample(none, :crc) == sealed(header + [2, 7, 8, 1, 9])
}

test "a step that looks back on three of eight, worked by hand" {
  (start, checksum_type) = each(("MPK4", ChecksumType.hash), ("MPK2", ChecksumType.crc))
  header = concat([start, [64], u64(5).le_bytes(), [0x73], u64(6).le_bytes()])
  label = concat([u64(4).le_bytes(), u64(0).le_bytes()])
  expect sample(Label { name: "", number: 4 }, checksum_type, LookBack { depth: 8, steps: 3 })
    == sealed(header + label + [2, 7, 8, 1, 9])
}

test "a step that skipped three numbers, worked by hand" {
  (start, checksum_type) = each(("MPKT", ChecksumType.hash), ("MPKS", ChecksumType.crc))
  header = concat([start, [64], u64(5).le_bytes(), [1], u64(6).le_bytes()])
  label = concat([u64(4).le_bytes(), u64(3).le_bytes(), [0xc2, 0xb0, 'C']])
  expect sample(Label { name: "°C", number: 4 }, checksum_type, skipped: 3)
    == sealed(header + label + [3, 0, 0, 0] + [2, 7, 8, 1, 9])
}

test "a key step that's tied to the step before, worked by hand" {
  header = concat(["MPK4", [64], u64(5).le_bytes(), [0xf0], u64(6).le_bytes()])
  label = concat([u64(4).le_bytes(), u64(0).le_bytes()])
  expect sample(Label { name: "", number: 4 }, :hash, LookBack { depth: 8, steps: 0 })
    == sealed(header + label + [2, 7, 8, 1, 9])
}

test "a step that ends at the edge of a piece is hashed in full" {
  header = parse(sample(Label { name: "", number: 4 }, :hash)).header
  size = each(65_535, 65_536, 65_537, 3 * 65_536 + 1)
  (bytes, _) = write(header, [List.filled_by(size - 41, i => u8(i % 251))])
  expect bytes.size == size + 8 and bytes == sealed(bytes[..size].list())
}

test "a step reads back as it was written" (header: Header, blocks: List<List<u8>>) {
  (bytes, checksum) = write(header, blocks)
  step = parse(bytes)
  expect step.header == header and step.checksum == checksum
  expect step.blocks.map(block => block.list()) == blocks
}

test "a block takes as many bytes as is said, with its length" {
  header = parse(sample(none, :crc)).header
  blocks = [List.filled(each(0, 1, 127, 128, 16_383, 16_384), u8(7)), [9]]
  expect framed_size(blocks) == write(header, blocks).0.size - write(header, []).0.size
}

test "a step that's cut short, too long or wrong in any bit is refused" {
  bytes = if each(false, true) {
    sample(Label { name: "°C", number: 4 }, each(ChecksumType.all), skipped: each(0, 3))
  } else {
    sample(none, :crc)
  }

  expect parse(bytes + [0]) fails :damaged
  for at in 0..bytes.size {
    var copies = [bytes[..at].list()].list()
    for bit in 0..8 {
      copies.push(concat([bytes[..at], [bytes[at] ^ (1 << bit)], bytes[at + 1..]]))
    }

    for spoiled in copies {
      if at < 4 {
        expect parse(spoiled) fails :not_a_step
      } else {
        expect parse(spoiled) fails :damaged
      }
    }
  }
}

test "a right checksum doesn't excuse a wrong layout" {
  start = concat(["MPK1", [64], u64(5).le_bytes()])
  expect parse(sealed(start)) fails :damaged
  expect parse(sealed(start + [2])) fails :damaged
  expect parse(sealed(start + [0, 9, 1])) fails :damaged
}

test "nor does it excuse a wrong label" {
  expect parse(labeled(4, 2, "ab")).header.stamp?.label == Label { name: "ab", number: 4 }
  expect parse(labeled(4, each(3, 1 << 56, u64.max_value()), "ab")) fails :damaged
  expect parse(labeled(each((1 << 63) - 1, u64.max_value()), 2, "ab")) fails :damaged
  expect parse(labeled(4, 2, ['a', 0xff])) fails :damaged
}

test "nor a look beyond the depth, a depth over 1 with no label, or a tie that can't be" {
  (start, depth, look) = (each("MPK1", "MPK2", "MPK4"), each(1..=8), each(0..16))
  (is_labeled, is_tied) = (start != "MPK1", each(false, true))
  bytes = sealed(concat([
    start,
    [64],
    u64(5).le_bytes(),
    [u8(128 * Int(is_tied) + 16 * (depth - 1) + look)],
    List.filled(if look > 0 or is_tied { 8 } else { 0 }, u8(6)),
    List.filled(if is_labeled { 16 } else { 0 }, u8(0)),
  ]))

  may_be_tied = start == "MPK4" and look == 0
  if look <= depth <= (if is_labeled { 8 } else { 1 }) and (may_be_tied or not is_tied) {
    expect parse(bytes).header.look_back() == LookBack { depth, steps: look }
  } else {
    expect parse(bytes) fails :damaged
  }
}

test "nor a count of skipped numbers that's 0, more than the step's number or cut short" {
  (number, skipped) = (each(u32(0), 4, u32.max_value()), each(u32(0), 1, 4, 5, u32.max_value()))
  start = concat([each("MPKS", "MPKT"), [64], u64(5).le_bytes(), [0]])
  bytes = concat([start, u64(number).le_bytes(), u64(0).le_bytes(), skipped.le_bytes()])
  expect parse(sealed(bytes[..bytes.size - each(1..=4)].list())) fails :damaged
  if 1 <= skipped <= number {
    expect parse(sealed(bytes)).header.skipped() == skipped
  } else {
    expect parse(sealed(bytes)) fails :damaged
  }
}

// A key step that has no blocks.
fn labeled(number: u64, name_size: u64, name: [u8]) -> List<u8> {
  sealed(concat([
    each("MPK2", "MPK4"),
    [64],
    u64(5).le_bytes(),
    [0],
    number.le_bytes(),
    name_size.le_bytes(),
    name,
  ]))
}
