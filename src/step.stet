// The bytes of one packed step. Its numbers are little-endian.
//
//   4 bytes   "MPK4", or "MPKT" if it skipped any numbers
//   1 byte    the width of its floats, 32 or 64
//   8 bytes   the plan's fingerprint
//   1 byte    in its low half, how many steps it looks back on, which is 0 for a key step.
//             In the next three bits, the depth that it was packed at, less 1.
//             In the top bit, whether it's a key step that's *tied* to the step before
//   8 bytes   the checksum of the step before, unless this is a key step that isn't tied
//   8 bytes   the step's number
//   8 bytes   the length of the field's name
//   the name  in UTF-8
//   4 bytes   how many numbers it skipped, unless that's none
//   blocks    each after its length as a LEB128 number (block.stet)
//   8 bytes   the checksum, which is the hash of all of the above
//
// Each checksum covers the one before it, so it stands for all the steps since the last key step
// that isn't tied. That takes a hash. A CRC is linear, so a difference between two runs' steps can
// cancel the difference between the checksums that they carry.
//
// The count of skipped numbers is what lets a reader tell a gap that was meant from a lost step.
//
// Earlier versions' steps are the same, except that their checksum is a CRC-64 and no key step is
// tied. They begin with "MPK2", or "MPKS" if they skipped any numbers. The first version's begin
// with "MPK1", have depth 1 and have no *label*, which is the number and the name.
part specs/step, proofs/step

import crc
import cursor
import leb128
import parallel
import xxh

pub type ChecksumType = hash | crc

// The ways that a step can be laid out. No flipped bit turns one signature into another.
table Layout | signature: Str | has_label: Bool | has_skip_count: Bool
    | checksum_type: ChecksumType {
  hashed          | "MPK4" | true  | false | :hash
  hashed_skipping | "MPKT" | true  | true  | :hash
  crc             | "MPK2" | true  | false | :crc
  crc_skipping    | "MPKS" | true  | true  | :crc
  unlabeled       | "MPK1" | false | false | :crc
}

const checksum_size = 8
const tied_bit = 128

// How many bytes a core hashes at a time. It's part of the format.
const piece_size = 65_536

pub type UnpackError =
  | not_a_step
  | damaged
  | wrong_width(packed_width: u8)
  | wrong_mesh
  | wrong_field(packed_name: Text)
  // These two both mean that the step is out of order. The first is for when another number was
  // due.
  | wrong_number(due: Int, packed_number: Int)
  | out_of_order

UnpackError is Shown {
  fn text(self) -> Text {
    match self {
      :not_a_step => "these bytes aren't a packed step"
      :damaged => "the step is damaged or incomplete"
      :wrong_width(packed_width) => "the step was packed from {packed_width}-bit floats"
      :wrong_mesh => "the step was packed for another mesh"
      :wrong_field(packed_name) => "the step was packed for the field \"{packed_name}\""
      :wrong_number(due, packed_number) =>
        "the step is out of order: number {due} was due, and it's number {packed_number}"
      :out_of_order => "the step doesn't follow the last one that was unpacked"
    }
  }
}

// No run gets near the upper limit, which only leaves room to work out the number after any step's.
pub type StepNumber = Int where 0 <= it < Int.max_value()

// Which field a step is of, and which of that field's steps it is.
pub data Label { name: Text, number: StepNumber }

// The most earlier steps that a step may look back on.
pub type Depth = Int where 1 <= it <= 8

// The depth that a step was packed at, and how many earlier steps it looked back on.
pub data LookBack { depth: Depth, steps: Int } where 0 <= steps <= depth

pub data Header {
  width: u8,
  fingerprint: u64,
  look_back: LookBack,
  follows: u64?,
  label: Label?,

  // How much greater its number is than the one that it would have had.
  skipped: u32 = 0,

  checksum_type: ChecksumType,
}
  where (if follows is none {
    look_back.steps == 0
  } else {
    look_back.steps > 0 or checksum_type is :hash
  })
    and (label is not none or look_back.depth == 1 and checksum_type is :crc)
    and skipped <= (label?.number else 0)

pub fn Header.is_key(self) -> Bool { @look_back.steps == 0 }

fn Header.layout(self) -> Layout {
  if @label is none { return :unlabeled }
  match @checksum_type {
    :hash => if @skipped > 0 { :hashed_skipping } else { :hashed }
    :crc => if @skipped > 0 { :crc_skipping } else { :crc }
  }
}

pub data Step { header: Header, blocks: List<[u8]>, checksum: u64 }

// How many bytes these blocks add to a step.
pub fn framed_size(blocks: [List<u8>]) -> Int {
  claim result == framed(blocks).size

  var lengths = List<u8>(), contents = 0
  for block in blocks {
    leb128.put(edit lengths, u64(block.size))
    contents += block.size
  }

  lengths.size + contents
}

// Returns a step's bytes and its checksum.
pub fn write(header: Header, blocks: [List<u8>]) -> (List<u8>, u64) {
  claim is_step(result.0, header, blocks) and checksum_in(result.0) == result.1

  var bytes = copy header.layout().signature.bytes
  bytes.push(header.width)
  bytes.put_le64(header.fingerprint)
  tie = if header.is_key() and header.follows is not none { tied_bit } else { 0 }
  bytes.push(u8(tie + 16 * (header.look_back.depth - 1) + header.look_back.steps))
  if header.follows is some(follows) { bytes.put_le64(follows) }
  if header.label is some(label) {
    bytes.put_le64(u64(label.number))
    bytes.put_le64(u64(label.name.size))
    bytes.extend(label.name)
  }

  if header.skipped > 0 { bytes.put_le32(header.skipped) }

  // A block's length takes at most three bytes.
  bytes.reserve_exact(blocks.sum(block => 3 + block.size) + checksum_size)
  spec start = bytes
  for k, block in blocks {
    invariant bytes == start + framed(blocks[..k])

    cursor.put_length_prefixed(edit bytes, block)
  }

  checksum = checksum_of(bytes, header.checksum_type)
  bytes.put_le64(checksum)
  (bytes, checksum)
}

fn checksum_of(bytes: [u8], checksum_type: ChecksumType) -> u64 {
  match checksum_type {
    :hash => hash(bytes)
    :crc => crc.crc64(0, bytes)
  }
}

// The XXH64 of the XXH64s of the pieces. One XXH64 of all the bytes would keep the other cores
// idle.
fn hash(bytes: [u8]) -> u64 {
  claim result == hash_of(bytes)

  pieces = parallel.filled_by(
    bytes.size.ceil_div(piece_size),
    k => xxh.xxh64(bytes.chunk_up_to(k, piece_size)),
  )

  prove pieces == piece_hashes(bytes)
  xxh.xxh64(pieces.flat_map(piece => piece.le_bytes().list()))
}

pub fn parse(bytes: [u8]) -> Step fails UnpackError {
  claim if fails {
    fails :damaged or (fails :not_a_step and not is_intact(bytes))
  }

  claim if succeeds {
    is_intact(bytes) and has_header(bytes, result.header) and checksum_in(bytes) == result.checksum
  }

  // Any step reads back.
  claim every header: Header {
    every blocks: List<List<u8>> {
      if is_step(bytes, header, blocks) {
        succeeds and result.header == header and result.blocks == blocks
      }
    }
  }

  layout = Layout.all.first_where(known => bytes.starts_with(known.signature)) else fail :not_a_step
  (start, end) = (layout.signature.size, bytes.size - checksum_size)
  if end < start { fail :damaged }
  checksum = bytes.load_le64(end)
  if checksum != checksum_of(bytes[..end], layout.checksum_type) { fail :damaged }

  parse_body(bytes[start..end], layout, checksum) catch cursor.Error(_) { fail :damaged }
}

fn parse_body(body: [u8], layout: Layout, checksum: u64) -> Step {
  var input = cursor.new(body)
  width = input.u8()
  fingerprint = input.le64()
  look_byte = input.u8()
  (is_tied, look_back) = (look_byte >= tied_bit, parse_look_back(look_byte % tied_bit))
  if is_tied and (look_back.steps > 0 or layout.checksum_type is :crc) { fail UnpackError.damaged }
  if look_back.depth > 1 and not layout.has_label { fail UnpackError.damaged }
  follows: u64? = if look_back.steps == 0 and not is_tied { none } else { input.le64() }
  label: Label? = if layout.has_label { parse_label(edit input) } else { none }
  skipped: u32 = if layout.has_skip_count { input.le32() } else { 0 }
  if layout.has_skip_count and not (1 <= skipped <= (label?.number else 0)) {
    fail UnpackError.damaged
  }

  Step {
    header: Header {
      width,
      fingerprint,
      look_back,
      follows,
      label,
      skipped,
      checksum_type: layout.checksum_type,
    },
    blocks: parse_blocks(input.rest),
    checksum,
  }
}

fn parse_look_back(byte: u8) -> LookBack {
  require byte < tied_bit

  (depth, steps) = (byte / 16 + 1, byte % 16)
  if steps > depth { fail UnpackError.damaged }
  LookBack { depth, steps }
}

fn parse_label(edit input: cursor.Cursor) -> Label {
  claim if succeeds {
    starts_with_label(old input.rest, result)
      and input.rest == (old input.rest)[label_size(result)..]
  }

  claim every label: Label {
    if starts_with_label(old input.rest, label) { succeeds and result == label }
  }

  number = StepNumber.of(input.le64()) else fail UnpackError.damaged
  name_size = Size.of(input.le64()) else fail UnpackError.damaged
  name = input.bytes(name_size).utf8() else fail UnpackError.damaged
  Label { name, number }
}

fn parse_blocks(bytes: [u8]) -> List<[u8]> {
  claim every wanted: List<List<u8>> {
    if bytes == framed(wanted) { succeeds and result == wanted }
  }

  var input = cursor.new(bytes), blocks = List<[u8]>()
  while not input.is_at_end() {
    invariant every wanted: List<List<u8>> {
      if bytes == framed(wanted) {
        blocks.size <= wanted.size
          and blocks == wanted[..blocks.size]
          and input.rest == framed(wanted[blocks.size..])
      }
    }

    prove every wanted: List<List<u8>> {
      if bytes == framed(wanted) {
        blocks.size < wanted.size
          and starts_with_block(input.rest, wanted[blocks.size], wanted[blocks.size + 1..])
      }
    } by {
      first_block_reads_back(wanted[blocks.size..])
    }

    blocks.push(input.length_prefixed())
  }

  blocks
}
