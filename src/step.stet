// The bytes of one packed step. Its numbers are little-endian.
//
// A step's *look* is how many earlier steps it looks back on. A *key step* has a look of 0, and any
// other is a *delta step*. A step is *tied* if it carries the checksum of the step before, which is
// its *tie*. Every delta step is tied, and a key step may be.
//
//   4 bytes   the signature, which is "MPK4", or "MPKT" if it skipped any numbers
//   1 byte    the width of its floats, 32 or 64
//   8 bytes   the plan's fingerprint
//   1 byte    in its low half, the look.
//             In the next three bits, the depth that it was packed at, less 1.
//             In the top bit, whether it's both a key step and tied
//   8 bytes   the tie, if it's tied
//   8 bytes   the step's number
//   8 bytes   the length of the field's name
//   the name  in UTF-8
//   4 bytes   how many numbers it skipped, unless that's none
//   blocks    each after its length as a LEB128 number (block.stet)
//   8 bytes   the checksum, which is the hash of all of the above
//
// Each checksum covers the one before it, so it stands for all the steps since the last key step
// that isn't tied. That takes a hash. A CRC is linear, so a difference between two runs' steps can
// cancel the difference between the checksums that they carry.
//
// The count of skipped numbers is what lets a reader tell a gap that was meant from a lost step.
//
// Earlier versions' steps are the same, except that their checksum is a CRC-64 and no key step is
// tied. The first version's also have depth 1 and have no *label*, which is the number and the
// name. `Layout` has the signatures of them all.
part specs/step, proofs/step

import crc
import cursor
import leb128
import parallel
import xxh

pub type ChecksumType = hash | crc

// The ways that a step can be laid out. No flipped bit turns one signature into another.
table Layout | signature: Str | has_label: Bool | has_skip_count: Bool
    | checksum_type: ChecksumType {
  hashed          | "MPK4" | true  | false | :hash
  hashed_skipping | "MPKT" | true  | true  | :hash
  crc             | "MPK2" | true  | false | :crc
  crc_skipping    | "MPKS" | true  | true  | :crc
  unlabeled       | "MPK1" | false | false | :crc
}

const signature_size = 4
const checksum_size = 8

// Where the depth and the mark of a tied key step go in the look's byte.
const depth_unit = 16
const tied_key_bit = 128

// How many bytes a core hashes at a time. It's part of the format.
const piece_size = 65_536

pub type UnpackError =
  | not_a_step
  | damaged
  | wrong_width(packed_width: u8)
  | wrong_mesh
  | wrong_field(packed_name: Text)
  // These two both mean that the step is out of order. The first is for when another number was
  // due.
  | wrong_number(due: Int, packed_number: Int)
  | out_of_order

UnpackError is Shown {
  fn text(self) -> Text {
    match self {
      :not_a_step => "these bytes aren't a packed step"
      :damaged => "the step is damaged or incomplete"
      :wrong_width(packed_width) => "the step was packed from {packed_width}-bit floats"
      :wrong_mesh => "the step was packed for another mesh"
      :wrong_field(packed_name) => "the step was packed for the field \"{packed_name}\""
      :wrong_number(due, packed_number) =>
        "the step is out of order: number {due} was due, and it's number {packed_number}"
      :out_of_order => "the step doesn't follow the last one that was unpacked"
    }
  }
}

// No run gets near the upper limit, which only leaves room to work out the number after any step's.
pub type StepNumber = Int where 0 <= it < Int.max_value()

// Which field a step is of, and which of that field's steps it is.
pub data Label { name: Text, number: StepNumber }

// The most earlier steps that a step may look back on.
pub type Depth = Int where 1 <= it <= 8

// The depth that a step was packed at, and its look. Users know the look as `steps`.
pub data LookBack { depth: Depth, steps: Int } where 0 <= steps <= depth

// How a step depends on those before it. No look is greater than the greatest depth.
pub type Kind = untied_key | tied_key(tie: u64) | delta(tie: u64, look: Depth)

pub fn Kind.is_key(self) -> Bool { self is not :delta(_, _) }

pub fn Kind.look(self) -> Int {
  if self is :delta(_, look) { look } else { 0 }
}

pub fn Kind.tie(self) -> u64? {
  match self {
    :untied_key => none
    :tied_key(tie) | :delta(tie, _) => tie
  }
}

// What every version but the first says of a step. `skipped` is how much greater its number is than
// the one that it would have had.
pub data Stamp { label: Label, skipped: u32 = 0, depth: Depth, checksum_type: ChecksumType }
  where skipped <= label.number

pub data Header { width: u8, fingerprint: u64, kind: Kind, stamp: Stamp? }
  where is_possible(kind, stamp)

// No version that wrote CRCs tied a key step, and no step looks back beyond its depth. `parse`
// claims to accept all of these headers, so it doesn't share this test.
fn is_possible(kind: Kind, stamp: Stamp?) -> Bool {
  match kind {
    :untied_key => true
    :tied_key(_) => stamp?.checksum_type is some(:hash)
    :delta(_, look) => look <= (stamp?.depth else 1)
  }
}

pub fn Header.skipped(self) -> u32 { @stamp?.skipped else 0 }

pub fn Header.look_back(self) -> LookBack {
  LookBack { depth: @stamp?.depth else 1, steps: @kind.look() }
}

fn Header.layout(self) -> Layout {
  stamp = @stamp else return :unlabeled
  match stamp.checksum_type {
    :hash => if stamp.skipped > 0 { :hashed_skipping } else { :hashed }
    :crc => if stamp.skipped > 0 { :crc_skipping } else { :crc }
  }
}

pub data Step { header: Header, blocks: List<[u8]>, checksum: u64 }

// How many bytes these blocks add to a step.
pub fn framed_size(blocks: [List<u8>]) -> Int {
  claim result == framed(blocks).size

  var lengths = List<u8>(), contents = 0
  for block in blocks {
    leb128.put(edit lengths, u64(block.size))
    contents += block.size
  }

  lengths.size + contents
}

// Returns a step's bytes and its checksum.
pub fn write(header: Header, blocks: [List<u8>]) -> (List<u8>, u64) {
  claim is_step(result.0, header, blocks) and checksum_in(result.0) == result.1

  layout = header.layout()
  var bytes = copy layout.signature.bytes
  bytes.push(header.width)
  bytes.put_le64(header.fingerprint)
  LookBack { depth, steps: look } = header.look_back()
  flag = if header.kind is :tied_key(_) { tied_key_bit } else { 0 }
  bytes.push(u8(flag + depth_unit * (depth - 1) + look))
  if header.kind.tie() is some(tie) { bytes.put_le64(tie) }
  if header.stamp is some(stamp) {
    bytes.put_le64(u64(stamp.label.number))
    bytes.put_le64(u64(stamp.label.name.size))
    bytes.extend(stamp.label.name)
    if layout.has_skip_count { bytes.put_le32(stamp.skipped) }
  }

  // A block's length takes at most three bytes.
  bytes.reserve_exact(blocks.sum(block => 3 + block.size) + checksum_size)
  spec start = bytes
  for k, block in blocks {
    invariant bytes == start + framed(blocks[..k])

    cursor.put_length_prefixed(edit bytes, block)
  }

  checksum = checksum_of(bytes, layout.checksum_type)
  bytes.put_le64(checksum)
  (bytes, checksum)
}

fn checksum_of(bytes: [u8], checksum_type: ChecksumType) -> u64 {
  match checksum_type {
    :hash => hash(bytes)
    :crc => crc.crc64(0, bytes)
  }
}

// The XXH64 of the XXH64s of the pieces. One XXH64 of all the bytes would keep the other cores
// idle.
fn hash(bytes: [u8]) -> u64 {
  claim result == hash_of(bytes)

  pieces = parallel.filled_by(
    bytes.size.ceil_div(piece_size),
    k => xxh.xxh64(bytes.chunk_up_to(k, piece_size)),
  )

  prove pieces == piece_hashes(bytes)
  xxh.xxh64(pieces.flat_map(piece => piece.le_bytes().list()))
}

pub fn parse(bytes: [u8]) -> Step fails UnpackError {
  claim if fails {
    fails :damaged or (fails :not_a_step and not is_intact(bytes))
  }

  claim if succeeds {
    is_intact(bytes) and has_header(bytes, result.header) and checksum_in(bytes) == result.checksum
  }

  // Any step reads back.
  claim every header: Header {
    every blocks: List<List<u8>> {
      if is_step(bytes, header, blocks) {
        succeeds and result.header == header and result.blocks == blocks
      }
    }
  }

  layout = layout_of(bytes) else fail :not_a_step
  (start, end) = (signature_size, bytes.size - checksum_size)
  if end < start { fail :damaged }
  checksum = bytes.load_le64(end)
  if checksum != checksum_of(bytes[..end], layout.checksum_type) { fail :damaged }

  parse_body(bytes[start..end], layout, checksum) catch cursor.Error(_) { fail :damaged }
}

fn layout_of(bytes: [u8]) -> Layout? {
  claim (result is not none) == has_signature(bytes)
  claim if result is some(layout) { has_layout(bytes, layout) }

  Layout.all.first_where(layout => bytes.starts_with(layout.signature))
}

fn parse_body(body: [u8], layout: Layout, checksum: u64) -> Step {
  var input = cursor.new(body)
  width = input.u8()
  fingerprint = input.le64()
  look_byte = input.u8()
  kind = parse_kind(edit input, look_byte)
  depth = look_byte % tied_key_bit / depth_unit + 1
  if kind.look() > depth { fail UnpackError.damaged }
  if kind is :tied_key(_) and layout.checksum_type is :crc { fail UnpackError.damaged }
  if depth > 1 and not layout.has_label { fail UnpackError.damaged }
  stamp: Stamp? = if layout.has_label { parse_stamp(edit input, layout, depth) } else { none }
  header = Header { width, fingerprint, kind, stamp }
  Step { header, blocks: parse_blocks(input.rest), checksum }
}

fn parse_kind(edit input: cursor.Cursor, look_byte: u8) -> Kind {
  match (look_byte >= tied_key_bit, look_byte % depth_unit) {
    (false, 0) => :untied_key
    (true, 0) => :tied_key(input.le64())
    (false, look) => :delta(input.le64(), Depth.of(look) else fail UnpackError.damaged)
    (true, _) => fail UnpackError.damaged
  }
}

fn parse_stamp(edit input: cursor.Cursor, layout: Layout, depth: Depth) -> Stamp {
  label = parse_label(edit input)
  skipped: u32 = if layout.has_skip_count { input.le32() } else { 0 }
  if layout.has_skip_count and not (1 <= skipped <= label.number) { fail UnpackError.damaged }
  Stamp { label, skipped, depth, checksum_type: layout.checksum_type }
}

fn parse_label(edit input: cursor.Cursor) -> Label {
  claim if succeeds {
    starts_with_label(old input.rest, result)
      and input.rest == (old input.rest)[label_size(result)..]
  }

  claim every label: Label {
    if starts_with_label(old input.rest, label) { succeeds and result == label }
  }

  number = StepNumber.of(input.le64()) else fail UnpackError.damaged
  name_size = Size.of(input.le64()) else fail UnpackError.damaged
  name = input.bytes(name_size).utf8() else fail UnpackError.damaged
  Label { name, number }
}

fn parse_blocks(bytes: [u8]) -> List<[u8]> {
  claim every wanted: List<List<u8>> {
    if bytes == framed(wanted) { succeeds and result == wanted }
  }

  var input = cursor.new(bytes), blocks = List<[u8]>()
  while not input.is_at_end() {
    invariant every wanted: List<List<u8>> {
      if bytes == framed(wanted) {
        blocks.size <= wanted.size
          and blocks == wanted[..blocks.size]
          and input.rest == framed(wanted[blocks.size..])
      }
    }

    prove every wanted: List<List<u8>> {
      if bytes == framed(wanted) {
        blocks.size < wanted.size
          and starts_with_block(input.rest, wanted[blocks.size], wanted[blocks.size + 1..])
      }
    } by {
      first_block_reads_back(wanted[blocks.size..])
    }

    blocks.push(input.length_prefixed())
  }

  blocks
}
