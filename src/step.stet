// The bytes of one packed step. Its numbers are little-endian.
//
//   4 bytes   "MPK1"
//   1 byte    the width of its floats, 32 or 64
//   8 bytes   the plan's fingerprint
//   1 byte    0 for a key step, or 1 for a step that needs the one before
//   8 bytes   the checksum of the step before, unless this is a key step
//   blocks    each after its length as a LEB128 number (block.stet)
//   8 bytes   the checksum, which is the CRC-64 of all of the above
//
// Each checksum covers the one before it, so it stands for all the steps since the last key step.
import crc
import cursor

const signature = "MPK1"
const checksum_size = 8

pub type UnpackError =
  | not_a_step
  | damaged
  | wrong_width(packed_width: u8)
  | wrong_mesh
  | out_of_order

UnpackError is Shown {
  fn text(self) -> Text {
    match self {
      :not_a_step => "these bytes aren't a packed step"
      :damaged => "the step is damaged or incomplete"
      :wrong_width(packed_width) => "the step was packed from {packed_width}-bit floats"
      :wrong_mesh => "the step was packed for another mesh"
      :out_of_order => "the step doesn't follow the last one that was unpacked"
    }
  }
}

pub data Header { width: u8, fingerprint: u64, follows: u64? }
pub data Step { header: Header, blocks: List<[u8]>, checksum: u64 }

// The bytes begin with the signature, and end with the checksum of all the others.
pub spec fn is_intact(bytes: [u8]) -> Bool {
  bytes.size >= 22
    and bytes[..4] == "MPK1".bytes
    and checksum_in(bytes) == crc.crc64_of(0, bytes[..bytes.size - 8])
}

pub spec fn checksum_in(bytes: [u8]) -> u64 { bytes.le64(bytes.size - 8) else 0 }

pub spec fn has_header(bytes: [u8], header: Header) -> Bool {
  bytes.get(4) == header.width
    and bytes.le64(5) == header.fingerprint
    and bytes.get(13) == u8(header.follows is not none)
    and (header.follows is none or bytes.le64(14) == header.follows)
}

// Returns a step's bytes and its checksum.
pub fn write(header: Header, blocks: [List<u8>]) -> (List<u8>, u64) {
  claim is_intact(result.0) and has_header(result.0, header) and checksum_in(result.0) == result.1

  var bytes = copy signature.bytes
  bytes.push(header.width)
  bytes.put_le64(header.fingerprint)
  bytes.push(u8(header.follows is not none))
  if header.follows is some(follows) { bytes.put_le64(follows) }

  // A block's length takes at most three bytes.
  bytes.reserve_exact(blocks.sum(block => 3 + block.size) + checksum_size)
  for block in blocks { cursor.put_length_prefixed(edit bytes, block) }
  checksum = crc.crc64(0, bytes)
  bytes.put_le64(checksum)
  (bytes, checksum)
}

pub fn parse(bytes: [u8]) -> Step fails UnpackError {
  claim if fails {
    fails :damaged or (fails :not_a_step and not is_intact(bytes))
  }

  claim if succeeds {
    is_intact(bytes) and has_header(bytes, result.header) and checksum_in(bytes) == result.checksum
  }

  if not bytes.starts_with(signature) { fail :not_a_step }
  end = bytes.size - checksum_size
  if end < signature.size { fail :damaged }
  checksum = bytes.load_le64(end)
  if checksum != crc.crc64(0, bytes[..end]) { fail :damaged }

  parse_body(bytes[signature.size..end], checksum) catch cursor.Error(_) { fail :damaged }
}

fn parse_body(body: [u8], checksum: u64) -> Step {
  var input = cursor.new(body), blocks = List<[u8]>()
  width = input.u8()
  fingerprint = input.le64()
  follows: u64? = match input.u8() {
    0 => none
    1 => input.le64()
    else => fail UnpackError.damaged
  }

  while not input.is_at_end() { blocks.push(input.length_prefixed()) }
  Step { header: Header { width, fingerprint, follows }, blocks, checksum }
}
