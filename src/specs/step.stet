// What step.stet's claims mean. These give the format at the top of that file by where each part
// lies in the bytes. They have their own signatures and numbers, so that a slip in the code's can't
// change both.
part of step

// Where each of the first parts begins. The *letter* is the last of the signature's four.
const letter_at = 3
const width_at = 4
const fingerprint_at = 5
const look_at = 13
const tie_at = 14

// How many bytes the later parts take.
const tie_bytes = 8
const number_bytes = 8
const name_length_bytes = 8
const skip_count_bytes = 4
const checksum_bytes = 8

// Where the name begins within a label.
const name_at = number_bytes + name_length_bytes

// What's added to the look in its byte, for each level of depth above 1 and for a tied key step.
const per_depth = 16
const for_tied_key = 128

spec fn has_signature(bytes: [u8]) -> Bool {
  bytes.get(letter_at) is some('4' | 'T' | '1' | '2' | 'S') and bytes[..letter_at] == "MPK".bytes
}

spec fn has_layout(bytes: [u8], layout: Layout) -> Bool {
  letter = bytes.get(letter_at) else return false
  layout.has_label == (letter != '1')
    and layout.has_skip_count == (letter is 'S' | 'T')
    and (layout.checksum_type is :hash) == (letter is '4' | 'T')
}

// The bytes begin with a signature, and end with the checksum of all the others.
pub spec fn is_intact(bytes: [u8]) -> Bool {
  end = bytes.size - checksum_bytes
  end >= tie_at and bytes[..letter_at] == "MPK".bytes and match bytes[letter_at] {
    '4' | 'T' => checksum_in(bytes) == hash_of(bytes[..end])
    '1' | '2' | 'S' => checksum_in(bytes) == crc.crc64_of(0, bytes[..end])
    else => false
  }
}

spec fn hash_of(bytes: [u8]) -> u64 {
  opaque

  xxh.xxh64_spec(piece_hashes(bytes).flat_map(piece => piece.le_bytes()), 0)
}

spec fn piece_hashes(bytes: [u8]) -> [u64] {
  range_list(0, bytes.size.ceil_div(piece_size))
    .map(k => xxh.xxh64_spec(bytes[k * piece_size..min((k + 1) * piece_size, bytes.size)], 0))
}

pub spec fn checksum_in(bytes: [u8]) -> u64 { bytes.le64(bytes.size - checksum_bytes) else 0 }

pub spec fn has_header(bytes: [u8], header: Header) -> Bool {
  bytes.get(width_at) == header.width
    and bytes.le64(fingerprint_at) == header.fingerprint
    and has_look_back(bytes, header.look_back())
    and has_tie(bytes, header.kind.tie())
    and has_label(bytes, header.stamp?.label)
    and has_skipped(bytes, header.skipped())
    and (header.stamp?.checksum_type is some(:hash)) == (bytes.get(letter_at) is some('4' | 'T'))
}

pub spec fn has_look_back(bytes: [u8], look_back: LookBack) -> Bool {
  byte = per_depth * (look_back.depth - 1) + look_back.steps
  bytes.get(look_at) == byte or look_back.steps == 0 and bytes.get(look_at) == for_tied_key + byte
}

pub spec fn is_key(bytes: [u8]) -> Bool {
  bytes.get(look_at) is some(byte) and byte % per_depth == 0
}

spec fn has_tie(bytes: [u8], tie: u64?) -> Bool {
  if tie is none {
    label_start(bytes) == tie_at
  } else {
    label_start(bytes) == tie_at + tie_bytes and bytes.le64(tie_at) == tie
  }
}

spec fn label_start(bytes: [u8]) -> Int {
  if is_key(bytes) and bytes[look_at] < for_tied_key { tie_at } else { tie_at + tie_bytes }
}

pub spec fn has_label(bytes: [u8], label: Label?) -> Bool {
  given = label else return bytes.get(letter_at) == '1'
  start = label_start(bytes)
  bytes.get(letter_at) != '1' and start <= bytes.size and starts_with_label(bytes[start..], given)
}

pub spec fn has_skipped(bytes: [u8], skipped: u32) -> Bool {
  skips = bytes.get(letter_at) is some('S' | 'T')
  if skipped == 0 { return not skips }
  start = label_start(bytes)
  name_size = bytes.le64(start + number_bytes) else return false
  skips and bytes.le32(start + name_at + name_size) == skipped
}

spec fn starts_with_label(bytes: [u8], label: Label) -> Bool {
  bytes.le64(0) == label.number
    and bytes.le64(number_bytes) == label.name.size
    and bytes.slice(name_at, label_size(label)) == label.name.bytes
}

// The bytes are a whole step that has this header and these blocks.
pub spec fn is_step(bytes: [u8], header: Header, blocks: [List<u8>]) -> Bool {
  start =
    header_size(header.kind.tie() is not none, header.stamp?.label) + skip_size(header.skipped())
  end = bytes.size - checksum_bytes
  is_intact(bytes)
    and has_header(bytes, header)
    and start <= end
    and bytes[start..end] == framed(blocks)
}

// All that a step takes besides its blocks and any count of skipped numbers.
pub spec fn overhead(is_tied: Bool, label: Label) -> Int {
  header_size(is_tied, label) + checksum_bytes
}

// The size of a header, up to any count of skipped numbers.
spec fn header_size(is_tied: Bool, label: Label?) -> Int {
  tie_size = if is_tied { tie_bytes } else { 0 }
  tie_at + tie_size + if label is some(given) { label_size(given) } else { 0 }
}

spec fn label_size(label: Label) -> Int { name_at + label.name.size }

pub spec fn skip_size(skipped: u32) -> Int {
  if skipped > 0 { skip_count_bytes } else { 0 }
}

pub spec fn framed(blocks: [List<u8>]) -> [u8] {
  blocks.flat_map(block => leb128.encoding(block.size) + block)
}
