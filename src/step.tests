fn sample() -> List<u8> {
  write(Header { width: 64, fingerprint: 5, follows: 6 }, [[7, 8], [9]]).0
}

fn sealed(take bytes: List<u8>) -> List<u8> {
  bytes.put_le64(crc.crc64(0, bytes))
  bytes
}

test "a step, worked by hand" {
  header = concat(["MPK1", [64], u64(5).le_bytes(), [1], u64(6).le_bytes()])
  expect sample() == sealed(header + [2, 7, 8, 1, 9])
}

test "a step reads back as it was written" (header: Header, blocks: List<List<u8>>) {
  (bytes, checksum) = write(header, blocks)
  step = parse(bytes)
  expect step.header == header and step.checksum == checksum
  expect step.blocks.map(block => block.list()) == blocks
}

test "a step that's cut short, too long or wrong in any bit is refused" {
  bytes = sample()
  expect parse(bytes + [0]) fails :damaged
  for at in 0..bytes.size {
    var copies = [bytes[..at].list()].list()
    for bit in 0..8 {
      copies.push(concat([bytes[..at], [bytes[at] ^ (1 << bit)], bytes[at + 1..]]))
    }

    for spoiled in copies {
      if at < 4 {
        expect parse(spoiled) fails :not_a_step
      } else {
        expect parse(spoiled) fails :damaged
      }
    }
  }
}

test "a right checksum doesn't excuse a wrong layout" {
  start = concat(["MPK1", [64], u64(5).le_bytes()])
  expect parse(sealed(start)) fails :damaged
  expect parse(sealed(start + [2])) fails :damaged
  expect parse(sealed(start + [0, 9, 1])) fails :damaged
}
