// Lemmas for step.stet.
part of step

spec fn starts_with_block(bytes: [u8], block: [u8], rest: [List<u8>]) -> Bool {
  start = leb128.end(bytes, 0)
  end = start + block.size
  start > 0
    and leb128.first(bytes) == block.size
    and end <= bytes.size
    and bytes[start..end] == block
    and bytes[end..] == framed(rest)
}

proof fn first_block_reads_back(blocks: [List<u8>]) {
  require framed(blocks).size > 0, every block in blocks { block.size < 1 << 64 }
  claim blocks.size > 0 and starts_with_block(framed(blocks), blocks[0], blocks[1..])

  prove framed(blocks) == leb128.encoding(blocks[0].size) + blocks[0] + framed(blocks[1..])
}
