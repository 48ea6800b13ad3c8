// Lemmas for coding.stet.
part of coding

proof fn blocks_give_their_errors<W: Word>(
  blocks: [List<u8>],
  wanted: [W],
  k: Int,
  some_blocks: [List<u8>],
  found: [W],
  is_valid: Bool,
) {
  spec first = k * block.blocks_at_once
  spec start = first * block.max_errors

  require are_blocks_of(blocks, wanted), 0 <= first < blocks.size
  require some_blocks == blocks[first..min(first + block.blocks_at_once, blocks.size)]
  require found.size == min(block.blocks_at_once * block.max_errors, wanted.size - start)
  require is_valid or not block.could_hold<W>(some_blocks, found.size)
  require not is_valid
    or every j, bytes in some_blocks { block.is_decoded(bytes, block.errors_of_block(found, j)) }

  claim is_valid and every i in 0..found.size { identical(found[i], wanted[start + i]) }

  prove every i in 0..found.size { identical(found[i], wanted[start + i]) } by {
    j = i / block.max_errors
    unfold block.is_decoded(some_blocks[j], block.errors_of_block(found, j))
  }
}
