// The words and lemmas for meshpack.stet's proofs, which join those of the other modules.
part of meshpack

spec fn are_blocks_of<W: Word>(blocks: [List<u8>], errors: [W]) -> Bool {
  opaque

  claim if result { blocks.size == errors.size.ceil_div(block.max_errors) }

  blocks.size == errors.size.ceil_div(block.max_errors)
    and every k in 0..blocks.size { block.is_block(blocks[k], block.errors_of_block(errors, k)) }
}

// These are what's left of the values' changes once they're predicted.
spec fn are_errors_of<T: Value>(
  errors: [T.Integer],
  values: [T],
  plan: Plan,
  is_key: Bool,
  last: [T.Integer],
) -> Bool {
  opaque

  values.size == plan.order.size and any found: List<T.Integer> {
    ends_with_zero(found, values.size)
      and changes.are_changes(found[..values.size], values, plan.order, is_key, last)
      and prediction.are_errors(errors, found, 0, plan.predictors)
  }
}

spec fn all_errors<W: Word>(found: [W], plan: Plan) -> [W] {
  opaque

  claim prediction.are_errors(result, found, 0, plan.predictors)

  range_list(0, plan.predictors.size)
    .map(position => prediction.error_at(found, position, plan.predictors[position]))
}

proof fn step_is_packed<T: Value>(
  packed: [u8],
  values: [T],
  plan: Plan,
  label: Label?,
  follows: u64?,
  last: [T.Integer],
  found: List<T.Integer>,
  blocks: List<List<u8>>,
) {
  require values.size == plan.order.size, ends_with_zero(found, values.size)
  require changes.are_changes(found[..values.size], values, plan.order, follows is none, last)
  require are_blocks_of(blocks, all_errors(found, plan))
  require step.is_step(packed, header_for<T>(plan, label, follows), blocks)
  claim is_packed(packed, values, plan, label, follows, last)

  prove are_errors_of(all_errors(found, plan), values, plan, follows is none, last) by {
    unfold are_errors_of(all_errors(found, plan), values, plan, follows is none, last)
  }
}

proof fn blocks_give_their_errors<W: Word>(
  blocks: [List<u8>],
  wanted: [W],
  k: Int,
  some_blocks: [List<u8>],
  found: [W],
  is_valid: Bool,
) {
  spec first = k * block.blocks_at_once
  spec start = first * block.max_errors

  require are_blocks_of(blocks, wanted), 0 <= first < blocks.size
  require some_blocks == blocks[first..min(first + block.blocks_at_once, blocks.size)]
  require found.size == min(block.blocks_at_once * block.max_errors, wanted.size - start)
  require is_valid or not block.could_hold<W>(some_blocks, found.size)
  require not is_valid
    or every j, bytes in some_blocks { block.is_decoded(bytes, block.errors_of_block(found, j)) }

  claim is_valid and every i in 0..found.size { identical(found[i], wanted[start + i]) }

  prove every i in 0..found.size { identical(found[i], wanted[start + i]) } by {
    j = i / block.max_errors
    unfold block.is_decoded(some_blocks[j], block.errors_of_block(found, j))
  }
}

proof fn values_are_rebuilt<T: Value>(
  wanted: [T],
  errors: [T.Integer],
  values: [T],
  now: [T.Integer],
  plan: Plan,
  is_key: Bool,
  last: [T.Integer],
) {
  spec count = plan.order.size

  require ends_with_zero(errors, count), are_errors_of(errors[..count], wanted, plan, is_key, last)
  require changes.are_applied(
    values,
    now,
    prediction.restored(errors, plan.predictors)[..count],
    plan.positions,
    is_key,
    last,
  )

  claim identical(values, wanted) and changes.are_ordered(now, wanted)

  prove every found: List<T.Integer> {
    if ends_with_zero(found, count)
        and changes.are_changes(found[..count], wanted, plan.order, is_key, last)
        and prediction.are_errors(errors[..count], found, 0, plan.predictors) {
      identical(values, wanted) and changes.are_ordered(now, wanted)
    }
  } by {
    prediction.changes_come_back(found, errors, plan.predictors)
  }
}

// Both have this plan. The packer's next step is expected, and is a key step or follows the
// unpacker's last.
internal spec fn Unpacker.can_follow(self, packer: Packer<T>, plan: Plan) -> Bool {
  identical(@plan, plan)
    and identical(packer.plan, plan)
    and @expects(packer.next)
    and (packer.last_checksum is none
      or packer.last_checksum == @last_checksum and identical(packer.last, @last))
}

internal proof fn Unpacker.expects_step(
  self,
  packer: Packer<T>,
  plan: Plan,
  packed: [u8],
  values: [T],
) {
  require @can_follow(packer, plan),
    is_packed(packed, values, plan, packer.next, packer.last_checksum, packer.last)
  claim @is_next(packed, values)

  prove every errors: List<T.Integer> {
    if are_errors_of(errors, values, plan, true, packer.last) {
      are_errors_of(errors, values, plan, true, @last)
    }
  }
}
