// The lemmas that join the other modules' proofs, and the spec functions that only lemmas and
// invariants need. Those that say what a claim means are in src/specs/meshpack.stet.
part of meshpack

proof fn changes_are_unique<T: Value>(
  found: [T.Integer],
  values: [T],
  plan: Plan,
  is_key: Bool,
  last: [T.Integer],
) {
  require values.size == plan.order.size, ends_with_zero(found, values.size)
  require changes.are_changes(found[..values.size], values, plan.order, is_key, last)
  claim identical(found, changes_of(values, plan, is_key, last))
}

proof fn step_is_packed<T: Value>(
  packed: [u8],
  values: [T],
  plan: Plan,
  header: Header,
  last: [T.Integer],
  curves: Curves<T.Integer>,
  blocks: List<List<u8>>,
) {
  spec look = header.kind.look()
  spec errors =
    coding.all_errors(curves.strays_of(changes_of(values, plan, look == 0, last), look), plan)

  require values.size == plan.order.size
  require coding.are_blocks_of(blocks, errors), step.is_step(packed, header, blocks)

  claim is_packed(packed, values, plan, header, last, curves)

  prove are_errors_of(errors, values, plan, look, last, curves) by {
    unfold are_errors_of(errors, values, plan, look, last, curves)
  }
}

proof fn strays_are_rebuilt<T: Value>(
  wanted: [T],
  errors: [T.Integer],
  plan: Plan,
  look: Int,
  last: [T.Integer],
  curves: Curves<T.Integer>,
) {
  spec count = plan.order.size
  spec strays = curves.strays_of(changes_of(wanted, plan, look == 0, last), look)

  require ends_with_zero(errors, count), curves.are_for(count)
  require are_errors_of(errors[..count], wanted, plan, look, last, curves)

  claim wanted.size == count and identical(prediction.restored(errors, plan.predictors), strays)

  curves.strays_end_with_zero(changes_of(wanted, plan, look == 0, last), look)
  prediction.strays_come_back(strays, errors, plan.predictors)
}

internal spec fn Unpacker.due_number(self) -> Int? { @due }
internal spec fn Packer.has_plan(self, plan: Plan) -> Bool { identical(@plan, plan) }

// Both have this plan. The packer's next step is expected, and follows the unpacker's last, or is a
// key step that needn't.
internal spec fn Unpacker.can_follow(self, packer: Packer<T>, plan: Plan) -> Bool {
  identical(@plan, plan)
    and identical(packer.plan, plan)
    and @expects(packer.next, 0)
    and (packer.next_kind is :untied_key
      or packer.next_kind is :tied_key(_) and @due is none
      or packer.next_kind.tie() == @last_checksum
        and identical(packer.last, @last)
        and identical(packer.curves, @curves))
}

internal proof fn Unpacker.expects_step(
  self,
  packer: Packer<T>,
  plan: Plan,
  packed: [u8],
  values: [T],
) {
  require @can_follow(packer, plan), any skipped: u32 { packer.may_pack(packed, values, skipped) }
  claim @is_next(packed, values)

  prove every errors: List<T.Integer> {
    if are_errors_of(errors, values, plan, 0, packer.last, packer.curves) {
      are_errors_of(errors, values, plan, 0, @last, @curves)
    }
  }
}

// The steps within reach are the last of these, are of one depth, and have no key step after the
// first.
internal spec fn Unpacker.has_read(self, look_backs: [LookBack]) -> Bool {
  start = look_backs.size - @curves.reach()
  @last_checksum is none
    or start >= 0
      and (every j in start + 1..look_backs.size { look_backs[j].steps > 0 })
      and every j in start..look_backs.size { look_backs[j].depth == @curves.depth }
}

// Both have this plan and have packed the same steps, and this one's depth is no less.
internal spec fn Packer.knows_as_much_as(self, other: Packer<T>, plan: Plan) -> Bool {
  identical(@plan, plan)
    and identical(other.plan, plan)
    and @next == other.next
    and identical(@last, other.last)
    and (@next_kind is :untied_key) == (other.next_kind is :untied_key)
    and @next_kind.is_key() == other.next_kind.is_key()
    and @curves.include(other.curves)
}

internal proof fn Packer.packs_no_larger(
  self,
  other: Packer<T>,
  plan: Plan,
  values: [T],
  skipped: u32,
  mine: [u8],
  theirs: [u8],
) {
  require @knows_as_much_as(other, plan)
  require @may_pack(mine, values, skipped), @has_best_look(mine, values, skipped)
  require other.may_pack(theirs, values, skipped), other.has_best_look(theirs, values, skipped)
  claim mine.size <= theirs.size

  @has_the_same_choices(other, plan, values)
}

proof fn Packer.has_the_same_choices(self, other: Packer<T>, plan: Plan, values: [T]) {
  require @knows_as_much_as(other, plan)
  claim if values.size == plan.order.size {
    every look in 0..other.curves.reach() + 1 {
      identical(
        @curves.strays_of(changes_of(values, plan, look == 0, @last), look),
        other.curves.strays_of(changes_of(values, plan, look == 0, @last), look),
      )
    }
  }
}
