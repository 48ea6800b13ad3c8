// What the claims about a Packer or an Unpacker mean. A spec function goes here if a claim in
// meshpack.stet or proved.stet names it, directly or through another, so editing one changes what's
// promised. One that only a lemma or an invariant needs goes in src/proofs/meshpack.stet.
part of meshpack

spec fn NextKind.is_key(self) -> Bool { self is not :delta(_) }

spec fn NextKind.tie(self) -> u64? {
  match self {
    :untied_key => none
    :tied_key(tie) | :delta(tie) => tie
  }
}

internal spec fn Packer.next_number(self) -> Int { @next.number }

// The Packer has no reason to refuse these values, with this number if one is given.
internal spec fn Packer.takes(self, values: [T], number: u32?) -> Bool {
  values.size == @plan.order.size and not (number is some(given) and given < @next.number)
}

// These bytes are the next step of `before`, which skipped this many numbers and became this
// Packer.
internal spec fn Packer.has_just_packed(
  self,
  packed: [u8],
  values: [T],
  skipped: u32,
  before: Packer<T>,
) -> Bool {
  before.may_pack(packed, values, skipped)
    and before.has_best_look(packed, values, skipped)
    and identical(@plan, before.plan)
    and @next_kind == :delta(step.checksum_in(packed))
    and changes.are_ordered(@last, values)
    and @curves.depth == before.curves.depth
    and have_moved_on(@curves, before.curves, values, @plan, before.next_kind.is_key(), before.last)
    and @next.name == before.next.name
    and @next.number == before.next.number + skipped + 1
}

// The step holds the values, and has the header that's due.
internal spec fn Packer.may_pack(self, packed: [u8], values: [T], skipped: u32) -> Bool {
  any header: Header {
    @may_write(header, skipped) and is_packed(packed, values, @plan, header, @last, @curves)
  }
}

// No other look that's within reach would have made the step smaller, nor a shorter one as small.
// Skipping numbers adds just their count to it, and has no part in the choice.
spec fn Packer.has_best_look(self, packed: [u8], values: [T], skipped: u32) -> Bool {
  values.size == @plan.order.size and every look_back: LookBack {
    if step.has_look_back(packed, look_back) {
      packed.size == @size_with(values, look_back.steps) + step.skip_size(skipped)
        and @is_best(values, look_back.steps)
    }
  }
}

// The header names the Packer's width, its plan, its label, its depth and the step before.
spec fn Packer.may_write(self, header: Header, skipped: u32) -> Bool {
  is_for<T>(header, @plan)
    and header.stamp?.label.name == @next.name
    and header.stamp?.label.number == @next.number + skipped
    and header.skipped() == skipped
    and header.stamp?.checksum_type is some(:hash)
    and header.kind.tie() == @next_kind.tie()
    and (header.kind.look() == 0) == @next_kind.is_key()
    and is_allowed(header.look_back(), @curves)
}

// The size of the next step, if it had these values and this look, and skipped no number.
spec fn Packer.size_with(self, values: [T], look: Int) -> Int {
  require values.size == @plan.order.size

  strays = @curves.strays_of(changes_of(values, @plan, look == 0, @last), look)
  step.overhead(@next_kind is not :untied_key, @next) + coding.coded_size(strays, @plan)
}

spec fn Packer.is_best(self, values: [T], look: Int) -> Bool {
  require values.size == @plan.order.size

  look == 0 or every other in 1..@curves.reach() + 1 {
    @size_with(values, look) < @size_with(values, other)
      or look <= other and @size_with(values, look) == @size_with(values, other)
  }
}

// A label has to name this field. After a numbered step, only the next number will do, or a skip
// that starts there.
spec fn Unpacker.expects(self, label: Label?, skipped: u32) -> Bool {
  given = label else return @due is none
  due = @due else return given.name == @name
  given.name == @name and (given.number == due or given.number == due + skipped)
}

// The header is of this width and plan, and has a label that's expected. It follows the last step,
// at the same depth and with a look that's within reach. A key step's may have any depth, and only
// has to follow the last step if it's tied and that had a number.
spec fn Unpacker.may_read(self, header: Header) -> Bool {
  is_for<T>(header, @plan)
    and @expects(header.stamp?.label, header.skipped())
    and if header.kind.look() == 0 {
      header.kind.tie() is none or @due is none or header.kind.tie() == @last_checksum
    } else {
      header.kind.tie() == @last_checksum and is_allowed(header.look_back(), @curves)
    }
}

// The step is intact, and has such a header.
spec fn Unpacker.may_accept(self, packed: [u8]) -> Bool {
  step.is_intact(packed)
    and any header: Header { @may_read(header) and step.has_header(packed, header) }
}

// The step has these values, and such a header.
spec fn Unpacker.is_next(self, packed: [u8], values: [T]) -> Bool {
  any header: Header {
    @may_read(header) and is_packed(packed, values, @plan, header, @last, @curves)
  }
}

// The next step has to come after this one, and can look back on at most one more than it could.
spec fn Unpacker.has_just_read(self, packed: [u8], before: Unpacker<T>) -> Bool {
  @last_checksum == step.checksum_in(packed)
    and (every label: Label? {
      if step.has_label(packed, label) { @is_after(label) }
    })
    and (every look_back: LookBack {
      if step.has_look_back(packed, look_back) { @curves.depth == look_back.depth }
    })
    and @curves.reach() <= if step.is_key(packed) { 1 } else { before.curves.reach() + 1 }
}

// The next step will look back on these values.
spec fn Unpacker.has_taken_in(self, values: [T], is_key: Bool, before: Unpacker<T>) -> Bool {
  changes.are_ordered(@last, values)
    and have_moved_on(@curves, before.curves, values, @plan, is_key, before.last)
}

// The number that's due is the one after this label's.
internal spec fn Unpacker.is_after(self, last_label: Label?) -> Bool {
  if last_label is some(label) { @due == label.number + 1 } else { @due is none }
}

// Only the scratch space may differ.
spec fn Unpacker.remembers_the_same_as(self, other: Unpacker<T>) -> Bool {
  identical(@plan, other.plan)
    and @name == other.name
    and identical(@last, other.last)
    and @last_checksum == other.last_checksum
    and identical(@curves, other.curves)
    and @due == other.due
}

spec fn is_for<T: Value>(header: Header, plan: Plan) -> Bool {
  header.width == (if T.Integer.width == 32 { 32 } else { 64 })
    and header.fingerprint == plan.fingerprint
}

spec fn is_allowed<W: Word>(look_back: LookBack, curves: Curves<W>) -> Bool {
  look_back.depth == curves.depth and look_back.steps <= curves.reach()
}

// The bytes are a step that has this header and these values. Unless it's a key step, the one
// before it left these ordered integers and curves.
spec fn is_packed<T: Value>(
  packed: [u8],
  values: [T],
  plan: Plan,
  header: Header,
  last: [T.Integer],
  curves: Curves<T.Integer>,
) -> Bool {
  any blocks: List<List<u8>> {
    step.is_step(packed, header, blocks) and any errors: List<T.Integer> {
      errors.size == plan.order.size
        and coding.are_blocks_of(blocks, errors)
        and are_errors_of(errors, values, plan, header.kind.look(), last, curves)
    }
  }
}

// The values' changes in visiting order, with a zero after them.
spec fn changes_of<T: Value>(
  values: [T],
  plan: Plan,
  is_key: Bool,
  last: [T.Integer],
) -> [T.Integer] {
  opaque

  require values.size == plan.order.size
  claim ends_with_zero(result, values.size)
  claim changes.are_changes(result[..values.size], values, plan.order, is_key, last)

  plan.order.map(
    number => values[number].to_ordered().minus(changes.previous(last, is_key, number))
  ) + [T.Integer.narrow(0)]
}

// These are what the earlier curves become after a step of these values.
spec fn have_moved_on<T: Value>(
  curves: Curves<T.Integer>,
  earlier: Curves<T.Integer>,
  values: [T],
  plan: Plan,
  is_key: Bool,
  last: [T.Integer],
) -> Bool {
  values.size == plan.order.size
    and if is_key {
      curves.reach() == 1
    } else {
      curves.come_after(earlier, changes_of(values, plan, false, last))
    }
}

// These are what's left of the values' strays once they're predicted.
spec fn are_errors_of<T: Value>(
  errors: [T.Integer],
  values: [T],
  plan: Plan,
  look: Int,
  last: [T.Integer],
  curves: Curves<T.Integer>,
) -> Bool {
  opaque

  values.size == plan.order.size
    and prediction.are_errors(
      errors,
      curves.strays_of(changes_of(values, plan, look == 0, last), look),
      0,
      plan.predictors,
    )
}
