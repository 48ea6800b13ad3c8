// Compresses the floats that a simulation saves on an irregular mesh, without losing a bit.
//
// Make a Plan once for a mesh, and then a Packer or an Unpacker for each field on it.

pub module

part src/proofs/meshpack

import ./src/changes { ends_with_zero, zeros }
import ./src/coding
import ./src/curves { Curves }
import ./src/mesh
import ./src/ordered { Word }
import ./src/plan as planning
import ./src/prediction
import ./src/step { Header, Kind, Stamp }

pub trait Value = ordered.Value
pub type Plan = planning.Plan
pub type Depth = step.Depth
pub type LookBack = step.LookBack
pub type Label = step.Label
pub type StepNumber = step.StepNumber
pub type MeshError = mesh.MeshError
pub type UnpackError = step.UnpackError

pub data WrongValueCount { points: Size, values: Size }

WrongValueCount is Shown {
  fn text(self) -> Text { "there are {@values} values for a mesh of {@points} points" }
}

// A step was given a number that's less than the one that it would have had.
pub data NumberTooSmall { least: StepNumber, number: u32 }

NumberTooSmall is Shown {
  fn text(self) -> Text {
    "the step can't be number {@number}, since the least that would do is {@least}"
  }
}

// The kind of step that a Packer will pack next. A tie is the checksum of the last that it packed.
type NextKind =
  // At the start, and after a restart at a number, since it may then come after any earlier step.
  | untied_key
  // After a plain restart.
  | tied_key(tie: u64)
  // Straight after another step.
  | delta(tie: u64)

fn NextKind.is_key(self) -> Bool { self is not :delta(_) }

fn NextKind.tie(self) -> u64? {
  match self {
    :untied_key => none
    :tied_key(tie) | :delta(tie) => tie
  }
}

fn NextKind.with_look(self, look: Int) -> Kind {
  match self {
    :untied_key => :untied_key
    :tied_key(tie) => :tied_key(tie)
    :delta(tie) => :delta(tie, look)
  }
}

// Packs the steps of one field. T is F64 or F32, or else u64 or u32 for the bits of those floats.
// Stet's own floats have only one NaN, so pass bits if a NaN's sign or payload matters.
pub type Packer<T: Value> {
  plan: Plan,

  // The field's name, and the next step's number.
  next: Label,
  next_kind: NextKind,

  // The last step's values in the caller's numbering.
  last: List<T.Integer>,
  curves: Curves<T.Integer>,

  // Scratch space, which is kept to save allocating it at every step.
  grouped: List<T.Integer>,
  changes: List<T.Integer>,
}
  claim @last.size == @plan.order.size and @grouped.size == @last.size
  claim ends_with_zero(@changes, @last.size) and @curves.are_for(@last.size)

// Each step will have this name, and they'll be numbered from 0. Each looks back on as many earlier
// steps as pack it smallest, up to `depth`. For a depth that comes from input, use `Depth.of`.
pub fn Packer.new(take plan: Plan, name: Str = "", depth: Depth = 1) -> Packer<T> {
  claim result.next == Label { name, number: 0 } and result.curves.depth == depth
  claim result.next_kind is :untied_key

  count = plan.point_count()
  Packer {
    plan,
    next: Label { name, number: 0 },
    next_kind: :untied_key,
    last: zeros(count),
    curves: Curves.new(depth),
    grouped: zeros(count),
    changes: zeros(count + 1),
  }
}

// Packs the next step, given one value for each point in the caller's numbering. The first is a key
// step, which stands alone. Any other can only be unpacked right after the one before it.
pub fn Packer.pack(edit self, values: [T]) -> List<u8> fails WrongValueCount {
  claim fails == (values.size != @plan.point_count())
  claim if fails { identical(self, old self) }
  claim if succeeds { @has_just_packed(result, values, 0, old self) }

  @check_count(values)
  @pack_skipping(values, 0)
}

// The same, but gives the step a number, from which the counting goes on. That can be the one that
// it would have had, or any greater one. It doesn't make a key step.
pub fn Packer.pack_numbered(edit self, values: [T], number: u32) -> List<u8>
    fails WrongValueCount | NumberTooSmall {
  spec least = old @next.number

  claim if values.size != @plan.point_count() {
    fails WrongValueCount
  } else if number < least {
    fails NumberTooSmall(refusal) and refusal.least == least
  } else {
    succeeds and @has_just_packed(result, values, u32(number - least), old self)
  }

  claim if fails { identical(self, old self) }

  @check_count(values)
  if number < @next.number { fail NumberTooSmall { least: @next.number, number } }
  @pack_skipping(values, u32(number - @next.number))
}

fn Packer.check_count(self, values: [T]) fails WrongValueCount {
  points = @plan.point_count()
  if values.size != points { fail WrongValueCount { points, values: values.size } }
}

fn Packer.pack_skipping(edit self, values: [T], skipped: u32) -> List<u8> {
  proved require values.size == @plan.point_count()
  claim @has_just_packed(result, values, skipped, old self)

  is_key = @next_kind.is_key()
  changes.find(values, @plan, is_key, edit @last, edit @grouped, edit @changes[..values.size])
  proof changes_are_unique(@changes, values, @plan, is_key, old @last)
  (steps, blocks) = if is_key {
    @curves = Curves.new(@curves.depth)
    (0, coding.encode_errors(@changes, @plan))
  } else {
    reach = @curves.reach()
    @curves.advance(edit @changes)
    coding.encode_smallest(@curves, reach, @changes, @plan)
  }

  @next.number += skipped
  header = Header {
    width: width_of<T.Integer>(),
    fingerprint: @plan.fingerprint,
    kind: @next_kind.with_look(steps),
    stamp: Stamp { label: @next, skipped, depth: @curves.depth, checksum_type: :hash },
  }

  (packed, checksum) = step.write(header, blocks)
  proof step_is_packed(packed, values, @plan, header, old @last, old @curves, blocks)
  @next_kind = :delta(checksum)
  @next.number += 1
  packed
}

// Makes the next step a key step. Call this now and then, so that a reader can start partway
// through a run. A reader that's already under way still only accepts it after this Packer's last.
//
// If you give a number, the next step takes it and the counting goes on from there, so you can pack
// again a step that couldn't be saved, or carry on from a checkpoint. A reader accepts that step
// wherever its number fits, even after another run's.
pub fn Packer.restart(edit self, number: u32? = none) {
  claim identical(self, Packer { ..old self, next: @next, next_kind: @next_kind })
  claim @next_kind.is_key()
  claim @next_kind.tie() == if number is none { (old @next_kind).tie() } else { none }
  claim @next.name == old @next.name
  claim @next.number == if number is some(given) { Int(given) } else { old @next.number }

  if number is some(given) {
    @next.number = given
    @next_kind = :untied_key
  } else if @next_kind is :delta(tie) {
    @next_kind = :tied_key(tie)
  }
}

// Whether a packed step can be unpacked without any before it.
pub fn is_key_step(packed: [u8]) -> Bool fails UnpackError {
  claim if succeeds { step.is_intact(packed) and result == step.is_key(packed) }

  // Any whole step gets an answer.
  claim every header: Header {
    every blocks: List<List<u8>> { not step.is_step(packed, header, blocks) or succeeds }
  }

  step.parse(packed).header.kind.is_key()
}

// A packed step's name and number, or none if it was packed before steps had them.
pub fn label_of(packed: [u8]) -> Label? fails UnpackError {
  claim if succeeds { step.is_intact(packed) and step.has_label(packed, result) }

  // Any whole step gets an answer.
  claim every header: Header {
    every blocks: List<List<u8>> {
      if step.is_step(packed, header, blocks) { succeeds and result == header.stamp?.label }
    }
  }

  step.parse(packed).header.stamp?.label
}

// The depth that a step was packed at, and how many earlier steps it looked back on.
pub fn look_back_of(packed: [u8]) -> LookBack fails UnpackError {
  claim if succeeds {
    step.is_intact(packed) and step.has_look_back(packed, result)
  }

  // Any whole step gets an answer.
  claim every header: Header {
    every blocks: List<List<u8>> {
      if step.is_step(packed, header, blocks) { succeeds and result == header.look_back() }
    }
  }

  step.parse(packed).header.look_back()
}

// Unpacks the steps of one field. T has to be as wide as the Packer's was.
pub type Unpacker<T: Value> {
  plan: Plan,
  name: Text,

  // The last step's values in the caller's numbering, and its checksum.
  last: List<T.Integer>,
  last_checksum: u64?,
  curves: Curves<T.Integer>,

  // The number that the next step has to have or skip ahead from, if the last one had a number.
  due: Int?,

  // Scratch space. A step is decoded here in full before anything else is changed.
  changes: List<T.Integer>,
}
  claim @last.size == @plan.order.size and ends_with_zero(@changes, @last.size)
  claim @curves.are_for(@last.size)

// It will refuse any step that was packed under another name.
pub fn Unpacker.new(take plan: Plan, name: Str = "") -> Unpacker<T> {
  // It can only start at a key step, which may have any number.
  claim every packed: List<u8> { not result.may_accept(packed) or step.is_key(packed) }
  claim result.name == name and result.due is none

  count = plan.point_count()
  Unpacker {
    plan,
    name,
    last: zeros(count),
    last_checksum: none,
    curves: Curves.new(1),
    due: none,
    changes: zeros(count + 1),
  }
}

// Lets the next step be any key step, as for a new Unpacker. Call this to jump, or to get past a
// step that's lost or damaged.
pub fn Unpacker.restart(edit self) {
  claim identical(self, Unpacker { ..old self, last_checksum: none, due: none })

  @last_checksum = none
  @due = none
}

// Returns a step's values in the caller's numbering. It has to have the next number or have skipped
// ahead from that, and to have been packed right after the last one that was unpacked. A key step
// needn't have been if it's where the reader starts, or if it's a Packer's first step or came after
// a restart at a number. A step that's refused changes nothing.
pub fn Unpacker.unpack(edit self, packed: [u8]) -> List<T> fails UnpackError {
  claim if succeeds {
    (old self).may_accept(packed) and @has_just_read(packed, old self)
  }

  claim if fails { @remembers_the_same_as(old self) }
  claim identical(@plan, old @plan) and @name == old @name
  claim every wanted: List<T> {
    if (old self).is_next(packed, wanted) {
      succeeds
        and identical(result, wanted)
        and @has_taken_in(wanted, step.is_key(packed), old self)
    }
  }

  var values = List<T>()
  @unpack_into(packed, edit values)
  values
}

// The same, but replaces the contents of `values`, which saves allocating a list for each step.
pub fn Unpacker.unpack_into(edit self, packed: [u8], edit values: List<T>) fails UnpackError {
  claim if succeeds {
    (old self).may_accept(packed) and @has_just_read(packed, old self)
  }

  claim if fails {
    @remembers_the_same_as(old self) and identical(values, old values)
  }

  // A step that has the right header is only refused for what its blocks hold.
  claim if (old self).may_accept(packed) { succeeds or fails :damaged }
  claim identical(@plan, old @plan) and @name == old @name

  // The step that's due is accepted and gives its values, if it was packed as a key step or after
  // the last one.
  claim every wanted: List<T> {
    if (old self).is_next(packed, wanted) {
      succeeds
        and identical(values, wanted)
        and @has_taken_in(wanted, step.is_key(packed), old self)
    }
  }

  step.Step { header, blocks, checksum } = step.parse(packed)
  if header.width != width_of<T.Integer>() { fail :wrong_width(header.width) }
  if header.fingerprint != @plan.fingerprint { fail :wrong_mesh }
  if header.stamp?.label is some(label) and label.name != @name { fail :wrong_field(label.name) }
  if @due is some(due) {
    label = header.stamp?.label else fail :out_of_order
    if label.number != due and label.number - header.skipped() != due {
      fail :wrong_number(due, label.number)
    }
  }

  starts_afresh = header.kind.tie() is none or header.kind.is_key() and @due is none
  if not starts_afresh and header.kind.tie() != @last_checksum { fail :out_of_order }

  LookBack { depth, steps } = header.look_back()
  if steps > 0 and (depth != @curves.depth or steps > @curves.reach()) { fail :damaged }
  if not coding.decode_errors(blocks, edit @changes[..@plan.point_count()]) { fail :damaged }
  spec errors = @changes

  prediction.restore(edit @changes, @plan)
  if steps == 0 { @curves = Curves.new(depth) } else { @curves.follow(steps, edit @changes) }
  spec found = @changes
  @last_checksum = checksum
  @due = header.stamp.map(stamp => stamp.label.number + 1)
  values.truncate(@last.size)
  values.grow_to(@last.size, T.from_ordered(T.Integer.narrow(0)))
  changes.apply(edit @changes[..@last.size], @plan, header.kind.is_key(), edit @last, edit values)
  prove every wanted: List<T> {
    if (old self).is_next(packed, wanted) {
      identical(values, wanted) and @has_taken_in(wanted, steps == 0, old self)
    }
  } by {
    strays_are_rebuilt(wanted, errors, @plan, steps, old @last, old @curves)
    prove identical(found[..], changes_of(wanted, @plan, steps == 0, old @last))
    changes.values_come_back(
      wanted,
      values,
      @last,
      found[..@last.size],
      @plan,
      steps == 0,
      old @last,
    )
  }
}

// A label has to name this field. After a numbered step, only the next number will do, or a skip
// that starts there.
spec fn Unpacker.expects(self, label: Label?, skipped: u32) -> Bool {
  given = label else return @due is none
  due = @due else return given.name == @name
  given.name == @name and (given.number == due or given.number == due + skipped)
}

// The header is of this width and plan, and has a label that's expected. It follows the last step,
// at the same depth and with a look that's within reach. A key step's may have any depth, and only
// has to follow the last step if it's tied and that had a number.
spec fn Unpacker.may_read(self, header: Header) -> Bool {
  is_for<T>(header, @plan)
    and @expects(header.stamp?.label, header.skipped())
    and if header.kind.look() == 0 {
      header.kind.tie() is none or @due is none or header.kind.tie() == @last_checksum
    } else {
      header.kind.tie() == @last_checksum and is_allowed(header.look_back(), @curves)
    }
}

// The step is intact, and has such a header.
spec fn Unpacker.may_accept(self, packed: [u8]) -> Bool {
  step.is_intact(packed)
    and any header: Header { @may_read(header) and step.has_header(packed, header) }
}

// The step has these values, and such a header.
spec fn Unpacker.is_next(self, packed: [u8], values: [T]) -> Bool {
  any header: Header {
    @may_read(header) and is_packed(packed, values, @plan, header, @last, @curves)
  }
}

// The next step has to come after this one, and can look back on at most one more than it could.
spec fn Unpacker.has_just_read(self, packed: [u8], before: Unpacker<T>) -> Bool {
  @last_checksum == step.checksum_in(packed)
    and (every label: Label? {
      if step.has_label(packed, label) { @is_after(label) }
    })
    and (every look_back: LookBack {
      if step.has_look_back(packed, look_back) { @curves.depth == look_back.depth }
    })
    and @curves.reach() <= if step.is_key(packed) { 1 } else { before.curves.reach() + 1 }
}

// The next step will look back on these values.
spec fn Unpacker.has_taken_in(self, values: [T], is_key: Bool, before: Unpacker<T>) -> Bool {
  changes.are_ordered(@last, values)
    and have_moved_on(@curves, before.curves, values, @plan, is_key, before.last)
}

// The number that's due is the one after this label's.
internal spec fn Unpacker.is_after(self, last_label: Label?) -> Bool {
  if last_label is some(label) { @due == label.number + 1 } else { @due is none }
}

// Only the scratch space may differ.
spec fn Unpacker.remembers_the_same_as(self, other: Unpacker<T>) -> Bool {
  identical(@plan, other.plan)
    and @name == other.name
    and identical(@last, other.last)
    and @last_checksum == other.last_checksum
    and identical(@curves, other.curves)
    and @due == other.due
}

// These bytes are the next step of `before`, which skipped this many numbers and became this
// Packer.
internal spec fn Packer.has_just_packed(
  self,
  packed: [u8],
  values: [T],
  skipped: u32,
  before: Packer<T>,
) -> Bool {
  before.may_pack(packed, values, skipped)
    and before.has_best_look(packed, values, skipped)
    and identical(@plan, before.plan)
    and @next_kind == :delta(step.checksum_in(packed))
    and changes.are_ordered(@last, values)
    and @curves.depth == before.curves.depth
    and have_moved_on(@curves, before.curves, values, @plan, before.next_kind.is_key(), before.last)
    and @next.name == before.next.name
    and @next.number == before.next.number + skipped + 1
}

// The step holds the values, and has the header that's due.
internal spec fn Packer.may_pack(self, packed: [u8], values: [T], skipped: u32) -> Bool {
  any header: Header {
    @may_write(header, skipped) and is_packed(packed, values, @plan, header, @last, @curves)
  }
}

// No other look that's within reach would have made the step smaller, nor a shorter one as small.
// Skipping numbers adds just their count to it, and has no part in the choice.
spec fn Packer.has_best_look(self, packed: [u8], values: [T], skipped: u32) -> Bool {
  values.size == @plan.order.size and every look_back: LookBack {
    if step.has_look_back(packed, look_back) {
      packed.size == @size_with(values, look_back.steps) + step.skip_size(skipped)
        and @is_best(values, look_back.steps)
    }
  }
}

// The header names the Packer's width, its plan, its label, its depth and the step before.
spec fn Packer.may_write(self, header: Header, skipped: u32) -> Bool {
  is_for<T>(header, @plan)
    and header.stamp?.label.name == @next.name
    and header.stamp?.label.number == @next.number + skipped
    and header.skipped() == skipped
    and header.stamp?.checksum_type is some(:hash)
    and header.kind.tie() == @next_kind.tie()
    and (header.kind.look() == 0) == @next_kind.is_key()
    and is_allowed(header.look_back(), @curves)
}

// The size of the next step, if it had these values, looked back on this many and skipped no
// number.
spec fn Packer.size_with(self, values: [T], steps: Int) -> Int {
  require values.size == @plan.order.size

  strays = @curves.strays_of(changes_of(values, @plan, steps == 0, @last), steps)
  step.overhead(@next_kind is not :untied_key, @next) + coding.coded_size(strays, @plan)
}

spec fn Packer.is_best(self, values: [T], steps: Int) -> Bool {
  require values.size == @plan.order.size

  steps == 0 or every other in 1..@curves.reach() + 1 {
    @size_with(values, steps) < @size_with(values, other)
      or steps <= other and @size_with(values, steps) == @size_with(values, other)
  }
}

spec fn is_for<T: Value>(header: Header, plan: Plan) -> Bool {
  header.width == (if T.Integer.width == 32 { 32 } else { 64 })
    and header.fingerprint == plan.fingerprint
}

spec fn is_allowed<W: Word>(look_back: LookBack, curves: Curves<W>) -> Bool {
  look_back.depth == curves.depth and look_back.steps <= curves.reach()
}

// The bytes are a step that has this header and these values. Unless it's a key step, the one
// before it left these ordered integers and curves.
spec fn is_packed<T: Value>(
  packed: [u8],
  values: [T],
  plan: Plan,
  header: Header,
  last: [T.Integer],
  curves: Curves<T.Integer>,
) -> Bool {
  any blocks: List<List<u8>> {
    step.is_step(packed, header, blocks) and any errors: List<T.Integer> {
      errors.size == plan.order.size
        and coding.are_blocks_of(blocks, errors)
        and are_errors_of(errors, values, plan, header.kind.look(), last, curves)
    }
  }
}

fn width_of<W: Word>() -> u8 { u8(W.width) }
