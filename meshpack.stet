// Compresses the floats that a simulation saves on an irregular mesh, without losing a bit.
//
// Make a Plan once for a mesh, and then a Packer or an Unpacker for each field on it. The words
// that the claims use are defined in src/specs/meshpack.stet.

pub module

part src/specs/meshpack, src/proofs/meshpack

import ./src/changes { ends_with_zero, zeros }
import ./src/coding
import ./src/curves { Curves }
import ./src/mesh
import ./src/ordered { Word }
import ./src/plan as planning
import ./src/prediction
import ./src/step { Header, Kind, Stamp }

pub trait Value = ordered.Value
pub type Plan = planning.Plan
pub type Depth = step.Depth
pub type LookBack = step.LookBack
pub type Label = step.Label
pub type StepNumber = step.StepNumber
pub type MeshError = mesh.MeshError
pub type UnpackError = step.UnpackError

pub data WrongValueCount { points: Size, values: Size }

WrongValueCount is Shown {
  fn text(self) -> Text { "there are {@values} values for a mesh of {@points} points" }
}

// A step was given a number that's less than the one that it would have had.
pub data NumberTooSmall { least: StepNumber, number: u32 }

NumberTooSmall is Shown {
  fn text(self) -> Text {
    "the step can't be number {@number}, since the least that would do is {@least}"
  }
}

// The kind of step that a Packer will pack next. A tie is the checksum of the last that it packed.
type NextKind =
  // At the start, and after a restart at a number, since it may then come after any earlier step.
  | untied_key
  // After a plain restart.
  | tied_key(tie: u64)
  // Straight after another step.
  | delta(tie: u64)

fn NextKind.with_look(self, look: Int) -> Kind {
  match self {
    :untied_key => :untied_key
    :tied_key(tie) => :tied_key(tie)
    :delta(tie) => :delta(tie, look)
  }
}

// Packs the steps of one field. T is F64 or F32, or else u64 or u32 for the bits of those floats.
// Stet's own floats have only one NaN, so pass bits if a NaN's sign or payload matters.
pub type Packer<T: Value> {
  plan: Plan,

  // The field's name, and the next step's number.
  next: Label,
  next_kind: NextKind,

  // The last step's values in the caller's numbering.
  last: List<T.Integer>,
  curves: Curves<T.Integer>,

  // Scratch space, which is kept to save allocating it at every step.
  grouped: List<T.Integer>,
  changes: List<T.Integer>,
}
  claim @last.size == @plan.order.size and @grouped.size == @last.size
  claim ends_with_zero(@changes, @last.size) and @curves.are_for(@last.size)

// Each step will have this name, and they'll be numbered from 0. Each looks back on as many earlier
// steps as pack it smallest, up to `depth`. For a depth that comes from input, use `Depth.of`.
pub fn Packer.new(take plan: Plan, name: Str = "", depth: Depth = 1) -> Packer<T> {
  claim result.next == Label { name, number: 0 } and result.curves.depth == depth
  claim result.next_kind is :untied_key

  count = plan.point_count()
  Packer {
    plan,
    next: Label { name, number: 0 },
    next_kind: :untied_key,
    last: zeros(count),
    curves: Curves.new(depth),
    grouped: zeros(count),
    changes: zeros(count + 1),
  }
}

// Packs the next step, given one value for each point in the caller's numbering. The first is a key
// step, which stands alone. Any other can only be unpacked right after the one before it.
pub fn Packer.pack(edit self, values: [T]) -> List<u8> fails WrongValueCount {
  claim fails == (values.size != @plan.point_count())
  claim if fails { identical(self, old self) }
  claim if succeeds { @has_just_packed(result, values, 0, old self) }

  @check_count(values)
  @pack_next(values, 0)
}

// The same, but gives the step a number, from which the counting goes on. That can be the one that
// it would have had, or any greater one. It doesn't make a key step.
pub fn Packer.pack_numbered(edit self, values: [T], number: u32) -> List<u8>
    fails WrongValueCount | NumberTooSmall {
  spec least = old @next.number

  claim if values.size != @plan.point_count() {
    fails WrongValueCount
  } else if number < least {
    fails NumberTooSmall(refusal) and refusal.least == least
  } else {
    succeeds and @has_just_packed(result, values, u32(number - least), old self)
  }

  claim if fails { identical(self, old self) }

  @check_count(values)
  if number < @next.number { fail NumberTooSmall { least: @next.number, number } }
  @pack_next(values, u32(number - @next.number))
}

fn Packer.check_count(self, values: [T]) fails WrongValueCount {
  points = @plan.point_count()
  if values.size != points { fail WrongValueCount { points, values: values.size } }
}

// Packs the next step, whose number is `skipped` more than the one that it would have had.
fn Packer.pack_next(edit self, values: [T], skipped: u32) -> List<u8> {
  proved require values.size == @plan.point_count()
  claim @has_just_packed(result, values, skipped, old self)

  is_key = @next_kind is not :delta(_)
  changes.find(values, @plan, is_key, edit @last, edit @grouped, edit @changes[..values.size])
  proof changes_are_unique(@changes, values, @plan, is_key, old @last)
  (look, blocks) = if is_key {
    @curves = Curves.new(@curves.depth)
    (0, coding.encode_errors(@changes, @plan))
  } else {
    reach = @curves.reach()
    @curves.advance(edit @changes)
    coding.encode_smallest(@curves, reach, @changes, @plan)
  }

  @next.number += skipped
  header = Header {
    width: width_of<T.Integer>(),
    fingerprint: @plan.fingerprint,
    kind: @next_kind.with_look(look),
    stamp: Stamp { label: @next, skipped, depth: @curves.depth, checksum_type: :hash },
  }

  (packed, checksum) = step.write(header, blocks)
  proof step_is_packed(packed, values, @plan, header, old @last, old @curves, blocks)
  @next_kind = :delta(checksum)
  @next.number += 1
  packed
}

// Makes the next step a key step. Call this now and then, so that a reader can start partway
// through a run. A reader that's already under way still only accepts it after this Packer's last.
//
// If you give a number, the next step takes it and the counting goes on from there, so you can pack
// again a step that couldn't be saved, or carry on from a checkpoint. A reader accepts that step
// wherever its number fits, even after another run's.
pub fn Packer.restart(edit self, number: u32? = none) {
  claim identical(self, Packer { ..old self, next: @next, next_kind: @next_kind })
  claim @next_kind.is_key()
  claim @next_kind.tie() == if number is none { (old @next_kind).tie() } else { none }
  claim @next.name == old @next.name
  claim @next.number == if number is some(given) { Int(given) } else { old @next.number }

  if number is some(given) {
    @next.number = given
    @next_kind = :untied_key
  } else if @next_kind is :delta(tie) {
    @next_kind = :tied_key(tie)
  }
}

// Whether a packed step can be unpacked without any before it.
pub fn is_key_step(packed: [u8]) -> Bool fails UnpackError {
  claim if succeeds { step.is_intact(packed) and result == step.is_key(packed) }

  // Any whole step gets an answer.
  claim every header: Header {
    every blocks: List<List<u8>> { not step.is_step(packed, header, blocks) or succeeds }
  }

  step.parse(packed).header.kind.is_key()
}

// A packed step's name and number, or none if it was packed before steps had them.
pub fn label_of(packed: [u8]) -> Label? fails UnpackError {
  claim if succeeds { step.is_intact(packed) and step.has_label(packed, result) }

  // Any whole step gets an answer.
  claim every header: Header {
    every blocks: List<List<u8>> {
      if step.is_step(packed, header, blocks) { succeeds and result == header.stamp?.label }
    }
  }

  step.parse(packed).header.stamp?.label
}

// The depth that a step was packed at, and how many earlier steps it looked back on.
pub fn look_back_of(packed: [u8]) -> LookBack fails UnpackError {
  claim if succeeds {
    step.is_intact(packed) and step.has_look_back(packed, result)
  }

  // Any whole step gets an answer.
  claim every header: Header {
    every blocks: List<List<u8>> {
      if step.is_step(packed, header, blocks) { succeeds and result == header.look_back() }
    }
  }

  step.parse(packed).header.look_back()
}

// Unpacks the steps of one field. T has to be as wide as the Packer's was.
pub type Unpacker<T: Value> {
  plan: Plan,
  name: Text,

  // The last step's values in the caller's numbering, and its checksum.
  last: List<T.Integer>,
  last_checksum: u64?,
  curves: Curves<T.Integer>,

  // The number that the next step has to have or skip ahead from, if the last one had a number.
  due: Int?,

  // Scratch space. A step is decoded here in full before anything else is changed.
  changes: List<T.Integer>,
}
  claim @last.size == @plan.order.size and ends_with_zero(@changes, @last.size)
  claim @curves.are_for(@last.size)

// It will refuse any step that was packed under another name.
pub fn Unpacker.new(take plan: Plan, name: Str = "") -> Unpacker<T> {
  // It can only start at a key step, which may have any number.
  claim every packed: List<u8> { not result.may_accept(packed) or step.is_key(packed) }
  claim result.name == name and result.due is none

  count = plan.point_count()
  Unpacker {
    plan,
    name,
    last: zeros(count),
    last_checksum: none,
    curves: Curves.new(1),
    due: none,
    changes: zeros(count + 1),
  }
}

// Lets the next step be any key step, as for a new Unpacker. Call this to jump, or to get past a
// step that's lost or damaged.
pub fn Unpacker.restart(edit self) {
  claim identical(self, Unpacker { ..old self, last_checksum: none, due: none })

  @last_checksum = none
  @due = none
}

// Returns a step's values in the caller's numbering. It has to have the next number or have skipped
// ahead from that, and to have been packed right after the last one that was unpacked. A key step
// needn't have been if it's where the reader starts, or if it's a Packer's first step or came after
// a restart at a number. A step that's refused changes nothing.
pub fn Unpacker.unpack(edit self, packed: [u8]) -> List<T> fails UnpackError {
  claim if succeeds {
    (old self).may_accept(packed) and @has_just_read(packed, old self)
  }

  claim if fails { @remembers_the_same_as(old self) }
  claim identical(@plan, old @plan) and @name == old @name
  claim every wanted: List<T> {
    if (old self).is_next(packed, wanted) {
      succeeds
        and identical(result, wanted)
        and @has_taken_in(wanted, step.is_key(packed), old self)
    }
  }

  var values = List<T>()
  @unpack_into(packed, edit values)
  values
}

// The same, but replaces the contents of `values`, which saves allocating a list for each step.
pub fn Unpacker.unpack_into(edit self, packed: [u8], edit values: List<T>) fails UnpackError {
  claim if succeeds {
    (old self).may_accept(packed) and @has_just_read(packed, old self)
  }

  claim if fails {
    @remembers_the_same_as(old self) and identical(values, old values)
  }

  // A step that has the right header is only refused for what its blocks hold.
  claim if (old self).may_accept(packed) { succeeds or fails :damaged }
  claim identical(@plan, old @plan) and @name == old @name

  // The step that's due is accepted and gives its values, if it was packed as a key step or after
  // the last one.
  claim every wanted: List<T> {
    if (old self).is_next(packed, wanted) {
      succeeds
        and identical(values, wanted)
        and @has_taken_in(wanted, step.is_key(packed), old self)
    }
  }

  step.Step { header, blocks, checksum } = step.parse(packed)
  @check_field(header)
  @check_number(header.stamp)
  if not @may_come_next(header.kind) { fail :out_of_order }
  look_back = header.look_back()
  if not @can_reach(look_back) { fail :damaged }
  if not coding.decode_errors(blocks, edit @changes[..@plan.point_count()]) { fail :damaged }

  // Nothing is refused from here on.
  @rebuild_values(look_back, edit values)
  @last_checksum = checksum
  @due = header.stamp.map(stamp => stamp.label.number + 1)
}

fn Unpacker.check_field(self, header: Header) fails UnpackError {
  if header.width != width_of<T.Integer>() { fail :wrong_width(header.width) }
  if header.fingerprint != @plan.fingerprint { fail :wrong_mesh }
  if header.stamp?.label is some(label) and label.name != @name { fail :wrong_field(label.name) }
}

fn Unpacker.check_number(self, stamp: Stamp?) fails UnpackError {
  due = @due else return
  Stamp { label, skipped, .. } = stamp else fail :out_of_order
  if label.number != due and label.number - skipped != due { fail :wrong_number(due, label.number) }
}

// A tie has to be the last step's checksum. But a reader that has no number to go by can start at
// any key step.
fn Unpacker.may_come_next(self, kind: Kind) -> Bool {
  match kind {
    :untied_key => true
    :tied_key(tie) => @due is none or tie == @last_checksum
    :delta(tie, _) => tie == @last_checksum
  }
}

// Only a key step can change the depth, and no step can look back beyond one.
fn Unpacker.can_reach(self, look_back: LookBack) -> Bool {
  look_back.steps == 0 or look_back.depth == @curves.depth and look_back.steps <= @curves.reach()
}

// Turns the errors that were just decoded into strays, then changes and then values, and keeps what
// the next step will look back on.
fn Unpacker.rebuild_values(edit self, look_back: LookBack, edit values: List<T>) {
  spec errors = old @changes
  spec count = errors.size - 1

  proved require @can_reach(look_back)
  claim @curves.depth == look_back.depth
  claim @curves.reach() <= if look_back.steps == 0 { 1 } else { (old @curves).reach() + 1 }
  claim every wanted: List<T> {
    if are_errors_of(errors[..count], wanted, @plan, look_back.steps, old @last, old @curves) {
      identical(values, wanted) and @has_taken_in(wanted, look_back.steps == 0, old self)
    }
  }

  LookBack { depth, steps: look } = look_back
  is_key = look == 0
  prediction.restore(edit @changes, @plan)
  if is_key { @curves = Curves.new(depth) } else { @curves.follow(look, edit @changes) }
  spec found = @changes
  values.truncate(@last.size)
  values.grow_to(@last.size, T.from_ordered(T.Integer.narrow(0)))
  changes.apply(edit @changes[..@last.size], @plan, is_key, edit @last, edit values)
  prove every wanted: List<T> {
    if are_errors_of(errors[..count], wanted, @plan, look, old @last, old @curves) {
      identical(values, wanted) and @has_taken_in(wanted, is_key, old self)
    }
  } by {
    strays_are_rebuilt(wanted, errors, @plan, look, old @last, old @curves)
    prove identical(found[..], changes_of(wanted, @plan, is_key, old @last))
    changes.values_come_back(wanted, values, @last, found[..count], @plan, is_key, old @last)
  }
}

fn width_of<W: Word>() -> u8 { u8(W.width) }
