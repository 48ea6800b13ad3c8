// Compresses the floats that a simulation saves on an irregular mesh, without losing a bit.
//
// Make a Plan once for a mesh, and then a Packer or an Unpacker for each field on it.

pub module

import parallel
import ./src/block
import ./src/changes { zeros }
import ./src/mesh
import ./src/ordered { Word }
import ./src/plan as planning
import ./src/prediction
import ./src/step { Header }

pub trait Value = ordered.Value
pub type Plan = planning.Plan
pub type MeshError = mesh.MeshError
pub type UnpackError = step.UnpackError

pub data WrongValueCount { points: Size, values: Size }

WrongValueCount is Shown {
  fn text(self) -> Text { "there are {@values} values for a mesh of {@points} points" }
}

// Packs the steps of one field. T is F64 or F32, or else u64 or u32 for the bits of those floats.
// Stet's own floats have only one NaN, so pass bits if a NaN's sign or payload matters.
pub type Packer<T: Value> {
  plan: Plan,

  // The last step's values in the caller's numbering, and its checksum.
  last: List<T.Integer>,
  last_checksum: u64?,

  // Scratch space, which is kept to save allocating it at every step.
  grouped: List<T.Integer>,
  changes: List<T.Integer>,
}
  claim @last.size == @plan.order.size and @grouped.size == @last.size
  claim ends_with_zero(@changes, @last.size)

pub fn Packer.new(take plan: Plan) -> Packer<T> {
  count = plan.point_count()
  Packer {
    plan,
    last: zeros(count),
    last_checksum: none,
    grouped: zeros(count),
    changes: zeros(count + 1),
  }
}

// Packs the next step, given one value for each point in the caller's numbering. The first is a key
// step, which stands alone. Any other can only be unpacked right after the one before it.
pub fn Packer.pack(edit self, values: [T]) -> List<u8> fails WrongValueCount {
  claim fails == (values.size != @plan.point_count())
  claim if fails { identical(self, old self) }

  // The step names its width, its plan and the step before it, and the next one will name it.
  claim if succeeds {
    step.is_intact(result)
      and step.has_header(result, header_for<T>(@plan, old @last_checksum))
      and @last_checksum == step.checksum_in(result)
  }

  count = @plan.point_count()
  if values.size != count { fail WrongValueCount { points: count, values: values.size } }

  changes.find(
    values,
    @plan,
    @last_checksum is none,
    edit @last,
    edit @grouped,
    edit @changes[..count],
  )
  blocks = parallel.filled_by(block_count(count), k => {
    start = k * block.max_errors
    block.encode(prediction.errors(@changes, @plan, start, min(start + block.max_errors, count)))
  })

  header = Header {
    width: width_of<T.Integer>(),
    fingerprint: @plan.fingerprint,
    follows: @last_checksum,
  }

  (packed, checksum) = step.write(header, blocks)
  @last_checksum = checksum
  packed
}

// Makes the next step a key step. Call this now and then, so that a reader can start partway
// through a run, and whenever a packed step couldn't be saved.
pub fn Packer.restart(edit self) {
  claim identical(self, Packer { ..old self, last_checksum: none })

  @last_checksum = none
}

// Whether a packed step can be unpacked without any before it.
pub fn is_key_step(packed: [u8]) -> Bool fails UnpackError {
  claim if succeeds { step.is_intact(packed) and result == (packed[13] == 0) }

  step.parse(packed).header.follows is none
}

// Unpacks the steps of one field. T has to be as wide as the Packer's was.
pub type Unpacker<T: Value> {
  plan: Plan,

  // The last step's values in the caller's numbering, and its checksum.
  last: List<T.Integer>,
  last_checksum: u64?,

  // Scratch space. A step is decoded here in full before anything else is changed.
  changes: List<T.Integer>,
}
  claim @last.size == @plan.order.size and ends_with_zero(@changes, @last.size)

pub fn Unpacker.new(take plan: Plan) -> Unpacker<T> {
  count = plan.point_count()
  Unpacker { plan, last: zeros(count), last_checksum: none, changes: zeros(count + 1) }
}

// Returns a step's values in the caller's numbering. It has to be a key step, or follow the last
// one that was unpacked. A step that's refused changes nothing.
pub fn Unpacker.unpack(edit self, packed: [u8]) -> List<T> fails UnpackError {
  claim if succeeds {
    (old self).may_accept(packed) and @last_checksum == step.checksum_in(packed)
  }

  claim if fails { @remembers_the_same_as(old self) }

  var values = List<T>()
  @unpack_into(packed, edit values)
  values
}

// The same, but replaces the contents of `values`, which saves allocating a list for each step.
pub fn Unpacker.unpack_into(edit self, packed: [u8], edit values: List<T>) fails UnpackError {
  claim if succeeds {
    (old self).may_accept(packed) and @last_checksum == step.checksum_in(packed)
  }

  claim if fails {
    @remembers_the_same_as(old self) and identical(values, old values)
  }

  // A step that has the right header is only refused for what its blocks hold.
  claim if (old self).may_accept(packed) { succeeds or fails :damaged }

  step.Step { header, blocks, checksum } = step.parse(packed)
  if header.width != width_of<T.Integer>() { fail :wrong_width(header.width) }
  if header.fingerprint != @plan.fingerprint { fail :wrong_mesh }
  if header.follows is not none and header.follows != @last_checksum { fail :out_of_order }

  if not decode_errors(blocks, edit @changes[..@plan.point_count()]) { fail :damaged }
  prediction.restore(edit @changes, @plan)
  @last_checksum = checksum
  values.truncate(@last.size)
  values.grow_to(@last.size, T.from_ordered(T.Integer.narrow(0)))
  changes.apply(edit @changes[..@last.size], @plan, header.follows is none, edit @last, edit values)
}

// The step is intact, is of this width and plan, and is a key step or follows the last one.
spec fn Unpacker.may_accept(self, packed: [u8]) -> Bool {
  step.is_intact(packed)
    and (step.has_header(packed, header_for<T>(@plan, none))
      or step.has_header(packed, header_for<T>(@plan, @last_checksum)))
}

// Only the scratch space may differ.
spec fn Unpacker.remembers_the_same_as(self, other: Unpacker<T>) -> Bool {
  identical(@plan, other.plan)
    and identical(@last, other.last)
    and @last_checksum == other.last_checksum
}

// A point that has no predictors is predicted from this extra change.
spec fn ends_with_zero<W: Word>(changes: [W], point_count: Int) -> Bool {
  changes.size - 1 == point_count >= 0 and identical(changes[point_count], W.narrow(0))
}

spec fn header_for<T: Value>(plan: Plan, follows: u64?) -> Header {
  Header {
    width: if T.Integer.width == 32 { 32 } else { 64 },
    fingerprint: plan.fingerprint,
    follows,
  }
}

// Returns false unless the blocks hold just that many errors.
fn decode_errors<W: Word>(blocks: [[u8]], edit errors: [W]) -> Bool {
  if blocks.size != block_count(errors.size) { return false }
  var are_valid = List.filled(blocks.size.ceil_div(block.blocks_at_once), false)
  parallel.each_index(are_valid.size, k => {
    edit some_errors = errors.chunk_up_to(k, block.blocks_at_once * block.max_errors)
    are_valid[k] = block.decode(blocks.chunk_up_to(k, block.blocks_at_once), edit some_errors)
  })

  not are_valid.has(false)
}

fn block_count(point_count: Size) -> Size { point_count.ceil_div(block.max_errors) }
fn width_of<W: Word>() -> u8 { u8(W.width) }
