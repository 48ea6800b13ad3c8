// Draws families of runs that are much alike, which is where a weak checksum would mix them up.
import meshpack { Depth, Packer, Plan, Unpacker, Value }
import random
import /src/samples

// A run's last step, and a reader that has read the others.
data Ending<T: Value> { reader: Unpacker<T>, packed: List<u8>, values: List<T> }

// The runs start alike, and then some of their points move by a few units. No two are the same
// before their last steps.
fn family<T: Value + Equal>(depth: Depth, seed: u64, convert: fn(u64) -> T) -> List<Ending<T>> {
  var rng = random.new(seed)
  sample = samples.tangle(seed)
  plan = Plan.new(sample.materials + [0], sample.connections)
  (start, unit, gap) = (rng.next(), u64(1) << rng.below(28), 1 + rng.below(2) * rng.below(1000))
  (still, first_mover) = (rng.below(3), rng.below(2) * rng.below(plan.point_count()))
  List.filled_by(100, k => {
    var packer = Packer<T>.new(plan, depth: depth), reader = Unpacker<T>.new(plan)
    run = (List.filled(1 + still, 0) + [k / 10, k % 10, 12]).map(units => {
      List.filled_by(plan.point_count(), p => {
        convert(if p < first_mover { start } else { start +% unit * u64(units) })
      })
    })

    steps = List.filled_by(run.size, t => packer.pack_numbered(run[t], u32(gap * t)))
    last = run.size - 1
    for t in 0..last { expect reader.unpack(steps[t]) == run[t] }
    Ending { reader, packed: steps[last], values: run[last] }
  })
}

fn expect_told_apart<T: Value + Equal>(endings: [Ending<T>]) {
  for k, own in endings {
    var reader = copy own.reader
    for j, other in endings {
      if j != k { expect reader.unpack(other.packed) fails :out_of_order }
    }

    expect reader.unpack(own.packed) == own.values
  }
}

test "a step follows only the very step that it was packed after, at any depth and width" (
  seed: u64,
  depth: Depth,
) {
  expect_told_apart(family(depth, seed, bits => bits))
  expect_told_apart(family(depth, seed, bits => u32.wrap(bits)))
}
