import random
import ./plan { Plan }
import ./samples

fn mean(strays: [Int]) -> Int { predict(k => strays[k]) }

test mean {
  [10, 20, 30, 40]                           => 25
  [0, 0, 0, 1]                               => 0
  [0, 1, 0, 1]                               => 1
  [-9, -9, -9, -8]                           => -9
  [1 << 62, (1 << 62) + 8, 1 << 62, 1 << 62] => 0x4000_0000_0000_0002
}

test "a point with no predictor is expected to stay as it was" {
  plan = Plan.new([0, 0, 0], [(0, 1)])
  expect errors([50, 53, 7, 0], plan, 0, 3) == [50, 3, 7]
  expect errors([50, 53, 7, 0], plan, 1, 3) == [3, 7]
}

// One point after another, as the first version did it.
fn plain_errors<W: Word>(strays: [W], plan: Plan) -> List<W> {
  List.filled_by(plan.point_count(), position => {
    theirs = plan.predictors[position].map(chosen => strays[chosen].widen())
    mean = theirs[0] +% ((theirs[1] +% theirs[2] +% theirs[3] -% 3 *% theirs[0] +% 2) >> 2)
    W.narrow(strays[position].widen() -% mean)
  })
}

fn expect_predicted<W: Word + Equal>(plan: Plan, seed: u64) {
  var rng = random.new(seed)
  count = plan.point_count()
  strays = List.filled_by(count, _ => W.narrow(Int.wrap(rng.next()))) + [W.narrow(0)]
  cut = rng.below(count + 1)
  found = errors(strays, plan, 0, cut) + errors(strays, plan, cut, count)
  expect found == plain_errors(strays, plan)

  var restored = found + [W.narrow(0)]
  restore(edit restored, plan)
  expect restored == strays
}

test "any strays give the plain version's errors, and are restored from them" (seed: u64) {
  sample = samples.tangle(seed)
  for span_size in [1, 2, 5, 8192] {
    plan = Plan.with_spans(sample.materials, sample.connections, span_size)
    expect_predicted<Int>(plan, seed)
    expect_predicted<i32>(plan, seed)
  }
}

test "so do those of a mesh with many regions, whose materials may share a tag" (seed: u64) {
  sample = samples.crowd(seed)
  expect_predicted<Int>(Plan.with_spans(sample.materials, sample.connections, each(1, 7)), seed)
}

test "so do those of a region that's longer than a window, with a span that doesn't fit one" {
  // Three points, a strip of 70,000, and three more. Point 4 predicts most of the strip.
  count = 70_006
  materials = List.filled_by(count, point => u32(point < 3 or point >= count - 3))
  strip = List.filled_by(count - 1, i => (u32(i), u32(i + 1)))
  fan = List.filled_by(66_000, i => (u32(4), u32(5 + i)))
  plan = Plan.new(materials, strip + fan)

  [region] = plan.regions[..] else panic("there's one large region")
  expect region.offsets.size == 9 and region.offsets.find_where(offsets => offsets.is_empty()) == 8
  expect_predicted<Int>(plan, 1)
  expect_predicted<i32>(plan, 2)
}
