import random
import ./plan { Plan }
import ./samples

fn mean(changes: [Int]) -> Int { predict(changes, [0, 1, 2, 3]) }

test mean {
  [10, 20, 30, 40]                           => 25
  [0, 0, 0, 1]                               => 0
  [0, 1, 0, 1]                               => 1
  [-9, -9, -9, -8]                           => -9
  [1 << 62, (1 << 62) + 8, 1 << 62, 1 << 62] => 0x4000_0000_0000_0002
}

test "a point with no predictor is expected to stay as it was" {
  plan = Plan.new([0, 0, 0], [(0, 1)])
  expect errors([50, 53, 7, 0], 0, plan.predictors) == [50, 3, 7]
  expect errors([50, 53, 7, 0], 1, plan.predictors[1..]) == [3, 7]
}

test "any changes are restored from their errors" (seed: u64) {
  sample = samples.tangle(seed)
  plan = Plan.new(sample.materials, sample.connections)
  var rng = random.new(seed)
  changes = List.filled_by(plan.point_count(), _ => Int.wrap(rng.next())) + [0]
  var restored = errors(changes, 0, plan.predictors) + [0]
  restore(edit restored, plan.predictors)
  expect restored == changes
}
