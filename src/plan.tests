import ./plain
import ./samples { Sample }

// The numbers of the points that predict a point, each listed once.
fn Plan.chosen_for(self, point: u32) -> List<u32> {
  chosen = @predictors[@positions[point]].filter(position => position != @point_count())
  Set.of(chosen.map(position => @order[position])).keys()
}

test "one neighbor of the same material beats several across a boundary" {
  // Points 3 and 4 both touch all three points of the other material.
  plan = Plan.new(
    [1, 1, 1, 2, 2],
    [(0, 1), (1, 2), (3, 0), (3, 1), (3, 2), (4, 0), (4, 1), (4, 2), (3, 4)],
  )
  expect plan.chosen_for(0) == []
  expect plan.chosen_for(3) == [0, 1, 2]
  expect plan.chosen_for(4) == [3]
}

test "a point is predicted only from connected points that are decoded before it" (seed: u64) {
  sample = samples.tangle(seed)
  plan = Plan.new(sample.materials, sample.connections)
  for position, point in plan.order {
    expect plan.positions[point] == position
    for chosen in plan.chosen_for(point) {
      expect sample.connects(point, chosen) and plan.order[..position].has(chosen)
    }
  }
}

test "the first four decoded neighbors are chosen, from the same material if it has any" (
  seed: u64,
) {
  sample = samples.tangle(seed)
  plan = Plan.new(sample.materials, sample.connections)
  for position, point in plan.order {
    decoded = plan.order[..position].filter(other => sample.connects(point, other))
    alike = decoded.filter(other => sample.materials[other] == sample.materials[point])
    expect plan.chosen_for(point) == (if alike.size > 0 { alike } else { decoded }).first_items(4)
  }
}

test "the same mesh gives the same plan, however it's written down" (seed: u64) {
  sample = samples.tangle(seed)
  other = sample.restated(seed)
  expect Plan.new(sample.materials, sample.connections)
    == Plan.new(other.materials, other.connections)
}

test "of several bad connections, the first is the one that's reported" {
  materials: List<u32> = [0, 0, 0, 1]
  expect Plan.new(materials, [(0, 1), (5, 9), (4, 0)]) fails :no_such_point(1, 9)

  var many = List.filled(1_000_000, (u32(0), u32(1)))
  many[300_000] = (7, 2)
  many[900_000] = (2, 8)
  expect Plan.new(materials, many) fails :no_such_point(300_000, 7)
}

test "the fingerprint covers both the order and the predictors" {
  chain = Plan.new([0, 0, 0], [(0, 1), (1, 2)])
  renumbered = Plan.new([0, 0, 0], [(0, 2), (2, 1)])
  ring = Plan.new([0, 0, 0], [(0, 1), (1, 2), (2, 0)])
  expect chain.predictors == renumbered.predictors and chain.fingerprint != renumbered.fingerprint
  expect chain.order == ring.order and chain.fingerprint != ring.fingerprint
}

fn expect_plain_plan(sample: Sample) {
  plan = Plan.new(sample.materials, sample.connections)
  order = plain.order(sample.materials, sample.connections)
  expect plan.order[..] == order
  expect plan.predictors[..] == plain.predictors(sample.materials, sample.connections, order)
  expect plan.fingerprint == plain.fingerprint(plan)
}

test "a plan is the plain version's" (seed: u64) {
  expect_plain_plan(samples.tangle(seed))
  expect_plain_plan(samples.crowd(seed))
}

test "so is one that's fingerprinted in several pieces" {
  count = each(1024, 2500)
  expect_plain_plan(Sample {
    materials: List.filled_by(count, point => u32(point / 300)),
    connections: List.filled_by(count, point => (u32(point), u32((point * 7 + 1) % count))),
  })
}

test "so is that of a large mesh whose crowded points' connections repeat" {
  // With a power of two, many neighbors' numbers differ only in their highest bits.
  expect_plain_plan(samples.wide_crowd(each(499, 512)).restated(1))
}
