// Meshes and runs for the other tests.
import random

pub data Sample { materials: List<u32>, connections: List<(u32, u32)> }

// Up to 40 points of up to three materials, connected at random. It may be empty or in pieces, and
// may have repeated connections and points that are connected to themselves.
pub fn tangle(seed: u64) -> Sample {
  var rng = random.new(seed)
  count = rng.below(41)
  kinds = 1 + rng.below(3)
  Sample {
    materials: List.filled_by(count, _ => u32(rng.below(kinds))),
    connections: List.filled_by(
      rng.below(6 * count + 1),
      _ => (u32(rng.below(count)), u32(rng.below(count))),
    ),
  }
}

// Up to 600 points, of which a few have many neighbors. Its materials' numbers may be far apart.
pub fn crowd(seed: u64) -> Sample {
  var rng = random.new(seed)
  count = 1 + rng.below(600)
  (kinds, gap) = (1 + rng.below(4), [1, 127, 128, 256, 1 << 30][rng.below(5)])
  hubs = List.filled_by(1 + rng.below(12), _ => u32(rng.below(count)))
  Sample {
    materials: List.filled_by(count, _ => u32(gap * rng.below(kinds))),
    connections: List.filled_by(rng.below(2 * count), _ => {
      from = if rng.chance(0.4) { hubs[rng.below(hubs.size)] } else { u32(rng.below(count)) }
      (from, u32(rng.below(count)))
    }),
  }
}

// 140,000 points, of which only those at multiples of `stride` are connected, each to many others.
// So it's quick to plan, though it has crowded points whose numbers need more than 16 bits.
pub fn wide_crowd(stride: Size) -> Sample {
  var rng = random.new(stride)
  count = 140_000
  hubs = List.filled_by(count / stride, k => u32(k * stride))
  Sample {
    materials: List.filled_by(count, _ => u32(rng.below(2))),
    connections: List.filled_by(
      40 * hubs.size,
      _ => (hubs[rng.below(hubs.size)], hubs[rng.below(hubs.size)]),
    ),
  }
}

// The same mesh, with its connections shuffled, some reversed or repeated, and its materials
// renamed.
pub fn Sample.restated(self, seed: u64) -> Sample {
  var rng = random.new(seed), connections = List<(u32, u32)>()
  for (a, b) in @connections {
    for _ in 0..=rng.below(2) {
      connections.push(if rng.chance(0.5) { (a, b) } else { (b, a) })
    }
  }

  rng.shuffle(edit connections)
  Sample { materials: @materials.map(material => ~material), connections }
}

// The values of a step that hasn't been packed yet, and whether it's to be a key step.
pub data Snapshot { values: List<u64>, is_key: Bool }

// Twelve steps in which each point's bits follow a polynomial, of a degree up to 8. There may be
// noise, jumps, repeated steps and further key steps.
pub fn run(point_count: Size, seed: u64) -> List<Snapshot> {
  var rng = random.new(seed), steps = List<Snapshot>()
  (degree, noise_bits, upsets) =
    (rng.below(9), rng.below(3) * rng.below(20), 0.1 * F64(rng.below(3)))
  var factors = List.filled_by(point_count, _ => List.filled_by(degree + 1, _ => rng.next() >> 40))
  var t = u64(0)
  for number in 0..12 {
    if not rng.chance(upsets) { t += 1 }
    if rng.chance(upsets) {
      for edit row in factors { row[degree] = rng.next() }
    }

    values = factors.map(row => {
      var bits = u64(0)
      for factor in row { bits = bits *% t +% factor }
      bits ^ u64(rng.below(1 << noise_bits))
    })

    steps.push(Snapshot { values, is_key: number == 0 or rng.chance(upsets) })
  }

  steps
}

pub fn Sample.connects(self, a: u32, b: u32) -> Bool {
  @connections.has((a, b)) or @connections.has((b, a))
}
