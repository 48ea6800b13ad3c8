// Expects each point to follow the curve through its last few ordered integers.
//
// A point's first *difference* is its change, its second is the change in that, and so on. A step's
// k-th difference is just how far the point *strays* from the curve through its last k integers. So
// the last step's differences stand for all of those curves, and each costs one subtraction.
//
// The lists here are laid out as changes are (prediction.stet), and wrap as they do.
import parallel
import ./ordered { Word }
import ./step { Depth }

// How many points a core takes at a time.
const chunk_size = 16_384

pub type Curves<W: Word> {
  pub readonly depth: Depth,

  // The last step's differences, from the first. A key step has none, and each step after it has
  // one more, until there are as many as the depth needs.
  differences: List<List<W>>,
}
  claim @differences.size < @depth

// The curves just after a key step.
pub fn Curves.new(depth: Depth) -> Curves<W> { Curves { depth, differences: [] } }

// The most steps that the next one can look back on.
pub fn Curves.reach(self) -> Depth { @differences.size + 1 }

// Moves on by a step that has these changes. It leaves the step's highest difference in their
// place.
pub fn Curves.advance(edit self, edit changes: List<W>) {
  for edit difference in @differences {
    combine(edit difference, changes, (before, now) => now.minus(before))
    swap(edit difference, edit changes)
  }

  if @reach() < @depth { @differences.push(changes) }
}

// How far the last step strayed, had it looked back on this many. `highest` is what `advance` left.
pub fn Curves.last_strays(self, steps: Depth, highest: [W]) -> [W] {
  if steps <= @differences.size { @differences[steps - 1] } else { highest }
}

// Moves on by a step that looked back on this many, and replaces its strays by its changes.
pub fn Curves.follow(edit self, steps: Depth, edit strays: List<W>) {
  for difference in reverse @differences[..steps - 1] {
    combine(edit strays, difference, (higher, before) => before.plus(higher))
  }

  @advance(edit strays)
  if @differences.first() is some(changes) { strays.copy_from(changes) }
}

inline fn combine<W: Word>(edit items: [W], others: [W], operation: pure fn(W, W) -> W) {
  require items.size == others.size

  parallel.each_index(items.size.ceil_div(chunk_size), k => {
    edit chunk = items.chunk_up_to(k, chunk_size)
    for i, other in others.chunk_up_to(k, chunk_size) { chunk[i] = operation(chunk[i], other) }
  })
}
