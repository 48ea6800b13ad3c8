// Expects each point to follow the curve through its last few ordered integers.
//
// A point's first *difference* is its change, its second is the change in that, and so on. A step's
// k-th difference is just how far the point *strays* from the curve through its last k integers. So
// the last step's differences stand for all of those curves, and each costs one subtraction.
//
// The lists here are laid out as strays are (prediction.stet), and wrap as they do.
import parallel
import ./changes { ends_with_zero }
import ./ordered { Word }
import ./step { Depth }

// How many points a core takes at a time.
const chunk_size = 16_384

pub type Curves<W: Word> {
  pub readonly depth: Depth,

  // The last step's differences, from the first. A key step has none, and each step after it has
  // one more, until there are as many as the depth needs.
  differences: List<List<W>>,
}
  claim @differences.size < @depth

// How far each point strays, if the next step has these changes and this look.
pub spec fn Curves.strays_of(self, changes: [W], look: Int) -> [W] {
  claim result.size == changes.size

  if look <= 1 or look > @reach() { return changes }
  less(@strays_of(changes, look - 1), @differences[look - 2])
}

spec fn less<W: Word>(now: [W], before: [W]) -> [W] {
  opaque

  claim result.size == now.size and every i in 0..now.size {
    identical(result[i], now[i].minus(before.get(i) else W.narrow(0)))
  }

  range_list(0, now.size).map(i => now[i].minus(before.get(i) else W.narrow(0)))
}

// These are what the earlier curves become after a step that has these changes.
pub spec fn Curves.come_after(self, earlier: Curves<W>, changes: [W]) -> Bool {
  @depth == earlier.depth
    and @reach() == min(earlier.reach() + 1, @depth)
    and every k, difference in @differences {
      identical(difference[..], earlier.strays_of(changes, k + 1))
    }
}

pub spec fn Curves.are_for(self, point_count: Int) -> Bool {
  every difference in @differences { ends_with_zero(difference, point_count) }
}

// These have each of the other's differences, and no less a depth.
pub spec fn Curves.include(self, other: Curves<W>) -> Bool {
  @depth >= other.depth
    and @reach() >= other.reach()
    and every k, difference in other.differences { identical(@differences[k], difference) }
}

pub proof fn Curves.strays_end_with_zero(self, changes: [W], look: Int) {
  require @are_for(changes.size - 1), ends_with_zero(changes, changes.size - 1)
  claim ends_with_zero(@strays_of(changes, look), changes.size - 1)
}

// The curves just after a key step.
pub fn Curves.new(depth: Depth) -> Curves<W> { Curves { depth, differences: [] } }

// The most steps that the next one can look back on.
pub fn Curves.reach(self) -> Depth { @differences.size + 1 }

// Moves on by a step that has these changes. It leaves the step's highest difference in their
// place.
pub fn Curves.advance(edit self, edit changes: List<W>) {
  spec count = (old changes).size - 1

  proved require @are_for(changes.size - 1) and ends_with_zero(changes, changes.size - 1)
  claim @are_for(count) and ends_with_zero(changes, count)
  claim @come_after(old self, old changes)
  claim every look in 1..(old self).reach() + 1 {
    identical(@last_strays(look, changes), (old self).strays_of(old changes, look))
  }

  for k, edit difference in @differences {
    invariant identical(changes[..], (old self).strays_of(old changes, k + 1))

    combine(edit difference, changes, (before, now) => now.minus(before))
    swap(edit difference, edit changes)
  }

  if @reach() < @depth { @differences.push(changes) }
}

// How far the last step strayed, if it had this look. `highest` is what `advance` left.
pub fn Curves.last_strays(self, look: Depth, highest: [W]) -> [W] {
  if look <= @differences.size { @differences[look - 1] } else { highest }
}

// Moves on by a step that had this look, and replaces its strays by its changes.
pub fn Curves.follow(edit self, look: Depth, edit strays: List<W>) {
  spec count = (old strays).size - 1

  proved require look <= @reach()
  proved require @are_for(strays.size - 1) and ends_with_zero(strays, strays.size - 1)
  claim @are_for(count) and ends_with_zero(strays, count) and @come_after(old self, strays)

  // Any changes come back from their strays.
  claim every changes: List<W> {
    if identical((old self).strays_of(changes, look), (old strays)[..]) {
      identical(strays, changes)
    }
  }

  for k, difference in reverse @differences[..look - 1] {
    invariant every changes: List<W> {
      if identical(@strays_of(changes, look), (old strays)[..]) {
        identical(@strays_of(changes, k + 1), strays[..])
      }
    }

    combine(edit strays, difference, (higher, before) => before.plus(higher))
  }

  @advance(edit strays)
  if @differences.first() is some(changes) { strays.copy_from(changes) }
}

inline fn combine<W: Word>(edit items: [W], others: [W], operation: pure fn(W, W) -> W) {
  require items.size == others.size
  claim every i in 0..items.size { identical(items[i], operation((old items)[i], others[i])) }

  parallel.each_index(items.size.ceil_div(chunk_size), k => {
    invariant every i in 0..items.size {
      identical(
        items[i],
        if i < k * chunk_size { operation((old items)[i], others[i]) } else { (old items)[i] },
      )
    }

    edit chunk = items.chunk_up_to(k, chunk_size)
    for i, other in others.chunk_up_to(k, chunk_size) { chunk[i] = operation(chunk[i], other) }
  })
}
