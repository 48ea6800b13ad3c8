// Turns changes into prediction errors, and back.
//
// A point's *change* is its ordered integer less the one that it had at the last step. A list of
// changes is in visiting order, and ends with an extra zero for the points that have no predictor.
// Changes and errors wrap at the float's width, so even a jump from one NaN to another fits.
import ./ordered { Word }
import ./plan { Predictors }

// How many points ahead to prefetch. The predictors of a large mesh don't stay in the cache.
const lookahead = 128

// Returns the errors of the points that have these predictors, the first of which is at `start`.
pub fn errors<W: Word>(changes: [W], start: Size, predictors: [Predictors]) -> List<W> {
  var errors = copy changes[start..start + predictors.size]
  for i, chosen in predictors {
    predictors.prefetch(i + lookahead)
    errors[i] = W.narrow(errors[i].widen() -% predict(changes, chosen))
  }

  errors
}

// Replaces each error by its change. A point's predictors come before it, so they're changes by
// then.
pub fn restore<W: Word>(edit changes: [W], predictors: [Predictors]) {
  require changes.size == predictors.size + 1

  for position, chosen in predictors {
    predictors.prefetch(position + lookahead)
    changes.prefetch(position + lookahead)
    changes[position] = W.narrow(changes[position].widen() +% predict(changes, chosen))
  }
}

// The rounded mean of four changes. It's worked out from their differences, because in a key step
// the changes are whole floats, and their sum would overflow.
inline fn predict<W: Word>(changes: [W], chosen: Predictors) -> Int {
  first = changes[chosen[0]].widen()
  others = changes[chosen[1]].widen() +% changes[chosen[2]].widen() +% changes[chosen[3]].widen()
  first +% ((others -% 3 *% first +% 2) >> 2)
}
