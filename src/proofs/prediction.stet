// Lemmas for prediction.stet.
part of prediction

spec fn widened(offsets: Offsets) -> Predictors { [offsets[0], offsets[1], offsets[2], offsets[3]] }

proof fn window_gives_the_same_errors<W: Word>(
  errors: [W],
  changes: [W],
  base: Int,
  start: Int,
  offsets: [Offsets],
  predictors: [Predictors],
) {
  require 0 <= base <= start, start + errors.size <= base + window_size <= changes.size
  require stand_for(offsets, base, predictors), errors.size == offsets.size
  require every i in 0..errors.size {
    identical(
      errors[i],
      error_at(changes[base..base + window_size], start - base + i, widened(offsets[i])),
    )
  }

  claim are_errors(errors, changes, start, predictors)

  prove every i in 0..errors.size {
    identical(errors[i], error_at(changes, start + i, predictors[i]))
  } by {
    unfold error_at(changes, start + i, predictors[i])
    unfold error_at(changes[base..base + window_size], start - base + i, widened(offsets[i]))
  }
}
