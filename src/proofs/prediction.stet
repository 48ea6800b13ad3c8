// Lemmas for prediction.stet.
part of prediction

spec fn widened(offsets: Offsets) -> Predictors { [offsets[0], offsets[1], offsets[2], offsets[3]] }

proof fn window_gives_the_same_errors<W: Word>(
  errors: [W],
  strays: [W],
  base: Int,
  start: Int,
  offsets: [Offsets],
  predictors: [Predictors],
) {
  require 0 <= base <= start, start + errors.size <= base + window_size <= strays.size
  require stand_for(offsets, base, predictors), errors.size == offsets.size
  require every i in 0..errors.size {
    identical(
      errors[i],
      error_at(strays[base..base + window_size], start - base + i, widened(offsets[i])),
    )
  }

  claim are_errors(errors, strays, start, predictors)
}

spec fn stray_for<W: Word>(error: W, strays: [W], chosen: Predictors) -> W {
  W.narrow(error.widen() +% prediction(strays, chosen))
}

// The points that have these predictors, the first of which is at position `start`, hold their
// errors. Each predictor is an earlier one of those points, or else is already restored. Here and
// below, `strays` begins at position `base`, and reading outside it would panic.
spec fn is_ready<W: Word>(
  strays: [W],
  goal: [W],
  base: Int,
  start: Int,
  predictors: [Predictors],
) -> Bool {
  0 <= base <= start
    and start + predictors.size <= base + strays.size <= goal.size
    and every i in 0..predictors.size {
      identical(strays[start + i - base], error_at(goal, start + i, predictors[i]))
        and every chosen in predictors[i] {
          if start <= chosen < start + predictors.size {
            chosen < start + i
          } else {
            not (base <= chosen < base + strays.size)
              or identical(strays[chosen - base], goal[chosen])
          }
        }
    }
}

// The positions from `start` up to `end` have been restored, and no other has changed.
spec fn is_filled_in<W: Word>(
  strays: [W],
  before: [W],
  goal: [W],
  base: Int,
  start: Int,
  end: Int,
) -> Bool {
  strays.size == before.size
    and 0 <= base
    and base + strays.size <= goal.size
    and every i in 0..strays.size {
      identical(strays[i], if start <= base + i < end { goal[base + i] } else { before[i] })
    }
}

// If the region has spans to do, it's restored up to the first of them.
spec fn is_part_ready<W: Word>(
  part: [W],
  goal: [W],
  region: Region,
  predictors: [Predictors],
  from: Int,
  to: Int,
) -> Bool {
  opaque

  base = region.entrance
  goal.size == predictors.size + 1
    and region.end <= base + part.size <= goal.size
    and region.end <= predictors.size
    and (base + part.size < goal.size
      or part.size == 0
      or identical(part[part.size - 1], goal[goal.size - 1]))
    and (region.reached(from) >= region.reached(to) or every i in 0..region.end - base {
      identical(
        part[i],
        if base + i < region.reached(from) {
          goal[base + i]
        } else {
          error_at(goal, base + i, predictors[base + i])
        },
      )
    })
}

spec fn are_spans_ready<W: Word>(strays: [W], goal: [W], plan: Plan, from: Int, to: Int) -> Bool {
  count = plan.predictors.size
  strays.size == count + 1
    and goal.size == count + 1
    and identical(strays[count], goal[count])
    and every region in plan.regions {
      region.reached(from) >= region.reached(to)
        or every position in region.entrance..min(region.end, count) {
          identical(
            strays[position],
            if position < region.reached(from) {
              goal[position]
            } else {
              error_at(goal, position, plan.predictors[position])
            },
          )
        }
    }
}

spec fn is_due(regions: [Region], from: Int, to: Int, position: Int) -> Bool {
  opaque

  any region in regions { region.reached(from) <= position < region.reached(to) }
}

// The points below `limit` that are due have been restored, and no other has changed.
spec fn are_spans_done<W: Word>(
  strays: [W],
  before: [W],
  goal: [W],
  regions: [Region],
  from: Int,
  to: Int,
  limit: Int,
) -> Bool {
  strays.size == before.size and strays.size == goal.size and every position in 0..strays.size {
    identical(
      strays[position],
      if position < limit and is_due(regions, from, to, position) {
        goal[position]
      } else {
        before[position]
      },
    )
  }
}

// The points below `done` are restored, except for those whose spans come after this time.
spec fn has_progress<W: Word>(strays: [W], goal: [W], plan: Plan, done: Int, time: Int) -> Bool {
  count = plan.predictors.size
  strays.size == count + 1
    and goal.size == count + 1
    and identical(strays[count], goal[count])
    and every position in 0..count {
      identical(
        strays[position],
        if position < done and not is_waiting(plan.regions, time, position) {
          goal[position]
        } else {
          error_at(goal, position, plan.predictors[position])
        },
      )
    }
}

proof fn spans_have_run<W: Word>(
  strays: [W],
  before: [W],
  goal: [W],
  plan: Plan,
  started: Int,
  from: Int,
  to: Int,
) {
  require 0 <= started <= plan.regions.size, from <= to
  require every k in started..plan.regions.size { to <= plan.regions[k].delay }
  require has_progress(before, goal, plan, end_of(plan.regions[..started]), from)
  require are_spans_done(strays, before, goal, plan.regions, from, to, strays.size)
  claim has_progress(strays, goal, plan, end_of(plan.regions[..started]), to)
}

// A region's gap is the points from the end of the one before up to and including its entrance.
proof fn gap_may_run<W: Word>(strays: [W], goal: [W], plan: Plan, k: Int) {
  spec done = end_of(plan.regions[..k])

  require 0 <= k < plan.regions.size
  require has_progress(strays, goal, plan, done, plan.regions[k].delay)

  claim done <= plan.regions[k].entrance < plan.predictors.size
  claim is_ready(strays, goal, 0, done, plan.predictors[done..plan.regions[k].entrance + 1])

  unfold may_start(
    plan.regions[..k],
    plan.regions[k].entrance,
    plan.regions[k].delay,
    plan.predictors,
  )
}

proof fn stray_comes_back<W: Word>(strays: [W], position: Int, chosen: Predictors) {
  claim identical(
    stray_for(error_at(strays, position, chosen), strays, chosen),
    stray_at(strays, position),
  )
}

proof fn errors_ignore_later_points<W: Word>(
  before: [W],
  strays: [W],
  predictors: [Predictors],
  position: Int,
) {
  require come_earlier(predictors),
    0 <= position < predictors.size,
    before.size == predictors.size + 1,
    strays.size == before.size
  require every other in 0..before.size {
    other == position or identical(strays[other], before[other])
  }

  claim every done in 0..position {
    identical(error_at(strays, done, predictors[done]), error_at(before, done, predictors[done]))
  }

  claim prediction(strays, predictors[position]) == prediction(before, predictors[position])

  prove every done in 0..position + 1 {
    prediction(strays, predictors[done]) == prediction(before, predictors[done])
  }
}

proof fn error_is_taken_back<W: Word>(
  error: W,
  before: [W],
  strays: [W],
  position: Int,
  chosen: Predictors,
) {
  require prediction(strays, chosen) == prediction(before, chosen)
  require identical(stray_at(strays, position), stray_for(error, before, chosen))
  claim identical(error_at(strays, position, chosen), error)
}
