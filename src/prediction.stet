// Turns strays into prediction errors, and back.
//
// A point's *stray* is how far it is from the curve through its earlier steps (curves.stet). That's
// the same as its change (changes.stet) with a look of 0 or 1, but not with a longer one.
//
// A list of strays is in visiting order, and ends with an extra zero for the points that have no
// predictor. Strays and errors wrap at the float's width, so even a jump from one NaN to another
// fits.
part proofs/prediction

import parallel
import ./loops { in_runs }
import ./ordered { Word }
import ./plan { Plan, Predictors, come_earlier }
import ./regions { Offsets, Region, end_of, is_waiting, may_start, stand_for, window_size }

// How many points ahead to prefetch. The predictors of a large mesh don't stay in the cache.
const lookahead = 256

// What's coded for a point: its stray, less the mean of its predictors' strays.
pub spec fn error_at<W: Word>(strays: [W], position: Int, chosen: Predictors) -> W {
  opaque

  W.narrow(stray_at(strays, position).widen() -% prediction(strays, chosen))
}

spec fn prediction<W: Word>(strays: [W], chosen: Predictors) -> Int {
  claim Int.min_value() <= result <= Int.max_value()

  predict(k => stray_at(strays, chosen.get(k) else 0))
}

pub spec fn stray_at<W: Word>(strays: [W], position: Int) -> W {
  strays.get(position) else W.narrow(0)
}

// These are the errors of the points that have these predictors, the first of which is at `start`.
pub spec fn are_errors<W: Word>(
  errors: [W],
  strays: [W],
  start: Int,
  predictors: [Predictors],
) -> Bool {
  errors.size == predictors.size and every i in 0..errors.size {
    identical(errors[i], error_at(strays, start + i, predictors[i]))
  }
}

// Returns the errors of the points from `start` up to `end`.
pub fn errors<W: Word>(strays: [W], plan: Plan, start: Size, end: Size) -> List<W> {
  claim start <= end <= plan.predictors.size
    and are_errors(result, strays, start, plan.predictors[start..end])

  var errors = List.filled(end - start, W.narrow(0)), done = start
  predictors = plan.predictors[start..end]
  for region in plan.regions[plan.regions.partition_point(region => region.end <= start)..] {
    invariant are_errors(errors[..done - start], strays, start, predictors[..done - start])

    if region.entrance >= end { break }
    for span in max(start - region.entrance - 1, 0) / region.span_size..region.span_count() {
      (span_start, span_end) = region.span(span)
      (from, to) = (max(span_start, start), min(span_end, end))
      if from >= to { break }
      if region.offsets[span].is_empty() { continue }

      subtract_far(
        strays,
        done,
        plan.predictors[done..from],
        edit errors[done - start..from - start],
      )
      base = region.window_start(span)
      offsets = region.offsets[span][from - span_start..to - span_start]
      prove region.are_offsets_of(span, region.offsets[span], plan.predictors)
      window = strays[base..base + window_size]
      subtract_near(window, from - base, offsets, edit errors[from - start..to - start])
      proof window_gives_the_same_errors(
        errors[from - start..to - start],
        strays,
        base,
        from,
        offsets,
        plan.predictors[from..to],
      )
      done = to
    }
  }

  subtract_far(strays, done, plan.predictors[done..end], edit errors[done - start..])
  errors
}

// Replaces each error by its stray. A point's predictors are done before it, so they're strays by
// then.
pub fn restore<W: Word>(edit strays: [W], plan: Plan) {
  require strays.size == plan.predictors.size + 1
  claim identical(strays, restored(old strays, plan.predictors))

  // The helpers are given the answer, to prove that they read only points that already have it.
  goal: ProofOnly<List<W>> = proof_only(restored(strays, plan.predictors))
  var time: Size = 0, done: Size = 0
  for k, region in plan.regions {
    invariant done == end_of(plan.regions[..k]) and has_progress(strays, goal, plan, done, time)

    spec before = strays
    restore_spans(edit strays, plan, time, region.delay, goal)
    proof spans_have_run(strays, before, goal, plan, k, time, region.delay)

    proof gap_may_run(strays, goal, plan, k)
    add_far(edit strays, 0, done, plan.predictors[done..region.entrance + 1], goal)
    (time, done) = (region.delay, region.end)
  }

  finish = finishing_time(plan.regions, time)
  spec before = strays
  restore_spans(edit strays, plan, time, finish, goal)
  proof spans_have_run(strays, before, goal, plan, plan.regions.size, time, finish)
  add_far(edit strays, 0, done, plan.predictors[done..], goal)
}

// The plain version of `restore`, which does one point after another.
pub spec fn restored<W: Word>(errors: [W], predictors: [Predictors]) -> [W] {
  opaque

  require errors.size == predictors.size + 1, come_earlier(predictors)
  claim result.size == errors.size and identical(result[predictors.size], errors[predictors.size])
  claim are_errors(errors[..predictors.size], result, 0, predictors)

  var strays = errors
  for position, chosen in predictors {
    invariant strays.size == errors.size
    invariant every later in position..errors.size { identical(strays[later], errors[later]) }
    invariant every done in 0..position {
      identical(errors[done], error_at(strays, done, predictors[done]))
    }

    spec before = strays
    strays = strays.with_item_at(position, stray_for(errors[position], strays, chosen))
    proof errors_ignore_later_points(before, strays, predictors, position)
    proof error_is_taken_back(errors[position], before, strays, position, chosen)
  }

  strays
}

// Restoring undoes predicting.
pub proof fn strays_come_back<W: Word>(strays: [W], errors: [W], predictors: [Predictors]) {
  spec count = predictors.size

  require come_earlier(predictors), strays.size == count + 1, errors.size == count + 1
  require are_errors(errors[..count], strays, 0, predictors),
    identical(errors[count], strays[count])

  claim identical(restored(errors, predictors), strays)

  found = restored(errors, predictors)
  prove every position in 0..count { identical(found[position], strays[position]) } by {
    stray_comes_back(found, position, predictors[position])
    stray_comes_back(strays, position, predictors[position])
    prove prediction(found, predictors[position]) == prediction(strays, predictors[position])
  }
}

// When every span is done, which is no sooner than `time`.
fn finishing_time(regions: [Region], time: Size) -> Size {
  claim result >= time and every region in regions { region.reached(result) == region.end }

  var finish = time
  for region in regions { finish = max(finish, region.delay + region.span_count()) }
  finish
}

// Does the spans that are due from one time up to another, with a core for each region.
fn restore_spans<W: Word>(
  edit strays: [W],
  plan: Plan,
  from: Size,
  to: Size,
  goal: ProofOnly<List<W>>,
) {
  proved require from <= to and are_spans_ready(strays, goal, plan, from, to)
  claim are_spans_done(strays, old strays, goal, plan.regions, from, to, strays.size)

  if from == to { return }
  bounds = plan.regions.map(region => Int(region.entrance)) + [strays.size]
  parallel.parts(edit strays, bounds, (k, edit part) => {
    // The earlier parts have had their spans done, and the later ones are as they were.
    invariant are_spans_done(strays, old strays, goal, plan.regions, from, to, bounds[k])

    restore_region(edit part, plan.regions[k], plan.predictors, from, to, goal)
  })
}

// Here `part` begins at the region's entrance.
inline fn restore_region<W: Word>(
  edit part: [W],
  region: Region,
  predictors: [Predictors],
  from: Size,
  to: Size,
  goal: ProofOnly<List<W>>,
) {
  spec was_ready = is_part_ready(old part, goal, region, predictors, from, to)

  proved require from <= to and region.entrance < region.end <= predictors.size
  proved require come_earlier(predictors) and region.has_true_offsets(predictors)
  claim if was_ready {
    is_filled_in(part, old part, goal, region.entrance, region.reached(from), region.reached(to))
  }

  for span in max(from - region.delay, 0)..min(to - region.delay, region.span_count()) {
    invariant if was_ready {
      is_filled_in(
        part,
        old part,
        goal,
        region.entrance,
        region.reached(from),
        region.span_start(span),
      )
    }

    (start, end) = region.span(span)

    // Each predictor of this span is restored already, or comes earlier in the span.
    prove if was_ready {
      is_ready(part, goal, region.entrance, start, predictors[start..end])
    }

    if region.offsets[span].is_empty() {
      add_far(edit part, region.entrance, start - region.entrance, predictors[start..end], goal)
    } else {
      base = region.window_start(span)
      add_near(
        edit part[base - region.entrance..][..window_size],
        start - base,
        region.offsets[span],
        proof_only(base),
        proof_only(predictors[start..end]),
        goal,
      )
    }
  }
}

// These four work on the points that have these predictors, the first of which is at `start`.
fn subtract_far<W: Word>(strays: [W], start: Size, predictors: [Predictors], edit errors: [W]) {
  require errors.size == predictors.size
  claim are_errors(errors, strays, start, predictors)

  own = strays[start..start + errors.size]
  for i, chosen in predictors {
    invariant every j in 0..i {
      identical(errors[j], error_at(strays, start + j, predictors[j]))
    }

    predictors.prefetch(i + lookahead)
    errors[i] = W.narrow(own[i].widen() -% predict(k => strays[chosen[k]]))
  }
}

fn subtract_near<W: Word>(window: [W], start: Size, offsets: [Offsets], edit errors: [W]) {
  require window.size == window_size, start + offsets.size <= window_size
  require errors.size == offsets.size
  claim every i in 0..errors.size {
    identical(errors[i], error_at(window, start + i, widened(offsets[i])))
  }

  in_runs<8>(offsets.size, (i, begins_run) => {
    invariant every j in 0..i {
      identical(errors[j], error_at(window, start + j, widened(offsets[j])))
    }

    if begins_run {
      offsets.prefetch(i + lookahead)
      window.prefetch(start + i + lookahead)
    }

    errors[i] = W.narrow(window[start + i].widen() -% predict(k => window[offsets[i][k]]))
  })
}

// Here `strays` begins at position `base`.
fn add_far<W: Word>(
  edit strays: [W],
  base: Size,
  start: Size,
  predictors: [Predictors],
  goal: ProofOnly<List<W>>,
) {
  spec was_ready = is_ready(old strays, goal, base, base + start, predictors)

  require start + predictors.size <= strays.size
  claim if was_ready {
    is_filled_in(strays, old strays, goal, base, base + start, base + start + predictors.size)
  }

  for i, chosen in predictors {
    invariant if was_ready {
      is_filled_in(strays, old strays, goal, base, base + start, base + start + i)
    }

    predictors.prefetch(i + lookahead)
    strays.prefetch(start + i + lookahead)
    predicted = predict(k => strays[Int(chosen[k]) - base])
    prove if was_ready {
      every k in 0..4 {
        identical(strays[chosen[k] - base], stray_at(goal, chosen[k]))
      }
    }

    strays[start + i] = W.narrow(strays[start + i].widen() +% predicted)
  }
}

fn add_near<W: Word>(
  edit window: [W],
  start: Size,
  offsets: [Offsets],
  base: ProofOnly<Int>,
  predictors: ProofOnly<List<Predictors>>,
  goal: ProofOnly<List<W>>,
) {
  spec was_ready = is_ready(old window, goal, base, base + start, predictors)

  require window.size == window_size, start + offsets.size <= window_size
  proved require stand_for(offsets, base, predictors)
  claim if was_ready {
    is_filled_in(window, old window, goal, base, base + start, base + start + offsets.size)
  }

  in_runs<8>(offsets.size, (i, begins_run) => {
    invariant if was_ready {
      is_filled_in(window, old window, goal, base, base + start, base + start + i)
    }

    if begins_run {
      offsets.prefetch(i + lookahead)
      window.prefetch(start + i + lookahead)
    }

    predicted = predict(k => window[offsets[i][k]])
    prove if was_ready {
      every k in 0..4 {
        identical(window[offsets[i][k]], stray_at(goal, predictors[i][k]))
      }
    }

    window[start + i] = W.narrow(window[start + i].widen() +% predicted)
  })
}

// The rounded mean of four strays. For 64 bits it's worked out from their differences, because in
// a key step the strays are whole floats, and their sum would overflow.
inline fn predict<W: Word>(stray: fn(Int) -> W) -> Int {
  first = stray(0).widen()
  others = stray(1).widen() +% stray(2).widen() +% stray(3).widen()
  if W.width == 32 {
    (first +% others +% 2) >> 2
  } else {
    first +% ((others -% 3 *% first +% 2) >> 2)
  }
}

// No sum wraps for 32 bits. For 64, none does if the strays are within 2^61 of the first.
pub proof fn prediction_is_the_rounded_mean(narrow: [i32; 4], wide: [Int; 4]) {
  claim is_rounded_mean(predict(k => narrow[k & 3]), narrow[0], narrow[1], narrow[2], narrow[3])
  claim if every stray in wide { -(1 << 61) <= stray - wide[0] <= 1 << 61 } {
    is_rounded_mean(predict(k => wide[k & 3]), wide[0], wide[1], wide[2], wide[3])
  }
}

spec fn is_rounded_mean(mean: Int, a: Int, b: Int, c: Int, d: Int) -> Bool {
  4 * mean - 2 <= a + b + c + d < 4 * mean + 2
}
