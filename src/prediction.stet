// Turns changes into prediction errors, and back.
//
// A list of changes is in visiting order, and ends with an extra zero for the points that have no
// predictor. Changes and errors wrap at the float's width, so even a jump from one NaN to another
// fits.
part proofs/prediction

import parallel
import ./loops { in_runs }
import ./ordered { Word, wrapped }
import ./plan { Plan, Predictors }
import ./regions { Offsets, Region, is_waiting, stand_for, window_size }

// How many points ahead to prefetch. The predictors of a large mesh don't stay in the cache.
const lookahead = 256

// What's coded for a point: its change, less the mean of its predictors' changes.
pub spec fn error_at<W: Word>(changes: [W], position: Int, chosen: Predictors) -> W {
  opaque

  own = change_at(changes, position)
  W.narrow(own.widen() -% predict(k => change_at(changes, chosen.get(k) else 0)))
}

pub spec fn change_at<W: Word>(changes: [W], position: Int) -> W {
  changes.get(position) else W.narrow(0)
}

// These are the errors of the points that have these predictors, the first of which is at `start`.
pub spec fn are_errors<W: Word>(
  errors: [W],
  changes: [W],
  start: Int,
  predictors: [Predictors],
) -> Bool {
  errors.size == predictors.size and every i in 0..errors.size {
    identical(errors[i], error_at(changes, start + i, predictors[i]))
  }
}

// Returns the errors of the points from `start` up to `end`.
pub fn errors<W: Word>(changes: [W], plan: Plan, start: Size, end: Size) -> List<W> {
  claim start <= end <= plan.predictors.size
    and are_errors(result, changes, start, plan.predictors[start..end])

  var errors = List.filled(end - start, W.narrow(0)), done = start
  predictors = plan.predictors[start..end]
  for region in plan.regions[plan.regions.partition_point(region => region.end <= start)..] {
    invariant start <= done <= end and errors.size == end - start
    invariant are_errors(errors[..done - start], changes, start, predictors[..done - start])

    if region.entrance >= end { break }
    prove region.has_true_offsets(plan.predictors)
    for span in max(start - region.entrance - 1, 0) / region.span_size..region.span_count() {
      invariant start <= done <= end and errors.size == end - start
      invariant are_errors(errors[..done - start], changes, start, predictors[..done - start])

      (span_start, span_end) = region.span(span)
      (from, to) = (max(span_start, start), min(span_end, end))
      if from >= to { break }
      if region.offsets[span].is_empty() { continue }

      subtract_far(
        changes,
        done,
        plan.predictors[done..from],
        edit errors[done - start..from - start],
      )
      prove are_errors(errors[..from - start], changes, start, predictors[..from - start])
      base = region.window_start(span)
      offsets = region.offsets[span][from - span_start..to - span_start]
      prove region.are_offsets_of(span, region.offsets[span], plan.predictors)
      prove stand_for(offsets, base, plan.predictors[from..to])
      window = changes[base..base + window_size]
      subtract_near(window, from - base, offsets, edit errors[from - start..to - start])
      proof window_gives_the_same_errors(
        errors[from - start..to - start],
        changes,
        base,
        from,
        offsets,
        plan.predictors[from..to],
      )
      done = to
    }
  }

  subtract_far(changes, done, plan.predictors[done..end], edit errors[done - start..])
  errors
}

// Replaces each error by its change. A point's predictors are done before it, so they're changes by
// then.
pub fn restore<W: Word>(edit changes: [W], plan: Plan) {
  require changes.size == plan.predictors.size + 1

  var time: Size = 0, done: Size = 0
  for region in plan.regions {
    restore_spans(edit changes, plan, time, region.delay)
    add_far(edit changes, 0, done, plan.predictors[done..region.entrance + 1])
    (time, done) = (region.delay, region.end)
  }

  finish = plan.regions.map(region => region.delay + region.span_count()).max() else 0
  restore_spans(edit changes, plan, time, finish)
  add_far(edit changes, 0, done, plan.predictors[done..])
}

// Does the spans that are due from one time up to another, with a core for each region.
fn restore_spans<W: Word>(edit changes: [W], plan: Plan, from: Size, to: Size) {
  if from == to { return }
  bounds = plan.regions.map(region => Int(region.entrance)) + [changes.size]
  parallel.parts(edit changes, bounds, (k, edit part) => {
    region = plan.regions[k]
    for span in max(from - region.delay, 0)..min(to - region.delay, region.span_count()) {
      (start, end) = region.span(span)
      if region.offsets[span].is_empty() {
        add_far(edit part, region.entrance, start - region.entrance, plan.predictors[start..end])
      } else {
        base = region.window_start(span)
        add_near(
          edit part[base - region.entrance..][..window_size],
          start - base,
          region.offsets[span],
        )
      }
    }
  })
}

// These four work on the points that have these predictors, the first of which is at `start`.
fn subtract_far<W: Word>(changes: [W], start: Size, predictors: [Predictors], edit errors: [W]) {
  require errors.size == predictors.size
  claim are_errors(errors, changes, start, predictors)

  own = changes[start..start + errors.size]
  for i, chosen in predictors {
    invariant every j in 0..i {
      identical(errors[j], error_at(changes, start + j, predictors[j]))
    }

    predictors.prefetch(i + lookahead)
    errors[i] = W.narrow(own[i].widen() -% predict(k => changes[chosen[k]]))
  }
}

fn subtract_near<W: Word>(window: [W], start: Size, offsets: [Offsets], edit errors: [W]) {
  require window.size == window_size, start + offsets.size <= window_size
  require errors.size == offsets.size
  claim every i in 0..errors.size {
    identical(errors[i], error_at(window, start + i, widened(offsets[i])))
  }

  in_runs<8>(offsets.size, (i, begins_run) => {
    invariant every j in 0..i {
      identical(errors[j], error_at(window, start + j, widened(offsets[j])))
    }

    if begins_run {
      offsets.prefetch(i + lookahead)
      window.prefetch(start + i + lookahead)
    }

    errors[i] = W.narrow(window[start + i].widen() -% predict(k => window[offsets[i][k]]))
  })
}

// Here `changes` begins at position `base`.
fn add_far<W: Word>(edit changes: [W], base: Size, start: Size, predictors: [Predictors]) {
  require start + predictors.size <= changes.size

  for i, chosen in predictors {
    predictors.prefetch(i + lookahead)
    changes.prefetch(start + i + lookahead)
    predicted = predict(k => changes[Int(chosen[k]) - base])
    changes[start + i] = W.narrow(changes[start + i].widen() +% predicted)
  }
}

fn add_near<W: Word>(edit window: [W], start: Size, offsets: [Offsets]) {
  require window.size == window_size, start + offsets.size <= window_size

  in_runs<8>(offsets.size, (i, begins_run) => {
    if begins_run {
      offsets.prefetch(i + lookahead)
      window.prefetch(start + i + lookahead)
    }

    window[start + i] = W.narrow(window[start + i].widen() +% predict(k => window[offsets[i][k]]))
  })
}

// The rounded mean of four changes. For 64 bits it's worked out from their differences, because in
// a key step the changes are whole floats, and their sum would overflow.
inline fn predict<W: Word>(change: fn(Int) -> W) -> Int {
  first = change(0).widen()
  others = change(1).widen() +% change(2).widen() +% change(3).widen()
  if W.width == 32 {
    (first +% others +% 2) >> 2
  } else {
    first +% ((others -% 3 *% first +% 2) >> 2)
  }
}
