// Works out how a plan's large regions can be unpacked side by side.
//
// A region is a connected stretch of one material, and has consecutive positions. Its first point
// is its *entrance*, and all its others are predicted from inside it. So a region can start as soon
// as its entrance's predictors are done, which is usually long before their own region is.
part proofs/regions

import parallel
import ./mesh { are_rising_below }
import ./plan { Predictors }

// A region's other points are divided into *spans*. A region that's smaller than a span isn't worth
// a core, and is done in order with the points around it.
pub const usual_span_size = 8192

// A span and its predictors usually lie in one *window*. An offset in that is half the size of a
// position, and needs no bounds check.
pub const window_size = 1 << 16

pub type SpanSize = Int where 1 <= it <= window_size
pub type Offsets = [u16; 4]

pub data Region {
  entrance: Size,
  end: Size,
  span_size: SpanSize,

  // When the region starts, if every region that has started does one span in each unit of time.
  delay: Size,

  // The predictors of each span's points, as offsets in its window. A span has none if they
  // don't fit.
  offsets: List<List<Offsets>>,
}

// The regions are in order and apart, and none starts until what it needs is done.
pub spec fn is_timetable(regions: [Region], predictors: [Predictors]) -> Bool {
  are_in_order(regions) and every k, region in regions {
    region.end <= predictors.size
      and region.has_true_offsets(predictors)
      and may_start(regions[..k], region.entrance, region.delay, predictors)
  }
}

pub spec fn are_in_order(regions: [Region]) -> Bool {
  every k, region in regions {
    region.entrance < region.end and every j in 0..k {
      regions[j].end <= region.entrance and regions[j].delay <= region.delay
    }
  }
}

// The points from the end of the earlier regions to this entrance can be done at this time, since
// none of their predictors is still waiting for its span.
pub spec fn may_start(
  earlier: [Region],
  entrance: Int,
  time: Int,
  predictors: [Predictors],
) -> Bool {
  opaque

  every position in end_of(earlier)..min(entrance + 1, predictors.size) {
    every chosen in predictors[position] { not is_waiting(earlier, time, chosen) }
  }
}

pub spec fn end_of(regions: [Region]) -> Int {
  if regions.size == 0 { 0 } else { regions[regions.size - 1].end }
}

pub spec fn is_waiting(regions: [Region], time: Int, position: Int) -> Bool {
  any region in regions { region.reached(time) <= position < region.end }
}

// The first of the region's positions whose span isn't done by this time.
pub spec fn Region.reached(self, time: Int) -> Int { @span_start(time - @delay) }

pub spec fn Region.span_start(self, span: Int) -> Int {
  opaque

  claim min(@entrance + 1, @end) <= result <= @end
  claim if span <= 0 { result == min(@entrance + 1, @end) }

  min(@entrance + 1 + max(span, 0) * @span_size, @end)
}

// Each span that has offsets has one for each predictor, which stands for the same position.
pub spec fn Region.has_true_offsets(self, predictors: [Predictors]) -> Bool {
  every span, offsets in @offsets {
    offsets.is_empty() or @are_offsets_of(span, offsets, predictors)
  }
}

pub spec fn Region.are_offsets_of(
  self,
  span: Int,
  offsets: [Offsets],
  predictors: [Predictors],
) -> Bool {
  (start, end) = (@span_start(span), @span_start(span + 1))
  base = max(end - window_size, @entrance)
  start <= end <= predictors.size
    and base + window_size <= @end
    and stand_for(offsets, base, predictors[start..end])
}

// The offsets are these predictors, counted from `base`.
pub spec fn stand_for(offsets: [Offsets], base: Int, predictors: [Predictors]) -> Bool {
  offsets.size == predictors.size and every i in 0..offsets.size {
    every k in 0..4 { base + offsets[i][k] == predictors[i][k] }
  }
}

// `entrances` has every region's, in order.
internal fn large_regions(
  entrances: [u32],
  predictors: [Predictors],
  span_size: SpanSize,
) -> List<Region> {
  proved require are_rising_below(entrances, predictors.size)
  claim is_timetable(result, predictors)

  var regions = List<Region>()
  for k, entrance in entrances {
    invariant k == entrances.size or end_of(regions) <= entrances[k]

    end = if entrances.get(k + 1) is some(next) { Int(next) } else { predictors.size }
    if end - entrance <= span_size { continue }

    delay = earliest_start(regions, entrance, predictors)
    bare = Region { entrance, end, span_size, delay, offsets: [] }
    offsets = parallel.filled_by(bare.span_count(), span => bare.offsets_in(span, predictors))
    region = Region { entrance, end, span_size, delay, offsets }
    proof spans_ignore_offsets(bare, region)
    regions.push(region)
  }

  regions
}

pub fn Region.span_count(self) -> Size {
  claim @span_start(result) == @end
  claim every span in 0..result { @span_start(span) < @end }

  (@end - @entrance - 1).ceil_div(@span_size)
}

// Returns the first position of a span, and the one after its last.
pub fn Region.span(self, span: Size) -> (Size, Size) {
  claim min(result.0, @end) == @span_start(span) and result.1 == @span_start(span + 1)

  start = @entrance + 1 + span * @span_size
  (start, min(start + @span_size, @end))
}

// A window ends with its span, unless it would then begin before the region.
pub fn Region.window_start(self, span: Size) -> Size { max(@span(span).1 - window_size, @entrance) }

simd fn Region.offsets_in(self, span: Size, predictors: [Predictors]) -> List<Offsets> {
  claim result.is_empty() or @are_offsets_of(span, result, predictors)

  (start, end) = @span(span)
  base = @window_start(span)
  if base + window_size > @end { return [] }

  var offsets = List.filled(end - start, [u16(0); 4])
  for i, chosen in predictors[start..end] {
    invariant every j in 0..i {
      every k in 0..4 { base + offsets[j][k] == predictors[start + j][k] }
    }

    for k in 0..4 { offsets[i][k] = u16.of(Int(chosen[k]) - base) else return [] }
  }

  offsets
}

// The small regions since the last large one are done just before this entrance.
fn earliest_start(earlier: [Region], entrance: Size, predictors: [Predictors]) -> Size {
  proved require are_in_order(earlier)
  claim may_start(earlier, entrance, result, predictors)
  claim every region in earlier { region.delay <= result }

  var (start, time) = if earlier.last() is some(last) { (last.end, last.delay) } else { (0, 0) }
  for i, chosen in predictors[start..entrance + 1] {
    for position in chosen {
      invariant every done in start..start + i {
        every other in predictors[done] { is_done_by(earlier, time, other) }
      }

      time = max(time, time_when_done(earlier, position))
    }
  }

  time
}

// Entrances and small regions are done in order, so nothing later has to wait for them.
fn time_when_done(regions: [Region], position: Size) -> Size {
  proved require are_in_order(regions)
  claim is_done_by(regions, result, position)

  region = regions.get(regions.partition_point(region => region.end <= position)) else return 0
  if position <= region.entrance { return 0 }
  spans = (position - region.entrance).ceil_div(region.span_size)
  region.delay + spans
}
