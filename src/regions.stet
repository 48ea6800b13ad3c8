// Works out how a plan's large regions can be unpacked side by side.
//
// A region is a connected stretch of one material, and has consecutive positions. Its first point
// is its *entrance*, and all its others are predicted from inside it. So a region can start as soon
// as its entrance's predictors are done, which is usually long before their own region is.
import parallel
import ./plan { Predictors }

// A region's other points are divided into *spans*. A region that's smaller than a span isn't worth
// a core, and is done in order with the points around it.
pub const usual_span_size = 8192

// A span and its predictors usually lie in one *window*. An offset in that is half the size of a
// position, and needs no bounds check.
pub const window_size = 1 << 16

pub type SpanSize = Int where 1 <= it <= window_size
pub type Offsets = [u16; 4]

pub data Region {
  entrance: Size,
  end: Size,
  span_size: SpanSize,

  // When the region starts, if every region that has started does one span in each unit of time.
  delay: Size,

  // The predictors of each span's points, as offsets in its window. A span has none if they
  // don't fit.
  offsets: List<List<Offsets>>,
}

// `entrances` has every region's, in order.
pub fn large_regions(
  entrances: [u32],
  predictors: [Predictors],
  span_size: SpanSize,
) -> List<Region> {
  var regions = List<Region>()
  for k, entrance in entrances {
    end = if entrances.get(k + 1) is some(next) { Int(next) } else { predictors.size }
    if end - entrance <= span_size { continue }

    // The small regions since the last large one are done just before this entrance.
    var (start, delay) = if regions.last() is some(last) { (last.end, last.delay) } else { (0, 0) }
    for chosen in predictors[start..entrance + 1] {
      for position in chosen { delay = max(delay, time_when_done(regions, position)) }
    }

    var region = Region { entrance, end, span_size, delay, offsets: [] }
    region.offsets =
      parallel.filled_by(region.span_count(), span => region.offsets_in(span, predictors))
    regions.push(region)
  }

  regions
}

pub fn Region.span_count(self) -> Size { (@end - @entrance - 1).ceil_div(@span_size) }

// Returns the first position of a span, and the one after its last.
pub fn Region.span(self, span: Size) -> (Size, Size) {
  start = @entrance + 1 + span * @span_size
  (start, min(start + @span_size, @end))
}

// A window ends with its span, unless it would then begin before the region.
pub fn Region.window_start(self, span: Size) -> Size { max(@span(span).1 - window_size, @entrance) }

simd fn Region.offsets_in(self, span: Size, predictors: [Predictors]) -> List<Offsets> {
  (start, end) = @span(span)
  base = @window_start(span)
  if base + window_size > @end { return [] }

  var offsets = List.filled(end - start, [u16(0); 4])
  for i, chosen in predictors[start..end] {
    for k in 0..4 { offsets[i][k] = u16.of(Int(chosen[k]) - base) else return [] }
  }

  offsets
}

// Entrances and small regions are done in order, so nothing later has to wait for them.
fn time_when_done(regions: [Region], position: Size) -> Size {
  region = regions.get(regions.partition_point(region => region.end <= position)) else return 0
  if position <= region.entrance { return 0 }
  region.delay + (position - region.entrance).ceil_div(region.span_size)
}
