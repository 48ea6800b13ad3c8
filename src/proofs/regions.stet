// Lemmas for regions.stet.
part of regions

spec fn is_done_by(regions: [Region], time: Int, position: Int) -> Bool {
  opaque

  not is_waiting(regions, time, position)
}

pub proof fn spans_are_in_order(region: Region, a: Int, b: Int) {
  about region.span_start(a), region.span_start(b)

  require a <= b

  claim region.span_start(a) <= region.span_start(b)
}

proof fn stays_done(regions: [Region], time: Int, later: Int, position: Int) {
  about is_done_by(regions, time, position), is_done_by(regions, later, position)

  require time <= later, is_done_by(regions, time, position)

  claim is_done_by(regions, later, position)
}

proof fn spans_ignore_offsets(a: Region, b: Region) {
  require a.entrance == b.entrance, a.end == b.end, a.span_size == b.span_size
  claim every span: Int { a.span_start(span) == b.span_start(span) }
}
