// A loop that makes room for a prefetch every so often.

// Visits 0 up to `count`, and says which numbers begin a whole run. The loop over a run is unrolled
// or vectorized, so that costs no branch.
pub inline fn in_runs<run_size>(count: Size, visit: fn(Int, Bool)) {
  var at: Size = 0
  while at + run_size <= count {
    for k in 0..run_size { visit(at + k, k == 0) }
    at += run_size
  }

  for i in at..count { visit(i, false) }
}
