import random

fn expect_plain_changes<T: Value + Equal>(count: Size, draw: fn(u64) -> T) {
  // Point 0 is joined to every third point, so those come first in the visiting order.
  plan = Plan.new(List.filled(count, u32(0)), List.filled_by(count / 3, i => (u32(0), u32(3 * i))))
  var rng = random.new(count)
  var before = zeros<T.Integer>(count)
  var unpacked = List.filled(count, draw(0))
  var last = zeros<T.Integer>(count), readers_last = zeros<T.Integer>(count)
  var grouped = zeros<T.Integer>(count), changes = zeros<T.Integer>(count)
  for is_key in [true, false, true] {
    if is_key { before = zeros(count) }
    values = List.filled_by(count, _ => draw(rng.next()))
    find(values, plan, is_key, edit last, edit grouped, edit changes)
    expect changes.map(change => change.widen())
      == plan.order.map(point => values[point].to_ordered().minus(before[point]).widen())

    apply(edit changes, plan, is_key, edit readers_last, edit unpacked)
    expect unpacked == values
    before = values.map(value => value.to_ordered())
  }
}

test "changes are found and applied as they would be a point at a time, in one tile or two" {
  count = each(0, 37, 16_384, 20_001)
  expect_plain_changes(count, bits => bits)
  expect_plain_changes(count, bits => u32.wrap(bits))
}
