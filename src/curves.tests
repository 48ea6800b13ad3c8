import random
import ./plain

test "the cubes stray by 6 from a parabola, and not at all from a cubic" {
  var curves = Curves<Int>.new(4), changes = List<Int>()
  for change in [1, 7, 19, 37] {
    changes = [change]
    curves.advance(edit changes)
  }

  expect List.filled_by(4, k => curves.last_strays(k + 1, changes)[0]) == [37, 18, 6, 0]
}

// Gives a writer and a reader the same random integers, of which the first are a key step's.
fn expect_plain_strays<W: Word + Equal>(depth: Depth, count: Size, step_count: Size) {
  var rng = random.new(depth), writer = Curves<W>.new(depth), reader = Curves<W>.new(depth)
  var pasts = List.filled_by(count, _ => [i128(Int.wrap(rng.next()))].list())
  for earlier in 1..step_count {
    now = List.filled_by(count, _ => i128(Int.wrap(rng.next())))
    expected = List.filled_by(min(earlier, depth), k => {
      List.filled_by(count, i => W.narrow(Int.wrap(now[i] - plain.extended(pasts[i], k + 1))))
    })

    expect writer.reach() == expected.size
    var highest = copy expected[0]
    writer.advance(edit highest)
    for k, strays in expected { expect writer.last_strays(k + 1, highest) == strays }

    look = 1 + rng.below(expected.size)
    var found = copy expected[look - 1]
    reader.follow(look, edit found)
    expect found == expected[0]
    for i in 0..count { pasts[i].push(now[i]) }
  }
}

test "strays are those from the plain curves, and give the changes back" {
  (depth, count) = (each(1..=8), each(0, 19))
  expect_plain_strays<Int>(depth, count, 14)
  expect_plain_strays<i32>(depth, count, 14)
}

test "so are those of more points than a core takes at a time" {
  expect_plain_strays<Int>(3, chunk_size + 5, 5)
}
