// Looking back on more than the last step, as a user of the package sees it.
import meshpack { Depth, Packer, Unpacker, Value, WrongValueCount, look_back_of }
import ./helpers { chain, cubic, cubic_looks, expect_reads, looks, odd_doubles, pack_run }

// Packs a run, and expects it to come back.
fn packed_at<T: Value + Equal>(depth: Depth, run: [List<T>]) -> List<List<u8>> {
  var packer = Packer<T>.new(chain(), depth: depth)
  steps = pack_run(edit packer, run)
  expect_reads(steps, run)
  steps
}

test "a cubic looks back on four steps, and then takes at most 55 bytes at either width" {
  singles = cubic().map(values => values.map(value => F32(value)))
  for steps in [packed_at(8, cubic()), packed_at(8, singles)] {
    expect looks(steps) == cubic_looks
    expect steps.all(packed => look_back_of(packed).depth == 8)
    expect steps[4..].all(packed => packed.size <= 55)
  }

  expect packed_at(1, cubic())[4..].all(packed => packed.size > 5600)
}

test "no step looks back further than the depth" {
  expect looks(packed_at(2, cubic())) == [0, 1, 2, 2, 2, 2, 2, 2, 2, 2, 2, 2]
}

test "nor beyond the last key step, at which a new reader can start" {
  var packer = Packer<F64>.new(chain(), depth: 8)
  steps = pack_run(edit packer, cubic(), restarts: [6])
  expect looks(steps) == [0, 1, 2, 3, 4, 4, 0, 1, 2, 3, 4, 4]
  expect_reads(steps, cubic())
  expect_reads(steps[6..], cubic()[6..])
}

test "a run that stands still looks back on one step, which is the least of those that tie" {
  run = cubic()
  expect looks(packed_at(8, run[..6] + List.filled(3, run[5])))[6..] == [1, 1, 1]
}

test "a run that flickers looks back on one step, and is no larger than at depth 1" {
  run = cubic()
  flicker = List.filled_by(8, t => run[t % 2 * 5])
  steps = packed_at(each(1, 8), flicker)
  expect looks(steps) == [0, 1, 1, 1, 1, 1, 1, 1]
  expect steps[1..].all(packed => packed.size == 5916)
}

test "a point that's never a number doesn't change the looks" {
  var run = cubic()
  for edit values in run { values[500] = F64.nan() }
  expect looks(packed_at(8, run.map(values => values.map(value => value.bits())))) == cubic_looks
}

test "jumps between odd floats come back at every depth" {
  run = List.filled_by(
    20,
    t => List.filled_by(1000, p => odd_doubles[(p + t * t) % odd_doubles.size]),
  )
  _ = packed_at(each(1..=8), run)
}

test "the wrong number of values doesn't change what later steps look back on" {
  var packer = Packer<F64>.new(chain(), depth: 8), steps = List<List<u8>>()
  for t, values in cubic() {
    if t == 5 {
      expect packer.pack(values[..999]) fails WrongValueCount { points: 1000, values: 999 }
    }

    steps.push(packer.pack(values))
  }

  expect steps == packed_at(8, cubic())
}

test "nor does a step that a reader refuses" {
  (run, steps) = (cubic(), packed_at(8, cubic()))
  var reader = Unpacker<F64>.new(chain()), other = Packer<F64>.new(chain(), "voltage", 2)
  expect steps[..5].map(packed => reader.unpack(packed)) == run[..5]
  expect reader.unpack(steps[6]) fails :wrong_number(5, 6)
  expect reader.unpack(steps[5][..steps[5].size - 1]) fails :damaged
  expect reader.unpack(other.pack(run[0])) fails :wrong_field("voltage")
  expect steps[5..].map(packed => reader.unpack(packed)) == run[5..]
}

test "one reader follows a field whose depth changes at its key steps" {
  var packer = Packer<F64>.new(chain(), depth: 2), steps = List<List<u8>>()
  for t, values in cubic() {
    if t == 3 or t == 9 {
      packer = if t == 3 { Packer<F64>.new(chain(), depth: 8) } else { Packer<F64>.new(chain()) }
      packer.restart(u32(t))
    }

    steps.push(packer.pack(values))
  }

  expect looks(steps) == [0, 1, 2, 0, 1, 2, 3, 4, 4, 0, 1, 1]
  expect steps.map(packed => Int(look_back_of(packed).depth))
    == [2, 2, 2, 8, 8, 8, 8, 8, 8, 1, 1, 1]
  expect_reads(steps, cubic())
}

test "a damaged step can't be asked how far it looked back" {
  packed = packed_at(each(1, 8), cubic())[4]
  expect look_back_of(packed[..packed.size - 1]) fails :damaged
  expect look_back_of("temperature") fails :not_a_step
}

test "the depths are 1 to 8" {
  expect List.filled_by(11, n => n - 1).filter_map(n => Depth.of(n)) == [1, 2, 3, 4, 5, 6, 7, 8]
}
