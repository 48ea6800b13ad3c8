// Giving steps their numbers, as a user of the package sees it.
import meshpack {
  Depth, Label, NumberTooSmall, Packer, Unpacker, Value, WrongValueCount, is_key_step, label_of,
}
import ./helpers { chain, cubic, cubic_looks, expect_reads, looks, pack_run }

const tens: List<u32> = [0, 10, 20, 30, 40, 50, 60, 70, 80, 90, 100, 110]

fn numbers(steps: [List<u8>]) -> List<Int> {
  steps.map(packed => Int(label_of(packed)?.number else panic("it has a label")))
}

fn in_tens<T: Value>(run: [List<T>]) -> List<List<u8>> {
  var packer = Packer<T>.new(chain(), depth: 8)
  pack_run(edit packer, run, tens)
}

fn expect_tens<T: Value + Equal>(run: [List<T>]) {
  steps = in_tens(run)
  expect numbers(steps) == tens.map(number => Int(number))
  expect looks(steps) == cubic_looks
  expect steps[4..].all(packed => packed.size <= 67)
  expect_reads(steps, run)
}

test "steps that are numbered in tens have those numbers and their usual looks, at either width" {
  expect_tens(cubic())
  expect_tens(cubic().map(values => values.map(value => F32(value))))
}

test "the counting goes on from a number that was given, which makes no key step" {
  run = cubic()
  var packer = Packer<F64>.new(chain(), "temperature")
  steps = [
    packer.pack_numbered(run[0], 5),
    packer.pack_numbered(run[1], 6),
    packer.pack(run[2]),
    packer.pack_numbered(run[3], 250),
    packer.pack(run[4]),
    packer.pack_numbered(run[5], 1000),
  ]

  var reader = Unpacker<F64>.new(chain(), "temperature")
  for t, number in [5, 6, 7, 250, 251, 1000] {
    expect label_of(steps[t]) == Label { name: "temperature", number }
    expect is_key_step(steps[t]) == (t == 0)
    expect reader.unpack(steps[t]) == run[t]
  }
}

// The run in tens, with a key step at number 60.
fn with_key_step() -> List<List<u8>> {
  var packer = Packer<F64>.new(chain(), depth: 8)
  pack_run(edit packer, cubic(), tens, restarts: [6])
}

test "a reader reads through a key step that skipped numbers, and a new one can start there" {
  steps = with_key_step()
  expect numbers(steps) == tens.map(number => Int(number))
  expect looks(steps) == [0, 1, 2, 3, 4, 4, 0, 1, 2, 3, 4, 4]
  expect_reads(steps, cubic())
  expect_reads(steps[6..], cubic()[6..])
}

test "a step that's lost, repeated or swapped is noticed, even just before a key step" {
  (run, steps) = (cubic(), with_key_step())
  var reader = Unpacker<F64>.new(chain())
  for t, packed in steps {
    expect reader.unpack(packed) == run[t]
    for other, wrong in steps {
      if other == t + 1 { continue }
      expect reader.unpack(wrong) fails :wrong_number(due, found)
        and (due, found) == (10 * t + 1, 10 * other)
    }
  }
}

test "a number that's too small is refused, after a wrong count, and neither changes anything" {
  run = cubic()
  var packer = Packer<F64>.new(chain(), depth: 8)
  before = pack_run(edit packer, run[..3], tens)
  expect packer.pack_numbered(run[3], 20) fails NumberTooSmall { least: 21, number: 20 }
  expect packer.pack_numbered(run[3], 7) fails NumberTooSmall { least: 21, number: 7 }
  for number in [u32(500), 7] {
    expect packer.pack_numbered(run[3][..999], number) fails WrongValueCount {
      points: 1000,
      values: 999,
    }
  }

  var other = copy packer
  expect numbers([other.pack(run[3])]) == [21]
  expect before + pack_run(edit packer, run[3..], tens[3..]) == in_tens(run)
}

test "after a checkpoint or a failed save, a restart at one past the last saved number reads on" {
  run = cubic()
  var packer = Packer<F64>.new(chain(), depth: 8)
  before = pack_run(edit packer, run[..3], tens)
  if each(true, false) {
    packer = Packer<F64>.new(chain(), depth: 8)
  } else {
    _ = packer.pack_numbered(run[3], 30)
  }

  packer.restart(21)
  expect packer.pack_numbered(run[3], 20) fails NumberTooSmall { least: 21, number: 20 }
  first = each(30, 21)
  steps = before + pack_run(edit packer, run[3..6], [u32(first), 40, 50])
  expect numbers(steps) == [0, 10, 20, first, 40, 50]
  expect looks(steps) == [0, 1, 2, 0, 1, 2]
  expect_reads(steps, run[..6])
}

test "a restart at any other number leaves a step that only a restarted reader accepts" {
  run = cubic()
  var packer = Packer<F64>.new(chain()), reader = Unpacker<F64>.new(chain())
  for packed in pack_run(edit packer, run[..3], tens) { _ = reader.unpack(packed) }
  packer.restart(each(0, 20, 22, 30))
  packed = packer.pack_numbered(run[3], 30)
  expect reader.unpack(packed) fails :wrong_number(21, 30)
  reader.restart()
  expect reader.unpack(packed) == run[3]
}

test "giving the numbers that steps would have had changes no byte" {
  depth: Depth = each(1, 8)
  var numbered = Packer<F64>.new(chain(), depth: depth), plain = copy numbered
  steps = pack_run(edit numbered, cubic(), List.filled_by(12, t => u32(t)))
  expect steps == cubic().map(values => plain.pack(values))
  expect_reads(steps, cubic())
  if depth == 8 {
    expect steps.map(packed => Int(packed.size))
      == [210, 5042, 5378, 5378].list() + List.filled(8, 51)
  }
}

test "the counting goes on past the greatest number that can be given" {
  run = cubic()[..3].list()
  var packer = Packer<F64>.new(chain(), depth: 8)
  var steps = pack_run(edit packer, run[..2], [0, 4_294_967_295])
  expect packer.pack_numbered(run[2], 4_294_967_295) fails NumberTooSmall {
    least: 4_294_967_296,
    number: 4_294_967_295,
  }

  steps.push(packer.pack(run[2]))
  expect numbers(steps) == [0, 4_294_967_295, 4_294_967_296]
  expect_reads(steps, run)
}

// This wouldn't compile if `pack` could fail in any other way.
fn pack_nothing(edit packer: Packer<F64>) -> List<u8> fails WrongValueCount { packer.pack([]) }

test "a caller that gives no number has just one failure to handle" {
  var packer = Packer<F64>.new(chain())
  expect pack_nothing(edit packer) fails WrongValueCount { points: 1000, values: 0 }
}

test "a mesh with no points still has numbered steps, which are read in order" {
  var packer = Packer<F64>.new(chain(0), "temperature", 8)
  var steps = [packer.pack([]), packer.pack([]), packer.pack_numbered([], 10)].list()
  packer.restart()
  steps.push(packer.pack([]))
  expect steps.map(packed => Int(packed.size)) == [49, 57, 61, 57]
  expect numbers(steps) == [0, 1, 10, 11] and looks(steps) == [0, 1, 1, 0]

  var reader = Unpacker<F64>.new(chain(0), "temperature")
  for packed in steps { expect reader.unpack(packed).is_empty() }
  expect reader.unpack(steps[1]) fails :wrong_number(12, 1)
}
