// Times a writer that packs a long run into files, and then a reader that unpacks all of it.
//
// Its arguments are the number of points along each side of the mesh, and the number of steps.
import crc
import io
import meshpack { Packer, Plan, Unpacker, Value }
import /src/step
import ./tetrahedra { Tetrahedra }

const steps_per_key = 50

// How many microseconds each of one side's calls to the package took.
data Times { planning: List<Int> = [], doubles: List<Int> = [], singles: List<Int> = [] }

fn main() -> u8 {
  (side, step_count) = size_from_arguments() else {
    Log.line("usage: bench [POINTS_PER_SIDE STEPS], with a side from 2 to 800")
    return 2
  }

  mesh = Tetrahedra.new(side)
  Console.print(
    "{mesh.materials.size.with_commas()} points, {mesh.connections.size.with_commas()} pairs"
  )

  io.with_temp_folder(folder => {
    writer = write_run(mesh, step_count, folder)
    reader = read_run(mesh, step_count, folder)
    Console.print("all {step_count} steps came back exactly")
    Log.line("writer: {writer.summary()}")
    Log.line("reader: {reader.summary()}")
    Log.line("in the package: {(writer.total() + reader.total()) / 1000} ms")
  })

  0
}

fn size_from_arguments() -> (Size, Size)? {
  match Env.args() {
    [] => (100, 500)
    [a, b]
      if a.to_int() is some(side)
        and 2 <= side <= 800
        and b.to_int() is some(steps)
        and 1 <= steps <= 1_000_000 => (side, steps)
    else => none
  }
}

fn write_run(mesh: Tetrahedra, step_count: Size, folder: Path) -> Times {
  var times = Times {}, byte_count = 0, digest = u64(0)
  plan = timed(edit times.planning, () => Plan.new(mesh.materials, mesh.connections))
  var wide = Packer<F64>.new(plan), doubles = List.filled(plan.point_count(), 0.0)
  var narrow = Packer<F32>.new(plan), singles = List.filled(plan.point_count(), F32(0))
  for number in 0..step_count {
    mesh.temperatures(number, edit doubles, edit singles)
    is_key = number % steps_per_key == 0
    packed_doubles = timed(edit times.doubles, () => pack(edit wide, doubles, is_key))
    io.save("{folder}/{number}.f64", packed_doubles, durable: false)
    packed_singles = timed(edit times.singles, () => pack(edit narrow, singles, is_key))
    io.save("{folder}/{number}.f32", packed_singles, durable: false)

    byte_count += packed_doubles.size + packed_singles.size
    digest = digest_with(digest_with(digest, packed_doubles), packed_singles)
  }

  Console.print("packed into {byte_count.with_commas()} bytes, with digest {digest.hex(16)}")
  times
}

// The digest shows whether two builds made the same plan and coded the errors in the same way.
fn digest_with(earlier: u64, packed: [u8]) -> u64 {
  parsed = step.parse(packed)
  var digest = crc.crc64(earlier, parsed.header.fingerprint.le_bytes())
  for block in parsed.blocks { digest = crc.crc64(digest, block) }
  digest
}

fn pack<T: Value>(edit packer: Packer<T>, values: [T], is_key: Bool) -> List<u8> {
  if is_key { packer.restart() }
  packer.pack(values)
}

fn read_run(mesh: Tetrahedra, step_count: Size, folder: Path) -> Times {
  var times = Times {}
  plan = timed(edit times.planning, () => Plan.new(mesh.materials, mesh.connections))
  var wide = Unpacker<F64>.new(plan), doubles = List<F64>()
  var narrow = Unpacker<F32>.new(plan), singles = List<F32>()
  var true_doubles = List.filled(plan.point_count(), 0.0)
  var true_singles = List.filled(plan.point_count(), F32(0))
  for number in 0..step_count {
    packed_doubles = io.read("{folder}/{number}.f64")
    timed(edit times.doubles, () => wide.unpack_into(packed_doubles, edit doubles))
    packed_singles = io.read("{folder}/{number}.f32")
    timed(edit times.singles, () => narrow.unpack_into(packed_singles, edit singles))

    mesh.temperatures(number, edit true_doubles, edit true_singles)
    if doubles != true_doubles or singles != true_singles { panic("a step didn't come back") }
  }

  times
}

fn timed<R: Owned, E>(edit micros: List<Int>, work: fn() -> R fails E) -> R fails E {
  start = Clock.monotonic()
  answer = work()
  micros.push((Clock.monotonic() - start).micros())
  answer
}

fn Times.total(self) -> Int { @planning.sum() + @doubles.sum() + @singles.sum() }

// A median says more than a mean on a shared machine, where a few steps are held up for long.
fn Times.summary(self) -> LogLine {
  (doubles, singles) = (median(@doubles), median(@singles))
  "{@planning.sum()} us to plan, and medians of {doubles} us for F64 and {singles} us for F32"
}

fn median(numbers: [Int]) -> Int { numbers.sorted()[numbers.size / 2] }
