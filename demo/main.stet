// Simulates a battery warming up, packs each step's temperatures, and checks that they come back.
//
// Its arguments are the number of points along each side of the mesh, so 100 makes a million, and
// the depth.
import meshpack { Depth, Packer, Plan, Unpacker, Value }
import ./battery { Battery }

const step_count = 50

// A mesh of 1625 points each way is the largest that a plan can number.
type Side = Int where 3 <= it <= 1625

fn main() -> u8 {
  (side, depth) = settings_from_arguments() else {
    Log.line(
      "usage: demo [POINTS_PER_SIDE [DEPTH]], with a side from 3 to 1625 and a depth from 1 to 8"
    )
    return 2
  }

  var battery = Battery.new(side)
  Console.print(
    "{battery.kelvin.size.with_commas()} points, {battery.connections.size.with_commas()} connections"
  )

  // One plan serves every field and every step.
  start = Clock.monotonic()
  plan = Plan.new(battery.material_numbers(), battery.connections)
  Console.print("planned in {milliseconds(Clock.monotonic() - start)}")

  var doubles = Trial<F64>.new(plan, depth), singles = Trial<F32>.new(plan, depth)
  for _ in 0..step_count {
    battery.advance()
    doubles.add_step(battery.kelvin)
    singles.add_step(battery.kelvin.map(kelvin => F32(kelvin)))
  }

  Console.print("all {step_count} steps came back exactly")
  Console.print("F64: {doubles.summary(plan.point_count())}")
  Console.print("F32: {singles.summary(plan.point_count())}")
  0
}

fn settings_from_arguments() -> (Side, Depth)? {
  match Env.args() {
    [] => (30, 1)
    [side] => (try Side.of(try side.to_int()), 1)
    [side, depth] => (try Side.of(try side.to_int()), try Depth.of(try depth.to_int()))
    else => none
  }
}

type Trial<T: Value> {
  packer: Packer<T>,
  unpacker: Unpacker<T>,
  unpacked: List<T> = [],
  packed_bytes: Int = 0,
  packing: Duration = 0s,
  unpacking: Duration = 0s,
}

fn Trial.new(plan: Plan, depth: Depth) -> Trial<T> {
  Trial { packer: Packer<T>.new(plan, depth: depth), unpacker: Unpacker<T>.new(plan) }
}

fn Trial.add_step<T: Value + Equal>(edit self, values: [T]) {
  start = Clock.monotonic()
  packed = @packer.pack(values)
  middle = Clock.monotonic()
  @unpacker.unpack_into(packed, edit @unpacked)
  @unpacking += Clock.monotonic() - middle
  @packing += middle - start
  @packed_bytes += packed.size
  if @unpacked != values { panic("a step didn't come back") }
}

fn Trial.summary(self, point_count: Size) -> Text {
  bits = F64(8 * @packed_bytes) / F64(step_count * point_count)
  "{bits.to_fixed(2)} bits a value, {milliseconds(@packing / step_count)} to pack a step, "
    + "{milliseconds(@unpacking / step_count)} to unpack it"
}

fn milliseconds(duration: Duration) -> Text {
  "{(1000.0 * duration.float_seconds()).to_fixed(1)} ms"
}
