// Simulates a battery warming up, packs each step's temperatures, and checks that they come back.
//
// Its argument is the number of points along each side of the mesh, so 100 makes a million.
import meshpack { Packer, Plan, Unpacker, Value }
import ./battery { Battery }

const step_count = 50

fn main() -> u8 {
  side = side_from_arguments() else {
    Log.line("usage: demo [POINTS_PER_SIDE], from 3 to 1625")
    return 2
  }

  var battery = Battery.new(side)
  Console.print(
    "{battery.kelvin.size.with_commas()} points, {battery.connections.size.with_commas()} connections"
  )

  // One plan serves every field and every step.
  start = Clock.monotonic()
  plan = Plan.new(battery.material_numbers(), battery.connections)
  Console.print("planned in {milliseconds(Clock.monotonic() - start)}")

  var doubles = Trial<F64>.new(plan), singles = Trial<F32>.new(plan)
  for _ in 0..step_count {
    battery.advance()
    doubles.add_step(battery.kelvin)
    singles.add_step(battery.kelvin.map(kelvin => F32(kelvin)))
  }

  Console.print("all {step_count} steps came back exactly")
  Console.print("F64: {doubles.summary(plan.point_count())}")
  Console.print("F32: {singles.summary(plan.point_count())}")
  0
}

// A mesh of 1625 points each way is the largest that a plan can number.
fn side_from_arguments() -> Size? {
  match Env.args() {
    [] => 30
    [argument] if argument.to_int() is some(side) and 3 <= side <= 1625 => side
    else => none
  }
}

type Trial<T: Value> {
  packer: Packer<T>,
  unpacker: Unpacker<T>,
  unpacked: List<T> = [],
  packed_bytes: Int = 0,
  packing: Duration = 0s,
  unpacking: Duration = 0s,
}

fn Trial.new(plan: Plan) -> Trial<T> {
  Trial { packer: Packer<T>.new(plan), unpacker: Unpacker<T>.new(plan) }
}

fn Trial.add_step<T: Value + Equal>(edit self, values: [T]) {
  start = Clock.monotonic()
  packed = @packer.pack(values)
  middle = Clock.monotonic()
  @unpacker.unpack_into(packed, edit @unpacked)
  @unpacking += Clock.monotonic() - middle
  @packing += middle - start
  @packed_bytes += packed.size
  if @unpacked != values { panic("a step didn't come back") }
}

fn Trial.summary(self, point_count: Size) -> Text {
  bits = F64(8 * @packed_bytes) / F64(step_count * point_count)
  "{bits.to_fixed(2)} bits a value, {milliseconds(@packing / step_count)} to pack a step, "
    + "{milliseconds(@unpacking / step_count)} to unpack it"
}

fn milliseconds(duration: Duration) -> Text {
  "{(1000.0 * duration.float_seconds()).to_fixed(1)} ms"
}
