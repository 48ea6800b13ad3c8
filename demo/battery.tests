import meshpack { Packer, Plan }

// Returns the size of a step that's packed after the one before it, and then its size as a key
// step.
fn packed_sizes(plan: Plan, before: [F64], now: [F64]) -> (Size, Size) {
  var packer = Packer<F64>.new(plan)
  _ = packer.pack(before)
  following = packer.pack(now)
  packer.restart()
  (following.size, packer.pack(now).size)
}

test "the last step, the connections and the materials each make a step smaller" {
  var battery = Battery.new(16)
  for _ in 0..3 { battery.advance() }
  before = battery.kelvin
  battery.advance()

  materials = battery.material_numbers()
  all_alike = materials.map(_ => u32(0))
  (size, without_last_step) =
    packed_sizes(Plan.new(materials, battery.connections), before, battery.kelvin)
  (without_connections, _) = packed_sizes(Plan.new(materials, []), before, battery.kelvin)
  (without_materials, _) =
    packed_sizes(Plan.new(all_alike, battery.connections), before, battery.kelvin)

  bit_for_each_point = materials.size / 8
  expect size + bit_for_each_point < without_last_step
  expect size + bit_for_each_point < without_connections
  expect size + bit_for_each_point < without_materials
}
