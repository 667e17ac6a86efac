fn parts_of(symbols: Str) -> List<Part> {
  symbols.words().map(word => Part.parse(word) else panic("not a part"))
}

expect parts_of("s h 2 g") == Arm.starter().parts
expect parts_of("slider hinge rod2 gripper") == Arm.starter().parts
expect Part.parse("rod5") is none

expect Arm.assemble([]) fails :no_gripper
expect Arm.assemble(parts_of("s h 2")) fails :no_gripper
expect Arm.assemble(parts_of("s g 2")) fails :gripper_before_tip
expect Arm.assemble(parts_of("s g g")) fails :gripper_before_tip
expect Arm.assemble(parts_of("g")) fails :no_segment
expect Arm.assemble(parts_of("h 2 g")) fails :idle_hinge
expect Arm.assemble(parts_of("2 h g")) fails :idle_hinge
expect Arm.assemble(parts_of("2 h h 2 g")) fails :idle_hinge
expect Arm.assemble(parts_of("1 1 1 1 1 1 1 1 g")) fails :too_many_parts

test "a larger arm wears out sooner" {
  expect Arm.assemble(parts_of("1 g")).life() == 12
  expect Arm.assemble(Arm.starter().parts).life() == 10
  expect Arm.assemble(parts_of("2 h 1 h 3 h 1 g")).life() == 6
}
