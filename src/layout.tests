test "a new bench has the whole supply, and looks the same from every side" (seed: u16) {
  var rng = random.new(seed)
  loose_parts = strew(edit rng)
  for kind in Part.all {
    expect loose_parts.count((_, part) => part == kind) == 4 * supply(kind)
  }

  for square, part in loose_parts {
    expect not square.is_solid() and square.prize() is none
    expect loose_parts.get(square.turned()) == part
  }
}

test "every robot starts within reach of two grippers, hinges and sliders" (seed: u16, side: Side) {
  var rng = random.new(seed)
  loose_parts = strew(edit rng)
  tips = Set.of(reach.all(Arm.starter(), side.stand, []).map(way => way.tip))
  for kind in [Part.gripper, Part.hinge, Part.slider] {
    expect tips.count(tip => loose_parts.get(tip) == kind) >= 2
  }
}
