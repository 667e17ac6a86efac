test "a new bench has the whole supply, and looks the same from every side" (seed: u16) {
  var rng = random.new(seed)
  bench = strew(edit rng)
  for kind in Part.all {
    expect bench.count((_, part) => part == kind) == 4 * supply(kind)
  }

  for square, part in bench {
    expect not square.is_solid() and square.prize() is none
    expect bench.get(square.turned()) == part
  }
}

test "every robot starts within reach of two grippers, hinges and sliders" (seed: u16, side: Side) {
  var rng = random.new(seed)
  bench = strew(edit rng)
  tips = Set.of(reach.all(Arm.starter(), side.stand, []).map(way => way.tip))
  for kind in [Part.gripper, Part.hinge, Part.slider] {
    expect tips.count(tip => bench.get(tip) == kind) >= 2
  }
}
