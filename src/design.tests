import ./drawing

test "a stopgap can be made from any rod or slider" {
  for part in Part.all.filter(part => part.is_segment()) {
    expect stopgaps.any(design => design.arm.parts == [part, :gripper])
  }
}

test "every other design reaches prizes, and as many from each side" {
  center = Area.of(grid.squares.filter(square => square.prize() is not none))
  for designs in prize_families {
    for design in designs {
      prizes = design.reaches[0].within(center).size()
      expect prizes >= 2 and design.arm.life() == designs[0].arm.life()
      expect design.reaches.all(area => area.within(center).size() == prizes)
    }
  }
}

test "the best design reaches all nine prizes" {
  best = prize_families[2].max_by(design => design.points) else panic("there are no designs")
  expect drawing.symbols(best.arm.parts) == "S H S S H S G"
  expect best.points == 27
}
