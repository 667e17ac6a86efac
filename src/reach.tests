import ./grid { Side }

fn tips(parts: [Part], others: [Square] = []) -> Text {
  found = all(Arm.assemble(parts), Side.bottom.stand, others)
  grid.squares.filter(each => found.any(way => way.tip == each)).map(each => each.name()).join(" ")
}

expect tips([:rod4, :gripper]) == "b11 j11"
expect tips([:rod4, :gripper], [Square { column: 2, row: 10 }]) == "j11"
expect tips([:rod1, :hinge, :rod4, :gripper]) == "e7 g7 b10 j10 a11 k11"
expect tips([:rod1, :hinge, :rod2, :rod3, :hinge, :rod1, :gripper]).contains("f6")

test "the starting arm reaches no prize" {
  found = all(Arm.starter(), each(Side.all).stand, [])
  expect found.size > 10
  expect found.all(way => way.tip.prize() is none)
}

// Every list of settings that has the right number and kinds, whatever it would hit.
fn every_setting(parts: [Part]) -> List<List<Setting>> {
  pointing = Direction.all.map(way => Setting.point(way))
  sliding: List<Setting> = [:slide(1), :slide(2), :slide(3)]
  var lists = pointing.map(first => List.filled(1, first))
  for part in parts {
    if part is :hinge {
      lists = lists.flat_map(list => pointing.map(next => list + [next]))
    }

    if part is :slider {
      lists = lists.flat_map(list => sliding.map(next => list + [next]))
    }
  }

  lists
}

type Segment = Part where it.is_segment()

test "the search finds just the settings that can be traced" (
  first: Segment,
  more: [(Bool, Segment)],
  side: Side,
  others: List<Square>,
) {
  var parts: List<Part> = [first]
  for (is_hinged, segment) in more.first_items(3) {
    if is_hinged { parts.push(:hinge) }
    parts.push(segment)
  }

  tried = Arm.assemble(parts + [:gripper])
  found = all(tried, side.stand, others)
  var count = 0
  for settings in every_setting(tried.parts) {
    path = pose.trace(side.stand, pose.of_settings(tried, settings), others) catch _ { continue }
    expect found.has(Reach { tip: path[path.size - 1], length: path.size - 1, settings })
    count += 1
  }

  expect found.size == count
  expect found.map(way => way.length).is_sorted()
}
