// Finds every way to set an arm's joints without hitting anything.
import ./arm { Arm, Part }
import ./grid { Direction, Square }
import ./pose { Setting, Span }

// With these settings, the arm ends on `tip` and covers `length` squares.
pub data Reach { tip: Square, length: Int, settings: List<Setting> }

// Lists the shortest first. `others` are the squares that other robots' arms cover.
pub fn all(arm: Arm, stand: Square, others: [Square]) -> List<Reach> {
  var found = List<Reach>()
  for direction in Direction.all {
    search(edit found, arm.parts, direction, [stand], [:point(direction)], others)
  }

  found.sorted_by(reach => reach.length)
}

// Tries each setting of the parts that are left, for an arm that has come as far as `path`.
// allow(deep-input): it goes one level deeper for each part, and an arm has at most eight.
fn search(
  edit found: List<Reach>,
  parts: [Part],
  direction: Direction,
  path: [Square],
  settings: [Setting],
  others: [Square],
) {
  claim terminates

  part = parts.first()
    else return found.push(Reach { tip: path[path.size - 1], length: path.size - 1, settings })

  if part is :hinge {
    for way in Direction.all {
      search(edit found, parts[1..], way, path, settings + [:point(way)], others)
    }

    return
  }

  for length in part.shortest..=part.longest {
    var longer = copy path, chosen = copy settings
    pose.extend(edit longer, Span { direction, length }, others) catch _ { continue }
    if part is :slider { chosen.push(:slide(length)) }
    search(edit found, parts[1..], direction, longer, chosen, others)
  }
}
