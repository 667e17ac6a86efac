// Finds every way to set an arm's joints without hitting anything.
import ./arm { Arm, Part }
import ./grid { Direction, Square }
import ./pose { Setting, Span }

// With these settings, the arm ends on `tip` and covers `length` squares.
pub data Reach { tip: Square, length: Int, settings: List<Setting> }

// Lists the shortest first. `others` are the squares that other robots' arms cover.
pub fn all(arm: Arm, stand: Square, others: [Square]) -> List<Reach> {
  // It finds every way that the rule of a move allows, and no other.
  claim every way: Reach { result.has(way) == is_way(way, arm.parts, stand, others) }
  claim every at in 1..result.size { result[at - 1].length <= result[at].length }

  var found = List<Reach>()
  for at, direction in Direction.all {
    invariant every way: Reach {
      found.has(way) == (is_way(way, arm.parts, stand, others) and points_next(way, 0, at))
    }

    search(edit found, arm.parts, direction, [stand], [:point(direction)], others)
  }

  found.sorted_by(reach => reach.length)
}

// Tries each setting of the parts that are left, for an arm that has come as far as `path`.
// allow(deep-input): it goes one level deeper for each part, and an arm has at most eight.
fn search(
  edit found: List<Reach>,
  parts: [Part],
  direction: Direction,
  path: [Square],
  settings: [Setting],
  others: [Square],
) {
  claim terminates
  claim every way: Reach {
    found.has(way)
      == ((old found).has(way) or carries_on(way, parts, direction, path, settings, others))
  }

  part = parts.first()
    else return found.push(Reach { tip: path[path.size - 1], length: path.size - 1, settings })

  if part is :hinge {
    for at, bend in Direction.all {
      invariant every way: Reach {
        found.has(way)
          == ((old found).has(way)
            or (carries_on(way, parts, direction, path, settings, others)
              and points_next(way, settings.size, at)))
      }

      search(edit found, parts[1..], bend, path, settings + [:point(bend)], others)
    }

    return
  }

  for length in part.shortest..=part.longest {
    invariant every way: Reach {
      found.has(way)
        == ((old found).has(way)
          or (carries_on(way, parts, direction, path, settings, others)
            and next_length(way, part, settings.size) < length))
    }

    var longer = copy path, chosen = copy settings
    pose.extend(edit longer, Span { direction, length }, others) catch _ { continue }
    if part is :slider { chosen.push(:slide(length)) }
    search(edit found, parts[1..], direction, longer, chosen, others)
  }
}

// Says that the rule of a move allows this way's settings, and that they end where it says.
pub spec fn is_way(way: Reach, parts: [Part], stand: Square, others: [Square]) -> Bool {
  pose.route(parts, stand, way.settings, others) returns path and is_end_of(way, path)
}

spec fn is_end_of(way: Reach, path: [Square]) -> Bool {
  path.last() == way.tip and way.length == path.size - 1
}

// The same, for a way that begins with `settings`, which have brought the arm as far as `path`.
spec fn carries_on(
  way: Reach,
  parts: [Part],
  direction: Direction,
  path: [Square],
  settings: [Setting],
  others: [Square],
) -> Bool {
  settings.is_prefix_of(way.settings)
    and pose.onward(parts, direction, way.settings[settings.size..]) returns spans
    and pose.laid_out(path, spans, others) returns whole
    and is_end_of(way, whole)
}

// Says that the setting at `at` is one of the first `count` directions.
spec fn points_next(way: Reach, at: Int, count: Int) -> Bool {
  way.settings.get(at) is some(:point(direction)) and Int(direction) < count
}

// How many squares this part spans, if a slider's length would be the setting at `at`.
spec fn next_length(way: Reach, part: Part, at: Int) -> Int {
  if part is :slider and way.settings.get(at) is some(:slide(length)) {
    length
  } else {
    part.shortest
  }
}
