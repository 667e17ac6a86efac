// How an arm's joints are set, and which squares it then covers.
import ./arm { Arm, Part }
import ./grid { Direction, Square }

// Which way one part points, and how many squares it spans. A pose has a Span for each part of an
// arm, from the shoulder to the tip.
pub data Span { direction: Direction, length: Int }

// What a player says for one joint: a direction for the shoulder or a hinge, or a slider's length.
pub type Setting = point(Direction) | slide(Int)

// The settings don't suit this arm's joints.
pub data WrongSettings {}

pub type Collision = edge | solid(Square) | own_arm(Square) | other_arm(Square)

// Works out the pose from a setting for the shoulder, and one for each hinge and slider in order.
pub fn of_settings(arm: Arm, settings: [Setting]) -> List<Span> fails WrongSettings {
  // A rod can't stretch, and an arm can only bend at a hinge.
  claim if succeeds { is_possible(arm.parts, result) }

  // It's the pose that the player asked for, and no settings that suit the arm are refused.
  claim succeeds == (asked_for(arm.parts, settings) succeeds)
  claim if succeeds { result == asked_for(arm.parts, settings) }

  some(:point(first)) = settings.first() else fail WrongSettings {}
  var pose = List<Span>(), direction = first, used = 1
  for at, part in arm.parts {
    spec whole = asked_for(arm.parts, settings)
    spec rest = onward(arm.parts[at..], direction, settings[used..])

    invariant (whole succeeds) == (rest succeeds)
    invariant if whole succeeds { whole == pose + rest }

    var length = part.shortest
    if part is :hinge | :slider {
      match settings.get(used) {
        some(:point(way)) if part is :hinge => direction = way
        some(:slide(n)) if part is :slider and part.shortest <= n <= part.longest => length = n
        else => fail WrongSettings {}
      }

      used += 1
    }

    pose.push(Span { direction, length })
  }

  if used != settings.size { fail WrongSettings {} }
  pose
}

// Returns the squares that a pose covers, from the robot's stand to its gripper. `others` are the
// squares that other robots' arms cover.
pub fn trace(stand: Square, pose: [Span], others: [Square]) -> List<Square> fails Collision {
  require every span in pose { span.length >= 0 }
  claim if succeeds { follows(result, stand, pose) }
  claim if succeeds {
    every square in result[1..] { not square.is_solid() and not others.has(square) }
  }

  claim if succeeds { has_no_repeats(result) }

  // A pose is refused only if something is in its way.
  claim succeeds == (laid_out([stand], pose, others) succeeds)
  claim if succeeds { result == laid_out([stand], pose, others) }

  var path: List<Square> = [stand]
  for span in pose { extend(edit path, span, others) }

  path
}

// Adds the squares that one more part covers.
pub fn extend(edit path: List<Square>, span: Span, others: [Square]) fails Collision {
  require path.size > 0, span.length >= 0
  claim if succeeds { path.size == (old path).size + span.length }
  claim every at in 0..(old path).size { path[at] == (old path)[at] }
  claim every at in (old path).size..path.size {
    is_step(path[at - 1], span.direction, path[at])
      and not path[at].is_solid()
      and not others.has(path[at])
  }

  claim if has_no_repeats(old path) { has_no_repeats(path) }
  claim succeeds == (stretched(old path, span.direction, span.length, others) succeeds)
  claim if succeeds {
    path == stretched(old path, span.direction, span.length, others)
  }

  for done in 0..span.length {
    spec whole = stretched(old path, span.direction, span.length, others)
    spec rest = stretched(path, span.direction, span.length - done, others)

    invariant (whole succeeds) == (rest succeeds)
    invariant if whole succeeds { whole == rest }

    square = path[path.size - 1].neighbor(span.direction) else fail Collision.edge
    if square.is_solid() { fail Collision.solid(square) }
    if others.has(square) { fail Collision.other_arm(square) }
    if path.has(square) { fail Collision.own_arm(square) }
    path.push(square)
  }
}

// The rule of a move. Gives the squares from the stand to the gripper of an arm that's set this
// way, and fails if it can't be.
pub spec fn route(parts: [Part], stand: Square, settings: [Setting], others: [Square]) -> [Square]
    fails WrongSettings | Blocked {
  laid_out([stand], asked_for(parts, settings), others)
}

// The pose that a player's settings ask for, as the rules page has it. The first points the
// shoulder.
pub spec fn asked_for(parts: [Part], settings: [Setting]) -> [Span] fails WrongSettings {
  some(:point(shoulder)) = settings.first() else fail WrongSettings {}
  onward(parts, shoulder, settings[1..])
}

// Each hinge and slider uses up the next setting, and none may be left over.
pub spec fn onward(parts: [Part], direction: Direction, settings: [Setting]) -> [Span]
    fails WrongSettings {
  part = parts.first() else {
    if not settings.is_empty() { fail WrongSettings {} }
    return []
  }

  match part {
    :hinge => {
      some(:point(way)) = settings.first() else fail WrongSettings {}
      [Span { direction: way, length: 0 }] + onward(parts[1..], way, settings[1..])
    }
    :slider => {
      some(:slide(length)) = settings.first() else fail WrongSettings {}
      if not (1 <= length <= 3) { fail WrongSettings {} }
      [Span { direction, length }] + onward(parts[1..], direction, settings[1..])
    }
    else => [Span { direction, length: rod_length(part) }] + onward(parts[1..], direction, settings)
  }
}

spec fn rod_length(part: Part) -> Int {
  match part {
    :rod1 => 1
    :rod2 => 2
    :rod3 => 3
    :rod4 => 4
    else => 0
  }
}

// An arm would leave the bench, or meet a post, a stand, another arm or itself.
pub data Blocked {}

// The squares that an arm covers if it has come as far as `path`, and goes on in this pose.
pub spec fn laid_out(path: [Square], pose: [Span], others: [Square]) -> [Square] fails Blocked {
  claim if succeeds { result.size >= path.size }

  span = pose.first() else return path
  laid_out(stretched(path, span.direction, span.length, others), pose[1..], others)
}

pub spec fn stretched(
  path: [Square],
  direction: Direction,
  length: Int,
  others: [Square],
) -> [Square] fails Blocked {
  claim if succeeds { result.size >= path.size }

  if length <= 0 { return path }
  from = path.last() else fail Blocked {}
  (column, row) = match direction {
    :up => (from.column, from.row - 1)
    :down => (from.column, from.row + 1)
    :left => (from.column - 1, from.row)
    :right => (from.column + 1, from.row)
  }

  if not (0 <= column <= 10 and 0 <= row <= 10) { fail Blocked {} }
  next = Square { column, row }
  if next.is_solid() or others.has(next) or path.has(next) { fail Blocked {} }
  stretched(path + [next], direction, length - 1, others)
}

pub spec fn has_no_repeats(path: [Square]) -> Bool {
  every later in 0..path.size {
    every earlier in 0..later { path[earlier] != path[later] }
  }
}

pub spec fn is_possible(parts: [Part], pose: [Span]) -> Bool {
  pose.size == parts.size and every at in 0..parts.size {
    parts[at].shortest <= pose[at].length <= parts[at].longest
      and (at == 0 or parts[at] is :hinge or pose[at].direction == pose[at - 1].direction)
  }
}

// Says that `path` starts at the stand, and then takes each step of the pose with none left out.
pub spec fn follows(path: [Square], stand: Square, pose: [Span]) -> Bool {
  path.size == 1 + steps(pose).size
    and path[0] == stand
    and every at, step in steps(pose) { is_step(path[at], step, path[at + 1]) }
}

spec fn is_step(from: Square, direction: Direction, to: Square) -> Bool {
  to.column == from.column + direction.columns and to.row == from.row + direction.rows
}

// A pose as one direction for each square that it covers.
spec fn steps(pose: [Span]) -> [Direction] {
  last = pose.last() else return []
  steps(pose[..pose.size - 1]) + range_list(0, last.length).map(_ => last.direction)
}
