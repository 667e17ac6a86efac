// Plays whole games through the referee, and checks each step against the brief's rules. The
// geometry here is written from the rules page, and shares no code with the game's.
import random
import ./arm { Part }
import ./command
import ./game { Game, Robot }
import ./grid { Square }
import ./referee

type Point = (Int, Int)

const stands: List<Point> = [(5, 10), (0, 5), (5, 0), (10, 5)]
const posts: List<Point> = [(5, 3), (3, 5), (7, 5), (5, 7)]

const headings: List<(Text, Point)> = [
  ("up", (0, -1)),
  ("down", (0, 1)),
  ("left", (-1, 0)),
  ("right", (1, 0)),
]

// What a player would type for the joints so far, and where that has brought the arm.
data Attempt { words: Text, heading: Point, covered: List<Point> }

fn point_of(square: Square) -> Point { (square.column, square.row) }

fn stand_of(robot: Robot) -> Point {
  stands["ABCD".find_bytes(robot.side.letter) else panic("no side")]
}

// Every setting of a robot's joints, whatever it would hit.
fn attempts(robot: Robot) -> List<Attempt> {
  var all = headings.map(((word, heading)) => Attempt { words: word, heading, covered: [] })
  for part in robot.arm.parts {
    all = all.flat_map(so_far => match part {
      :gripper => List.filled(1, so_far)
      :hinge => headings.map(((word, heading)) => Attempt {
        ..so_far,
        words: "{so_far.words} {word}",
        heading,
      })
      :slider => List.filled_by(3, n => longer(so_far, robot, n + 1, " {n + 1}"))
      else => List.filled(1, longer(so_far, robot, part.symbol.to_int() else panic("no rod"), ""))
    })
  }

  all
}

fn longer(so_far: Attempt, robot: Robot, length: Int, word: Str) -> Attempt {
  (x, y) = so_far.covered.last() else stand_of(robot)
  more =
    List.filled_by(length, n => (x + so_far.heading.0 * (n + 1), y + so_far.heading.1 * (n + 1)))
  Attempt { ..so_far, words: so_far.words + word, covered: so_far.covered + more }
}

// Returns the square that an attempt would take something from, if it's a fair move.
fn target(state: Game, seat: Size, attempt: Attempt) -> Square? {
  var taken = stands + posts
  for other, robot in state.robots {
    if other != seat { taken.extend(robot.covered.map(square => point_of(square))) }
  }

  for point in attempt.covered {
    if not (0 <= point.0 <= 10 and 0 <= point.1 <= 10) or taken.has(point) { return none }
    taken.push(point)
  }

  (column, row) = try attempt.covered.last()
  square = Square { column, row }
  if state.bench.has(square) or state.prizes.has(square) { square } else { none }
}

// Returns the reply, or none if the line was refused.
fn type_line(edit state: Game, seat: Size, line: Str) -> Text? {
  {
    match command.parse(line) {
      :ask(question) => referee.answer(state, seat, question)
      :make(move) => referee.make(edit state, seat, move)
      else => panic("that isn't about a game")
    }
  } catch _ {
    return none
  }
}

// Strings together some of the tray, with a hinge wherever one will go.
fn design(tray: [Part], edit rng: random.Rng) -> Text {
  var segments = tray.filter(part => part is not :hinge | :gripper)
  var hinges = tray.count(part => part is :hinge), words = ""
  rng.shuffle(edit segments)
  for at, part in segments.first_items(rng.between(2, 4)) {
    if at > 0 and hinges > 0 {
      words.add("hinge ")
      hinges -= 1
    }

    words.add("{part.name} ")
  }

  "{words}gripper"
}

fn play_turn(edit state: Game, seat: Size, edit rng: random.Rng) {
  robot = copy state.robots[seat]
  var tries = attempts(robot)
  rng.shuffle(edit tries)

  // The list has every square that can be taken, and no other.
  listing = type_line(edit state, seat, "reach") else panic("reach was refused")
  listed = Set.of(listing.words().filter_map(word => Square.parse(word)))
  expect listed == Set.of(tries.filter_map(attempt => target(state, seat, attempt)))

  // Go for a gripper if there's none in the tray, and then for a prize.
  tries.sort_by(attempt => match target(state, seat, attempt) {
    none => 0
    some(square) if state.bench.get(square) == :gripper => if robot.tray.has(:gripper) {
      4
    } else {
      1
    }
    some(square) => if state.prizes.has(square) { 2 } else { 3 }
  })

  was = copy state
  for attempt in tries.filter(each => target(was, seat, each) is none).first_items(20) {
    expect type_line(edit state, seat, "take {attempt.words}") is none
  }

  for attempt in tries {
    square = target(was, seat, attempt) else continue
    expect type_line(edit state, (seat + 1) % was.robots.size, "take {attempt.words}") is none
    expect type_line(edit state, seat, "take {attempt.words}") is not none
    now = state.robots[seat]
    expect now.tray
      == robot.tray
        + was.bench.keys().filter(at => at == square).filter_map(at => was.bench.get(at))
    expect (now.points > robot.points) == was.prizes.has(square)
    expect now.covered.map(at => point_of(at))
      == if now.turns_left > 0 { attempt.covered } else { [] }
    if state.shift() == was.shift() {
      expect not state.bench.has(square) and not state.prizes.has(square)
      expect state.bench.size + state.prizes.size == was.bench.size + was.prizes.size - 1
    }

    return
  }

  expect type_line(edit state, seat, "pass") is not none
}

// Returns the game as it ends.
fn play_game(robot_count: Size, seed: u64) -> Game {
  names: List<Text> = ["ann", "bob", "cy", "dee"]
  var state = Game.new(names[..robot_count], seed), rng = random.new(seed)
  var turns_left = List.filled(robot_count, 10), turns = 0
  while state.turn() is some(seat) {
    expect turns_left[seat] > 0
    if turns_left[seat] == 1 or rng.below(12) == 0 {
      parts = design(state.robots[seat].tray, edit rng)
      if type_line(edit state, seat, "fit {parts}") is not none {
        turns_left[seat] = 14 - parts.words().count()
      }
    }

    play_turn(edit state, seat, edit rng)
    turns_left[seat] -= 1
    turns += 1
    expect turns <= 24 * robot_count
    expect state.robots.map(robot => Int(robot.turns_left)) == turns_left
  }

  state
}

test "whole games keep to the rules" {
  set_time_limit(120s)
  robot_count = each(2, 3, 4)
  games = List.filled_by(8, seed => play_game(robot_count, u64(seed)))

  // These show that the games got far enough to try something.
  expect games.any(ended => ended.round == 24)
  expect games.any(ended => ended.robots.any(robot => robot.points > 0))
}
