// Plays whole games through the referee, and checks each step against the brief's rules. The
// geometry here is written from the rules page, and shares no code with the game's.
import random
import ./arm { Arm, Part }
import ./game { Game, Robot }
import ./grid { Square }
import ./helpers { type_line }

type Point = (Int, Int)

const stands: List<Point> = [(5, 10), (0, 5), (5, 0), (10, 5)]
const posts: List<Point> = [(5, 3), (3, 5), (7, 5), (5, 7)]

const headings: List<(Text, Point)> = [
  ("up", (0, -1)),
  ("down", (0, 1)),
  ("left", (-1, 0)),
  ("right", (1, 0)),
]

// What a player would type for the joints so far, and where that has brought the arm.
data Attempt { words: Text, heading: Point, covered: List<Point> }

fn point_of(square: Square) -> Point { (square.column, square.row) }

fn stand_of(robot: Robot) -> Point {
  stands["ABCD".find_bytes(robot.side.letter) else panic("no side")]
}

// Every setting of a robot's joints, whatever it would hit.
fn attempts(robot: Robot) -> List<Attempt> {
  var all = headings.map(((word, heading)) => Attempt { words: word, heading, covered: [] })
  for part in robot.arm.parts {
    all = all.flat_map(so_far => match part {
      :gripper => List.filled(1, so_far)
      :hinge => headings.map(((word, heading)) => Attempt {
        ..so_far,
        words: "{so_far.words} {word}",
        heading,
      })
      :slider => List.filled_by(3, n => longer(so_far, robot, n + 1, " {n + 1}"))
      else => List.filled(1, longer(so_far, robot, part.symbol.to_int() else panic("no rod"), ""))
    })
  }

  all
}

fn longer(so_far: Attempt, robot: Robot, length: Int, word: Str) -> Attempt {
  (x, y) = so_far.covered.last() else stand_of(robot)
  more =
    List.filled_by(length, n => (x + so_far.heading.0 * (n + 1), y + so_far.heading.1 * (n + 1)))
  Attempt { ..so_far, words: so_far.words + word, covered: so_far.covered + more }
}

// Returns the square that an attempt would take something from, if it's a fair move.
fn target(state: Game, seat: Size, attempt: Attempt) -> Square? {
  var taken = stands + posts
  for other, robot in state.robots {
    if other != seat { taken.extend(robot.covered.map(square => point_of(square))) }
  }

  for point in attempt.covered {
    if not (0 <= point.0 <= 10 and 0 <= point.1 <= 10) or taken.has(point) { return none }
    taken.push(point)
  }

  (column, row) = try attempt.covered.last()
  square = Square { column, row }
  if state.loose_parts.has(square) or state.prizes.has(square) { square } else { none }
}

// One entry in a list of what's in reach.
pub data Entry { square: Square, thing: Text, words: List<Text> }

// Reads the entries that follow a list's heading.
pub fn entries(reply: Str) -> List<Entry> {
  var found = List<Entry>()
  for word in (reply.cut_text("):").1 else "").words() {
    if Square.parse(word) is some(square) {
      found.push(Entry { square, thing: "", words: [] })
    } else {
      edit entry = found[found.size - 1]
      if entry.thing == "" { entry.thing = word } else { entry.words.push(word) }
    }
  }

  found
}

fn Entry.spelled_out(self) -> Text {
  @words.map(word => headings.first_where(((name, _)) => name[..1] == word)?.0 else word).join(" ")
}

fn fair_attempts(state: Game, seat: Size, robot: Robot) -> List<(Square, Attempt)> {
  attempts(robot).filter_map(attempt => (try target(state, seat, attempt), attempt))
}

// A list has each square that can be taken, once, with what lies there and a shortest way to it.
fn check_list(state: Game, listed: [Entry], fair: [(Square, Attempt)]) {
  squares = Set.of(fair.map(((square, _)) => square))
  expect Set.of(listed.map(entry => entry.square)) == squares and listed.size == squares.size
  for entry in listed {
    expect entry.thing
      == (state.loose_parts.get(entry.square)?.name
        else state.prizes.get(entry.square)?.name
        else "")
    ways = fair.filter(((square, _)) => square == entry.square).map(((_, attempt)) => attempt)
    words = entry.spelled_out()
    shortest = ways.map(way => way.covered.size).min()
    expect ways.first_where(way => way.words == words)?.covered.size == shortest
  }
}

// Typing an entry back in takes its square, and naming just the square makes the very same move.
fn check_entry(state: Game, seat: Size, entry: Entry, fair: [(Square, Attempt)]) {
  name = entry.square.name()
  var by_settings = copy state, by_square = copy state
  news = type_line(edit by_settings, seat, "take {entry.words.join(" ")}")
  expect news.contains(" sets {entry.spelled_out()} and takes the {entry.thing} at {name}")
  expect type_line(edit by_square, seat, "take {name}") == news
  expect by_square.robots == by_settings.robots

  // Asking about the square gives every way to it, beginning with that one.
  var asked = copy state
  reply = type_line(edit asked, seat, "reach {name}")
  ways = reply.lines()[1..].map(line => Text(line.trim()))
  expect ways.first() == entry.spelled_out()
  expect ways.sorted()
    == fair.filter(((square, _)) => square == entry.square).map(((_, way)) => way.words).sorted()
}

// A plan shows what the arm would reach as the other arms now lie, whoever's turn it is. Returns
// that list, which is empty if the plan was refused.
fn check_plan(state: Game, seat: Size, parts: Str) -> List<Entry> {
  var asked = copy state
  listed = entries(type_line(edit asked, seat, "plan {parts}") catch _ { return [] })
  planned = Arm.assemble(parts.words().map(word => Part.parse(word) else panic("not a part")))
  robot = Robot { ..state.robots[seat], arm: planned }
  check_list(state, listed, fair_attempts(state, seat, robot))
  listed
}

// A hint's command is accepted, and does what its reason says. It never lets an arm wear out early
// while there's another to be made.
fn check_hint(state: Game, seat: Size) {
  var after = copy state
  advice = type_line(edit after, seat, "hint")
  [first, why] = advice.lines() else panic("a hint has two lines")
  expect why.size <= 80
  line = first.strip_prefix("Hint: ") else panic("a hint begins with its command")
  news = type_line(edit after, seat, line)
  if news.lines()[0].cut_text(" and takes ").1 is some(haul) {
    expect why.starts_with("That takes {haul.trim_suffix(".")}")
  }

  robot = state.robots[seat]
  if line == "pass" { expect fair_attempts(state, seat, robot).is_empty() }
  can_refit = robot.tray.has(:gripper) and robot.tray.any(part => part is not :hinge | :gripper)
  if can_refit and state.round < 24 { expect after.robots[seat].is_working() }
}

// Strings together some of the tray, with a hinge wherever one will go.
pub fn random_arm(tray: [Part], edit rng: random.Rng) -> Text {
  var segments = tray.filter(part => part is not :hinge | :gripper)
  var hinges = tray.count(part => part is :hinge), words = ""
  rng.shuffle(edit segments)
  for at, part in segments.first_items(rng.between(2, 4)) {
    if at > 0 and hinges > 0 {
      words.add("hinge ")
      hinges -= 1
    }

    words.add("{part.name} ")
  }

  "{words}gripper"
}

// Returns the square that the robot took something from, unless it passed.
fn play_turn(edit state: Game, seat: Size, edit rng: random.Rng) -> Square? {
  robot = copy state.robots[seat]
  var tries = attempts(robot)
  rng.shuffle(edit tries)

  listed = entries(type_line(edit state, seat, "reach"))
  fair = fair_attempts(state, seat, robot)
  check_list(state, listed, fair)
  if rng.choice(listed) is some(entry) { check_entry(state, seat, entry, fair) }
  planner = rng.below(state.robots.size)
  _ = check_plan(state, planner, random_arm(state.robots[planner].tray, edit rng))

  // Go for a gripper if there's none in the tray, and then for a prize.
  tries.sort_by(attempt => match target(state, seat, attempt) {
    none => 0
    some(square) if state.loose_parts.get(square) == :gripper => if robot.tray.has(:gripper) {
      4
    } else {
      1
    }
    some(square) => if state.prizes.has(square) { 2 } else { 3 }
  })

  was = copy state
  for attempt in tries.filter(each => target(was, seat, each) is none).first_items(20) {
    expect type_line(edit state, seat, "take {attempt.words}") fails _
  }

  for attempt in tries {
    square = target(was, seat, attempt) else continue
    expect type_line(edit state, (seat + 1) % was.robots.size, "take {attempt.words}") fails _
    expect type_line(edit state, seat, "take {attempt.words}") succeeds
    now = state.robots[seat]
    expect now.tray
      == robot.tray + was.loose_parts.keys()
        .filter(at => at == square)
        .filter_map(at => was.loose_parts.get(at))
    expect (now.points > robot.points) == was.prizes.has(square)
    expect now.covered.map(at => point_of(at))
      == if now.turns_left > 0 { attempt.covered } else { [] }
    if state.shift() == was.shift() {
      expect not state.loose_parts.has(square) and not state.prizes.has(square)
      expect state.loose_parts.size + state.prizes.size
        == was.loose_parts.size + was.prizes.size - 1
    }

    return square
  }

  expect type_line(edit state, seat, "pass") succeeds
  none
}

// Whose turn it is, and what each robot has to show for its turns, as the rules page has it.
data Ledger {
  round: Int = 1,
  order: List<Size>,
  waiting: List<Size>,
  turns_left: List<Int>,
  points: List<Int>,
  won: List<Square> = [],  // the prizes that have gone in this shift
}

fn Ledger.new(robot_count: Size) -> Ledger {
  order = List.filled_by(robot_count, seat => Size(seat))
  Ledger {
    order,
    waiting: order,
    turns_left: List.filled(robot_count, 10),
    points: List.filled(robot_count, 0),
  }
}

fn Ledger.score(edit self, seat: Size, square: Square) {
  (x, y) = ((square.column - 5).abs(), (square.row - 5).abs())
  if x > 1 or y > 1 { return }
  expect not @won.has(square)
  @won.push(square)
  @points[seat] += [7, 3, 2][x + y] * if @round > 16 { 3 } else if @round > 8 { 2 } else { 1 }
}

// This seat has moved or left.
fn Ledger.move_on(edit self, seat: Size) {
  @waiting.retain(other => other != seat)
  if @round > 16 and @won.size == 9 { return @waiting.clear() }
  if not @waiting.is_empty() or @round == 24 or @turns_left.sum() == 0 { return }
  if @round is 8 | 16 {
    was = copy @order
    @order = was.sorted_by(each => (@points[each], -(was.find(each) else panic("no seat"))))
    @won.clear()
  }

  @round += 1
  @waiting = @order.filter(each => @turns_left[each] > 0)
}

// Returns the game as it ends.
fn play_game(robot_count: Size, seed: u64) -> Game {
  names: List<Text> = ["ann", "bob", "cy", "dee"]
  var state = Game.new(names[..robot_count], seed), rng = random.new(seed)
  var ledger = Ledger.new(robot_count)
  while ledger.waiting.first() is some(seat) {
    if rng.below(100) == 0 {
      leaver = Size(rng.below(robot_count))
      state.retire(leaver)
      ledger.turns_left[leaver] = 0
      ledger.move_on(leaver)
    } else {
      check_hint(state, seat)
      if ledger.turns_left[seat] == 1 or rng.below(12) == 0 {
        parts = random_arm(state.robots[seat].tray, edit rng)
        if type_line(edit state, seat, "fit {parts}") succeeds {
          ledger.turns_left[seat] = 14 - parts.words().count()
        }
      }

      if play_turn(edit state, seat, edit rng) is some(square) { ledger.score(seat, square) }
      ledger.turns_left[seat] -= 1
      ledger.move_on(seat)
    }

    expect state.to_move == ledger.waiting and state.round == ledger.round
    expect state.robots.map(robot => Int(robot.turns_left)) == ledger.turns_left
    expect state.robots.map(robot => robot.points) == ledger.points
    expect state.prizes.size + ledger.won.size == 9
  }

  best = ledger.points.max() else panic("there are no robots")
  winners = ledger.order.sorted().filter(seat => best > 0 and ledger.points[seat] == best)
  expect state.leaders().map(robot => robot.name) == winners.map(seat => names[seat])
  state
}

test "whole games keep to the rules" {
  set_time_limit(120s)
  robot_count = each(2, 3, 4)
  games = List.filled_by(8, seed => play_game(robot_count, u64(seed)))

  // These show that the games got far enough to try something.
  expect games.any(ended => ended.round == 24)
  expect games.any(ended => ended.robots.any(robot => robot.points > 0))
}

type RobotCount = Size where 2 <= it <= 4

test "a game on any bench keeps to the rules" (robot_count: RobotCount, seed: u64) {
  set_time_limit(120s)
  expect play_game(robot_count, seed).turn() is none
}

// Returns a game in which it's ann's turn, her tray holds S H S H S G, and bob's arm lies down the
// left edge to c9. drawing.tests shows the bench as it began.
fn game_with_full_tray() -> Game {
  var state = Game.new(["ann", "bob", "cy"], 1)
  state.retire(2)
  for square in ["d9", "d10", "b11", "e9", "g9", "i9"] {
    expect type_line(edit state, 0, "take {square}") succeeds
    expect type_line(edit state, 1, if square == "i9" { "take c9" } else { "pass" }) succeeds
  }

  state
}

test "every entry can be typed back in, whether it's in words or in initials" {
  var state = game_with_full_tray()
  (parts, has_initials) = each(("s h s s g", false), ("s h s h s g", true))
  expect type_line(edit state, 0, "fit {parts}") succeeds
  listed = entries(type_line(edit state, 0, "reach"))
  expect listed.size > 20 and listed.all(entry => (entry.words[0].size == 1) == has_initials)
  fair = fair_attempts(state, 0, state.robots[0])
  check_list(state, listed, fair)
  for entry in listed { check_entry(state, 0, entry, fair) }
}

test "a plan leaves out what another arm blocks, and lists what the fitted arm then does" {
  var state = game_with_full_tray()
  blocked = check_plan(state, 0, "s h s h s g")
  expect not blocked.any(entry => entry.square.name() == "b9")
  var unblocked = copy state
  unblocked.retire(1)
  expect check_plan(unblocked, 0, "s h s h s g").any(entry => entry.square.name() == "b9")

  expect type_line(edit state, 0, "fit s h s h s g") succeeds
  expect entries(type_line(edit state, 0, "reach")) == blocked
}
