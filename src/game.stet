// The rules of one game. A player is known here by their seat, which is an index into `robots`.
import random { Rng }
import ./arm { Arm, Flaw, Part }
import ./grid { Prize, Side, Square }
import ./layout
import ./pose { Blocked, Collision, Setting, WrongSettings }

pub const min_robots = 2
pub const max_robots = 4
pub const rounds_per_shift = 8
pub const shifts = 3
pub const rounds = shifts * rounds_per_shift

pub data Robot {
  name: Text,
  side: Side,
  arm: Arm,
  turns_left: Size,  // At 0 the robot is out of the game.
  points: Int = 0,
  tray: List<Part> = [],
  covered: List<Square> = [],  // from beside its stand to its gripper, or nothing while it's folded
}

pub fn Robot.is_working(self) -> Bool { @turns_left > 0 }

pub type Game {
  pub readonly robots: List<Robot>,
  pub readonly loose_parts: Map<Square, Part>,
  pub readonly prizes: Map<Square, Prize>,
  scrap: List<Part> = [],  // the parts of arms that were replaced in this shift
  pub readonly round: Int = 1,
  pub readonly to_move: List<Size>,  // the seats that have yet to move in this round, in order
  order: List<Size>,                 // every seat, in the order of play for this shift
  rng: Rng,
}
  // No arm ever crosses another.
  claim are_apart(@robots)
  // Nor does it lie across itself, a post or a robot, and one that's out is in nobody's way.
  claim every robot in @robots { lies_clear(robot) }
  // A robot whose arm has worn out never gets a turn.
  claim every seat in @to_move { seat < @robots.size and @robots[seat].is_working() }
  // A robot that's out stays out, and keeps its points.
  claim every method {
    @robots.size == (old @robots).size and every seat, was in old @robots {
      was.is_working() or (not @robots[seat].is_working() and @robots[seat].points == was.points)
    }
  }
  // Each part is in one place at a time: nothing that happens makes one or loses one.
  claim every method {
    every kind: Part { @total(kind) == (old self).total(kind) }
  }
  // A square has one thing at most: parts lie around the center, and each prize in its own place.
  claim every square, _ in @loose_parts { square.holds_parts() }
  claim every square, prize in @prizes { square.prize() == prize }
  // A robot's tray, arm and points change only on its own turn.
  claim every method {
    every seat, was in old @robots {
      now = @robots[seat]
      now.name == was.name
        and now.side == was.side
        and ((old self).turn() == seat or has_the_same(now, was))
    }
  }
  // A prize is won once in a shift: until the next, nothing comes back to a square, and every point
  // that a robot gains is gone from the center. `restock` runs just as the shift changes.
  claim every method except [restock] {
    if @shift() == (old self).shift() {
      (every square, prize in @prizes { (old @prizes).get(square) == prize })
        and (every square, part in @loose_parts { (old @loose_parts).get(square) == part })
        and @points_in_play() == (old self).points_in_play()
    }
  }
  // Rounds come one at a time, up to the 24th, and nobody gets a second turn in one.
  claim 1 <= @round <= 24
  claim every method {
    @round == old @round + 1
      or (@round == old @round and every seat in @to_move { (old @to_move).has(seat) })
  }

// The points that have been won, and those that still lie on the bench.
spec fn Game.points_in_play(self) -> Int {
  @robots.sum(robot => robot.points) + @prizes.values().sum(prize => worth_in(@round, prize))
}

spec fn worth_in(round: Int, prize: Prize) -> Int {
  first = match prize {
    :bronze => 2
    :silver => 3
    :gold => 7
  }

  if round <= 8 { first } else if round <= 16 { 2 * first } else { 3 * first }
}

spec fn has_the_same(now: Robot, was: Robot) -> Bool {
  now.tray == was.tray and now.arm == was.arm and now.points == was.points
}

pub spec fn leaves_rivals(now: [Robot], was: [Robot], seat: Int) -> Bool {
  now.size == was.size and every other in 0..was.size { other == seat or now[other] == was[other] }
}

// Says that the square `taken` is now empty, and that all the others are as they were. A move that
// ends a shift goes on to put back the prizes, and to strew scrap on squares that are empty.
pub spec fn Game.leaves_squares(self, was: Game, taken: Square?) -> Bool {
  every square: Square {
    part = if square == taken { none } else { was.loose_parts.get(square) }
    prize = if square == taken { none } else { was.prizes.get(square) }
    if @shift() == was.shift() {
      @loose_parts.get(square) == part and @prizes.get(square) == prize
    } else {
      part is none or @loose_parts.get(square) == part
    }
  }
}

// Says that this robot has gained what lay on the square `taken`, and nothing else.
pub spec fn Game.has_awarded(self, was: Game, seat: Size, taken: Square) -> Bool {
  now = @robots[seat]
  before = was.robots[seat]
  if was.loose_parts.get(taken) is some(part) {
    now.tray == before.tray + [part] and now.points == before.points
  } else {
    was.prizes.get(taken) is some(prize)
      and now.tray == before.tray
      and now.points == before.points + worth_in(was.round, prize)
  }
}

// Says that this robot has had its turn for the round, and that its arm has worn by one.
pub spec fn Game.has_used_turn(self, was: Game, seat: Size) -> Bool {
  now = @robots[seat]
  before = was.robots[seat]
  now.arm == before.arm
    and now.turns_left == before.turns_left - 1
    and (@round != was.round or not @to_move.has(seat))
}

spec fn are_apart(robots: [Robot]) -> Bool {
  every a in 0..robots.size {
    every b in 0..robots.size {
      a == b or every square in robots[a].covered { not robots[b].covered.has(square) }
    }
  }
}

spec fn lies_clear(robot: Robot) -> Bool {
  (robot.is_working() or robot.covered.is_empty())
    and pose.has_no_repeats(robot.covered)
    and every square in robot.covered { not square.is_solid() }
}

spec fn Game.total(self, kind: Part) -> Int {
  number_of(kind, @loose_parts.values())
    + number_of(kind, @scrap)
    + @robots.sum(robot => number_of(kind, robot.tray) + number_of(kind, robot.arm.parts))
}

spec fn number_of(kind: Part, parts: [Part]) -> Int { parts.count(part => part == kind) }

// The squares from this robot's stand to its gripper, if its present arm can be set this way.
pub spec fn Game.route(self, seat: Size, settings: [Setting]) -> [Square]
    fails WrongSettings | Blocked {
  robot = @robots[seat]
  pose.route(robot.arm.parts, robot.side.stand, settings, covered_by_rivals(@robots, seat))
}

pub spec fn covered_by_rivals(robots: [Robot], seat: Int) -> [Square] {
  last = robots.last() else return []
  earlier = covered_by_rivals(robots[..robots.size - 1], seat)
  if seat == robots.size - 1 { earlier } else { earlier + last.covered }
}

pub spec fn Game.has_something_at(self, square: Square) -> Bool {
  @loose_parts.has(square) or @prizes.has(square)
}

pub spec fn Robot.can_build(self, parts: [Part]) -> Bool {
  arm.is_well_made(parts) and has_enough(@tray, parts)
}

spec fn has_enough(tray: [Part], parts: [Part]) -> Bool {
  every kind: Part { number_of(kind, parts) <= number_of(kind, tray) }
}

pub type Haul = part(Part) | prize(Prize, points: Int)
pub type Refusal = not_your_turn | nothing_there(Square) | not_in_tray(Part)

// The first name moves first.
pub fn Game.new(names: [Text], seed: u64) -> Game {
  require min_robots <= names.size <= max_robots

  // Each robot has a side to itself, and starts with nothing but an arm that's good for 10 turns.
  claim result.robots.size == names.size and result.round == 1 and result.turn() == 0
  claim every seat, robot in result.robots {
    robot.name == names[seat]
      and robot.turns_left == 10
      and robot.points == 0
      and robot.tray.is_empty()
      and every earlier in 0..seat { result.robots[earlier].side != robot.side }
  }

  var rng = random.new(seed)
  sides: List<Side> = if names.size == 2 { [:bottom, :top] } else { copy Side.all }
  starter = Arm.starter()
  robots = List.filled_by(names.size, seat => Robot {
    name: names[seat],
    side: sides[seat],
    arm: starter,
    turns_left: starter.life(),
  })

  loose_parts = layout.strew(edit rng)
  order = List.filled_by(names.size, seat => Size(seat))
  Game {
    loose_parts,
    prizes: layout.prizes(),
    to_move: working_seats(robots, order),
    robots,
    order,
    rng,
  }
}

pub fn Game.shift(self) -> Int {
  claim result == if @round <= 8 { 1 } else if @round <= 16 { 2 } else { 3 }

  @round.ceil_div(rounds_per_shift)
}

// Prizes grow with each shift, so that it pays to keep building arms.
pub fn Game.worth(self, prize: Prize) -> Int { prize.points * @shift() }

// Returns the seat whose turn it is, or none once the game is over.
pub fn Game.turn(self) -> Size? { @to_move.first() }

// Returns what a gripper that ends on this square would take.
pub fn Game.haul_at(self, square: Square) -> Haul? {
  if @loose_parts.get(square) is some(part) { return :part(part) }
  prize = try @prizes.get(square)
  :prize(prize, @worth(prize))
}

// Returns the robots that have the most points, unless nobody has any.
pub fn Game.leaders(self) -> List<Robot> {
  @robots.filter(robot => robot.points > 0 and @robots.all(other => other.points <= robot.points))
}

// Returns the squares that the other robots' arms cover.
pub fn Game.in_the_way_of(self, seat: Size) -> List<Square> {
  claim result == covered_by_rivals(@robots, seat)

  // This follows from that, and is here as a step: `path_for` needs it to show that arms are apart.
  claim every other, robot in @robots {
    other == seat or every square in robot.covered { result.has(square) }
  }

  var squares = List<Square>()
  for other, robot in @robots {
    if other != seat { squares.extend(robot.covered) }
  }

  squares
}

// Sets the arm's joints and takes what's under its gripper. The arm stays there until its robot's
// next turn.
pub fn Game.pick_up(edit self, seat: Size, settings: [Setting]) -> Haul
    fails Refusal | WrongSettings | Collision {
  // Every fair take is accepted, and no other. One that's refused changes nothing.
  claim succeeds
    == ((old self).turn() == seat
      and (old self).route(seat, settings) returns path
      and (old self).has_something_at(path[path.size - 1]))
  claim if fails { identical(self, old self) }

  // The arm stays just where it was set, so those are the squares that other arms are kept off.
  claim if succeeds and @robots[seat].is_working() {
    @robots[seat].covered == (old self).route(seat, settings)[1..]
  }

  // The robot gets what lay on the square where the arm ends, and that's what is returned.
  claim if succeeds {
    path = (old self).route(seat, settings)
    tip = path[path.size - 1]
    @has_awarded(old self, seat, tip) and match result {
      :part(part) => (old @loose_parts).get(tip) == part
      :prize(prize, points) =>
        (old @prizes).get(tip) == prize and points == worth_in(old @round, prize)
    }
  }

  // The thing leaves its square, and no other square or robot is touched.
  claim if succeeds {
    @leaves_squares(old self, (old self).route(seat, settings).last())
  }

  claim leaves_rivals(@robots, old @robots, seat)

  claim if succeeds { @has_used_turn(old self, seat) }

  if @turn() != seat { fail Refusal.not_your_turn }
  path = @path_for(seat, settings)
  tip = path[path.size - 1]
  haul = @haul_at(tip) else fail Refusal.nothing_there(tip)
  match haul {
    :part(part) => {
      _ = @loose_parts.swap_remove(tip)
      @robots[seat].tray.push(part)
    }
    :prize(_, points) => {
      _ = @prizes.swap_remove(tip)
      @robots[seat].points += points
    }
  }

  @robots[seat].covered = copy path[1..]

  // These split the proof in two: what the take does, and then what the end of the turn does.
  prove path == (old self).route(seat, settings)
  prove every kind: Part { @total(kind) == (old self).total(kind) }
  prove @points_in_play() == (old self).points_in_play()
  prove every square, prize in @prizes { (old @prizes).get(square) == prize }
  prove every square, part in @loose_parts { (old @loose_parts).get(square) == part }
  prove leaves_rivals(@robots, old @robots, seat) and @leaves_squares(old self, tip)

  @end_turn(seat)
  haul
}

// Returns the squares from a robot's stand to its gripper, if its joints were set this way.
pub fn Game.path_for(self, seat: Size, settings: [Setting]) -> List<Square>
    fails WrongSettings | Collision {
  // The path is that of the robot's present arm as the player set it, and none of it is under
  // another.
  claim if succeeds {
    robot = @robots[seat]
    pose.follows(result, robot.side.stand, pose.asked_for(robot.arm.parts, settings))
  }

  claim if succeeds {
    every other, robot in @robots {
      other == seat or every square in result[1..] { not robot.covered.has(square) }
    }
  }

  // It doesn't cross itself, a post or a stand.
  claim if succeeds {
    pose.has_no_repeats(result) and every square in result[1..] { not square.is_solid() }
  }

  claim succeeds == (@route(seat, settings) succeeds)
  claim if succeeds { result == @route(seat, settings) }

  robot = @robots[seat]
  pose.trace(robot.side.stand, pose.of_settings(robot.arm, settings), @in_the_way_of(seat))
}

// Returns those of these parts that the robot has yet to collect, repeats included.
pub fn Robot.missing(self, parts: [Part]) -> List<Part> {
  claim every kind: Part {
    number_of(kind, result) == max(number_of(kind, parts) - number_of(kind, @tray), 0)
  }

  var needed = copy parts
  for at, part in @tray {
    invariant every kind: Part {
      number_of(kind, needed) == max(number_of(kind, parts) - number_of(kind, @tray[..at]), 0)
    }

    if needed.find(part) is some(found) { _ = needed.remove(found) }
  }

  needed
}

// Replaces the robot's arm with one that's assembled from its tray. It's still its turn afterward.
pub fn Game.fit(edit self, seat: Size, parts: [Part]) fails Refusal | Flaw {
  // Every fair fitting is accepted, and no other. One that's refused changes nothing.
  claim succeeds == ((old self).turn() == seat and (old @robots)[seat].can_build(parts))
  claim if fails { identical(self, old self) }

  // This is SPEC.md's own rule, which has to hold whatever `can_build` comes to say.
  claim if not parts.has(:gripper) { fails }

  // The new arm is made of those parts, and starts folded, with its whole life ahead.
  claim if succeeds {
    now = @robots[seat]
    now.arm.parts == parts and now.covered.is_empty() and now.turns_left == 14 - parts.size
  }

  // They all come out of the robot's own tray.
  claim if succeeds {
    every kind: Part {
      number_of(kind, @robots[seat].tray) + number_of(kind, parts)
        == number_of(kind, (old @robots)[seat].tray)
    }
  }

  // The old arm is scrapped. The bench, the turn, the points and the other robots are left alone.
  claim if succeeds {
    was = (old @robots)[seat]
    @scrap == old @scrap + was.arm.parts and @robots[seat].points == was.points
  }

  claim identical(self, Game { ..old self, robots: @robots, scrap: @scrap })
  claim leaves_rivals(@robots, old @robots, seat)

  if @turn() != seat { fail Refusal.not_your_turn }
  robot = @robots[seat]
  replacement = Arm.assemble(parts)
  tray = without(robot.tray, parts)
  @scrap.extend(robot.arm.parts)
  @robots[seat] = Robot {
    ..robot,
    arm: replacement,
    turns_left: replacement.life(),
    tray,
    covered: [],
  }
}

fn without(tray: [Part], parts: [Part]) -> List<Part> fails Refusal {
  claim succeeds == has_enough(tray, parts)
  claim if succeeds {
    every kind: Part {
      number_of(kind, result) + number_of(kind, parts) == number_of(kind, tray)
    }
  }

  var left = copy tray
  for at, part in parts {
    invariant every kind: Part {
      number_of(kind, left) + number_of(kind, parts[..at]) == number_of(kind, tray)
    }

    prove number_of(part, parts[..at]) < number_of(part, parts)

    _ = left.remove(left.find(part) else fail Refusal.not_in_tray(part))
  }

  left
}

// Folds the arm and takes nothing. That wears it as much as any other turn.
pub fn Game.pass(edit self, seat: Size) fails Refusal {
  // A pass is accepted just on the robot's turn. One that's refused changes nothing.
  claim succeeds == ((old self).turn() == seat)
  claim if fails { identical(self, old self) }

  // The robot gains nothing, and no square or other robot is touched.
  claim if succeeds {
    has_the_same(@robots[seat], (old @robots)[seat]) and @robots[seat].covered.is_empty()
  }

  claim leaves_rivals(@robots, old @robots, seat) and @leaves_squares(old self, none)

  claim if succeeds { @has_used_turn(old self, seat) }

  if @turn() != seat { fail Refusal.not_your_turn }
  @robots[seat].covered = []
  @end_turn(seat)
}

// Puts a robot out of the game at once, whoever's turn it is.
pub fn Game.retire(edit self, seat: Size) {
  claim @robots[seat] == Robot { ..(old @robots)[seat], turns_left: 0, covered: [] }
  claim leaves_rivals(@robots, old @robots, seat) and @leaves_squares(old self, none)

  @robots[seat].turns_left = 0
  @robots[seat].covered = []
  @to_move.retain(other => other != seat)
  @begin_round_if_due()
}

fn Game.end_turn(edit self, seat: Size) {
  claim leaves_rivals(@robots, old @robots, seat) and @leaves_squares(old self, none)

  if @robots[seat].turns_left == 1 { return @retire(seat) }
  @robots[seat].turns_left -= 1
  @to_move.retain(other => other != seat)
  @begin_round_if_due()
}

fn Game.begin_round_if_due(edit self) {
  claim @robots == old @robots and @leaves_squares(old self, none)

  if @shift() == shifts and @prizes.is_empty() {
    return @to_move.clear()  // There's nothing left to play for.
  }

  if not @to_move.is_empty() or @round == rounds { return }
  if not @robots.any(robot => robot.is_working()) { return }
  if @round % rounds_per_shift == 0 { @restock() }
  @round += 1
  @to_move = working_seats(@robots, @order)
}

// Gets ready for a new shift. Whoever is furthest behind has the first pick of its prizes, and
// robots that are tied swap places.
fn Game.restock(edit self) {
  claim every square, part in old @loose_parts { @loose_parts.get(square) == part }

  @prizes = layout.prizes()
  @order = @order.reversed().sorted_by(seat => @robots[seat].points)
  var squares = grid.squares.filter(square => square.holds_parts())
  @rng.shuffle(edit squares)
  for square in squares {
    if not @loose_parts.has(square) { @loose_parts[square] = @scrap.pop() else break }
  }
}

fn working_seats(robots: [Robot], order: [Size]) -> List<Size> {
  claim every seat in result { seat < robots.size and robots[seat].is_working() }

  var seats = List<Size>()
  for seat in order {
    if robots[seat].is_working() { seats.push(seat) }
  }

  seats
}
