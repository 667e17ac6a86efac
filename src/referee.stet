// Carries out a player's questions and moves in a game, and puts what happens into words.
import ./arm { Arm, Flaw, Part }
import ./command { Move, Question, Refused }
import ./computer { Choice }
import ./design
import ./drawing
import ./game { Game, Haul, Refusal, Robot }
import ./grid { Square }
import ./pose { Collision, Setting, WrongSettings }
import ./reach { Reach }

// Any more settings than this wouldn't fit in half of an 80-column line.
const max_spelled_out = 5

// Something that can be taken, and the shortest way to it.
data Offer { haul: Haul, way: Reach }

pub fn answer(state: Game, seat: Size, question: Question) -> Text fails Refused {
  robot = state.robots[seat]
  if question is not :look { check_is_working(robot) }
  match question {
    :look => drawing.whole(state)
    :reach => list_offers(state, seat, robot.arm)
    :ways_to(square) => {
      ways = ways_to(state, seat, square).map(way => "  {in_words(way.settings)}")
      "Ways to reach {square.name()}:\n{ways.join("\n")}"
    }
    :plan(parts) => {
      planned = Arm.assemble(parts) catch flaw { fail explain_flaw(flaw) }
      missing = robot.missing(parts)
      needs = if missing.is_empty() { "" } else { "You still need {drawing.tray(missing)}.\n" }
      life = "That arm would last {drawing.turns(planned.life())}."
      "{needs}{life}\n{list_offers(state, seat, planned)}"
    }
    :hint => {
      if state.turn() != seat { fail explain_refusal(:not_your_turn) }
      hint(state, computer.choose(state, seat, :hard))
    }
  }
}

// The command to type for this choice, and then the reason for it.
fn hint(state: Game, choice: Choice) -> Text {
  match choice {
    :pick_up(way, for_arm) =>
      "Hint: take {in_words(way.settings)}\n{why_take(state, way.tip, for_arm)}"
    :fit(next) => "Hint: fit {drawing.symbols(next.parts)}\n{why_fit(state, next)}"
    :pass => "Hint: pass\nNothing is in reach."
  }
}

fn why_take(state: Game, square: Square, for_arm: Arm?) -> Text {
  haul = state.haul_at(square) else panic("the computer takes only what's there")
  purpose = if for_arm is some(next) {
    "for the arm {drawing.symbols(next.parts)}"
  } else if haul is :prize(_, points) {
    "for {points} points"
  } else {
    "as a spare"
  }

  "That takes the {name_of(haul)} at {square.name()}, {purpose}."
}

fn why_fit(state: Game, next: Arm) -> Text {
  until = "until round {min(state.round + next.life() - 1, game.rounds)}"
  prizes = design.prizes_for(next).size
  if prizes == 0 {
    return "That arm reaches no prize, but it keeps you in the game {until}."
  }

  "That arm reaches {prizes} of the prize squares, and it lasts {until}."
}

// Returns the news for everyone at the bench.
pub fn make(edit state: Game, seat: Size, move: Move) -> Text fails Refused {
  // Only the robot whose turn it is can move. No move touches its rivals, and one that's refused
  // changes nothing at all.
  claim if succeeds { (old state).turn() == seat }
  claim game.leaves_rivals(state.robots, (old state).robots, seat)
  claim if fails { identical(state, old state) }

  // On its turn, a robot can take whatever is listed for it, by its settings or by its square.
  claim every way: Reach {
    if (old state).turn() == seat
        and is_open(old state, seat, (old state).robots[seat].arm, way)
        and (old state).has_something_at(way.tip) {
      if move == :set_joints(way.settings) or move == :go_to(way.tip) { succeeds }
    }
  }

  // Nor is any move refused that `computer.choose` could come up with.
  claim if (old state).turn() == seat and computer.is_fair(old state, seat, move) { succeeds }

  // A take is from the square that was asked for. If it's by settings, the arm goes just that way.
  claim if succeeds and move is :go_to(square) { has_taken(state, old state, seat, square) }
  claim if succeeds and move is :set_joints(settings) {
    path = (old state).route(seat, settings)
    robot = state.robots[seat]
    has_taken(state, old state, seat, path[path.size - 1])
      and (not robot.is_working() or robot.covered == path[1..])
  }

  // A fitting or a pass is accepted just when it's fair.
  claim if move is :fit(parts) {
    succeeds == ((old state).turn() == seat and (old state).robots[seat].can_build(parts))
      and (fails or has_fitted(state, old state, seat, parts))
  }

  claim if move is :pass {
    succeeds == ((old state).turn() == seat) and (fails or has_passed(state, old state, seat))
  }

  check_is_working(state.robots[seat])

  // The game would refuse it anyway, but perhaps for a less helpful reason.
  if state.turn() != seat { fail explain_refusal(:not_your_turn) }
  shift = state.shift()
  deed = carry_out(edit state, seat, move) catch e {
    fail match e {
      Refused(refused) => refused
      Refusal(refusal) => explain_refusal(refusal)
      Flaw(flaw) => explain_flaw(flaw)
      Collision(collision) => explain_collision(collision)
      WrongSettings(_) => Refused {
        reason: "your arm needs a setting for each of: {joints(state.robots[seat].arm)}",
      }
    }
  }

  robot = state.robots[seat]
  var news = "{robot.name} {deed}."
  if not robot.is_working() { news.add("\n{robot.name}'s arm has worn out.") }
  if state.shift() != shift { news.add("\n{new_shift(state)}") }
  news
}

// What lay on this square has left it for the robot, which has used its turn.
spec fn has_taken(now: Game, was: Game, seat: Size, square: Square) -> Bool {
  was.has_something_at(square)
    and now.leaves_squares(was, square)
    and now.has_awarded(was, seat, square)
    and now.has_used_turn(was, seat)
}

// The robot has this arm, with its whole life ahead. It has gained no points, and it's still its
// turn.
spec fn has_fitted(now: Game, was: Game, seat: Size, parts: [Part]) -> Bool {
  robot = now.robots[seat]
  robot.arm.parts == parts
    and robot.turns_left == 14 - parts.size
    and robot.points == was.robots[seat].points
    and now.leaves_squares(was, none)
    and now.round == was.round
    and now.to_move == was.to_move
}

// The robot has used its turn, and gained nothing.
spec fn has_passed(now: Game, was: Game, seat: Size) -> Bool {
  now.robots[seat].points == was.robots[seat].points
    and now.robots[seat].tray == was.robots[seat].tray
    and now.leaves_squares(was, none)
    and now.has_used_turn(was, seat)
}

fn carry_out(edit state: Game, seat: Size, move: Move) -> Text {
  match move {
    :set_joints(settings) => pick_up(edit state, seat, settings)
    :go_to(square) => {
      ways = ways_to(state, seat, square)
      pick_up(edit state, seat, ways[0].settings)
    }
    :fit(parts) => {
      state.fit(seat, parts)
      "fits a new arm, {drawing.symbols(parts)}, good for {drawing.turns(state.robots[seat].turns_left)}"
    }
    :pass => {
      state.pass(seat)
      "passes"
    }
  }
}

fn pick_up(edit state: Game, seat: Size, settings: [Setting]) -> Text {
  path = state.path_for(seat, settings)
  square = path[path.size - 1]
  haul = state.pick_up(seat, settings)
  deed = "sets {in_words(settings)} and takes the {name_of(haul)} at {square.name()}"
  if haul is :prize(_, points) { "{deed}, for {points} points" } else { deed }
}

fn check_is_working(robot: Robot) fails Refused {
  if not robot.is_working() { fail Refused { reason: "your robot is out of the game" } }
}

pub fn new_shift(state: Game) -> Text {
  order = state.to_move.map(seat => state.robots[seat].name).join(", ")
  """
    Shift {state.shift()} begins. The prizes are back and worth more, and scrap is on the bench.
    The order of play is now {order}.
    """
}

fn explain_refusal(refusal: Refusal) -> Refused {
  reason = match refusal {
    :not_your_turn => "it isn't your turn"
    :nothing_there(square) => "your arm would end on {square.name()}, where there's nothing"
    :not_in_tray(part) => "your tray is short of a {part.name}"
  }

  Refused { reason }
}

fn explain_flaw(flaw: Flaw) -> Refused {
  reason = match flaw {
    :no_gripper => "an arm needs a gripper"
    :gripper_before_tip => "an arm has one gripper, and it comes last"
    :no_segment => "an arm needs a rod or a slider"
    :idle_hinge => "a hinge needs a rod or a slider on each side"
    :too_many_parts => "an arm has at most {arm.max_parts} parts"
  }

  Refused { reason }
}

fn explain_collision(collision: Collision) -> Refused {
  mishap = match collision {
    :edge => "go off the bench"
    :solid(square) => "hit the post or stand at {square.name()}"
    :own_arm(square) => "cross itself at {square.name()}"
    :other_arm(square) => "cross another arm at {square.name()}"
  }

  Refused { reason: "your arm would {mishap}" }
}

// What a player is sent when their turn comes.
pub fn briefing(state: Game, seat: Size) -> Text {
  robot = state.robots[seat]
  var lines: List<Text> = [drawing.whole(state), list_offers(state, seat, robot.arm)]
  if wear_warning(robot, state.round) is some(warning) { lines.push(warning) }
  lines.push("Your turn, {robot.name}: take, plan, fit or pass.")
  lines.join("\n")
}

fn wear_warning(robot: Robot, round: Int) -> Text? {
  if round + robot.turns_left > game.rounds { return none }  // It lasts to the end of the game.
  if robot.turns_left == 1 {
    "Warning: this is your arm's last turn. Fit a new one before you move, or you're out."
  } else if robot.turns_left <= 4 and not robot.tray.has(:gripper) {
    "Warning: your arm has {robot.turns_left} turns left, and your tray has no gripper."
  } else {
    none
  }
}

// What everyone is sent when the game is over.
pub fn verdict(state: Game) -> Text {
  scores =
    state.robots.sorted_by(robot => -robot.points).map(robot => "{robot.name} {robot.points}")
  outcome = match state.leaders().map(robot => robot.name) {
    [] => "Nobody won a prize."
    [winner] => "{winner} wins!"
    winners => "{winners.join(" and ")} share the win!"
  }

  "The game is over: {scores.join(", ")}. {outcome} Type start to play again."
}

// Lists the shortest first, and fails if there are none.
fn ways_to(state: Game, seat: Size, square: Square) -> List<Reach> fails Refused {
  claim if succeeds { not result.is_empty() }
  claim every way: Reach {
    (succeeds and result.has(way))
      == (way.tip == square and is_open(state, seat, state.robots[seat].arm, way))
  }

  robot = state.robots[seat]
  ways = ways_for(state, seat, robot.arm).filter(way => way.tip == square)
  if not ways.is_empty() { return ways }
  if reach.all(robot.arm, robot.side.stand, []).any(way => way.tip == square) {
    fail Refused { reason: "another arm blocks every way to {square.name()}" }
  }

  fail Refused { reason: "your arm can't end on {square.name()}" }
}

fn ways_for(state: Game, seat: Size, with_arm: Arm) -> List<Reach> {
  claim every way: Reach { result.has(way) == is_open(state, seat, with_arm, way) }

  reach.all(with_arm, state.robots[seat].side.stand, state.in_the_way_of(seat))
}

// Says that this arm could go this way from the robot's stand, as the other arms now lie.
spec fn is_open(state: Game, seat: Size, with_arm: Arm, way: Reach) -> Bool {
  seat < state.robots.size
    and reach.is_way(
      way,
      with_arm.parts,
      state.robots[seat].side.stand,
      game.covered_by_rivals(state.robots, seat),
    )
}

// Lists the prizes first, and then the parts by their kind.
fn offers(state: Game, seat: Size, with_arm: Arm) -> List<Offer> {
  // Each offer's settings end on its square, clear of the other arms, and its haul lies there.
  claim every offer in result {
    is_open(state, seat, with_arm, offer.way)
      and state.has_something_at(offer.way.tip)
      and state.haul_at(offer.way.tip) == offer.haul
  }

  // Nothing that the arm could take is left out.
  claim every way: Reach {
    if is_open(state, seat, with_arm, way) and state.has_something_at(way.tip) {
      any offer in result { offer.way.tip == way.tip }
    }
  }

  ways = ways_for(state, seat, with_arm)
  found = grid.squares.filter_map(square => Offer {
    haul: try state.haul_at(square),
    way: try ways.first_where(way => way.tip == square),
  })

  prove every way in ways {
    if state.has_something_at(way.tip) {
      any offer in found { offer.way.tip == way.tip }
    }
  } by {
    grid.squares_has(way.tip)
  }

  found.sorted_by(offer => match offer.haul {
    :prize(_, points) => (0, -points)
    :part(part) => (1, -Int(part))
  })
}

fn list_offers(state: Game, seat: Size, with_arm: Arm) -> Text {
  entries = offers(state, seat, with_arm).map(offer => {
    settings = offer.way.settings
    words = if settings.size <= max_spelled_out {
      in_words(settings)
    } else {
      in_initials(settings)
    }

    "{offer.way.tip.name().pad_end(4)}{name_of(offer.haul).pad_end(8)}{words}"
  })

  if entries.is_empty() { return "Nothing is in reach." }
  var lines: List<Text> = ["In reach (settings: {joints(with_arm)}):"]
  height = entries.size.ceil_div(2)
  for at, entry in entries[..height] {
    lines.push("  {entry.pad_end(37)} {entries.get(at + height) else ""}".trim_end())
  }

  lines.join("\n")
}

fn name_of(haul: Haul) -> Str {
  match haul {
    :part(part) => part.name
    :prize(prize, _) => prize.name
  }
}

fn joints(of_arm: Arm) -> Text {
  names = of_arm.parts.filter(part => part is :hinge | :slider).map(part => " {part.name}")
  "shoulder{names.join("")}"
}

fn in_words(settings: [Setting]) -> Text {
  settings
    .map(setting => match setting {
      :point(direction) => "{direction.name}"
      :slide(length) => "{length}"
    })
    .join(" ")
}

fn in_initials(settings: [Setting]) -> Text {
  in_words(settings).words().map(word => word.first_bytes(1)).join(" ")
}
