// Puts a game into words for its players.
import ./arm { Arm }
import ./command { Question, Refused }
import ./drawing
import ./game { Game, Haul }
import ./grid { Square }
import ./pose { Setting }
import ./reach { Reach }

// Something that can be taken, and the shortest way to it.
data Offer { haul: Haul, way: Reach }

pub fn answer(state: Game, seat: Size, question: Question) -> Text fails Refused {
  robot = state.robots[seat]
  if question is not :look and not robot.is_working() {
    fail Refused { reason: "your robot is out of the game" }
  }

  match question {
    :look => drawing.whole(state)
    :reach => list_offers(state, seat, robot.arm)
    :ways_to(square) => {
      ways = ways_to(state, seat, square).map(way => "  {in_words(way.settings)}")
      "Ways to reach {square.name()}:\n{ways.join("\n")}"
    }
  }
}

// What a player is sent when their turn comes.
pub fn briefing(state: Game, seat: Size) -> Text {
  robot = state.robots[seat]
  "{drawing.whole(state)}\n{list_offers(state, seat, robot.arm)}\nYour turn, {robot.name}."
}

// What everyone is sent when the game is over.
pub fn verdict(state: Game) -> Text {
  scores =
    state.robots.sorted_by(robot => -robot.points).map(robot => "{robot.name} {robot.points}")
  outcome = match state.leaders().map(robot => robot.name) {
    [] => "Nobody won a prize."
    [winner] => "{winner} wins!"
    winners => "{winners.join(" and ")} share the win!"
  }

  "The game is over: {scores.join(", ")}. {outcome} Type start to play again."
}

// Lists the shortest first, and fails if there are none.
fn ways_to(state: Game, seat: Size, square: Square) -> List<Reach> fails Refused {
  robot = state.robots[seat]
  ways = ways_for(state, seat, robot.arm).filter(way => way.tip == square)
  if not ways.is_empty() { return ways }
  if reach.all(robot.arm, robot.side.stand, []).any(way => way.tip == square) {
    fail Refused { reason: "another arm blocks every way to {square.name()}" }
  }

  fail Refused { reason: "your arm can't end on {square.name()}" }
}

fn ways_for(state: Game, seat: Size, with_arm: Arm) -> List<Reach> {
  reach.all(with_arm, state.robots[seat].side.stand, state.in_the_way_of(seat))
}

// Lists the prizes first, and then the parts by their kind.
fn offers(state: Game, seat: Size, with_arm: Arm) -> List<Offer> {
  ways = ways_for(state, seat, with_arm)
  found = grid.squares.filter_map(square => Offer {
    haul: try state.haul_at(square),
    way: try ways.first_where(way => way.tip == square),
  })

  found.sorted_by(offer => match offer.haul {
    :prize(_, points) => (0, -points)
    :part(part) => (1, -Int(part))
  })
}

fn list_offers(state: Game, seat: Size, with_arm: Arm) -> Text {
  entries = offers(state, seat, with_arm).map(offer => {
    "{offer.way.tip.name().pad_end(4)}{name_of(offer.haul).pad_end(8)}{in_words(offer.way.settings)}"
  })

  if entries.is_empty() { return "Nothing is in reach." }
  var lines: List<Text> = ["In reach, with settings for {joints(with_arm)}:"]
  height = entries.size.ceil_div(2)
  for at, entry in entries[..height] {
    lines.push("  {entry.pad_end(37)} {entries.get(at + height) else ""}".trim_end())
  }

  lines.join("\n")
}

fn name_of(haul: Haul) -> Str {
  match haul {
    :part(part) => part.name
    :prize(prize, _) => prize.name
  }
}

fn joints(of_arm: Arm) -> Text {
  names = of_arm.parts.filter(part => part is :hinge | :slider).map(part => ", {part.name}")
  "shoulder{names.join("")}"
}

fn in_words(settings: [Setting]) -> Text {
  settings
    .map(setting => match setting {
      :point(direction) => "{direction.name}"
      :slide(length) => "{length}"
    })
    .join(" ")
}
