// Draws a game in plain ASCII. The bench and its legend fit a terminal of 80 columns, though a
// robot's line can be longer if its tray is full.
import ./arm { Part }
import ./game { Game, Robot }
import ./grid { Prize, Square }

// The bench with a legend beside it, and then a line for each robot.
pub fn whole(state: Game) -> Text {
  letters = List.filled_by(grid.width, column => "{grid.column_letter(column)}")
  var lines: List<Text> = ["     {letters.join("   ")}"]
  for row, note in legend(state) {
    cells = grid.squares.filter(square => square.row == row).map(square => cell(state, square))
    lines.push("{"{row + 1}".pad_start(2)}  {cells.join("")}  {note}".trim_end())
  }

  (lines + state.robots.map(robot => status(robot))).join("\n")
}

// Has a line for each row of the bench.
fn legend(state: Game) -> List<Text> {
  heading: List<Text> = [
    "Round {state.round} of {game.rounds}, shift {state.shift()} of {game.shifts}",
    "",
    "1 2 3 4  rods",
    "S        slider, 1 to 3",
    "H        hinge",
    "G        gripper",
    "#        post",
    "",
  ]
  heading
    + Prize.all.map(prize => "{prize.symbol}        {prize.name}, {state.worth(prize)} points")
}

// A square is four characters wide. What lies on it stays visible between an arm's edges.
fn cell(state: Game, square: Square) -> Text {
  lying = symbol_at(state, square)
  for robot in state.robots {
    path = [robot.side.stand] + robot.covered
    at = path.find(square) else continue
    beside = path[max(at - 1, 0)..min(at + 2, path.size)]
    goes_left = beside.any(other => square.neighbor(:left) == other)
    goes_right = beside.any(other => square.neighbor(:right) == other)
    gap = if goes_right { "=" } else { " " }
    if at == 0 { return "[{robot.side.letter}]{gap}" }
    if at == path.size - 1 { return "({lying else robot.side.letter}){gap}" }
    (before, after) = edges(goes_left, goes_right)
    return "{before}{lying else if goes_left or goes_right { "=" } else { " " }}{after}{gap}"
  }

  " {lying else "."}  "
}

table edges(goes_left: Bool, goes_right: Bool) -> (Str, Str) {
  true  | true  => ("=", "=")
  true  | false => ("=", "+")
  false | true  => ("+", "=")
  false | false => ("|", "|")
}

fn symbol_at(state: Game, square: Square) -> Str? {
  if square.is_solid() { return "#" }
  match try state.haul_at(square) {
    :part(part) => part.symbol
    :prize(prize, _) => prize.symbol
  }
}

fn status(robot: Robot) -> Text {
  heading = "{robot.side.letter} {robot.name}: {robot.points.with_noun("point", "points")}"
  if not robot.is_working() { return "{heading}, out of the game" }
  wear = "{turns(robot.turns_left)} left"
  "{heading}, arm {symbols(robot.arm.parts)} ({wear}), tray {tray(robot.tray)}"
}

pub fn tray(parts: [Part]) -> Text {
  if parts.is_empty() { "empty" } else { symbols(parts.sorted_by(part => Int(part))) }
}

pub fn symbols(parts: [Part]) -> Text { parts.map(part => part.symbol).join(" ") }

pub fn turns(count: Int) -> Text { count.with_noun("turn", "turns") }
