// Estimates how a robot would fare if it fitted certain arms in certain rounds, by playing the rest
// of its game as if it were alone.
import ./area { Area }
import ./arm { Part }
import ./design { Design }
import ./game { Game }
import ./grid { Prize, Side, Square }
import ./reach

// A robot with no gripper is soon out, so one is fetched this many turns early, in case of
// blocking.
const gripper_margin = 3

// The chance, in percent, that one rival takes a given prize in one round.
const risk_per_rival = 4

// The order in which an arm's parts are collected.
const scarcest_first: List<Part> = [:gripper, :rod4, :rod3, :rod1, :rod2, :hinge, :slider]

const whole_bench: Area = Area.of(grid.squares)
const center: Area = Area.of(grid.squares.filter(square => square.prize() is not none))

const prizes_best_first: List<(Prize, Area)> = Prize.all
  .sorted_by(prize => -prize.points)
  .map(prize => (prize, Area.of(grid.squares.filter(square => square.prize() == prize))))

// How many there are of each Part.
pub type Tally = [Int; 7]

// All that the computer knows of a game. It's all in the bench's drawing. The game's random
// numbers, which say where scrap will fall, are left out.
pub data View {
  round: Int,
  side: Side,
  rivals: Int,   // those that are still working
  worn_in: Int,  // the last round of the present arm
  tray: Tally,
  reach: Area,
  open: Area,         // the part of `reach` that no other arm blocks now
  lying: List<Area>,  // where each kind of Part lies
  prizes: Area,
}

pub fn View.of(state: Game, seat: Size) -> View {
  robot = state.robots[seat]
  var tray: Tally = [0; 7]
  for part in robot.tray { tray[Int(part)] += 1 }
  ways = reach.all(robot.arm, robot.side.stand, state.in_the_way_of(seat))
  View {
    round: state.round,
    side: robot.side,
    rivals: state.robots.count(other => other.is_working()) - 1,
    worn_in: state.round + robot.turns_left - 1,
    tray,
    reach: design.reach_of(robot.arm, robot.side),
    open: Area.of(ways.map(way => way.tip)),
    lying: Part.all.map(kind => {
      Area.of(state.loose_parts.filter_map((square, part) => if part == kind {
        square
      } else {
        none
      }))
    }),
    prizes: Area.of(state.prizes.keys()),
  }
}

// A schedule is a list of these, in the order of their rounds.
pub data Fitting { design: read Design, round: Int }

// Here and in a Want, `fitting` is a position in the schedule.
pub type Deed = fit | collect(Square, fitting: Size) | win(Square) | wait

// A part that has yet to be collected.
data Want { part: Part, fitting: Size }

pub type Forecast {
  wants: List<Want>,  // in the order that they're needed
  prizes: Area,
  pub readonly untaken: Area,  // the squares that no part has been collected from
  pub readonly spares: Tally,  // what's in the tray, and in none of the schedule's arms
  pub readonly reach: Area,
  pub readonly worn_in: Int,
  pub readonly collected: Size = 0,
  pub readonly fitted: Size = 0,
  pub readonly value: Int = 0,  // the points to be expected, in hundredths
  pub readonly first: Deed? = none,
}

// Returns none if an arm's parts can't be collected in time for its fitting.
pub fn Forecast.of(view: View, schedule: [Fitting]) -> Forecast? {
  var outcome = Forecast.before_play(view, schedule)
  for round in view.round..=game.rounds {
    if round > outcome.worn_in { break }
    if round > view.round and begins_shift(round) { outcome.prizes = center }
    if schedule.get(outcome.fitted) is some(next) and next.round == round {
      if outcome.wants.first()?.fitting == outcome.fitted { return none }
      outcome.fit(next, view.side)
    }

    deed = outcome.take_turn(view, schedule, round)
    if outcome.first is none { outcome.first = deed }
  }

  outcome
}

pub fn begins_shift(round: Int) -> Bool { round % game.rounds_per_shift == 1 }

fn Forecast.before_play(view: View, schedule: [Fitting]) -> Forecast {
  var spares = view.tray, wants = List<Want>()
  for fitting, next in schedule {
    lacking = set_aside(edit spares, next.design)
    for part in scarcest_first {
      for _ in 0..lacking[Int(part)] { wants.push(Want { part, fitting }) }
    }
  }

  Forecast {
    wants,
    spares,
    untaken: whole_bench,
    prizes: view.prizes,
    reach: view.reach,
    worn_in: view.worn_in,
  }
}

// Takes this design's parts out of `spares`, and returns those that weren't there.
pub fn set_aside(edit spares: Tally, wanted: Design) -> Tally {
  var lacking: Tally = [0; 7]
  for part in wanted.arm.parts {
    if spares[Int(part)] > 0 { spares[Int(part)] -= 1 } else { lacking[Int(part)] += 1 }
  }

  lacking
}

fn Forecast.fit(edit self, next: Fitting, side: Side) {
  @reach = next.design.reaches[Int(side)]
  @worn_in = next.round + next.design.arm.life() - 1
  @fitted += 1
  if @first is none { @first = :fit }
}

// Takes the best prize, unless there's none or a part can't wait.
fn Forecast.take_turn(edit self, view: View, schedule: [Fitting], round: Int) -> Deed {
  // Nobody knows where the other arms will lie after this turn.
  in_reach = if @first is none { view.open } else { @reach }
  if not @is_short_of_time(schedule, round) and @win(view, round, in_reach) is some(deed) {
    return deed
  }

  @collect(view, in_reach) else @win(view, round, in_reach) else :wait
}

fn Forecast.is_short_of_time(self, schedule: [Fitting], round: Int) -> Bool {
  for at, want in @wants {
    margin = if want.part is :gripper { gripper_margin } else { 0 }
    if round + at + 1 + margin >= schedule[want.fitting].round { return true }
  }

  false
}

fn Forecast.collect(edit self, view: View, in_reach: Area) -> Deed? {
  for at in 0..@wants.size {
    lying = view.lying[Int(@wants[at].part)].within(@untaken)
    square = lying.within(in_reach).first() else continue
    @untaken.remove(square)
    @collected += 1
    return :collect(square, @wants.remove(at).fitting)
  }

  none
}

fn Forecast.win(edit self, view: View, round: Int, in_reach: Area) -> Deed? {
  for (prize, squares) in prizes_best_first {
    square = squares.within(in_reach).within(@prizes).first() else continue
    @prizes.remove(square)
    rounds_at_risk = min(round - view.round, (round - 1) % game.rounds_per_shift)
    chance = 100 - risk_per_rival * view.rivals * rounds_at_risk
    @value += prize.points * round.ceil_div(game.rounds_per_shift) * chance
    return :win(square)
  }

  none
}
