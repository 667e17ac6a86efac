// Decides what a computer player wants to do next, which is the first step of the schedule that has
// the best forecast. Nothing is remembered between turns, so it can take up anyone's position.
import ./arm { Arm, Part }
import ./design { Design }
import ./forecast { Fitting, Forecast, View }
import ./game
import ./grid { Square }

// A level builds only arms whose prizes add up to `max_points` or less, which for easy is two
// bronzes. Unless it `times_fittings`, it keeps each arm until that arm's last turn.
pub table Level | max_points: Int | times_fittings: Bool {
  easy          | 4               | false
  hard          | 27              | true
}

// These keep a search to about a millisecond, which matters because other players wait for it.
const max_fittings = 3
const max_prize_arms = 2
const designs_per_family = 3

// About how many points it costs to spend a turn on collecting a part.
const points_per_part = 3

pub type Step = fit(Arm) | collect(Square, for_arm: Arm) | win(Square) | wait

// Higher is better. Staying in the game comes first, then prizes, and then less work.
type Merit = (Int, Int, Int)

fn merit_of(outcome: Forecast) -> Merit {
  (min(outcome.worn_in, game.rounds), outcome.value, -(outcome.collected + outcome.fitted))
}

pub fn next_step(view: View, level: Level) -> Step {
  (_, step) = search(view, level, []) else panic("fitting nothing takes no parts")
  step
}

// Returns the best of this schedule and those that add fittings to it, unless it can't be kept to.
// allow(deep-input): it goes one level deeper for each fitting, and there are at most three.
fn search(view: View, level: Level, schedule: [Fitting]) -> (Merit, Step)? {
  outcome = try Forecast.of(view, schedule)
  var best = (merit_of(outcome), first_step(outcome, schedule))
  for next in designs_to_try(view, level, outcome) {
    ready = view.round + outcome.collected + lacking(next, outcome).sum()
    soonest = if schedule.last() is some(earlier) { max(ready, earlier.round + 1) } else { ready }
    latest = min(outcome.worn_in, game.rounds)
    for round in soonest..=latest {
      is_timely = round == soonest or forecast.begins_shift(round)
      if not (round == latest or (level.times_fittings and is_timely)) { continue }
      found = search(view, level, schedule + [Fitting { design: next, round }]) else continue
      if found.0 > best.0 { best = found }
    }
  }

  best
}

fn first_step(outcome: Forecast, schedule: [Fitting]) -> Step {
  match outcome.first else panic("a working robot has a turn left") {
    :fit => :fit(schedule[0].design.arm)
    :collect(square, fitting) => :collect(square, schedule[fitting].design.arm)
    :win(square) => :win(square)
    :wait => :wait
  }
}

fn designs_to_try(view: View, level: Level, after: Forecast) -> List<read Design> {
  var designs = List<read Design>()
  if after.fitted < max_fittings and after.worn_in < game.rounds {
    for at in rank(design.stopgaps, view, level, after).first_items(1) {
      designs.push(design.stopgaps[at])
    }
  }

  if after.fitted >= max_prize_arms { return designs }
  for family in design.prize_families {
    for at in rank(family, view, level, after).first_items(designs_per_family) {
      designs.push(family[at])
    }
  }

  designs
}

// Returns the positions of the designs whose parts can still be had, the most promising first.
fn rank(family: [Design], view: View, level: Level, after: Forecast) -> List<Size> {
  in_range = view.reach.union(after.reach).within(after.untaken)
  supply = view.lying.map(squares => squares.within(in_range).size())
  var costs = List<(Int, Size)>()
  for at, candidate in family {
    if candidate.points > level.max_points { continue }
    needed = lacking(candidate, after)
    if Part.all.all(part => needed[Int(part)] <= supply[Int(part)]) {
      costs.push((needed.sum() * points_per_part - candidate.points, at))
    }
  }

  costs.sorted().map(((_, at)) => at)
}

fn lacking(wanted: Design, after: Forecast) -> forecast.Tally {
  var spares = after.spares
  forecast.set_aside(edit spares, wanted)
}
