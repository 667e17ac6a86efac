// Decides what a computer player wants to do next, which is the first step of the schedule that has
// the best forecast. Nothing is remembered between turns, so it can take up anyone's position.
import ./arm { Arm, Part }
import ./design { Design }
import ./forecast { Fitting, Forecast, View }
import ./game
import ./grid { Square }

// A level builds only arms whose prizes add up to `max_points` or less, which for easy is two
// bronzes. Unless it `times_fittings`, it keeps each arm until that arm's last turn.
pub table Level | max_points: Int | times_fittings: Bool {
  easy          | 4               | false
  hard          | 27              | true
}

// These keep a search to about a millisecond, which matters because other players wait for it.
const max_fittings = 3
const max_prize_arms = 2
const designs_per_family = 3

// About how many points it costs to spend a turn on collecting a part.
const points_per_part = 3

pub type Step = fit(Arm) | collect(Square, for_arm: Arm) | win(Square) | wait

// How good a schedule is, and how it begins.
data Prospect { last_round: Int, value: Int, work: Int, step: Step }

// Higher is better. Staying in the game comes first, then prizes, and then less work.
fn Prospect.merit(self) -> (Int, Int, Int) { (@last_round, @value, -@work) }

pub fn next_step(view: View, level: Level) -> Step {
  search(view, level, [])?.step else panic("fitting nothing takes no parts")
}

// Returns the best of this schedule and those that add fittings to it, unless it can't be kept to.
// allow(deep-input): it goes one level deeper for each fitting, and there are at most three.
fn search(view: View, level: Level, schedule: [Fitting]) -> Prospect? {
  decreases (max(max_fittings - schedule.size, 0), 1)

  outcome = try Forecast.of(view, schedule)
  var best = Prospect {
    last_round: min(outcome.worn_in, game.rounds),
    value: outcome.value,
    work: outcome.collected + outcome.fitted,
    step: first_step(outcome, schedule),
  }

  if schedule.size < max_fittings and best.last_round < game.rounds {
    for at in rank(design.stopgaps, view, level, outcome) {
      try_fitting(edit best, view, level, schedule, outcome, design.stopgaps[at])
      if best.last_round == game.rounds { break }
    }
  }

  if schedule.size >= max_prize_arms { return best }
  for family in design.prize_families {
    for at in rank(family, view, level, outcome).first_items(designs_per_family) {
      try_fitting(edit best, view, level, schedule, outcome, family[at])
    }
  }

  best
}

// Tries adding `next` to the schedule: as soon as it could be ready, as a shift begins, and on the
// last turn of the arm before it.
fn try_fitting(
  edit best: Prospect,
  view: View,
  level: Level,
  schedule: [Fitting],
  outcome: Forecast,
  next: Design,
) {
  require schedule.size < max_fittings
  decreases (max_fittings - schedule.size, 0)

  ready = view.round + outcome.collected + lacking(next, outcome).sum()
  soonest = if schedule.last() is some(earlier) { max(ready, earlier.round + 1) } else { ready }
  latest = min(outcome.worn_in, game.rounds)
  for round in soonest..=latest {
    is_timely = round == soonest or forecast.begins_shift(round)
    if not (round == latest or (level.times_fittings and is_timely)) { continue }
    found = search(view, level, schedule + [Fitting { design: next, round }]) else continue
    if found.merit() > best.merit() { best = found }
  }
}

fn first_step(outcome: Forecast, schedule: [Fitting]) -> Step {
  match outcome.first else panic("a working robot has a turn left") {
    :fit => :fit(schedule[0].design.arm)
    :collect(square, fitting) => :collect(square, schedule[fitting].design.arm)
    :win(square) => :win(square)
    :wait => :wait
  }
}

// Returns the positions of the designs whose parts can still be had, the most promising first.
fn rank(family: [Design], view: View, level: Level, after: Forecast) -> List<Size> {
  in_range = view.reach.union(after.reach).within(after.untaken)
  supply = view.lying.map(squares => squares.within(in_range).size())
  var costs = List<(Int, Size)>()
  for at, candidate in family {
    if candidate.points > level.max_points { continue }
    needed = lacking(candidate, after)
    if Part.all.all(part => needed[Int(part)] <= supply[Int(part)]) {
      costs.push((needed.sum() * points_per_part - candidate.points, at))
    }
  }

  costs.sorted().map(((_, at)) => at)
}

fn lacking(wanted: Design, after: Forecast) -> forecast.Tally {
  var spares = after.spares
  forecast.set_aside(edit spares, wanted)
}
