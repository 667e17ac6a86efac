// Chooses a computer player's move. The strategy only proposes one, and what's chosen always comes
// from the moves that the rules allow.
import ./arm { Arm, Part }
import ./command { Move }
import ./forecast { View }
import ./game { Game }
import ./reach { Reach }
import ./strategy { Level }

// `for_arm` is the arm that a part is being collected for. A prize or a spare has none.
pub type Choice = pick_up(Reach, for_arm: Arm?) | fit(Arm) | pass

pub fn Choice.move(self) -> Move {
  match self {
    :pick_up(way, _) => :set_joints(way.settings)
    :fit(next) => :fit(next.parts)
    :pass => :pass
  }
}

// These are the parts most likely to come in useful.
const best_spares: List<Part> = [:gripper, :slider, :hinge]

pub fn choose(state: Game, seat: Size, level: Level) -> Choice {
  robot = state.robots[seat]
  step = strategy.next_step(View.of(state, seat), level)
  if step is :fit(next) and robot.missing(next.parts).is_empty() { return :fit(next) }

  takes = reach.all(robot.arm, robot.side.stand, state.in_the_way_of(seat))
    .filter(way => state.haul_at(way.tip) is not none)
  for way in takes {
    if step == :win(way.tip) { return :pick_up(way, none) }
    if step is :collect(square, next) and square == way.tip { return :pick_up(way, next) }
  }

  // A pass would wear the arm just as much.
  spare = takes.min_by(way => rank_as_spare(state.bench.get(way.tip), robot.tray)) else return :pass
  :pick_up(spare, none)
}

// Lower is better, and a kind that the tray doesn't have comes first.
fn rank_as_spare(part: Part?, tray: [Part]) -> (Int, Int) {
  (
    tray.count(held => held == part),
    best_spares.find_where(kind => kind == part) else best_spares.size,
  )
}
