// Chooses a computer player's move. The strategy only proposes one, and what's chosen always comes
// from the moves that the rules allow.
import ./arm { Arm, Part }
import ./command { Move }
import ./forecast { View }
import ./game { Game }
import ./reach { Reach }
import ./strategy { Level }

// `for_arm` is the arm that a part is being collected for. A prize or a spare has none.
pub type Choice = pick_up(Reach, for_arm: Arm?) | fit(Arm) | pass

pub fn Choice.move(self) -> Move {
  match self {
    :pick_up(way, _) => :set_joints(way.settings)
    :fit(next) => :fit(next.parts)
    :pass => :pass
  }
}

// These are the parts most likely to come in useful.
const best_spares: List<Part> = [:gripper, :slider, :hinge]

pub fn choose(state: Game, seat: Size, level: Level) -> Choice {
  claim terminates
  claim is_fair(state, seat, result.move())

  // It passes only when there's nothing that it could take.
  claim if result is :pass {
    every way: Reach {
      robot = state.robots[seat]
      others = game.covered_by_rivals(state.robots, seat)
      not (reach.is_way(way, robot.arm.parts, robot.side.stand, others)
        and state.has_something_at(way.tip))
    }
  }

  robot = state.robots[seat]
  step = strategy.next_step(View.of(state, seat), level)
  if step is :fit(next) and robot.missing(next.parts).is_empty() { return :fit(next) }

  takes = reach.all(robot.arm, robot.side.stand, state.in_the_way_of(seat))
    .filter(way => state.haul_at(way.tip) is not none)
  for way in takes {
    if step == :win(way.tip) { return :pick_up(way, none) }
    if step is :collect(square, next) and square == way.tip { return :pick_up(way, next) }
  }

  // A pass would wear the arm just as much.
  spare =
    takes.min_by(way => rank_as_spare(state.loose_parts.get(way.tip), robot.tray)) else return :pass
  :pick_up(spare, none)
}

// Says that the rules allow this robot this move, once it's its turn.
pub spec fn is_fair(state: Game, seat: Size, move: Move) -> Bool {
  match move {
    :set_joints(settings) =>
      state.route(seat, settings) returns path and state.has_something_at(path[path.size - 1])
    :fit(parts) => state.robots[seat].can_build(parts)
    :pass => true
    :go_to(_) => false  // The computer always gives its settings.
  }
}

// Lower is better, and a kind that the tray doesn't have comes first.
fn rank_as_spare(part: Part?, tray: [Part]) -> (Int, Int) {
  (
    tray.count(held => held == part),
    best_spares.find_where(kind => kind == part) else best_spares.size,
  )
}
