// Measures each level over whole games. README.md gives the results.

const game_count = 200

// How one seat did. `wore_out` says that its arm did so before round 24.
data Showing { points: Int, has_won: Bool, wore_out: Bool }

// A seat with no level only passes.
fn play(levels: [Level?], seed: u64) -> List<Showing> {
  names: List<Text> = ["ann", "bob"]
  var state = Game.new(names, seed), worn_out = List<Size>()
  while state.turn() is some(seat) {
    round = state.round
    match levels[seat].map(level => choose(state, seat, level)) else :pass {
      :pick_up(way, _) => _ = state.pick_up(seat, way.settings)
      :fit(next) => state.fit(seat, next.parts)
      :pass => state.pass(seat)
    }

    if round < 24 and not state.robots[seat].is_working() { worn_out.push(seat) }
  }

  List.filled_by(2, seat => Showing {
    points: state.robots[seat].points,
    has_won: state.robots[seat].points > state.robots[1 - seat].points,
    wore_out: worn_out.has(seat),
  })
}

// Returns how this level did in each game, going first in half of them.
fn series(level: Level, rival: Level?) -> List<Showing> {
  List.filled_by(game_count, n => {
    if n % 2 == 0 { play([level, rival], u64(n))[0] } else { play([rival, level], u64(n))[1] }
  })
}

fn seldom_wears_out(showings: [Showing]) -> Bool {
  showings.count(showing => showing.wore_out) * 100 <= 5 * game_count
}

test "against a player who only passes, easy averages 15 to 35 points" {
  set_time_limit(120s)
  showings = series(:easy, none)
  expect 15 * game_count <= showings.sum(showing => showing.points) <= 35 * game_count
  expect seldom_wears_out(showings)
}

test "against a player who only passes, hard averages at least 50 points" {
  set_time_limit(120s)
  showings = series(:hard, none)
  expect showings.sum(showing => showing.points) >= 50 * game_count
  expect seldom_wears_out(showings)
}

test "hard beats easy in at least 80% of games" {
  set_time_limit(120s)
  showings = series(:hard, :easy)
  expect showings.count(showing => showing.has_won) * 100 >= 80 * game_count
  expect seldom_wears_out(showings)
}

test "a level seldom wears out against any other rival" {
  set_time_limit(120s)
  (level, rival) = each((Level.easy, Level.easy), (:easy, :hard), (:hard, :hard))
  expect seldom_wears_out(series(level, rival))
}
