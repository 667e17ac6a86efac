// The two loops that make the moves that nobody types: the clock's and the computer players'.
part of workshop

const computer_called = tasks.Notify.new()

// Connections wait while these are made, and each takes up to about a millisecond.
const computer_moves_per_batch = 50

pub fn keep_games_going() {
  _ = tasks.all(keep_time, () => move_computers(computer.choose))
}

// Passes for each player who has run out of time, so that nobody can hold up a game.
fn keep_time() {
  while tasks.sleep(1s) is :woke {
    now = Clock.monotonic()
    late =
      shared_state.read(Shared, shop => shop.benches.keys_where((_, bench) => bench.is_late(now)))
    for bench_name in late {
      tasks.isolated(() => {
        shared_state.change(Shared, (shop, tx) => shop.pass_if_late(edit tx, bench_name, now))
      }) catch why {
        Log.line("couldn't end a turn at bench {bench_name}: {why}")
      }
    }
  }
}

// Each bench gets one move at a time, so that a game that only computer players are left in holds
// up no other.
fn move_computers(choose: pure fn(Game, Size, Level) -> Choice) {
  while computer_called.wait_until(
    forever,
    () => shared_state.read(Shared, shop => not shop.computer_turns.is_empty()),
  ) {
    waiting = shared_state.read(Shared, shop => shop.computer_turns.keys())
    for batch in waiting.chunks(computer_moves_per_batch) {
      for bench_name in batch {
        // No clock would end this turn, so a bug in choosing has to cost just the move.
        if not try_computer_move(bench_name, choose) {
          _ = try_computer_move(bench_name, (_, _, _) => :pass)
        }
      }

      if tasks.sleep(0s) is not :woke { return }
    }
  }
}

fn try_computer_move(bench_name: Str, choose: pure fn(Game, Size, Level) -> Choice) -> Bool {
  tasks.isolated(() => {
    shared_state.change(Shared, (shop, tx) => shop.move_computer(edit tx, bench_name, choose))
  }) catch why {
    Log.line("a computer player couldn't move at bench {bench_name}: {why}")
    return false
  }

  true
}
