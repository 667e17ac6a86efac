// While many people play the computer and ask for hints as fast as they can, a player at another
// bench has to get her answers, and her own computer rival's moves, within a second.
import net
import tasks
import ./client { Client }

const busy_benches = 20
const hint_askers = 20
const hints_at_once = 500
const run_time = 4s

fn play_game_after_game(port: net.Port, n: Int, until: MonotonicTime) {
  var person = Client.new(port, is_strict: true)
  person.send("p{n}\njoin p{n}\nadd hard\nadd hard\nadd hard\n")
  while Clock.monotonic() < until {
    var next = "start\n"
    while person.ask_any(next, ["Your turn", "The game is over"]).starts_with("Your") {
      next = "pass\n"
    }
  }
}

fn ask_for_hints(port: net.Port, n: Int, until: MonotonicTime) {
  var eve = Client.new(port, is_strict: true)
  eve.ask("eve{n}\njoin eve{n}\nadd hard\nstart\n", "Your turn")
  while Clock.monotonic() < until {
    eve.send("hint\n".repeat(hints_at_once))
    for _ in 0..hints_at_once { eve.ask("", "Hint: ") }
  }
}

// Returns the longest that ann waited for a look, or for her next turn.
fn longest_wait(port: net.Port, until: MonotonicTime) -> Duration {
  var ann = Client.new(port, is_strict: true)
  var longest = 0s, next = "ann\njoin oak\nadd hard\nstart\n"
  while Clock.monotonic() < until {
    asked_at = Clock.monotonic()
    if ann.ask_any(next, ["Your turn", "The game is over"]).starts_with("Your") {
      ann.ask("look\n", "C ")
      next = "pass\n"
    } else {
      next = "start\n"
    }

    longest = max(longest, Clock.monotonic() - asked_at)
  }

  longest
}

fn main() {
  port = client.free_port()
  server = client.start_server(port)
  until = Clock.monotonic() + run_time
  (longest, _, _) = tasks.all(
    () => longest_wait(port, until),
    () => tasks.each_index(busy_benches, n => play_game_after_game(port, n, until)),
    () => tasks.each_index(hint_askers, n => ask_for_hints(port, n, until)),
  )
  Console.print("ann's longest wait was {longest}")
  if longest >= 1s { panic("ann had to wait too long") }
  client.stop_server(server)
}
