// While many people play the computer and ask for hints as fast as they can, a player at another
// bench has to get her answers, and her own computer rival's moves, within a second.
import exec
import net
import settings
import tasks
import server/listener { Connection }

const busy_benches = 20
const hint_askers = 20
const hints_at_once = 500
const run_time = 4s

// Sends text, and returns the first line that begins with one of `wanted`.
fn ask(edit connection: Connection, text: Str, wanted: [Str]) -> Text {
  connection.send(text)
  loop {
    line = connection.read_line(200).utf8_lossy()
    if line.starts_with("No:") or line.contains("run out of time") { panic("{line}") }
    if wanted.any(beginning => line.starts_with(beginning)) { return line }
  }
}

fn play_game_after_game(port: net.Port, n: Int, until: MonotonicTime) {
  socket = net.connect("127.0.0.1", port)
  var person = listener.wrap_outgoing(socket.id(), 30s)
  person.send("p{n}\njoin p{n}\nadd hard\nadd hard\nadd hard\n")
  while Clock.monotonic() < until {
    var next = "start\n"
    while ask(edit person, next, ["Your turn", "The game is over"]).starts_with("Your") {
      next = "pass\n"
    }
  }
}

fn ask_for_hints(port: net.Port, n: Int, until: MonotonicTime) {
  socket = net.connect("127.0.0.1", port)
  var eve = listener.wrap_outgoing(socket.id(), 30s)
  _ = ask(edit eve, "eve{n}\njoin eve{n}\nadd hard\nstart\n", ["Your turn"])
  while Clock.monotonic() < until {
    eve.send("hint\n".repeat(hints_at_once))
    for _ in 0..hints_at_once { _ = ask(edit eve, "", ["Hint: "]) }
  }
}

// Returns the longest that ann waited for a look, or for her next turn.
fn longest_wait(port: net.Port, until: MonotonicTime) -> Duration {
  socket = net.connect("127.0.0.1", port)
  var ann = listener.wrap_outgoing(socket.id(), 30s)
  var longest = 0s, next = "ann\njoin oak\nadd hard\nstart\n"
  while Clock.monotonic() < until {
    asked_at = Clock.monotonic()
    if ask(edit ann, next, ["Your turn", "The game is over"]).starts_with("Your") {
      _ = ask(edit ann, "look\n", ["C "])
      next = "pass\n"
    } else {
      next = "start\n"
    }

    longest = max(longest, Clock.monotonic() - asked_at)
  }

  longest
}

fn main() {
  program = Env.get("PROGRAM") else panic("PROGRAM isn't set")
  port = settings.port("PORT") else panic("PORT isn't set")
  command = exec.any_program(program, ["--listen", "127.0.0.1:{port}"])
  :started(server) = exec.start(command, exec.Start { output: :pipe, error: :inherit })
    else panic("the server didn't start")
  if Exec.stream(server, :output)?.next() is none { panic("the server didn't start") }

  until = Clock.monotonic() + run_time
  (longest, _, _) = tasks.all(
    () => longest_wait(port, until),
    () => tasks.each_index(busy_benches, n => play_game_after_game(port, n, until)),
    () => tasks.each_index(hint_askers, n => ask_for_hints(port, n, until)),
  )
  Console.print("ann's longest wait was {longest}")
  if longest >= 1s { panic("ann had to wait too long") }
  if exec.stop(server, :term, 10s) is not :exited(0) { panic("the server didn't stop cleanly") }
}
