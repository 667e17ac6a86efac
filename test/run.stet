// Plays 200 games of four at once against the built server, over real sockets.
//
// It runs in an empty folder, with the program's path in PROGRAM and a free port in PORT.
import exec
import net
import settings
import tasks
import server/listener

const bench_count = 200
const seats = 4

fn next_line(edit connection: listener.Connection) -> Text {
  line = connection.read_line(200).utf8_lossy()
  if line.starts_with("No:") { panic("refused: {line}") }
  line
}

// Takes the first thing that's listed, and fits whatever arm it can on the old one's last turn.
// Returns how many arms it fitted.
fn play(port: net.Port, bench: Int, seat: Int) -> Int {
  socket = net.connect("127.0.0.1", port)
  var connection = listener.wrap_outgoing(socket.id(), 60s)
  name = "b{bench}s{seat}"
  connection.send("{name}\njoin b{bench}\n")
  var move = "pass", tray = "", is_last_turn = false, fitted = 0
  loop {
    line = next_line(edit connection)
    if line.starts_with("The game is over") { return fitted }
    if line.starts_with("{name} joins") and line.count(",") == seats - 1 {
      connection.send("start\n")
    }

    if line.contains(" {name}: ") and line.contains("tray ") {
      tray = line.cut_text("tray ").1 else ""
    }

    if line.contains("your arm's last turn") { is_last_turn = true }
    if line.starts_with("In reach") {
      move = "take {next_line(edit connection).words().first() else panic("an empty list")}"
    }

    if line.starts_with("Your turn") {
      if is_last_turn and tray.contains("G") and tray.contains("S") {
        move = "fit S G"
        fitted += 1
      }

      connection.send("{move}\n")
      move = "pass"
      is_last_turn = false
    }
  }
}

fn main() {
  program = Env.get("PROGRAM") else panic("PROGRAM isn't set")
  port = settings.port("PORT") else panic("PORT isn't set")
  command = exec.any_program(program, ["--listen", "127.0.0.1:{port}"])
  :started(server) = exec.start(command, exec.Start { output: :pipe, error: :inherit })
    else panic("the server didn't start")
  if Exec.stream(server, :output)?.next() is none { panic("the server didn't start") }

  fitted = tasks.map_index(bench_count * seats, at => play(port, at / seats, at % seats))
  if fitted.sum() < bench_count { panic("too few arms were fitted") }
  if exec.stop(server, :term, 10s) is not :exited(0) { panic("the server didn't stop cleanly") }
}
