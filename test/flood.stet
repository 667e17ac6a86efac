// A rival talks without pause to a player who's slow to read. Real sockets hold megabytes, and that
// much mustn't pile up for her: her move would wait behind it, and then she'd be disconnected.
// What they do hold has to count toward being too far behind to hear talk.
import exec
import net
import settings
import tasks
import server/listener { Connection }

const bursts = 500
const messages_per_burst = 100

fn next_line(edit connection: Connection) -> Text { connection.read_line(256).utf8_lossy() }

// Sends text, and reads up to the first line that begins with `wanted`.
fn ask(edit connection: Connection, text: Str, wanted: Str) {
  connection.send(text)
  while not next_line(edit connection).starts_with(wanted) {}
}

// Returns how many times the message was accepted.
fn flood(edit eve: Connection, message: Str) -> Int {
  var said = 0
  for _ in 0..bursts {
    eve.send("say {message}\n".repeat(messages_per_burst))
    for _ in 0..messages_per_burst {
      line = next_line(edit eve)
      if line == "eve says: {message}" {
        said += 1
      } else if not line.starts_with("No: too much talk") {
        panic("eve was sent: {line}")
      }
    }
  }

  said
}

fn main() {
  program = Env.get("PROGRAM") else panic("PROGRAM isn't set")
  port = settings.port("PORT") else panic("PORT isn't set")
  command = exec.any_program(program, ["--listen", "127.0.0.1:{port}"])
  :started(server) = exec.start(command, exec.Start { output: :pipe, error: :inherit })
    else panic("the server didn't start")
  if Exec.stream(server, :output)?.next() is none { panic("the server didn't start") }

  sockets = List.filled_by(2, _ => net.connect("127.0.0.1", port))
  var vi = listener.wrap_outgoing(sockets[0].id(), 30s)
  var eve = listener.wrap_outgoing(sockets[1].id(), 30s)
  ask(edit vi, "vi\njoin oak\n", "Wait")
  ask(edit eve, "eve\njoin oak\nstart\n", "It's vi's turn.")
  ask(edit vi, "", "Your turn")

  message = "x".repeat(200)
  began = Clock.monotonic()
  said = flood(edit eve, message)
  periods = 1 + (Clock.monotonic() - began).seconds() / 10
  if not (5 <= said <= 5 * periods) { panic("{said} messages were waiting for vi") }

  // She can move before she has caught up, and then hears all that eve did.
  vi.send("pass\n")
  ask(edit eve, "", "vi passes.")
  for _ in 0..said {
    if next_line(edit vi) != "eve says: {message}" { panic("vi missed a message") }
  }

  if next_line(edit vi) != "vi passes." { panic("vi heard a message that was refused") }

  // She stops reading again, and asks for far more than her own system accepts for her.
  vi.send("rules\n".repeat(200))
  _ = tasks.sleep(10s)  // By then eve may talk again.
  ask(edit eve, "say Hello?\n", "eve says: Hello?")
  ask(edit vi, "", "You're too far behind, and are missing some talk.")
  if exec.stop(server, :term, 10s) is not :exited(0) { panic("the server didn't stop cleanly") }
}
