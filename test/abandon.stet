// A stranger starts games and drops their connections until the server's memory is nearly full.
// The players at another bench have to stay connected, and still be able to return.
import exec
import net
import settings
import server/listener { Connection }

// Several times as many as fit in the server's memory.
const max_games = 20_000

// Sends text, and returns the first line that has `wanted`, or else says that the server is full.
fn ask(edit connection: Connection, text: Str, wanted: Str) -> Text {
  connection.send(text)
  loop {
    line = connection.read_line(200).utf8_lossy()
    if line.contains(wanted) or line.starts_with("The workshop is full") { return line }
  }
}

// Returns false if one of its players was turned away.
fn abandon_game(port: net.Port, n: Int) -> Bool {
  first_socket = net.connect("127.0.0.1", port)
  second_socket = net.connect("127.0.0.1", port)
  var first = listener.wrap_outgoing(first_socket.id(), 30s)
  var second = listener.wrap_outgoing(second_socket.id(), 30s)
  ask(edit first, "a{n}\njoin b{n}\n", "Wait").starts_with("Wait")
    and ask(edit second, "c{n}\njoin b{n}\nstart\n", "It's").starts_with("It's")
}

fn main() {
  program = Env.get("PROGRAM") else panic("PROGRAM isn't set")
  port = settings.port("PORT") else panic("PORT isn't set")
  command = exec.any_program(program, ["--listen", "127.0.0.1:{port}", "--turn-time", "1h"])
  memory = exec.EnvVar { name: "STET_MEMORY", value: "256M" }
  :started(server) = exec.start(command, exec.Start { output: :pipe, settings: [memory] })
    else panic("the server didn't start")
  if Exec.stream(server, :output)?.next() is none { panic("the server didn't start") }

  sockets = List.filled_by(2, _ => net.connect("127.0.0.1", port))
  var ann = listener.wrap_outgoing(sockets[0].id(), 30s)
  var bob = listener.wrap_outgoing(sockets[1].id(), 30s)
  _ = ask(edit ann, "ann\njoin oak\n", "Wait")
  reminder = ask(edit bob, "bob\njoin oak\nstart\n", "If you're cut off")

  var games = 0
  while games < max_games and abandon_game(port, games) { games += 1 }
  if not (1000 < games < max_games) { panic("the server took {games} games") }

  // The stranger keeps trying.
  for n in 1..=200 { _ = abandon_game(port, games + n) }

  socket = net.connect("127.0.0.1", port)
  var bob_again = listener.wrap_outgoing(socket.id(), 30s)
  name_and_key = reminder.cut_text("as: ").1 else panic("there's no key")
  if ask(edit bob_again, "{name_and_key}\n", "back") != "bob is back." { panic("bob was refused") }
  _ = ask(edit ann, "pass\n", "It's bob's turn.")
  _ = ask(edit bob_again, "pass\n", "It's ann's turn.")
  if exec.stop(server, :term, 10s) is not :exited(0) { panic("the server didn't stop cleanly") }
}
