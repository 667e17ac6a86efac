// Helpers for the scripts that make many connections to the built server.
import exec
import net
import server/listener { Connection }

pub fn start_server(port: net.Port, memory: Setting, turn_time: Duration) -> exec.Child {
  program = Env.get("PROGRAM") else panic("PROGRAM isn't set")
  args = ["--listen", "127.0.0.1:{port}", "--turn-time", "{turn_time}"]
  limit = exec.EnvVar { name: "STET_MEMORY", value: memory }
  start = exec.Start { output: :pipe, error: :file("./{port}.log", :append), settings: [limit] }
  :started(server) =
    exec.start(exec.any_program(program, args), start) else panic("the server didn't start")
  if Exec.stream(server, :output)?.next() is none { panic("the server didn't start") }
  server
}

pub fn stop_server(server: exec.Child) {
  if exec.stop(server, :term, 10s) is not :exited(0) { panic("the server didn't stop cleanly") }
}

pub type Client { pub readonly socket: net.Conn, connection: Connection }

pub fn Client.new(port: net.Port) -> Client {
  socket = net.connect("127.0.0.1", port)

  // Otherwise each dropped connection would tie up one of this machine's ports for a minute.
  Net.reset_on_close(socket)
  connection = listener.wrap_outgoing(socket.id(), 60s)
  Client { socket, connection }
}

// Returns none if the workshop is full.
pub fn enter(port: net.Port, name: Str) -> Client? {
  var client = Client.new(port)
  client.push("{name}\n")
  var answer = client.next_line()
  if answer.starts_with("Welcome") { answer = client.next_line() }
  if answer.starts_with("The workshop is full") { return none }
  if not answer.starts_with("Hello") { panic("{name} was sent: {answer}") }
  client
}

pub fn Client.next_line(edit self) -> Text { @connection.read_line(256).utf8_lossy() }

// Sends text, and returns the first line that begins with `wanted`.
pub fn Client.ask(edit self, text: Str, wanted: Str) -> ignorable Text {
  @connection.send(text)
  @connection.flush()
  loop {
    line = @next_line() catch why { panic("no line began with {wanted}: {why}") }
    if line.starts_with(wanted) { return line }
  }
}

// Sends as much of the text as the network will take without waiting.
pub fn Client.push(self, text: Str) { _ = Net.write_some(@socket, text) }

// Sends text that leads to a game's start, and returns the line that gets this player back.
pub fn Client.await_key(edit self, text: Str) -> Text {
  reminder = "If you're cut off, connect again and give your name as: "
  "{@ask(text, reminder).trim_prefix(reminder)}\n"
}
