// Helpers for the scripts here, which run the built server over real sockets. Each script starts in
// an empty folder, with the program's path in PROGRAM and a free port in PORT.
import exec
import net
import settings
import server/listener { Connection }

// Only talk should ever be longer.
const max_line_size = 200

pub fn free_port() -> net.Port { settings.port("PORT") else panic("PORT isn't set") }

// With no `memory`, the server may use all of the machine's.
pub fn start_server(
  port: net.Port,
  memory: Setting? = none,
  turn_time: Duration = 3m,
  take log: exec.Stdio = :inherit,
) -> exec.Child {
  program = Env.get("PROGRAM") else panic("PROGRAM isn't set")
  args = ["--listen", "127.0.0.1:{port}", "--turn-time", "{turn_time}"]
  var start = exec.Start { output: :pipe, error: log }
  if memory is some(limit) {
    start.settings.push(exec.EnvVar { name: "STET_MEMORY", value: limit })
  }

  :started(server) =
    exec.start(exec.any_program(program, args), start) else panic("the server didn't start")
  if Exec.stream(server, :output)?.next() is none { panic("the server didn't start") }
  server
}

pub fn stop_server(server: exec.Child) {
  if exec.stop(server, :term, 10s) is not :exited(0) { panic("the server didn't stop cleanly") }
}

// A strict client panics if it hears of a refusal, or of a turn that has timed out.
pub type Client { pub readonly socket: net.Conn, connection: Connection, is_strict: Bool }

pub fn Client.new(port: net.Port, is_strict: Bool = false) -> Client {
  socket = net.connect("127.0.0.1", port)

  // Otherwise each dropped connection would tie up one of this machine's ports for a minute.
  Net.reset_on_close(socket)
  connection = listener.wrap_outgoing(socket.id(), 30s)
  Client { socket, connection, is_strict }
}

// Returns none if the workshop is full.
pub fn enter(port: net.Port, name: Str) -> Client? {
  var client = Client.new(port)
  client.push("{name}\n")
  var answer = client.next_line()
  if answer.starts_with("Welcome") { answer = client.next_line() }
  if answer.starts_with("The workshop is full") { return none }
  if not answer.starts_with("Hello") { panic("{name} was sent: {answer}") }
  client
}

pub fn Client.next_line(edit self, max_size: Int = max_line_size) -> Text {
  line = @connection.read_line(max_size).utf8_lossy()
  if @is_strict and (line.starts_with("No:") or line.contains("run out of time")) {
    panic("{line}")
  }

  line
}

// Panics unless this is the very next line.
pub fn Client.hear(edit self, expected: Str) {
  line = @next_line(max(expected.size, max_line_size))
  if line != expected { panic("expected {expected}, but was sent: {line}") }
}

// Panics unless the server closes the connection with nothing more to say.
pub fn Client.await_close(edit self) {
  line = @next_line() catch :closed { return }
  panic("expected the end, but was sent: {line}")
}

pub fn Client.send(edit self, text: Str) {
  @connection.send(text)
  @connection.flush()
}

// Sends as much of the text as the network will take without waiting.
pub fn Client.push(self, text: Str) { _ = Net.write_some(@socket, text) }

// Sends text, and returns the first line that begins with `wanted`.
pub fn Client.ask(edit self, text: Str, wanted: Str) -> ignorable Text { @ask_any(text, [wanted]) }

// The same, for a line that begins with any of `wanted`.
pub fn Client.ask_any(edit self, text: Str, wanted: [Str]) -> Text {
  @send(text)
  loop {
    line = @next_line() catch why { panic("no line began with {wanted.join(" or ")}: {why}") }
    if wanted.any(beginning => line.starts_with(beginning)) { return line }
  }
}

// Sends text that leads to a game's start, and returns the line that gets this player back.
pub fn Client.await_key(edit self, text: Str) -> Text {
  reminder = "If you're cut off, connect again and give your name as: "
  "{@ask(text, reminder).trim_prefix(reminder)}\n"
}
