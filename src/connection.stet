// Handles one connection: it asks for a name, and then carries lines in and messages out.
import net
import shared_state
import tasks
import server/listener
import ./capacity { Headcount }
import ./command { Refused }
import ./key
import ./workshop { Session, Shared }

const max_line_size = 256

// A line that's cut to this size is still too long, even if its last byte is then dropped as the CR
// of a CR LF.
const max_kept_size = max_line_size + "x\r".size

pub fn options(turn_time: Duration) -> listener.Options {
  listener.Options {
    idle_timeout: 1h + turn_time * 7,
    shutdown_timeout: 4s,
    files_per_connection: 0,
    memory_per_connection: capacity.memory_per_connection,
    limits: tasks.Limits { cpu: :per_slice(10s), memory: 16 << 20 },
  }
}

// However a connection ends, even in a panic, its Guest is dropped, and that runs the cleanup.
unique type Guest { session: Session } cleanup see_out(session)

fn see_out(session: Session) {
  shared_state.change(Shared, (shop, tx) => shop.exit(edit tx, session))
}

pub fn handle(edit connection: listener.Connection, limit: Headcount) {
  guest = greet(edit connection, limit)
  session = guest.session
  var last_heard = Clock.monotonic(), typed = List<u8>()
  loop {
    delivery = shared_state.change(Shared, (shop, _) => shop.take_delivery(session))
    deliver(edit connection, session, delivery.text)
    if delivery.is_last { return }
    connection.mark_idle()
    if not wait_for_input(edit connection, session, last_heard) { continue }
    last_heard = Clock.monotonic()
    {
      line = read_more(edit connection, edit typed) else continue
      if not line.trim().is_empty() { workshop.carry_out(session, command.parse(line)) }
    } catch Refused(refused) {
      shared_state.change(Shared, (shop, tx) => shop.refuse(edit tx, session, refused))
    }

    // A burst of lines mustn't hold up other connections.
    if connection.buffered_size() > 0 { _ = tasks.sleep(0s) }
  }
}

// The listener holds text back while more commands are waiting, and later writes it all together.
// It doesn't say which `send` does that, so a rise in the socket's count of bytes is the sign that
// nothing is held back any more, and that it should no longer count toward the outbox's backlog.
fn deliver(edit connection: listener.Connection, session: Session, text: Str) {
  written_before = Net.bytes_written(connection.socket)
  connection.send(text)
  if connection.buffered_size() == 0 { connection.flush() }
  if Net.bytes_written(connection.socket) > written_before {
    shared_state.change(Shared, (shop, _) => shop.note_written(session))
  }
}

// Returns false if there's something to send first.
fn wait_for_input(
  edit connection: listener.Connection,
  session: Session,
  last_heard: MonotonicTime,
) -> Bool {
  excused_until = shared_state.read(Shared, shop => shop.excused_until(session))
  outcome = connection.wait_for_input_or(
    workshop.output_for(session),
    max(last_heard, excused_until) - Clock.monotonic() + connection.idle_timeout,
    () => shared_state.read(Shared, shop => shop.has_output(session)),
  )
  match outcome {
    :input => true
    :condition_met => false
    :timed_out => fail listener.EndReason.idle
  }
}

// Adds what has arrived of a line to `typed`, and returns the line if it has ended. A line that's
// too long ends the connection at once, unless it's a `say`, which is only refused when it ends.
//
// This never waits for the rest, which would hold back news. Nor does it leave part of a line with
// the listener, which closes such connections when other people have made memory short.
fn read_more(edit connection: listener.Connection, edit typed: List<u8>) -> Text?
    fails listener.EndReason | Refused {
  piece = connection.read_some(connection.buffered().find_or_end('\n') + 1)
  typed.extend(piece.cut('\n').0.first_items(max_kept_size - typed.size))
  line = copy (typed.strip_suffix("\r") else typed)
  is_too_long = line.size > max_line_size
  if is_too_long and command.after_say(line[..max_line_size].utf8_lossy()) is none {
    fail listener.EndReason.too_long
  }

  if not piece.ends_with("\n") { return none }
  typed.clear()
  if is_too_long { fail Refused { reason: command.message_rule } }
  line.utf8_lossy()
}

fn greet(edit connection: listener.Connection, limit: Headcount) -> Guest {
  connection.send("Welcome to Build Your Next Arm. What's your robot's name?\n")
  loop {
    connection.mark_idle()
    line = connection.read_line(max_line_size).utf8_lossy().trim().lower_ascii()
    has_room = shared_state.read(Shared, shop => shop.headcount().is_below(limit))
    if command.is_name(line) and not has_room { fail listener.EndReason.full }
    session = sign_in(line, connection.socket) catch e {
      connection.send("{e.in_words()}\n")
      continue
    }

    return Guest { session }
  }
}

// Two words may be a name with a key, right or wrong, or just a name that has a space in it.
fn sign_in(line: Str, socket: net.ConnId) -> Session fails Refused {
  shared_state.change(Shared, (shop, tx) => match line.words().list() {
    [name] if command.is_name(name) => shop.enter(edit tx, name, socket)
    [name, word] if key.could_be(word) or shop.is_taken(name) =>
      shop.come_back(edit tx, name, word, socket)
    else => fail Refused { reason: "{command.name_rule}. Try another" }
  })
}

// The listener calls this whenever a connection ends, unless handle returned normally.
pub fn send_goodbye(socket: net.Conn, reason: listener.EndReason) {
  message = match reason {
    :full => "The workshop is full. Try again later.\n"
    :idle => "You've been silent for too long. Goodbye.\n"
    :too_long => "That line was too long. Goodbye.\n"
    :draining => "The workshop is closing. Goodbye.\n"
    :stopped(_) | :closed | :aborted => return
  }

  _ = Net.write(socket, message)
}
