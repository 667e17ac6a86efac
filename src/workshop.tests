// Helpers for the tests in workshop/, which call the workshop directly for exact moments and sizes
// that are hard to hit over a socket.

pub fn session_of(name: Str) -> Session {
  :connected(id) =
    shared_state.read(Shared, shop => shop.people.at(name).presence) else panic("{name} is away")
  Session { name, id }
}

pub fn connect(name: Str) {
  _ = shared_state.change(Shared, (shop, tx) => shop.enter(edit tx, name, socket: none))
}

pub fn end_session(session: Session) {
  shared_state.change(Shared, (shop, tx) => shop.exit(edit tx, session))
}

pub fn disconnect(name: Str) { end_session(session_of(name)) }

pub fn key_of(name: Str) -> Text? {
  shared_state.read(Shared, shop => copy shop.people.at(name).key)?.text
}

pub fn return_with(name: Str, given: Str) -> Session {
  shared_state.change(Shared, (shop, tx) => shop.come_back(edit tx, name, given, socket: none))
}

pub fn run_line(name: Str, line: Str) { carry_out(session_of(name), command.parse(line)) }

pub fn refusal_of(name: Str, line: Str) -> Refused? {
  run_line(name, line) catch e { return e }
  none
}

fn send_news(name: Str, news: Str) {
  shared_state.change(Shared, (shop, tx) => shop.tell(edit tx, name, news))
}

pub fn heard_by(name: Str) -> Text {
  session = session_of(name)
  text = shared_state.change(Shared, (shop, _) => shop.take_delivery(session)).text
  shared_state.change(Shared, (shop, _) => shop.note_written(session))
  text
}

pub fn gather(names: [Str]) {
  for name in names {
    connect(name)
    run_line(name, "join oak")
  }
}

pub fn game_at_oak() -> Game? {
  shared_state.read(Shared, shop => copy (try shop.benches.get("oak")).game)
}

pub fn turn_end_at_oak() -> MonotonicTime? {
  shared_state.read(Shared, shop => shop.benches.get("oak")?.turn_ends)
}

pub fn row_count() -> Int {
  shared_state.read(Shared, shop => shop.people.size() + shop.benches.size() + shop.outboxes.size())
}

// Does for oak what the clock would, if it had found that bench late at this time.
pub fn check_clock_at(time: MonotonicTime) {
  shared_state.change(Shared, (shop, tx) => shop.pass_if_late(edit tx, "oak", time))
}

fn is_computer_called() -> Bool {
  shared_state.read(Shared, shop => shop.computer_turns.has("oak"))
}

fn let_computer_move() {
  shared_state.change(Shared, (shop, tx) => shop.move_computer(edit tx, "oak", computer.choose))
}

fn let_computers_move() {
  while is_computer_called() { let_computer_move() }
}
