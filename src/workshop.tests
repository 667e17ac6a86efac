// These call the workshop directly, for exact moments and sizes that are hard to hit over a socket.

pub fn session_of(name: Str) -> Session {
  :connected(id) =
    shared_state.read(Shared, shop => shop.people.at(name).presence) else panic("{name} is away")
  Session { name, id }
}

pub fn connect(name: Str) {
  _ = shared_state.change(Shared, (shop, tx) => shop.enter(edit tx, name))
}

pub fn end_session(session: Session) {
  shared_state.change(Shared, (shop, tx) => shop.exit(edit tx, session))
}

pub fn disconnect(name: Str) { end_session(session_of(name)) }

pub fn key_of(name: Str) -> Text? {
  shared_state.read(Shared, shop => copy shop.people.at(name).key)?.text
}

pub fn return_with(name: Str, given: Str) -> Session {
  shared_state.change(Shared, (shop, tx) => shop.come_back(edit tx, name, given))
}

pub fn run_command(session: Session, asked: Command) {
  shared_state.change(Shared, (shop, tx) => shop.run(edit tx, session, asked))
}

pub fn run_line(name: Str, line: Str) { run_command(session_of(name), command.parse(line)) }

pub fn refusal_of(name: Str, line: Str) -> Refused? {
  run_line(name, line) catch e { return e }
  none
}

fn send_news(name: Str, news: Str) {
  shared_state.change(Shared, (shop, tx) => shop.tell(edit tx, name, news))
}

pub fn heard_by(name: Str) -> Text {
  session = session_of(name)
  text = shared_state.change(Shared, (shop, _) => shop.take_outbox(session)).text
  shared_state.change(Shared, (shop, _) => shop.note_written(session))
  text
}

pub fn gather(names: [Str]) {
  for name in names {
    connect(name)
    run_line(name, "join oak")
  }
}

pub fn game_at_oak() -> Game? {
  shared_state.read(Shared, shop => copy (try shop.benches.get("oak")).game)
}

pub fn turn_end_at_oak() -> MonotonicTime? {
  shared_state.read(Shared, shop => shop.benches.get("oak")?.turn_ends)
}

pub fn row_count() -> Int {
  shared_state.read(
    Shared,
    shop => shop.people.size() + shop.benches.size() + shop.outboxes.size() + shop.sockets.size(),
  )
}

// Does for oak what the clock would, if it had found that bench late at this time.
pub fn check_clock_at(time: MonotonicTime) {
  shared_state.change(Shared, (shop, tx) => shop.pass_if_late(edit tx, "oak", time))
}

fn is_computer_called() -> Bool {
  shared_state.read(Shared, shop => shop.computer_turns.has("oak"))
}

fn let_computer_move() {
  shared_state.change(Shared, (shop, tx) => shop.move_computer(edit tx, "oak", computer.choose))
}

fn let_computers_move() {
  while is_computer_called() { let_computer_move() }
}

test "64 KB of messages may wait for a player, and nothing follows the goodbye"
    with Shared = new(3m) {
  gather(["ann"])
  _ = heard_by("ann")
  backlog = "x".repeat(64 * 1024 - 2)
  for message in [backlog, "y", "z", "unheard"] { send_news("ann", message) }

  session = session_of("ann")
  outbox = shared_state.change(Shared, (shop, _) => shop.take_outbox(session))
  expect outbox.text.strip_prefix(backlog) == "\ny\nYou fell too far behind. Goodbye.\n"
  expect outbox.is_last
}

test "someone misses others' talk just while over 32 KB is waiting for them, wherever it waits"
    with Shared = new(3m) {
  gather(["ann", "bob", "cy"])
  for name in ["ann", "bob", "cy"] { _ = heard_by(name) }
  ann = session_of("ann")
  cy = session_of("cy")
  notice = "You're too far behind, and are missing some talk.\n"

  // With their line endings, these and the 2 KB in transit come to 32 KB, or a byte more.
  excess = each(0, 1)
  backlog = "x".repeat(15 * 1024 - 1)
  shared_state.change(Shared, (shop, tx) => {
    shop.tell(edit tx, "cy", backlog)
    _ = shop.take_outbox(cy)
    shop.tell(edit tx, "cy", backlog)
    shop.run(edit tx, ann, command.parse("say one"), Map.of_pairs([(cy.id, 2048 + excess)]))
  })

  expect heard_by("cy") == "{backlog}\n{if excess == 0 { "ann says: one\n" } else { notice }}"
  expect heard_by("bob") == "ann says: one\n"
}

test "someone who's far behind hears their own talk, which doesn't get them told again"
    with Shared = new(3m) {
  gather(["ann", "cy"])
  _ = heard_by("cy")
  backlog = "x".repeat(32 * 1024)
  for notice in ["You're too far behind, and are missing some talk.\n", ""] {
    send_news("cy", backlog)
    for name in ["ann", "cy", "ann"] { run_line(name, "say hi") }
    expect heard_by("cy") == "{backlog}\n{notice}cy says: hi\n"
    run_line("cy", "say What?")
    expect heard_by("cy") == "cy says: What?\n"
  }
}
