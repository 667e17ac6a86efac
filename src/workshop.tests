// These reach moments that are too brief for main.tests to hit.

fn run_line(name: Str, line: Str) {
  shared_state.change(Shared, (shop, tx) => shop.run(edit tx, name, command.parse(line)))
}

fn heard_by(name: Str) -> Text {
  shared_state.change(Shared, (shop, _) => shop.take_outbox(name)).text
}

fn gather(names: [Str]) {
  for name in names {
    expect shared_state.change(Shared, (shop, tx) => shop.enter(edit tx, name))
    run_line(name, "join oak")
  }
}

test "a move that beats the clock to a late bench doesn't cost the next player a turn"
    with Shared = new(3m) {
  gather(["ann", "bob"])
  run_line("ann", "start")
  _ = tasks.sleep(3m)
  found_late_at = Clock.monotonic()
  has_moved = each(false, true)
  if has_moved { run_line("ann", "pass") }
  _ = heard_by("ann")
  shared_state.change(Shared, (shop, tx) => shop.pass_if_late(edit tx, "oak", found_late_at))
  expect heard_by("ann")
    == if has_moved { "" } else { "ann has run out of time.\nann passes.\nIt's bob's turn.\n" }
}

test "the clock leaves alone a late bench that has just emptied" with Shared = new(3m) {
  gather(["ann", "bob"])
  run_line("ann", "start")
  _ = tasks.sleep(3m)
  found_late_at = Clock.monotonic()
  for name in ["ann", "bob"] { run_line(name, "leave") }
  _ = heard_by("bob")
  shared_state.change(Shared, (shop, tx) => shop.pass_if_late(edit tx, "oak", found_late_at))
  run_line("bob", "benches")
  expect heard_by("bob") == "There are no benches yet. Type join NAME to set one up.\n"
}
