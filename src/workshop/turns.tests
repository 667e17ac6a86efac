import random
import ../model

// Starts a game at the bench that this seed strews, where `start` would pick one at random.
fn begin(names: [Text], seed: u64) {
  gather(names.map(name => name[..]))
  shared_state.change(Shared, (shop, tx) => {
    shop.benches.at_to_edit("oak").game = Game.new(names, seed)
    for name in names { shop.give_key(edit tx, name) }
    shop.call_next_turn(edit tx, "oak")
  })
}

test "a move that beats the clock to a late bench doesn't cost the next player a turn"
    with Shared = new(3m) {
  gather(["ann", "bob"])
  run_line("ann", "start")
  _ = tasks.sleep(3m)
  found_late_at = Clock.monotonic()
  has_moved = each(false, true)
  if has_moved { run_line("ann", "pass") }
  _ = heard_by("ann")
  check_clock_at(found_late_at)
  expect heard_by("ann")
    == if has_moved { "" } else { "ann has run out of time.\nann passes.\nIt's bob's turn.\n" }
}

test "the clock leaves alone a late bench that has just emptied" with Shared = new(3m) {
  gather(["ann", "bob"])
  run_line("ann", "start")
  _ = tasks.sleep(3m)
  found_late_at = Clock.monotonic()
  for name in ["ann", "bob"] { run_line(name, "leave") }
  _ = heard_by("bob")
  check_clock_at(found_late_at)
  run_line("bob", "benches")
  expect heard_by("bob") == "There are no benches yet. Type join NAME to set one up.\n"
}

test "a player whose way is cleared by a departure is sent a new list, and gets no more time"
    with Shared = new(3m) {
  begin(["ann", "bob", "cy"], 1)
  for square in ["d9", "d10", "b11", "e9", "g9", "i9"] {
    run_line("ann", "take {square}")
    run_line("bob", if square == "i9" { "take c9" } else { "pass" })
    run_line("cy", "pass")
  }

  // Bob's arm lies down the left edge, and over b9.
  _ = heard_by("ann")
  run_line("ann", "fit s h s h s g")
  expect not heard_by("ann").contains(" b9 ")
  _ = heard_by("cy")
  _ = tasks.sleep(2m)
  run_line("bob", "leave")
  heard = heard_by("ann")
  expect heard.starts_with("bob leaves bench oak.\n") and heard.contains(" b9 ")
  expect heard.ends_with("Your turn, ann: take, plan, fit or pass.\n")
  expect heard_by("cy") == "bob leaves bench oak.\n"

  _ = tasks.sleep(1m)
  check_clock_at(Clock.monotonic())
  expect heard_by("ann").starts_with("ann has run out of time.\n")
}

test "nobody can move for a computer player, and its time never runs out" with Shared = new(3m) {
  gather(["ann"])
  for line in ["add easy", "start", "pass"] { run_line("ann", line) }
  _ = heard_by("ann")
  for line in ["pass", "hint", "take up 1 left", "fit 1 g"] {
    expect refusal_of("ann", line) == Refused { reason: "it isn't your turn" }
  }

  check_clock_at(Clock.monotonic() + 1h)
  expect heard_by("ann") == ""
}

// Returns the last list of what's in reach: its heading, and the indented lines that follow.
fn last_list(screen: Str) -> Text {
  lines = screen.lines()
  heading = lines.find_last_where(
    line => line.starts_with("In reach") or line == "Nothing is in reach."
  ) else panic("no list was sent")
  rows = lines[heading + 1..].find_where(line => not line.starts_with("  ")) else panic("no prompt")
  "{lines[heading..=heading + rows].join("\n")}\n"
}

// Builds arms that are long enough to get in each other's way, and sets them at random.
fn play_some_move(robot: game.Robot, list: Str, edit rng: random.Rng) {
  has_gripper = robot.tray.has(:gripper)
  if has_gripper and robot.tray.size >= 6 {
    return run_line(robot.name, "fit {model.random_arm(robot.tray, edit rng)}") catch _ {
      run_line(robot.name, "pass")
    }
  }

  var listed = model.entries(list)
  rng.shuffle(edit listed)
  entry = listed.min_by(entry => (entry.thing == "gripper") == has_gripper)
    else return run_line(robot.name, "pass")
  run_line(robot.name, "take {entry.square.name()}")
}

test "whatever happens at a bench, the mover's last list is still right, and no hint is stale" (
  seed: u64,
) with Shared = new(3m) {
  set_time_limit(120s)
  var names: List<Text> = ["ann", "bob", "cy", "dee"], screens = Map<Text, Text>()
  var rng = random.new(seed)
  begin(names, seed)
  while game_at_oak() is some(state) {
    mover = state.robots[seat_to_move(state)]
    for name in names { screens.get_or_insert(name, "").add(heard_by(name)) }
    list = last_list(screens.get(mover.name) else panic("the mover has left"))
    run_line(mover.name, "reach")
    expect list == heard_by(mover.name)
    run_line(mover.name, "hint")
    expect heard_by(mover.name) == "{referee.answer(state, seat_of(state, mover.name), :hint)}\n"

    match rng.below(16) {
      // A departure before the first fittings would only make for an emptier game.
      0 | 1 if state.round > 7 => {
        leaver = names.remove(rng.below(names.size))
        run_line(leaver, if rng.below(2) == 0 { "leave" } else { "quit" })
      }
      2 => check_clock_at(Clock.monotonic() + 3m)
      3 => {
        // The mover is cut off, and returns to an empty screen. A rival may leave meanwhile.
        disconnect(mover.name)
        screens[mover.name] = ""
        if state.round > 7 and names.find_where(name => name != mover.name) is some(rival) {
          run_line(names.remove(rival), "leave")
        }

        _ = tasks.sleep(2s)
        _ = return_with(mover.name, key_of(mover.name) else panic("the key is gone"))
      }
      else => play_some_move(mover, list, edit rng)
    }
  }
}

test "whatever people do, a game is always waiting for a clock or for the computer" (seed: u64)
    with Shared = new(5s) {
  set_time_limit(120s)
  var rng = random.new(seed)
  lines = ["join oak", "add easy", "add hard", "remove easy-1", "start", "pass", "pass", "pass"]
  for _ in 0..400 {
    name = ["ann", "bob"][rng.below(2)]
    match shared_state.read(Shared, shop => shop.people.get(name)?.presence) {
      none => connect(name)
      some(:away(_)) => if rng.below(10) == 0 {
        _ = return_with(name, key_of(name) else panic("the key is gone"))
      }
      some(:connected(_)) => {
        _ = heard_by(name)
        match rng.below(60) {
          0 => disconnect(name)
          1 => _ = refusal_of(name, "leave")
          else => _ = refusal_of(name, lines[rng.below(lines.size)])
        }
      }
    }

    _ = tasks.sleep(1s)
    check_clock_at(Clock.monotonic())
    if rng.below(2) == 0 { let_computer_move() }

    bench = shared_state.read(Shared, shop => copy shop.benches.get("oak")) else Bench {}
    expect bench.seats.is_empty() or bench.seats.any(player => not player.contains("-"))
    mover = bench.game.map(state => state.robots[state.turn() else panic("the game is over")].name)
    expect is_computer_called() == (mover?.contains("-") == true)
    expect (bench.turn_ends is not none) == (mover?.contains("-") == false)
  }
}
