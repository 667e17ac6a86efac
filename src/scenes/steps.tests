// The steps and messages that scenes on more than one topic use. A scene runs the real main on a
// simulated network and clock, so a wait takes no time and a race can be repeated.
import server/scenarios { close, wait, write_bytes }
import ../grid { Square }
import ../main

pub const welcome = "Welcome to Build Your Next Arm. What's your robot's name?\n"
pub const mismatch = "No: that name and key don't match. Try another.\n"
pub const too_many = "No: too many comings and goings. Try again in a few seconds.\n"
pub const bad_message = "No: a message is up to 200 plain letters, digits, spaces or punctuation.\n"
pub const ann_to_move = "Your turn, ann: take, plan, fit or pass.\n"
pub const bob_to_move = "Your turn, bob: take, plan, fit or pass.\n"
pub const ann_times_out = "ann has run out of time.\nann passes.\n"

pub fn with_server(scenario: fn()) {
  scenarios.run(main.main, settings: ["--listen", "127.0.0.1:8090"], scenario)
}

pub fn with_turn_time(turn_time: Str, scenario: fn()) {
  settings = ["--listen", "127.0.0.1:8090", "--turn-time", turn_time]
  scenarios.run(main.main, settings: settings, scenario)
}

// Sends text on the named connection, which stays open, and returns what arrives within a second.
pub fn send(connection: Str, text: Str) -> Text {
  write_bytes(connection, text, 1s).bytes().utf8_lossy()
}

pub fn receive(connection: Str) -> Text { send(connection, "") }

// Connects a player, on a connection that has the same name.
pub fn enter(name: Str) {
  expect send(name, "{name}\n").starts_with("{welcome}Hello, {name}.")
}

pub fn quit(name: Str) {
  expect send(name, "quit\n").ends_with("Goodbye.\n")
  close(name)
}

// Brings these players to a bench, and reads all that they've been sent.
pub fn gather(bench: Str, names: [Str]) {
  for name in names {
    enter(name)
    _ = send(name, "join {bench}\n")
  }

  for name in names { _ = receive(name) }
}

// Starts a game in which the first of these players moves first, and reads all that they're sent.
pub fn begin(names: [Str]) {
  gather("oak", names)
  _ = send(names[0], "start\n")
  for name in names { _ = receive(name) }
}

// Starts a game for ann and bob, and returns their keys.
pub fn begin_with_keys() -> (Text, Text) {
  gather("oak", ["ann", "bob"])
  (key_in(send("ann", "start\n"), "ann"), key_in(receive("bob"), "bob"))
}

pub fn key_in(screen: Str, name: Str) -> Text {
  reminder = "If you're cut off, connect again and give your name as: {name} "
  Text(screen.lines().filter_map(line => line.strip_prefix(reminder)).last() else panic("no key"))
}

// The speaker and the hearer are each sent the message, and nothing more.
pub fn say(speaker: Str, message: Str, heard_by: Str) {
  heard = "{speaker} says: {message}\n"
  expect send(speaker, "say {message}\n") == heard
  expect receive(heard_by) == heard
}

// Returns the squares in the last list of what's in reach.
pub fn listed_squares(screen: Str) -> List<Text> {
  listing = screen.split_text("In reach").last() else panic("there's no text")
  listing.words().filter(word => Square.parse(word) is not none).map(word => Text(word))
}

// Takes the first part of this kind that's listed for the player.
pub fn take_one(name: Str, kind: Str) {
  screen = send(name, "reach\n")
  words = screen.cut_last(':').1?.words().list() else panic("there's no list")
  at = words.find_where(word => word == kind) else panic("no {kind} is in reach")
  expect send(name, "take {words[at - 1]}\n").contains("{name} sets ")
}

// Passes through a game of two, until it's `second`'s move and both arms are on their last turn.
pub fn pass_until_last_turn(first: Str, second: Str) {
  for _ in 0..8 {
    for name in [first, second] { _ = send(name, "pass\n") }
  }

  // The order has changed with the shift.
  for name in [second, first] { _ = send(name, "pass\n") }
}

// Goes one pass further, so that `second` is out and `first` has one move left.
pub fn pass_until_worn_out(first: Str, second: Str) {
  pass_until_last_turn(first, second)
  _ = send(second, "pass\n")
}

// Plays 24 rounds, in which ann only passes and so is out after the tenth. She sits between the
// others, so they can't get in each other's way. `before_move` is called for each of their turns.
pub fn play_whole_game(before_move: fn(Str, Int)) {
  begin(["bob", "ann", "cy"])
  for round in 1..=24 {
    order = if 8 < round <= 16 { ["cy", "ann", "bob"] } else { ["bob", "ann", "cy"] }
    for name in order {
      if name != "ann" {
        before_move(name, round)
        play_to_last(name, round)
      } else if round <= 10 {
        _ = send("ann", "pass\n")
      }
    }
  }
}

// Collects two small arms and fits each in time, so that the robot lasts the whole game.
fn play_to_last(name: Str, round: Int) {
  if round <= 4 {
    return take_one(name, if round % 2 == 1 { "gripper" } else { "slider" })
  }

  if round % 10 == 0 {
    expect send(name, "fit s g\n").contains("{name} fits a new arm")
  }

  expect send(name, "pass\n").contains("{name} passes.")
}

// Lets ann's turn run out, and returns what bob hears.
pub fn wait_out_turn() -> Text {
  _ = receive("bob")
  wait(181s)
  receive("bob")
}
