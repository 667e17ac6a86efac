import ./helpers { square, type_line }

// drawing.tests shows this game's bench.
fn new_game() -> Game { Game.new(["ann", "bob", "cy", "dee"], 1) }

test "what's in reach is listed by kind, each with its settings" {
  expect answer(new_game(), 0, :reach) == """
    In reach (settings: shoulder slider hinge):
      d9  gripper up 2 left                 g9  slider  right 1 up
      h9  gripper up 2 right                i9  slider  right 3 up
      d10 hinge   up 1 left                 h10 rod3    up 1 right
      b11 hinge   left 2 left               c11 rod2    left 1 left
      c9  slider  left 3 up                 j11 rod1    right 2 right
      e9  slider  left 1 up
    """
}

test "every way to a square is listed, and a square with none says why" {
  var state = new_game()
  expect answer(state, 1, :ways_to(square("c9"))) == "Ways to reach c9:\n  down 3 right"
  expect answer(state, 0, :ways_to(square("d9"))) == "Ways to reach d9:\n  up 2 left\n  left 2 up"
  expect answer(state, 0, :ways_to(square("f6"))) fails Refused {
    reason: "your arm can't end on f6",
  }

  _ = state.pick_up(0, [:point(:left), :slide(3), :point(:up)])
  expect answer(state, 1, :ways_to(square("c9"))) fails Refused {
    reason: "another arm blocks every way to c9",
  }
}

test "a robot that's out can still look" {
  var state = new_game()
  state.retire(2)
  expect answer(state, 2, :look).contains("C cy: 0 points, out of the game")
  expect answer(state, 2, :reach) fails Refused { reason: "your robot is out of the game" }
  for line in ["reach e3", "plan 2 g", "take e3", "fit 2 g", "pass", "hint"] {
    expect type_line(edit state, 2, line) fails Refused { reason: "your robot is out of the game" }
  }
}

test "a move that's refused says why" {
  var state = new_game()
  expect type_line(edit state, 1, "take up") fails Refused { reason: "it isn't your turn" }
  for (line, expected) in [
    ("take up", "your arm needs a setting for each of: shoulder slider hinge"),
    ("take down 1 left", "your arm would go off the bench"),
    ("take up 3 left", "your arm would hit the post or stand at f8"),
    ("take left 3 right", "your arm would cross itself at d11"),
    ("take left 3 left", "your arm would end on a11, where there's nothing"),
    ("take a11", "your arm would end on a11, where there's nothing"),
    ("take f6", "your arm can't end on f6"),
    ("fit 2", "an arm needs a gripper"),
    ("fit g 2", "an arm has one gripper, and it comes last"),
    ("fit g", "an arm needs a rod or a slider"),
    ("plan 2 h g", "a hinge needs a rod or a slider on each side"),
    ("fit 1 1 1 1 1 1 1 1 g", "an arm has at most 8 parts"),
    ("fit 2 g", "your tray is short of a rod2"),
    ("fit 1 H 4 G", "your tray is short of a rod1"),
    ("plan 1 H 4", "an arm needs a gripper"),
  ] {
    expect type_line(edit state, 0, line) fails Refused { reason } and reason == expected
  }

  expect type_line(edit state, 0, "take c9") == "ann sets left 3 up and takes the slider at c9."
  expect type_line(edit state, 1, "take d 3 r") fails Refused {
    reason: "your arm would cross another arm at c9",
  }
}

test "a robot collects an arm, fits it and wins a prize" {
  var state = Game.new(["ann", "bob"], 1)
  for line in ["take d9", "take d10", "take j11", "take c11", "take h10"] {
    expect type_line(edit state, 0, line).contains("takes")
    expect type_line(edit state, 1, "pass") == "bob passes."
  }

  expect type_line(edit state, 0, "plan 1 h 2 3 g").starts_with(
    "That arm would last 9 turns.\nIn reach (settings: shoulder hinge):\n  e6  silver  left up"
  )
  expect type_line(edit state, 0, "fit 1 h 2 3 g")
    == "ann fits a new arm, 1 H 2 3 G, good for 9 turns."
  expect type_line(edit state, 0, "take left up")
    == "ann sets left up and takes the silver at e6, for 3 points."
  state.retire(0)
  state.retire(1)
  expect verdict(state) == "The game is over: ann 3, bob 0. ann wins! Type start to play again."
}

test "a player is warned before their arm wears out" {
  var state = Game.new(["ann", "bob"], 1)
  state.retire(1)
  for _ in 0..6 {
    expect not briefing(state, 0).contains("Warning")
    _ = make(edit state, 0, :pass)
  }

  expect briefing(state, 0).contains("your arm has 4 turns left, and your tray has no gripper")
  type_line(edit state, 0, "take d9")
  expect not briefing(state, 0).contains("Warning")
  expect make(edit state, 0, :pass).contains("Shift 2 begins")
  _ = make(edit state, 0, :pass)
  expect briefing(state, 0).contains("this is your arm's last turn")
  expect make(edit state, 0, :pass) == "ann passes.\nann's arm has worn out."
}

test "there's no warning about an arm that lasts to the end of the game" {
  robot = Robot { ..new_game().robots[0], turns_left: each(1, 4) }
  last_round_to_warn = 24 - robot.turns_left
  expect wear_warning(robot, last_round_to_warn) is not none
  expect wear_warning(robot, last_round_to_warn + 1) is none
}

test "robots that tie share the win" {
  var state = new_game()
  state.retire(1)
  state.retire(3)

  // Half a turn of the bench puts each of ann's squares in cy's place.
  for (by_ann, by_cy) in [
    ("take d9", "take h3"),
    ("take d10", "take h2"),
    ("take j11", "take b1"),
    ("take c11", "take i1"),
    ("take h10", "take d2"),
  ] {
    type_line(edit state, 0, by_ann)
    type_line(edit state, 2, by_cy)
  }

  for (seat, line) in [(0, "take e6"), (2, "take g6")] {
    type_line(edit state, seat, "fit 1 h 2 3 g")
    type_line(edit state, seat, line)
    state.retire(seat)
  }

  expect verdict(state)
    == "The game is over: ann 3, cy 3, bob 0, dee 0. ann and cy share the win! Type start to play again."
}

test "the arm with the most joints has a list that fits 80 columns" {
  var state = Game.new(["ann", "bob"], 1)
  state.retire(1)
  most_joints = Arm.assemble([:slider, :hinge, :slider, :hinge, :slider, :hinge, :slider, :gripper])
  listing = list_offers(state, 0, most_joints)
  expect listing.lines()[1].starts_with("  f6  gold")
  expect listing.lines().all(line => line.size <= 80)
}

test "a plan begins with the parts that are missing, in the order of a tray" {
  var state = Game.new(["ann", "bob"], 1)
  reply = type_line(edit state, 0, "plan 1 H 4 G")
  expect reply.starts_with("You still need 1 4 H G.\nThat arm would last 10 turns.\nIn reach")
  expect reply.contains("e7  bronze") and reply.contains("g7  bronze")

  expect type_line(edit state, 0, "take d10").contains("hinge")
  expect type_line(edit state, 0, "plan S H S H 2 G").starts_with("You still need 2 S S H G.\n")
}

// Types the command that this seat is advised to, and returns the hint and the reply.
fn follow_hint(edit state: Game, seat: Size) -> (Text, Text) {
  advice = type_line(edit state, seat, "hint")
  line = advice.lines()[0].strip_prefix("Hint: ") else panic("there's no hint")
  reply = type_line(edit state, seat, line)
  (advice, reply)
}

// Returns the hints that ann follows through a game in which bob only passes.
fn play_by_hints(edit state: Game) -> List<Text> {
  var hints = List<Text>()
  while state.turn() is some(seat) {
    if seat == 1 {
      state.pass(1)
      continue
    }

    (advice, reply) = follow_hint(edit state, 0)
    expect reply.starts_with("ann ")
    hints.push(advice)
  }

  hints
}

test "a hint gives a command, and says why" {
  var state = Game.new(["ann", "bob"], 1)
  expect type_line(edit state, 1, "hint") fails Refused { reason: "it isn't your turn" }
  hints = play_by_hints(edit state)
  expect hints[0] == "Hint: take up 2 left\nThat takes the gripper at d9, for the arm S H S S G."
  expect hints.has(
    "Hint: fit S H S S G\nThat arm reaches 6 of the prize squares, and it lasts until round 18."
  )
  expect hints.any(advice => advice.ends_with("\nThat takes the gold at f6, for 21 points."))
}

test "a player who follows every hint averages at least 50 points" {
  set_time_limit(120s)
  var total = 0
  for seed in 1000..1200 {
    var state = Game.new(["ann", "bob"], u64(seed))
    _ = play_by_hints(edit state)
    total += state.robots[0].points
  }

  expect total >= 50 * 200
}

test "hints keep a player in the game who has left it until round 8" (seed: u64) {
  var state = Game.new(["ann", "bob"], seed)
  while state.round < 8 { state.pass(state.turn() else panic("the game is over")) }
  expect play_by_hints(edit state)[2].ends_with("but it keeps you in the game until round 21.")
  expect state.round >= 21
}

test "a stopgap that can't last to the end is one that reaches another gripper" {
  var state = Game.new(["ann", "bob"], 20)
  while state.round < 8 { state.pass(state.turn() else panic("the game is over")) }
  expect play_by_hints(edit state)[2].starts_with("Hint: fit 4 G\n")
  expect state.round == 24
}
