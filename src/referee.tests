fn square(name: Str) -> Square { Square.parse(name) else panic("not a square") }

// drawing.tests shows this game's bench.
fn new_game() -> Game { Game.new(["ann", "bob", "cy", "dee"], 1) }

test "what's in reach is listed by kind, each with its settings" {
  expect answer(new_game(), 0, :reach) == """
    In reach, with settings for shoulder, slider, hinge:
      d9  gripper up 2 left                 g9  slider  right 1 up
      h9  gripper up 2 right                i9  slider  right 3 up
      d10 hinge   up 1 left                 h10 rod3    up 1 right
      b11 hinge   left 2 left               c11 rod2    left 1 left
      c9  slider  left 3 up                 j11 rod1    right 2 right
      e9  slider  left 1 up
    """
}

test "every way to a square is listed, and a square with none says why" {
  var state = new_game()
  expect answer(state, 1, :ways_to(square("c9"))) == "Ways to reach c9:\n  down 3 right"
  expect answer(state, 0, :ways_to(square("d9"))) == "Ways to reach d9:\n  up 2 left\n  left 2 up"
  expect answer(state, 0, :ways_to(square("f6"))) fails Refused {
    reason: "your arm can't end on f6",
  }

  _ = state.pick_up(0, [:point(:left), :slide(3), :point(:up)])
  expect answer(state, 1, :ways_to(square("c9"))) fails Refused {
    reason: "another arm blocks every way to c9",
  }
}

test "a robot that's out can still look" {
  var state = new_game()
  state.retire(2)
  expect answer(state, 2, :look).contains("C cy: 0 points, out of the game")
  expect answer(state, 2, :reach) fails Refused { reason: "your robot is out of the game" }
}
