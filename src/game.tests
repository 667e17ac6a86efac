import ./computer
import ./helpers { square }
import ./referee

// Returns a game whose bench holds only these parts. Seat 0 is at the bottom, and seat 1 is at the
// top of a game for two, or else on the left.
fn game_with(robot_count: Size, parts: [(Str, Part)]) -> Game {
  names: List<Text> = ["ann", "bob", "cy", "dee"]
  var game = Game.new(names[..robot_count], 1)
  game.loose_parts = Map.of(parts, ((name, part)) => (square(name), part))
  game
}

// With these, the starting arm at the bottom ends on c9, and so does the one on the left.
const bottom_to_c9: List<Setting> = [:point(:left), :slide(3), :point(:up)]
const left_to_c9: List<Setting> = [:point(:down), :slide(3), :point(:right)]

fn Game.pass_turns(edit self, count: Int) {
  for _ in 0..count { @pass(@turn() else panic("the game is over")) }
}

test "two robots face each other" {
  expect game_with(2, []).robots.map(robot => robot.side.name) == ["bottom", "top"]
  expect game_with(3, []).robots.map(robot => robot.side.name) == ["bottom", "left", "top"]
}

test "a robot takes the part that its arm ends on, and none that it passes over" {
  var game = game_with(2, [("c9", :rod3), ("c10", :hinge), ("c8", :gripper)])
  expect game.pick_up(0, bottom_to_c9) == :part(:rod3)
  expect game.robots[0].tray == [:rod3]
  expect game.loose_parts
    == Map.of_pairs([(square("c10"), Part.hinge), (square("c8"), Part.gripper)])
  expect game.turn() == 1
}

test "a square that's one short or one over is no good" {
  var game = game_with(2, [("c10", :hinge), ("c8", :gripper)])
  expect game.pick_up(0, bottom_to_c9) fails Refusal.nothing_there(_)
  expect game.turn() == 0
}

test "nobody moves out of turn" {
  var game = game_with(3, [("c9", :rod3)])
  expect game.pick_up(1, left_to_c9) fails Refusal.not_your_turn
  expect game.pass(2) fails Refusal.not_your_turn
}

test "an arm is in the way until its robot moves again" {
  var game = game_with(3, [("c8", :rod3), ("c9", :rod1), ("c10", :hinge)])
  game.robots[0].arm = Arm.assemble([:slider, :hinge, :rod3, :gripper])
  _ = game.pick_up(0, bottom_to_c9)
  expect game.pick_up(1, left_to_c9) fails Collision.other_arm(_)
  game.pass_turns(3)
  expect game.pick_up(1, left_to_c9) == :part(:rod1)
}

test "a robot's last pose isn't in its own way" {
  var game = game_with(2, [("c9", :rod3), ("d9", :hinge)])
  _ = game.pick_up(0, bottom_to_c9)
  game.pass(1)
  expect game.pick_up(0, [:point(:left), :slide(2), :point(:up)]) == :part(:hinge)
}

test "an arm makes its last move, and then it's out of the game and out of the way" {
  var game = game_with(2, [("c9", :rod3)])
  game.robots[1].turns_left = 12
  game.pass_turns(19)
  expect game.pick_up(0, bottom_to_c9) == :part(:rod3)
  expect not game.robots[0].is_working() and game.in_the_way_of(1).is_empty()
  expect game.turn() == 1 and game.round == 11
  expect game.pass(0) fails Refusal.not_your_turn
}

test "the game ends when every robot is out" {
  var game = game_with(4, [])
  game.pass_turns(40)
  expect game.turn() is none and game.round == 10
}

test "the game ends after the last round" {
  var game = game_with(2, [])
  game.robots[0].turns_left = 99
  game.pass_turns(24 + 10)
  expect game.turn() is none and game.round == 24
}

test "a robot that retires is skipped" {
  var game = game_with(4, [])
  game.retire(1)
  expect game.turn() == 0
  game.retire(0)
  expect game.turn() == 2
  game.pass(2)
  game.retire(3)
  expect game.turn() == 2 and game.round == 2
}

test "a replacement comes from the tray, and the old arm is scrapped" {
  var game = game_with(2, [("c9", :hinge), ("b11", :rod1)])
  _ = game.pick_up(0, bottom_to_c9)
  game.pass(1)
  game.robots[0].tray.extend([:gripper, :rod4, :gripper])
  game.fit(0, [:rod4, :gripper])
  expect game.robots[0].tray == [:hinge, :gripper]
  expect game.robots[0].turns_left == 12 and game.robots[0].covered.is_empty()
  expect game.scrap == Arm.starter().parts

  // The new arm moves in the same turn, and has its own joints.
  expect game.pick_up(0, bottom_to_c9) fails WrongSettings {}
  expect game.pick_up(0, [:point(:left)]) == :part(:rod1)
}

test "a replacement needs a gripper, and the old arm's won't do" {
  var game = game_with(2, [])
  game.robots[0].tray = [:rod2, :rod3]
  expect game.fit(0, [:rod2, :rod3]) fails Flaw.no_gripper
  expect game.fit(0, [:rod2, :gripper]) fails Refusal.not_in_tray(:gripper)
}

test "one part can't be used twice in an arm" {
  var game = game_with(2, [])
  game.robots[0].tray = [:rod2, :gripper]
  expect game.fit(0, [:rod2, :rod2, :gripper]) fails Refusal.not_in_tray(:rod2)
  expect game.robots[0].missing([:rod2, :rod2, :gripper]) == [:rod2]
  expect game.robots[0].missing([:rod2, :gripper]).is_empty()
}

test "a replacement can be fitted on the old arm's last turn, and no later" {
  var game = game_with(2, [])
  for edit robot in game.robots { robot.tray = [:rod2, :gripper] }
  game.pass_turns(19)
  expect game.robots[0].turns_left == 1
  game.fit(0, [:rod2, :gripper])
  game.pass(0)
  expect game.fit(1, [:rod2, :gripper]) fails Refusal.not_your_turn
  expect game.turn() == 0
}

// With these, `Game.give_long_arm` ends on the bronze at e7.
const bottom_to_e7: List<Setting> = [:point(:left), :point(:up)]

fn Game.give_long_arm(edit self, seat: Size) {
  @robots[seat].arm = Arm.assemble([:rod1, :hinge, :rod4, :gripper])
  @robots[seat].turns_left = 99
}

test "a prize is won once, and doesn't go in the tray" {
  var game = game_with(2, [])
  game.give_long_arm(0)
  expect game.pick_up(0, bottom_to_e7) == :prize(:bronze, 2)
  expect game.robots[0].points == 2 and game.robots[0].tray.is_empty()
  game.pass(1)
  expect game.pick_up(0, bottom_to_e7) fails Refusal.nothing_there(_)
}

test "the gold takes two bends" {
  var game = game_with(2, [])
  game.robots[0].arm = Arm.assemble([:rod2, :rod3, :gripper])
  expect game.pick_up(0, [:point(:up)]) fails Collision.solid(_)
  game.robots[0].arm = Arm.assemble([:rod1, :hinge, :rod2, :rod3, :hinge, :rod1, :gripper])
  expect game.pick_up(0, [:point(:left), :point(:up), :point(:right)]) == :prize(:gold, 7)
}

test "robots that tie share the lead, unless it's with nothing" {
  var game = game_with(3, [])
  expect game.leaders().is_empty()
  for seat, points in [5, 2, 5] { game.robots[seat].points = points }
  expect game.leaders().map(robot => robot.name) == ["ann", "cy"]
}

test "a new shift brings back the prizes, worth more, and the trailing robot goes first" {
  var game = game_with(3, [])
  game.give_long_arm(0)
  _ = game.pick_up(0, bottom_to_e7)
  game.pass_turns(22)
  expect game.shift() == 1 and game.prizes.size == 8
  game.pass_turns(1)
  expect game.shift() == 2 and game.prizes.size == 9
  expect game.to_move == [2, 1, 0]
  game.pass_turns(2)
  expect game.pick_up(0, bottom_to_e7) == :prize(:bronze, 4)
}

test "scrapped arms go back on the bench at the next shift" {
  var game = game_with(2, [("c9", :rod4)])
  game.robots[0].tray = [:rod1, :gripper]
  game.fit(0, [:rod1, :gripper])
  game.pass_turns(15)
  expect game.loose_parts.size == 1
  game.pass_turns(1)
  expect game.loose_parts.values().map(part => part.symbol).sorted() == ["2", "4", "G", "H", "S"]
  expect game.loose_parts.all((place, _) => place.holds_parts())
  expect game.scrap.is_empty()
}

test "taking the last prize ends the game, but only in the last shift" {
  var game = game_with(2, [])
  game.give_long_arm(0)
  game.round = each(16, 17)
  game.prizes.retain((place, _) => place == square("e7"))
  _ = game.pick_up(0, bottom_to_e7)
  expect game.turn() == if game.round == 16 { some(1) } else { none }
}

// This is here because only this module can change what a game hides.
test "the computer's choice doesn't depend on anything that the drawing leaves out" (seed: u64) {
  set_time_limit(120s)
  var game = Game.new(["ann", "bob"], seed), rng = random.new(seed)
  while game.turn() is some(seat) {
    var twin = copy game, lying = game.loose_parts.entry_list()
    rng.shuffle(edit lying)
    rng.shuffle(edit twin.robots[seat].tray)
    rng.shuffle(edit twin.scrap)
    twin.loose_parts = Map.of(lying, entry => (entry.key, entry.value))
    twin.rng = rng
    choice = computer.choose(game, seat, if seat == 0 { :easy } else { :hard })
    expect computer.choose(twin, seat, if seat == 0 { :easy } else { :hard }) == choice
    _ = referee.make(edit game, seat, choice.move())
  }
}
