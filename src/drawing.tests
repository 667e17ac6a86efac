test "a game is drawn with its arms, and what lies under them" {
  var state = Game.new(["ann", "bob", "cy", "dee"], 1)
  _ = state.pick_up(0, [:point(:left), :slide(3), :point(:up)])
  _ = state.pick_up(1, [:point(:down), :slide(2), :point(:down)])
  _ = state.pick_up(2, [:point(:left), :slide(2), :point(:left)])
  state.retire(3)
  expect whole(state) == """
         a   b   c   d   e   f   g   h   i   j   k
     1   .  (C)======1===2==[C]  S   .   2   H   .    Round 2 of 24, shift 1 of 3
     2   H   G   2   3   H   H   4   H   4   G   1
     3   2   4   S   G   S   H   S   G   S   2   .    1 2 3 4  rods
     4   .   H   G   3   S   #   G   3   G   3   1    S        slider, 1 to 3
     5   S   4   S   G   *   $   *   S   S   H   2    H        hinge
     6  [B]  H   H   #   $   @   $   #   H   H  [D]   G        gripper
     7  |2|  H   S   S   *   $   *   G   S   4   S    #        post
     8  |1|  3   G   3   G   #   S   3   G   H   .
     9  | |  2  (A)  G   S   H   S   G   S   4   2    *        bronze, 2 points
    10  (B)  G  |4|  H   4   H   H   3   2   G   H    $        silver, 3 points
    11   .   H  +2=======S==[A]  2   1   .   1   .    @        gold, 7 points
    A ann: 0 points, arm S H 2 G (9 turns left), tray S
    B bob: 0 points, arm S H 2 G (9 turns left), tray 1
    C cy: 0 points, arm S H 2 G (9 turns left), tray 1
    D dee: 0 points, out of the game
    """
}

test "a stand without a robot is drawn as a post" {
  row = whole(Game.new(["ann", "bob"], 1)).lines()[6]
  expect row.starts_with(" 6   #   H   H   #   $   @   $   #   H   H   #  ")
}
