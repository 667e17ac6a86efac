// What happens to a player who is cut off, and doesn't return.
import server/scenarios { close, wait }
import ./steps {
  ann_times_out, begin, enter, pass_until_last_turn, pass_until_worn_out, play_whole_game, receive,
  send, take_one, wait_out_turn, welcome, with_server,
}

with scenarios

test "a player whose connection closes keeps their robot and their name" {
  with_server(() => {
    begin(["ann", "bob"])
    take_one("ann", "gripper")
    _ = receive("bob")
    picture = send("bob", "look\n")
    close("ann")
    expect receive("bob") == "ann is cut off.\n"
    expect send("bob", "look\n") == picture
    expect send("other", "ann\n") == "{welcome}No: that name is taken. Try another.\n"
  })
}

test "a player whose robot is out leaves by disconnecting" {
  with_server(() => {
    begin(["ann", "bob"])
    pass_until_worn_out("ann", "bob")
    expect receive("ann").contains("bob's arm has worn out.")
    close("bob")
    expect receive("ann") == "bob leaves bench oak.\n"
    enter("bob")
  })
}

test "a player who's away leaves at their second timeout, and their name is free" {
  with_server(() => {
    begin(["ann", "bob"])
    close("ann")
    heard = wait_out_turn()
    expect heard.starts_with(ann_times_out)
      and heard.contains("A ann: 0 points, arm S H 2 G (9 turns")
    _ = send("bob", "pass\n")
    last = wait_out_turn()
    expect last.starts_with("{ann_times_out}ann leaves bench oak.\n")
    expect last.contains("A ann: 0 points, out of the game") and last.count("Your turn, bob") == 1
    enter("ann")
  })
}

test "a player whose arm wears out while they're away leaves" {
  with_server(() => {
    begin(["bob", "ann"])
    pass_until_last_turn("bob", "ann")
    close("ann")
    expect wait_out_turn()
      .starts_with("{ann_times_out}ann's arm has worn out.\nann leaves bench oak.\n")
    enter("ann")
  })
}

test "a player who's away at the end is in the scores, but not in the rematch" {
  with_server(() => {
    play_whole_game((name, round) => if round == 24 and name == "cy" { close("bob") })
    expect receive("ann").ends_with("""
      bob is cut off.
      cy passes.
      The game is over: bob 0, ann 0, cy 0. Nobody won a prize. Type start to play again.
      bob leaves bench oak.

      """)
    enter("bob")
    expect send("bob", "benches\n") == "oak: ann, cy\n"
    expect send("cy", "start\n").ends_with("It's ann's turn.\n")
  })
}

test "a game goes on with everyone away, until the last of them has left" {
  with_server(() => {
    begin(["ann", "bob"])
    for name in ["ann", "bob"] { close(name) }
    enter("cy")
    for listing in ["ann, bob", "ann, bob", "ann, bob", "bob"] {
      expect send("cy", "benches\n") == "oak: {listing} (playing)\n"
      wait(181s)
    }

    expect send("cy", "benches\n").starts_with("There are no benches yet.")
    for name in ["ann", "bob"] { enter(name) }
  })
}
