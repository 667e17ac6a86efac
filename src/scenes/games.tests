// Playing a game: its start, its moves, its clock and its end.
import tasks
import server/scenarios { wait }
import ../grid { Square }
import ./steps {
  ann_times_out, ann_to_move, begin, bob_to_move, enter, gather, listed_squares,
  pass_until_worn_out, quit, receive, send, take_one, with_server, with_turn_time,
}

with scenarios

test "a game needs two players, and then takes no more" {
  with_server(() => {
    gather("oak", ["ann"])
    expect send("ann", "start\n") == "No: a game needs a second player.\n"
    expect send("ann", "look\n") == "No: the game hasn't started. Type start.\n"
    gather("oak", ["bob"])
    seen_by_bob = send("bob", "start\n")
    expect seen_by_bob.starts_with("The game begins. You have 180s for each turn.\n     a   b   c")
    expect seen_by_bob.ends_with("It's ann's turn.\n")
    seen_by_ann = receive("ann")
    expect seen_by_ann.contains("In reach") and seen_by_ann.ends_with(ann_to_move)
    expect send("ann", "start\n") == "No: the game has already started.\n"
    enter("cy")
    expect send("cy", "benches\n") == "oak: ann, bob (playing)\n"
    expect send("cy", "join oak\n") == "No: that bench is in the middle of a game.\n"
  })
}

test "everyone at the bench hears of a move, and only the mover of a refusal" {
  with_server(() => {
    begin(["ann", "bob"])
    expect send("bob", "pass\n") == "No: it isn't your turn.\n"
    expect send("ann", "fit 2 2\n") == "No: an arm needs a gripper.\n"
    square = listed_squares(send("ann", "reach\n"))[0]
    heard = send("ann", "take {square}\n").lines().map(line => Text(line))
    expect heard[0].ends_with("takes the gripper at {square}.")
    expect heard[1..] == ["It's bob's turn."]
    seen = receive("bob")
    expect seen.starts_with(heard[0]) and seen.contains("tray G") and seen.ends_with(bob_to_move)
  })
}

test "moves that arrive at once are made one at a time, and in turn" {
  with_server(() => {
    names = ["ann", "bob", "cy"]
    begin(names)
    _ = simulate(only: [], () => tasks.map(names, name => send(name, "pass\npass\n")))
    _ = receive("ann")
    lines = send("ann", "look\n").lines().map(line => Text(line))
    left = lines.last_items(3)
      .map(line => line.cut('(').1?.words().first()?.to_int() else panic("no count"))
    expect left[0] <= 9 and left.is_sorted() and left[2] - left[0] <= 1
  })
}

test "a player who is waiting is answered about their own robot" {
  with_server(() => {
    begin(["ann", "bob"])
    take_one("ann", "gripper")
    _ = send("bob", "pass\n")
    take_one("ann", "slider")

    // It's bob's turn. His arm is at the top of the bench, and his tray is empty.
    rows = listed_squares(send("ann", "reach\n")).filter_map(name => Square.parse(name)?.row)
    expect rows.size > 0 and rows.all(row => row > 5)
    expect send("ann", "plan s g\n").starts_with("That arm would last")
    expect send("ann", "fit s g\n") == "No: it isn't your turn.\n"
  })
}

test "a fitting is news for everyone, and the turn goes on with the time that it had left" {
  with_server(() => {
    begin(["ann", "bob"])
    for kind in ["gripper", "slider"] {
      take_one("ann", kind)
      _ = send("bob", "pass\n")
    }

    wait(170s)
    _ = receive("ann")
    expect send("ann", "plan s g\n").starts_with("That arm would last 12 turns.")
    expect send("ann", "fit 4 g\n") == "No: your tray is short of a rod4.\n"
    news = "ann fits a new arm, S G, good for 12 turns.\n"
    seen = send("ann", "fit s g\n")
    expect seen.starts_with(news) and seen.contains("arm S G (12 turns left), tray empty")
    expect seen.ends_with(ann_to_move)
    expect receive("bob") == news
    wait(5s)
    expect receive("ann") == ""
    wait(5s)
    expect receive("ann") == "{ann_times_out}It's bob's turn.\n"
  })
}

test "a hint is for the mover alone, changes nothing, and buys no time" {
  with_server(() => {
    begin(["ann", "bob"])
    picture = send("ann", "look\n")
    wait(170s)
    advice = send("ann", "hint\n")
    expect advice.count("\n") == 2 and send("ann", "HINT\n") == advice
    expect send("bob", "hint\n") == "No: it isn't your turn.\n"
    expect send("ann", "look\n") == picture
    if each(false, true) {
      wait(10s)
      expect receive("ann") == "{ann_times_out}It's bob's turn.\n"
    } else {
      expect send("ann", "{advice.lines()[0].trim_prefix("Hint: ")}\n").starts_with("ann sets ")
    }
  })
}

test "a new shift is announced with its order, whether a move or a departure brings it" {
  with_server(() => {
    names = ["ann", "bob", "cy"]
    begin(names)
    for turn in 0..23 { _ = send(names[turn % 3], "pass\n") }
    _ = receive("ann")
    (line, order) = each(("pass", "cy, bob, ann"), ("leave", "bob, ann"))
    _ = send("cy", "{line}\n")
    heard = receive("ann")
    expect heard.contains("Shift 2 begins.") and heard.contains("order of play is now {order}.\n")
  })
}

test "a game goes on without a player who quits, and their name doesn't get the robot" {
  with_server(() => {
    begin(["ann", "bob", "cy"])
    quit("cy")
    expect receive("bob") == "cy leaves bench oak.\n"
    quit("ann")
    seen = receive("bob")
    expect seen.contains("A ann: 0 points, out of the game") and seen.ends_with(bob_to_move)
    enter("ann")
    expect send("ann", "join oak\n") == "No: that bench is in the middle of a game.\n"
    _ = send("bob", "leave\n")
    expect send("ann", "join oak\n")
      == "ann joins bench oak. Here now: ann.\nWait for another player, or type add easy or add hard.\n"
  })
}

test "a robot passes when its time is up, and talking doesn't buy more" {
  with_server(() => {
    begin(["ann", "bob", "cy"])
    wait(170s)
    expect send("ann", "reach\n").contains("In reach")
    quit("cy")
    expect receive("ann") == "cy leaves bench oak.\n"
    wait(10s)
    expect receive("ann") == "{ann_times_out}It's bob's turn.\n"

    // The next player gets a whole turn.
    wait(160s)
    expect send("bob", "pass\n").ends_with("{bob_to_move}bob passes.\nIt's ann's turn.\n")
  })
}

test "each bench has its own game and its own clock" {
  with_server(() => {
    begin(["ann", "bob"])
    wait(100s)
    gather("elm", ["cy", "dee"])
    _ = send("cy", "start\n")
    at_oak = send("ann", "look\n")
    at_elm = send("cy", "look\n")
    expect at_oak.lines()[..12] != at_elm.lines()[..12]
    wait(100s)
    expect receive("ann") == "{ann_times_out}It's bob's turn.\n"
    expect send("cy", "look\n") == at_elm
  })
}

test "a game that nobody plays comes to an end" {
  with_turn_time("2s", () => {
    begin(["ann", "bob"])
    wait(70s)
    expect receive("bob").ends_with("Nobody won a prize. Type start to play again.\n")
    wait(10s)
    expect receive("bob") == ""
  })
}

test "a game ends, and the next begins with another player" {
  with_server(() => {
    begin(["ann", "bob"])
    pass_until_worn_out("ann", "bob")
    expect send("ann", "pass\n").ends_with("Nobody won a prize. Type start to play again.\n")
    expect send("ann", "start\n").ends_with("It's bob's turn.\n")
  })
}

test "the next player begins a rematch, whoever has left" {
  with_server(() => {
    names = ["ann", "bob", "cy", "dee"]
    begin(names)
    (leavers, next) = each(("ann", "bob"), ("bob", "cy"), ("dee", "bob"), ("ann bob", "cy"))
    for name in leavers.words() { quit(name) }
    for _ in 0..20 {
      for name in names.filter(name => not leavers.contains(name)) { _ = send(name, "pass\n") }
    }

    expect send("cy", "start\n").contains("The game begins.")
    _ = receive(next)
    expect send(next, "pass\n").starts_with("{next} passes.")
  })
}
