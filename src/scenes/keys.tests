// Returning to a robot by its key.
import tasks
import server/scenarios { close, wait, write_bytes }
import ./steps {
  ann_times_out, ann_to_move, begin_with_keys, gather, key_in, mismatch, receive, send, take_one,
  too_many, wait_out_turn, welcome, with_server, with_turn_time,
}

with scenarios

test "only a player's own key brings them back, to the robot as they left it" {
  with_server(() => {
    gather("oak", ["ann", "bob"])
    ann_key = key_in(send("ann", "start\n"), "ann")
    take_one("ann", "gripper")
    close("ann")
    var seen_by_bob = receive("bob")
    expect receive("new") == welcome
    for attempt in ["ann {key_in(seen_by_bob, "bob")}", "zed {ann_key}", "ann {ann_key[1..]}"] {
      expect send("new", "{attempt}\n") == mismatch
    }

    picture = send("bob", "look\n")
    expect picture.contains("A ann: 0 points, arm S H 2 G (9 turns left), tray G\n")
    expect send("new", "ANN {ann_key.upper_ascii()}\r\n")
      == "ann is back.\n{picture}It's bob's turn.\n"
    seen_by_bob.add(receive("bob"))
    expect seen_by_bob.ends_with("ann is cut off.\nann is back.\n")
    expect not seen_by_bob.lower_ascii().contains(ann_key)
  })
}

test "a name and a key aren't mistaken for a browser's request" {
  with_server(() => {
    name = each("get", "post", "connect")
    gather("oak", [name, "bob"])
    line = "{name} {key_in(send(name, "start\n"), name)}\r\n"
    expect send("new", line.upper_ascii()).contains("{name} is back.")
  })
}

test "a player who returns on their own turn has only the time that was left" {
  with_turn_time("10s", () => {
    (ann_key, _) = begin_with_keys()
    picture = send("ann", "look\n")
    list = send("ann", "reach\n")
    expect write_bytes("ann", "x".repeat(300), 1s).is_closed()
    wait(5500ms)
    expect send("new", "ann {ann_key}\n") == "{welcome}ann is back.\n{picture}{list}{ann_to_move}"
    wait(2500ms)
    expect receive("new") == ""
    wait(1500ms)
    expect receive("new") == "{ann_times_out}It's bob's turn.\n"
  })
}

test "a player can return to a game that everyone was away from" {
  with_server(() => {
    (_, bob_key) = begin_with_keys()
    picture = send("bob", "look\n")
    for name in ["ann", "bob"] { close(name) }
    wait(170s)
    expect send("bob", "bob {bob_key}\n") == "{welcome}bob is back.\n{picture}It's ann's turn.\n"
    expect send("bob", "pass\n") == "No: it isn't your turn.\n"
  })
}

test "a key takes the robot from a connection that's still open" {
  with_server(() => {
    (ann_key, _) = begin_with_keys()
    expect send("new", "ann {ann_key}\n").ends_with(ann_to_move)
    reply = write_bytes("ann", "pass\n", 1s)
    expect reply.bytes() == "You've connected from somewhere else. Goodbye.\n"
    expect reply.is_closed()
    close("ann")
    wait(10s)
    expect receive("bob") == "ann is back.\n"
    expect send("new", "pass\n") == "ann passes.\nIt's bob's turn.\n"
  })
}

test "an unfinished line stays with the connection that began it" {
  with_server(() => {
    (_, bob_key) = begin_with_keys()
    expect send("bob", "lea") == ""
    expect send("new", "bob {bob_key}\n").contains("bob is back.")
    expect send("new", "ve\n") == "No: that isn't a command. Type help for a list.\n"
    expect receive("ann") == "bob is back.\n"
  })
}

test "of the connections that give one key at once, one is left in control" {
  with_server(() => {
    (ann_key, _) = begin_with_keys()
    replies = simulate(only: [], () => tasks.map_index(4, i => {
      send("ann-{i}", "ann {ann_key}\npass\n")
    }))

    expect replies.count(reply => not reply.ends_with("somewhere else. Goodbye.\n")) == 1
    heard = receive("bob")
    expect heard.count("ann is back.") == 4 and heard.count("ann passes.") == 1
    expect not heard.contains("ann is cut off.")
  })
}

test "a return restarts the count of timeouts, and a key stops working at the last" {
  with_server(() => {
    (ann_key, _) = begin_with_keys()
    close("ann")
    _ = wait_out_turn()
    if each(false, true) {
      expect send("ann", "ann {ann_key}\n").contains("ann is back.")
      close("ann")
      _ = send("bob", "pass\n")
      expect not wait_out_turn().contains("ann leaves")
    }

    _ = send("bob", "pass\n")
    expect wait_out_turn().contains("ann leaves bench oak.")
    expect send("ann", "ann {ann_key}\n") == "{welcome}{mismatch}"
  })
}

test "leaving and quitting are final" {
  with_server(() => {
    (ann_key, _) = begin_with_keys()
    _ = send("ann", "{each("leave", "quit")}\n")
    expect receive("bob").starts_with("ann leaves bench oak.\n")
    expect send("new", "ann {ann_key}\n") == "{welcome}{mismatch}"
  })
}

test "a key ends with its game, and a rematch has new ones" {
  with_server(() => {
    (ann_key, bob_key) = begin_with_keys()
    for _ in 0..12 {
      for name in ["ann", "bob"] { _ = send(name, "pass\n") }
    }

    expect send("new", "ann {ann_key}\n") == "{welcome}{mismatch}"
    new_key = key_in(send("ann", "start\n"), "ann")
    for attempt in ["ann {ann_key}", "bob {bob_key}"] {
      expect send("new", "{attempt}\n") == mismatch
    }

    expect send("new", "ann {new_key}\n").starts_with("ann is back.\n")
  })
}

test "a robot accepts ten returns in ten seconds, and wrong keys don't count" {
  with_server(() => {
    (ann_key, bob_key) = begin_with_keys()
    expect send("eve", "ann {bob_key}\n".repeat(20)) == "{welcome}{mismatch.repeat(20)}"
    for n in 1..=10 {
      expect send("ann-{n}", "ann {ann_key}\n").contains("ann is back.")
    }

    _ = receive("bob")
    expect send("ann-11", "ann {ann_key}\n") == "{welcome}{too_many}"
    expect send("eve", "ann {bob_key}\n") == mismatch
    expect receive("bob") == ""
    expect send("ann-10", "pass\n") == "ann passes.\nIt's bob's turn.\n"
    expect send("bob-2", "bob {bob_key}\n").contains("bob is back.")

    wait(5s)
    expect send("ann-11", "ann {ann_key}\n".repeat(20)) == too_many.repeat(20)
    wait(4s)
    expect send("ann-11", "ann {ann_key}\n").starts_with("ann is back.\n")
  })
}
