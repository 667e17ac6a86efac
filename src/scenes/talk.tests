// Who hears a message, how fast anyone may talk, and who misses talk.
import tasks
import server/scenarios { close, wait, write_bytes, write_bytes_until }
import ./steps {
  ann_times_out, ann_to_move, bad_message, begin, begin_with_keys, bob_to_move, enter, gather,
  key_in, pass_until_worn_out, quit, receive, say, send, welcome, with_server,
}

with scenarios

const no_message = "No: type say and a message.\n"
const too_much_talk = "No: too much talk. Try again in a few seconds.\n"
const missing_talk = "You're too far behind, and are missing some talk.\n"
const five_messages = "say 1\nsay 2\nsay 3\nsay 4\nsay 5\n"

fn five_heard_from(name: Str) -> Text { five_messages.replace("say", "{name} says:") }

// Brings ann and bob to oak and cy to elm, and leaves dee at no bench.
fn gather_for_talk() {
  gather("oak", ["ann", "bob"])
  gather("elm", ["cy"])
  enter("dee")
}

// Asks for far more than 32 KB of answers, and reads none of them.
fn fall_far_behind(connection: Str) {
  _ = write_bytes_until(connection, "rules\n".repeat(200), 0s, _ => true)
  wait(10s)
}

test "a message keeps its capitals and inner spaces, and is never a command" {
  with_server(() => {
    gather_for_talk()
    expect send("bob", "  SAY   Good  GAME!  {each("\n", "\r\n")}") == "bob says: Good  GAME!\n"
    expect receive("ann") == "bob says: Good  GAME!\n"
    say("ann", "quit", heard_by: "bob")
    expect send("ann", "benches\n") == "elm: cy\noak: ann, bob\n"
  })
}

test "a message is 1 to 200 plain characters, even away from a bench" {
  with_server(() => {
    gather_for_talk()
    for name in ["ann", "dee"] {
      expect send(name, "say\nsay   \n") == no_message.repeat(2)
      for message in ["x".repeat(201), "café", "a\tb", "a\u{1b}b", "a\rbob says: b"] {
        expect send(name, "say {message}\n") == bad_message
      }

      expect write_bytes(name, concat(["say a", [0x9b], "b\n"]), 1s).bytes() == bad_message
    }

    expect receive("bob") == ""
    say("ann", "x".repeat(200), heard_by: "bob")
  })
}

test "talk is heard by just the people who are at the bench then" {
  with_server(() => {
    gather_for_talk()
    say("ann", "One more?", heard_by: "bob")
    expect receive("cy") == "" and receive("dee") == ""
    expect send("dee", "join oak\n")
      == "dee joins bench oak. Here now: ann, bob, dee.\nType start when you're ready.\n"
    _ = receive("bob")
    say("bob", "Hello, Dee.", heard_by: "dee")
  })
}

test "someone who's at no bench can neither talk nor hear" {
  with_server(() => {
    gather_for_talk()
    expect send("dee", "say hello\n") == "No: you aren't at a bench. Type join NAME.\n"
    _ = send("bob", "leave\n")
    expect receive("ann") == "bob leaves bench oak.\n"
    expect send("ann", "say bye\n") == "ann says: bye\n"
    expect receive("bob") == ""
  })
}

test "a player whose robot is out can still talk and hear" {
  with_server(() => {
    begin(["bob", "ann"])
    pass_until_worn_out("bob", "ann")
    expect receive("bob").contains("ann's arm has worn out.")
    say("ann", "Nice block!", heard_by: "bob")
    say("bob", "Thanks.", heard_by: "ann")
  })
}

test "talk isn't kept for a player who's away" {
  with_server(() => {
    (_, bob_key) = begin_with_keys()
    picture = send("bob", "look\n")
    close("bob")
    expect receive("ann") == "bob is cut off.\n"
    expect send("ann", "say Still there?\n") == "ann says: Still there?\n"
    expect send("bob", "bob {bob_key}\n") == "{welcome}bob is back.\n{picture}It's ann's turn.\n"
    expect receive("ann") == "bob is back.\n"
    say("bob", "Sorry!", heard_by: "ann")
  })
}

test "a computer player takes no notice of talk" {
  with_server(() => {
    gather_for_talk()
    _ = send("cy", "add hard\nstart\n")
    picture = send("cy", "look\n")
    expect send("cy", "say take c9\n") == "cy says: take c9\n"
    expect receive("cy") == "" and send("cy", "look\n") == picture
    expect send("cy", "pass\n").starts_with("cy passes.\n")
  })
}

test "when people talk and move at once, all hear it in the same order" {
  with_server(() => {
    names = ["ann", "bob", "cy"]
    begin(names)
    replies = simulate(only: [], () => tasks.map(names, name => {
      send(name, if name == "ann" { "say 1\npass\nsay 2\n" } else { "say 1\nsay 2\n" })
    }))

    orders = List.filled_by(names.size, at => {
      screen = replies[at] + receive(names[at])
      screen.lines()
        .filter(line => line.contains(" says: ") or line == "ann passes.")
        .map(line => Text(line))
    })

    expect orders[0].size == 7 and orders.all(order => order == orders[0])
    expect orders[0].filter(line => line.starts_with("ann"))
      == ["ann says: 1", "ann passes.", "ann says: 2"]
  })
}

test "talk isn't a move, and the clock runs on" {
  with_server(() => {
    begin(["ann", "bob"])
    position = send("ann", "look\nhint\n")
    wait(170s)
    say("bob", "pass", heard_by: "ann")
    say("ann", "pass", heard_by: "bob")
    expect send("ann", "look\nhint\n") == position
    wait(7s)
    expect receive("ann") == ""
    wait(1s)
    expect receive("ann") == "{ann_times_out}It's bob's turn.\n"
  })
}

test "talk isn't a join" {
  with_server(() => {
    gather_for_talk()
    for _ in 0..5 {
      say("ann", "Wait for dee.", heard_by: "bob")
      say("bob", "I will.", heard_by: "ann")
    }

    expect send("dee", "join oak\n").starts_with("dee joins bench oak.")
  })
}

test "a person may say five messages in ten seconds, and refused ones don't count" {
  with_server(() => {
    gather("oak", ["ann", "bob"])
    expect send("ann", "{five_messages}say 6\n") == "{five_heard_from("ann")}{too_much_talk}"
    expect receive("bob") == five_heard_from("ann")
    expect send("ann", "say\nsay café\n") == "{no_message}{bad_message}"
    say("bob", "hi", heard_by: "ann")
    wait(4500ms)
    expect send("ann", five_messages) == too_much_talk.repeat(5)
    wait(7s)
    expect send("ann", five_messages) == five_heard_from("ann")
    expect receive("bob") == five_heard_from("ann")
  })
}

test "no join, new name, game or return gets anyone more talk" {
  with_server(() => {
    gather("oak", ["ann", "bob", "cy"])
    expect send("cy", five_messages) == five_heard_from("cy")
    expect send("cy", "leave\njoin oak\nsay hi\n").ends_with(too_much_talk)
    quit("cy")
    gather("oak", ["dee"])
    expect send("dee", "say hi\n") == too_much_talk
    expect send("ann", five_messages).ends_with(five_heard_from("ann"))
    ann_key = key_in(send("ann", "start\n"), "ann")
    expect send("new", "ann {ann_key}\nsay 6\n").ends_with("{ann_to_move}{too_much_talk}")
  })
}

test "the count of messages goes with the bench" {
  with_server(() => {
    began = Clock.monotonic()
    gather("oak", ["ann"])
    for _ in 0..2 {
      expect send("ann", "say hi\n".repeat(6)) == "ann says: hi\n".repeat(5) + too_much_talk
      _ = send("ann", "leave\njoin oak\n")
    }

    expect Clock.monotonic() - began < 10s
  })
}

test "a flood of talk doesn't get a slow reader disconnected, and they miss nothing" {
  with_server(() => {
    begin(["vi", "eve"])
    message = "x".repeat(200)
    var answers = ""
    for _ in 0..10 { answers.add(send("eve", "say {message}\n".repeat(100))) }
    said = answers.count("eve says: {message}\n")
    refused = answers.count(too_much_talk)
    expect said == 5 and refused == 995
    expect receive("vi") == "eve says: {message}\n".repeat(said)
    wait(10s)
    say("eve", "Sorry.", heard_by: "vi")
  })
}

test "after a minute's flood of talk, a slow reader sees their turn within ten seconds" {
  set_time_limit(120s)
  with_server(() => {
    begin(["ann", "bob"])
    time_per_byte = 2ms
    var caught_up_at = Clock.monotonic()
    passes_at = Clock.monotonic() + 1m
    while Clock.monotonic() < passes_at {
      _ = send("ann", "say {"x".repeat(200)}\n".repeat(20))
      arrived = receive("bob")
      caught_up_at = max(caught_up_at, Clock.monotonic()) + time_per_byte * arrived.size
    }

    _ = send("ann", "pass\n")
    turn = receive("bob")
    expect turn.ends_with(bob_to_move)
    expect max(caught_up_at, Clock.monotonic()) + time_per_byte * turn.size - passes_at < 10s
  })
}

test "someone who's far behind misses talk, is told so once, and silences nobody" {
  with_server(() => {
    gather("oak", ["ann", "bob", "mal"])
    for _ in 0..2 {
      fall_far_behind("mal")
      say("ann", "one", heard_by: "bob")
      say("ann", "two", heard_by: "bob")
      backlog = receive("mal")
      expect backlog.count("\n{missing_talk}") == 1
      expect not backlog.contains(" says: ")
      say("ann", "three", heard_by: "bob")
      expect receive("mal") == "ann says: three\n"
    }
  })
}

test "after a return by key, someone who falls behind again is told again" {
  with_server(() => {
    (_, bob_key) = begin_with_keys()
    for connection in ["bob", "new"] {
      if connection == "new" {
        greeting = send("new", "bob {bob_key}\n")
        expect greeting.contains("bob is back.") and not greeting.contains(" says: ")
        expect receive("ann") == "bob is back.\n"
      }

      fall_far_behind(connection)
      expect send("ann", "say one\nsay two\n") == "ann says: one\nann says: two\n"
      backlog = receive(connection)
      expect backlog.count(missing_talk) == 1 and not backlog.contains(" says: ")
    }
  })
}

test "someone who has read a burst of answers misses no talk, however the burst ended" {
  with_server(() => {
    gather("oak", ["ann", "bob"])
    _ = send("bob", "{"rules\n".repeat(each(30, 200))}{each("", "\n", "loo")}")
    say("ann", "hi", heard_by: "bob")
  })
}
