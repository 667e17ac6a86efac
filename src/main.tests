// Scenes about the program as a whole. Those in scenes/ have a file for each topic.
import server/scenarios { checkpoint, send_sigterm }
import ./scenes/steps { ann_to_move, enter, receive, send, welcome, with_server }

test "the first game in README.md runs as shown, whichever bench is dealt" with scenarios {
  with_server(() => {
    expect receive("ann") == welcome
    expect send("ann", "ann\n") == "Hello, ann. Type rules, help, or join NAME to go to a bench.\n"
    for _ in 0..20 {
      expect send("ann", "join oak\n")
        == "ann joins bench oak. Here now: ann.\nWait for another player, or type add easy or add hard.\n"
      expect send("ann", "add easy\n")
        == "easy-1 joins bench oak. Here now: ann, easy-1.\nType start when you're ready.\n"
      opening = send("ann", "start\n")
      expect opening.starts_with("The game begins. You have 180s for each turn.\n")
      expect opening.ends_with(ann_to_move)
      expect send("ann", "plan 1 H 4 G\n")
        .starts_with("You still need 1 4 H G.\nThat arm would last 10 turns.\n")
      advice = send("ann", "hint\n").lines()[0]
      expect advice.starts_with("Hint: take ")
      expect send("ann", "{advice.trim_prefix("Hint: ")}\n").ends_with(ann_to_move)
      _ = send("ann", "leave\n")
    }
  })
}

test "a shutdown doesn't wait for an idle player" with scenarios {
  with_server(() => {
    enter("ann")
    since = checkpoint()
    send_sigterm()
    expect since.exit_codes() == [0]
    expect checkpoint().at - since.at < 1000
    expect receive("ann") == "The workshop is closing. Goodbye.\n"
  })
}

test "the rules and the help fit an ordinary terminal" with scenarios {
  with_server(() => {
    enter("ann")
    (line, sample) = each(
      ("rules", "An arm lasts 14 turns"),
      ("help", "take left 3 up"),
      ("help", "add hard"),
      ("help", "remove easy-1"),
      ("help", "hint"),
      ("help", "say One more?"),
      ("help", "give your name and that key"),
    )
    page = send("ann", "{line}\n")
    expect page.contains(sample) and page.lines().size < 24
    expect page.lines().all(row => row.size <= 80)
  })
}

test "a turn can't be shorter than a second" with scenarios {
  scenarios.run(main, autostart: false, () => {
    since = checkpoint()
    _ = scenarios.start(["--listen", "127.0.0.1:8090", "--turn-time", "999ms"])
    expect since.exit_codes() == [2]
  })
}
