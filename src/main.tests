// Scenes about the program as a whole. Those in scenes/ have a file for each topic.
import server/scenarios { checkpoint, send_sigterm }
import ./scenes/steps { enter, receive, send, with_server }

test "a shutdown doesn't wait for an idle player" with scenarios {
  with_server(() => {
    enter("ann")
    since = checkpoint()
    send_sigterm()
    expect since.exit_codes() == [0]
    expect checkpoint().at - since.at < 1000
    expect receive("ann") == "The workshop is closing. Goodbye.\n"
  })
}

test "the rules and the help fit an ordinary terminal" with scenarios {
  with_server(() => {
    enter("ann")
    (line, sample) = each(
      ("rules", "An arm lasts 14 turns"),
      ("help", "take left 3 up"),
      ("help", "add hard"),
      ("help", "remove easy-1"),
      ("help", "hint"),
      ("help", "say One more?"),
      ("help", "give your name and that key"),
    )
    page = send("ann", "{line}\n")
    expect page.contains(sample) and page.lines().size < 24
    expect page.lines().all(row => row.size <= 80)
  })
}

test "a turn can't be shorter than a second" with scenarios {
  scenarios.run(main, autostart: false, () => {
    since = checkpoint()
    _ = scenarios.start(["--listen", "127.0.0.1:8090", "--turn-time", "999ms"])
    expect since.exit_codes() == [2]
  })
}
