// No player can cause enough news to fill another's outbox, so these scenes share the server's
// state and write the news themselves.
import server/scenarios { write_bytes }
import ./scenes/steps { send }

fn serve() -> u8 {
  _ = listener.serve(
    "127.0.0.1",
    scenarios.port,
    options(3m),
    _ => {},
    connection => handle(edit connection, capacity.limit(100)),
    send_goodbye,
  )
  0
}

fn bury_in_news(name: Str) {
  for _ in 0..5 {
    expect shared_state.read(Shared, shop => shop.is_taken(name))
    shared_state.change(Shared, (shop, tx) => shop.tell(edit tx, name, "x".repeat(40_000)))
    scenarios.wait(1s)
  }
}

test "a player who falls too far behind is told so, and dropped"
    with scenarios, Shared = workshop.new(3m) {
  scenarios.run(serve, () => {
    for name in ["deaf", "ann"] { _ = send(name, "{name}\njoin oak\n") }
    bury_in_news("deaf")
    expect send("deaf", "").ends_with("You fell too far behind. Goodbye.\n")
    expect send("ann", "") == "deaf leaves bench oak.\n"
  })
}

type Mishap = closes | closes_mid_line | long_line | falls_behind | stops_reading

fn suffer(name: Str, mishap: Mishap) {
  match mishap {
    :closes => scenarios.close(name)
    :closes_mid_line => {
      _ = send(name, "quit")
      scenarios.close(name)
    }
    :long_line => expect write_bytes(name, "x".repeat(300), 1s).is_closed()
    :falls_behind => {
      bury_in_news(name)
      expect send(name, "").ends_with("You fell too far behind. Goodbye.\n")
    }
    :stops_reading => {
      bury_in_news(name)
      scenarios.wait(70s)
    }
  }
}

test "however a player's connection ends, and whenever, the game stays as it was"
    with scenarios, Shared = workshop.new(3m) {
  scenarios.run(serve, () => {
    for name in ["ann", "bob"] { _ = send(name, "{name}\njoin oak\n") }
    _ = send("ann", "start\n")

    // It's ann's turn or bob's, and her arm is folded or out.
    for name in ["ann", "bob"][..each(0..=2)] {
      listing = send(name, "reach\n")
      square = listing.cut_last(':').1?.words().first() else panic("there's no list")
      expect send(name, "take {square}\n").starts_with("{name} sets ")
    }

    _ = send("bob", "")
    picture = send("bob", "look\n")
    suffer("ann", each(Mishap.all))
    expect send("bob", "") == "ann is cut off.\n"
    expect send("bob", "look\n") == picture
    expect send("other", "ann\n").ends_with("No: that name is taken. Try another.\n")
  })
}
