// No player can cause enough news to fill another's outbox, so these scenes share the server's
// state and write the news themselves.
import server/scenarios { write_bytes }

fn serve() -> u8 {
  _ = listener.serve(
    "127.0.0.1",
    scenarios.port,
    options(3m),
    _ => {},
    connection => handle_connection(edit connection),
    send_goodbye,
  )
  0
}

fn send(connection: Str, text: Str) -> Text {
  write_bytes(connection, text, 1s).bytes().utf8_lossy()
}

fn bury_in_news(name: Str) {
  for _ in 0..5 {
    shared_state.change(Shared, (shop, tx) => shop.tell(edit tx, name, "x".repeat(40_000)))
    scenarios.wait(1s)
  }
}

test "a player who falls too far behind is told so, and dropped"
    with scenarios, Shared = workshop.new(3m) {
  scenarios.run(serve, () => {
    for name in ["deaf", "ann"] { _ = send(name, "{name}\njoin oak\n") }
    bury_in_news("deaf")
    expect send("deaf", "").ends_with("You fell too far behind. Goodbye.\n")
    expect send("ann", "") == "deaf leaves bench oak.\n"
  })
}
