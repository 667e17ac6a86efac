test "64 KB of messages may wait for a player, and nothing follows the goodbye"
    with Shared = new(3m) {
  gather(["ann"])
  _ = heard_by("ann")
  backlog = "x".repeat(64 * 1024 - 2)
  for message in [backlog, "y", "z", "unheard"] { send_news("ann", message) }

  session = session_of("ann")
  delivery = shared_state.change(Shared, (shop, _) => shop.take_delivery(session))
  expect delivery.text.strip_prefix(backlog) == "\ny\nYou fell too far behind. Goodbye.\n"
  expect delivery.is_last
}
