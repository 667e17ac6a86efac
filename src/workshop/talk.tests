test "someone misses others' talk just while over 32 KB is waiting for them, wherever it waits"
    with Shared = new(3m) {
  gather(["ann", "bob", "cy"])
  for name in ["ann", "bob", "cy"] { _ = heard_by(name) }
  cy = session_of("cy")
  notice = "You're too far behind, and are missing some talk.\n"

  // With their line endings, these and the 2 KB in transit come to 32 KB, or a byte more.
  excess = each(0, 1)
  backlog = "x".repeat(15 * 1024 - 1)
  shared_state.change(Shared, (shop, tx) => {
    shop.tell(edit tx, "cy", backlog)
    _ = shop.take_delivery(cy)
    shop.tell(edit tx, "cy", backlog)
    shop.note_in_transit(cy.id, 2048 + excess)
  })

  run_line("ann", "say one")
  expect heard_by("cy") == "{backlog}\n{if excess == 0 { "ann says: one\n" } else { notice }}"
  expect heard_by("bob") == "ann says: one\n"
}

test "someone who's far behind hears their own talk, which doesn't get them told again"
    with Shared = new(3m) {
  gather(["ann", "cy"])
  _ = heard_by("cy")
  backlog = "x".repeat(32 * 1024)
  for notice in ["You're too far behind, and are missing some talk.\n", ""] {
    send_news("cy", backlog)
    for name in ["ann", "cy", "ann"] { run_line(name, "say hi") }
    expect heard_by("cy") == "{backlog}\n{notice}cy says: hi\n"
    run_line("cy", "say What?")
    expect heard_by("cy") == "cy says: What?\n"
  }
}
