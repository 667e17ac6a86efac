import sim

test "a computer player that panics as it chooses passes, and the game goes on"
    with Shared = new(3m) {
  sim.allow_panics(1)
  gather(["ann"])
  for line in ["add hard", "start", "pass"] { run_line("ann", line) }
  _ = heard_by("ann")
  _ = tasks.within(1s, () => move_computers((_, _, _) => panic("a bug")))
  heard = heard_by("ann")
  expect heard.starts_with("hard-1 passes.\n") and heard.contains("Your turn, ann")
}
