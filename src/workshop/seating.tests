test "the first 50 benches are listed by name, and the rest are counted" with Shared = new(3m) {
  bench_count = each(50, 52)
  for n in reverse 0..bench_count {
    connect("p{n}")
    run_line("p{n}", "join b{n.zero_pad(2)}")
  }

  _ = heard_by("p0")
  run_line("p0", "benches")
  listed = List.filled_by(50, n => "b{n.zero_pad(2)}: p{n}\n").join("")
  expect heard_by("p0") == if bench_count == 50 { listed } else { "{listed}and 2 more\n" }
}

// A connection's task has a limit too, and is ended if it goes over.
test "no command needs more memory because of other people's benches" with Shared = new(3m) {
  set_time_limit(120s)
  for n in reverse 0..30_000 {
    connect("p{n}")
    run_line("p{n}", "join b{n}")
  }

  gather(["ann", "bob"])
  for entry in command.help.lines().filter(entry => entry.contains("   ")) {
    line = entry.cut_text("   ").0
    _ = heard_by("ann")
    limits = tasks.Limits { memory: 512 << 10 }
    refusal = tasks.isolated(limits: limits, () => refusal_of("ann", line))
    expect refusal is not none or heard_by("ann") != ""
  }
}

test "only joins that are accepted count, each for ten seconds, even if a game comes between"
    with Shared = new(3m) {
  gather(["vi"])
  _ = tasks.sleep(4s)
  gather(["eve"])
  for _ in 0..8 {
    for line in ["leave", "join oak"] { run_line("eve", line) }
  }

  if each(false, true) {
    run_line("vi", "start")
    run_line("eve", "leave")
    for _ in 0..10 { run_line("vi", "pass") }
    expect game_at_oak() is none
  } else {
    run_line("eve", "leave")
  }

  too_many = Refused { reason: "too many comings and goings. Try again in a few seconds" }
  _ = tasks.sleep(5900ms)
  for _ in 0..20 { expect refusal_of("eve", "join oak") == too_many }

  // Only vi's join is ten seconds old.
  _ = tasks.sleep(200ms)
  for line in ["join oak", "leave"] { run_line("eve", line) }
  expect refusal_of("eve", "join oak") == too_many
}

type Stranger = eve | mal
type Prank = join | leave | reconnect | use_key | start | pass | look | add | remove
type Pranks = List<(Stranger, Prank)> where it.size <= 12

// No time passes here, so this is all that a player has to read to keep up with any flood.
test "whatever strangers do over and over, a player is sent only a few KB at once" (pranks: Pranks)
    with Shared = new(3m) {
  gather(["vi", "eve"])
  connect("mal")
  for _ in 0..100 {
    for (stranger, prank) in pranks {
      name = stranger.name
      match prank {
        :reconnect => {
          run_line(name, "quit")
          disconnect(name)
          connect(name)
        }
        :use_key => if key_of(name) is some(own) {
          _ = return_with(name, own) catch _ { continue }
        }
        :join => run_line(name, "join oak") catch _ {}
        :add => run_line(name, "add easy") catch _ {}
        :remove => run_line(name, "remove easy-1") catch _ {}
        :leave | :start | :pass | :look => run_line(name, prank.name) catch _ {}
      }

      let_computers_move()
      _ = heard_by(name)
    }
  }

  expect heard_by("vi").size < 6 << 10
}
