// A model of the pace of talk, written from the rules in README.md and NOTES.md.
import random
import tasks
import ../workshop {
  Shared, connect, disconnect, game_at_oak, heard_by, key_of, refusal_of, return_with, run_line,
}

// One person's time at the bench. `joined` and `left` count steps.
data Stay { name: Text, joined: Int, left: Int? = none, said: List<MonotonicTime> = [] }

fn count_recent(times: [MonotonicTime]) -> Int {
  now = Clock.monotonic()
  times.count(time => now - time < 10s)
}

fn try_to_say(edit stays: List<Stay>, at: Size) {
  charged = stays.filter(stay => stay.left is some(left) and left < stays[at].joined) + [stays[at]]
  is_allowed = charged.sum(stay => count_recent(stay.said)) < 5
  refusal = refusal_of(stays[at].name, "say hi")
  if refusal is none { stays[at].said.push(Clock.monotonic()) }
  expect refusal?.reason
    == if is_allowed { none } else { "too much talk. Try again in a few seconds" }
}

test "whoever comes and goes, talk agrees with a model, and my rivals get 15 messages in all" (
  seed: u64,
) with Shared = workshop.new(3m) {
  set_time_limit(120s)
  var rng = random.new(seed), heard_at = List<MonotonicTime>()
  var stays: List<Stay> = [Stay { name: "vi", joined: 0 }]
  names = ["vi", "ann", "bob", "cy", "dee"]
  for name in names { connect(name) }
  run_line("vi", "join oak")
  for step in 1..=200 {
    _ = tasks.sleep(250ms * rng.below(3))
    name = names[rng.below(names.size)]
    at = stays.find_where(stay => stay.name == name and stay.left is none) else {
      if refusal_of(name, "join oak") is none { stays.push(Stay { name, joined: step }) }
      continue
    }

    match rng.below(12) {
      0 | 1 | 2 if name != "vi" => {
        run_line(name, "quit")
        disconnect(name)
        connect(name)
        stays[at].left = step
      }
      3 => _ = refusal_of(name, "start")
      4 | 5 => while game_at_oak() is some(state) {
        run_line(state.robots[state.turn() else panic("the game is over")].name, "pass")
      }
      6 => if key_of(name) is some(own) { _ = return_with(name, own) }
      else => for _ in 0..=rng.below(4) { try_to_say(edit stays, at) }
    }

    heard = heard_by("vi")
    heard_at.grow_by(heard.count(" says: ") - heard.count("vi says: "), Clock.monotonic())
    expect count_recent(heard_at) <= 15
    for other in names { _ = heard_by(other) }
  }
}
