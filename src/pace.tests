// Says as much as is allowed at this moment, and returns how many messages that was.
fn Pace.say_all(edit self, name: Str, now: MonotonicTime) -> Int {
  var said = 0
  while @try_say(name, now) { said += 1 }
  said
}

test "a message counts for just under ten seconds" {
  var pace = Pace.new()
  start = Clock.monotonic()
  expect pace.try_say("ann", start)
  expect pace.say_all("ann", start + 9999ms) == 4
  expect pace.say_all("ann", start + 10s) == 1
}

test "a leaver's message is charged once, and only to those who join afterward" {
  var pace = Pace.new()
  now = Clock.monotonic()
  expect pace.try_say("cy", now)
  pace.join("bob")
  for _ in 0..3 {
    pace.leave("cy")
    pace.join("cy")
  }

  pace.join("dee")
  expect ["bob", "cy", "dee"].map(name => pace.say_all(name, now)) == [5, 4, 4]
}
