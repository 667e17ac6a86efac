// Who is in the workshop, which connection controls each of them, and their keys.
part of workshop

// Names are used again, but this never is.
type SessionId = Int

// One connection, from when its player has given their name.
pub type Session { name: Text, id: SessionId }

// Only a player whose robot is working in a game can be away. `timeouts` counts their turns that
// have timed out since they were cut off.
type Presence = connected(SessionId) | away(timeouts: Int)

// A player has a key only while there's a game at their bench. `returns` counts its uses.
type Person {
  presence: Presence,
  bench: Text? = none,
  key: Key? = none,
  returns: Window = Window.new(),
}

pub fn Workshop.enter(edit self, edit tx: Tx, name: Str, socket: net.ConnId?) -> Session
    fails Refused {
  // A name alone never gets a player who's there already, even one who's away.
  claim fails == (old @people).has(name)
  claim if fails { identical(self, old self) }
  claim @leaves_other_people(old self, name)

  if @people.has(name) { fail Refused { reason: "that name is taken. Try another" } }
  session = @open_session(name, socket)
  @people.put(name, Person { presence: :connected(session.id) })
  @tell(edit tx, name, "Hello, {name}. Type rules, help, or join NAME to go to a bench.")
  session
}

// Gives a player's robot to a new connection, and takes it from any that still has it.
pub fn Workshop.come_back(
  edit self,
  edit tx: Tx,
  name: Str,
  given: Str,
  socket: net.ConnId?,
) -> Session fails Refused {
  // It takes that player's own key, and any other changes nothing.
  claim if not (old self).has_key(name, given) { fails and identical(self, old self) }

  // No game, no clock and no other player is touched.
  claim identical(@benches, old @benches) and @leaves_other_people(old self, name)

  // Only the new connection is then in control.
  claim if succeeds {
    result.name == name
      and @people.get(name)?.presence == :connected(result.id)
      and result.id == old @next_session
      and @next_session == result.id + 1
  }

  if not (@people.get(name)?.key is some(expected) and expected.matches(given)) {
    fail Refused { reason: "that name and key don't match. Try another" }
  }

  count_arrival(edit @people.at_to_edit(name).returns)
  session = @open_session(name, socket)
  edit player = @people.at_to_edit(name)
  bench_name = copy player.bench else panic("a player with a key is at a bench")
  if replace(edit player.presence, :connected(session.id)) is :connected(earlier) {
    @dismiss(edit tx, earlier, "You've connected from somewhere else. Goodbye.")
  }

  @announce(edit tx, bench_name, "{name} is back.")
  state = @benches.at(bench_name).game else panic("a player with a key is in a game")
  if state.turn() != seat_of(state, name) { @tell(edit tx, name, drawing.whole(state)) }
  @tell(edit tx, name, turn_notice(state, name))
  session
}

fn Workshop.give_key(edit self, edit tx: Tx, name: Str) {
  fresh = Key.new()
  @tell(
    edit tx,
    name,
    "If you're cut off, connect again and give your name as: {name} {fresh.text}",
  )
  edit player = @people.at_to_edit(name)
  player.key = fresh
  player.returns = Window.new()
}

// A connection has ended. If its player has a working robot, their seat is kept.
pub fn Workshop.exit(edit self, edit tx: Tx, session: Session) {
  // The end of one that has been taken over is nothing to any player or bench.
  claim if (old @people).get(session.name)?.presence != :connected(session.id) {
    identical(self, Workshop { ..old self, outboxes: @outboxes })
  }

  // Being cut off touches no game and no clock.
  claim if (old self).has_working_robot(session.name) { identical(@benches, old @benches) }

  @outboxes.remove(session.id)
  if not @is_in_control(session) { return }
  name = session.name
  bench_name = copy @people.at(name).bench else return @people.remove(name)
  @people.at_to_edit(name).presence = :away(0)
  if @benches.at(bench_name).game is some(state)
      and state.robots[seat_of(state, name)].is_working() {
    @announce(edit tx, bench_name, "{name} is cut off.")
  } else {
    @leave(edit tx, name, bench_name)
  }
}

fn Workshop.open_session(edit self, name: Str, socket: net.ConnId?) -> Session {
  id = @next_session
  @next_session += 1
  @outboxes.put(id, Outbox.new(socket))
  Session { name, id }
}

// Returns false once another connection has taken over, whoever has the name by now.
fn Workshop.is_in_control(self, session: Session) -> Bool {
  @people.get(session.name)?.presence == :connected(session.id)
}

pub fn Workshop.is_taken(self, name: Str) -> Bool { @people.has(name) }

pub fn Workshop.headcount(self) -> Headcount {
  Headcount { people: @people.size(), connections: @outboxes.size() }
}

// Until this time, a player's silence isn't held against them. They're sent news when it changes.
pub fn Workshop.excused_until(self, session: Session) -> MonotonicTime {
  bench = @benches.at(@people.get(session.name)?.bench else return MonotonicTime.distant_past())
  if bench.game is none { bench.last_game_ended } else { MonotonicTime.distant_future() }
}

spec fn Workshop.leaves_other_people(self, was: Workshop, name: Str) -> Bool {
  every other: Text {
    other == name or identical(@people.get(other), was.people.get(other))
  }
}

spec fn Workshop.has_key(self, name: Str, given: Str) -> Bool {
  @people.get(name) is some(player) and player.key is some(own) and own.text == given
}

spec fn Workshop.has_working_robot(self, name: Str) -> Bool {
  @people.get(name)?.bench is some(bench_name)
    and @benches.get(bench_name)?.game is some(state)
    and every robot in state.robots { robot.name != name or robot.is_working() }
}
