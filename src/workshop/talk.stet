// What people say to the others at their bench.
part of workshop

fn Workshop.say(edit self, edit tx: Tx, name: Str, message: Message, now: MonotonicTime)
    fails Refused {
  // At a bench, only the speaker's own count gets a message refused, so nobody can silence them.
  claim if (old @people).get(name)?.bench is some(at) and (old @benches).get(at) is some(bench) {
    succeeds == (bench.pace.charges(name, now) < 5)
  }

  // Nobody hears what's refused.
  claim if fails { identical(self, old self) }

  // Only someone who has a seat at the speaker's bench is sent anything.
  claim every id: SessionId {
    @outboxes.get(id) == (old @outboxes).get(id) or (old self).is_seated_with(id, name)
  }

  // Unless their connection is ending, they get the message under the speaker's name, or are told
  // that they missed it.
  claim every id: SessionId {
    if @outboxes.get(id) is some(outbox) and (old @outboxes).get(id) != outbox {
      outbox.ends_with_talk("{name} says: {message}")
    }
  }

  bench_name = @bench_of(name)
  var counted = @benches.at(bench_name).pace
  if not counted.try_say(name, now) {
    fail Refused { reason: "too much talk. Try again in a few seconds" }
  }

  @benches.at_to_edit(bench_name).pace = counted
  line = "{name} says: {message}"
  spec before = self
  for hearer in @benches.at(bench_name).people() {
    invariant every id: SessionId {
      @outboxes.get(id) == before.outboxes.get(id)
        or (before.is_seated_with(id, name)
          and @outboxes.get(id) is some(sent)
          and sent.ends_with_talk(line))
    }

    :connected(id) = @people.at(hearer).presence else continue
    edit outbox = @outboxes.at_to_edit(id)
    if hearer == name { outbox.post(line) } else { outbox.post_talk(line) }
    wake_connection(edit tx, id)
  }
}

// Whether someone misses a message depends on their backlog, and much of that can be in their
// socket, which accepts megabytes. A change can't ask the network, so this runs just before a
// `say`.
fn measure_hearers_sockets(speaker: Session) {
  for (id, socket, known) in shared_state.read(Shared, shop => shop.hearers_sockets(speaker)) {
    bytes = Net.unacked_bytes(socket)

    // A change would copy the whole outbox.
    if bytes != known {
      shared_state.change(Shared, (shop, _) => shop.note_in_transit(id, bytes))
    }
  }
}

// Returns the session and socket of each other person at this bench, and its last measurement.
fn Workshop.hearers_sockets(self, speaker: Session) -> List<(SessionId, net.ConnId, Int)> {
  bench = @benches.at(@people.get(speaker.name)?.bench else return [])
  bench.people().filter_map(name => {
    :connected(id) = @people.at(name).presence else return none
    outbox = @outboxes.at(id)
    if name == speaker.name { none } else { (id, try outbox.socket, outbox.in_transit) }
  })
}

fn Workshop.note_in_transit(edit self, id: SessionId, bytes: Int) {
  // Measuring sends nobody anything, and changes no game, no clock and no player.
  claim identical(self, Workshop { ..old self, outboxes: @outboxes })
  claim every each: SessionId {
    now = @outboxes.get(each)
    was = (old @outboxes).get(each)
    now?.queued == was?.queued and now?.is_last == was?.is_last
  }

  @outboxes.at_to_edit(id).note_in_transit(bytes)
}

spec fn Workshop.is_seated_with(self, id: SessionId, name: Str) -> Bool {
  @people.get(name)?.bench is some(bench_name)
    and @benches.get(bench_name) is some(bench)
    and any seated in bench.seats { @people.get(seated)?.presence == :connected(id) }
}

spec fn Workshop.leaves_benches_but_for_pace(self, was: Workshop) -> Bool {
  every name: Text {
    match (@benches.get(name), was.benches.get(name)) {
      (some(now), some(before)) => identical(now, Bench { ..before, pace: now.pace })
      (none, none) => true
      else => false
    }
  }
}
