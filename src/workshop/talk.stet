// What people say to the others at their bench.
part of workshop

// A player misses talk while more than this is waiting for them, which leaves room for other news.
const max_backlog_for_talk = 32 << 10
const missed_talk_notice = "You're too far behind, and are missing some talk."

// How many bytes each of these sessions' sockets has yet to deliver.
pub type InTransit = Map<SessionId, Int>

// A socket accepts megabytes before its outbox starts to fill, and by then a slow reader's writes
// would time out. A change can't ask the network, so this comes just before it.
pub fn in_transit_at_bench(session: Session) -> InTransit {
  sockets = shared_state.read(Shared, shop => shop.sockets_at_bench(session))
  Map.of(sockets, ((id, socket)) => (id, Net.unacked_bytes(socket)))
}

fn Workshop.sockets_at_bench(self, session: Session) -> List<(SessionId, net.ConnId)> {
  bench = @benches.at(@people.get(session.name)?.bench else return [])
  bench.people().filter_map(name => {
    :connected(id) = @people.at(name).presence else return none
    (id, try @sockets.get(id))
  })
}

fn Workshop.say(
  edit self,
  edit tx: Tx,
  name: Str,
  message: Message,
  in_transit: InTransit,
  now: MonotonicTime,
) fails Refused {
  // At a bench, only the speaker's own count gets a message refused, so nobody can silence them.
  claim if (old @people).get(name)?.bench is some(at) and (old @benches).get(at) is some(bench) {
    succeeds == (bench.pace.charges(name, now) < 5)
  }

  // Nobody hears what's refused.
  claim if fails { identical(self, old self) }

  // Only someone who has a seat at the speaker's bench is sent anything.
  claim every id: SessionId {
    @outboxes.get(id) == (old @outboxes).get(id) or (old self).is_seated_with(id, name)
  }

  // Unless their connection is ending, they get the message under the speaker's name, or are told
  // that they missed it.
  claim every id: SessionId {
    if @outboxes.get(id) is some(outbox) and (old @outboxes).get(id) != outbox {
      outbox.is_last
        or outbox.text.ends_with("{name} says: {message}\n")
        or outbox.text.ends_with("{missed_talk_notice}\n")
    }
  }

  bench_name = @bench_of(name)
  var talk = @benches.at(bench_name).pace
  if not talk.try_say(name, now) {
    fail Refused { reason: "too much talk. Try again in a few seconds" }
  }

  @benches.at_to_edit(bench_name).pace = talk
  line = "{name} says: {message}"
  spec before = self
  for hearer in @benches.at(bench_name).people() {
    invariant every id: SessionId {
      @outboxes.get(id) == before.outboxes.get(id)
        or (before.is_seated_with(id, name)
          and @outboxes.get(id) is some(outbox)
          and outbox.ends_with_talk(line))
    }

    :connected(id) = @people.at(hearer).presence else continue
    if hearer == name {
      @post(edit tx, id, line)
    } else {
      @post_talk(edit tx, id, line, in_transit.get(id) else 0)
    }
  }
}

// Someone who's far behind misses it, and is told so the first time.
fn Workshop.post_talk(edit self, edit tx: Tx, id: SessionId, line: Str, in_transit: Int) {
  edit outbox = @outboxes.at_to_edit(id)
  is_far_behind = outbox.text.size + outbox.unwritten + in_transit > max_backlog_for_talk
  was_told = replace(edit outbox.is_missing_talk, is_far_behind)
  if not is_far_behind {
    @post(edit tx, id, line)
  } else if not was_told {
    @post(edit tx, id, missed_talk_notice)
  }
}

spec fn Outbox.ends_with_talk(self, line: Str) -> Bool {
  @is_last or @text.ends_with("{line}\n") or @text.ends_with("{missed_talk_notice}\n")
}

spec fn Workshop.is_seated_with(self, id: SessionId, name: Str) -> Bool {
  @people.get(name)?.bench is some(bench_name)
    and @benches.get(bench_name) is some(bench)
    and any seated in bench.seats { @people.get(seated)?.presence == :connected(id) }
}

spec fn Workshop.leaves_benches_but_for_talk(self, was: Workshop) -> Bool {
  every name: Text {
    match (@benches.get(name), was.benches.get(name)) {
      (some(now), some(before)) => identical(now, Bench { ..before, pace: now.pace })
      (none, none) => true
      else => false
    }
  }
}
