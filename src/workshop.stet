// The state that all connections share. A change runs on a draft, so if it fails or panics, the
// state stays as it was and the other connections carry on.
part workshop/sessions, workshop/seating, workshop/turns, workshop/background

import net
import rate_limit { Window }
import shared_state { KeyQueue, SharedState, Table, Tx, Visitor }
import tasks
import ./capacity { Headcount }
import ./command { Command, Message, Move, Refused }
import ./computer { Choice }
import ./drawing
import ./game { Game, Robot }
import ./key { Key }
import ./pace { Pace }
import ./referee
import ./strategy { Level }

// A player who falls further behind than this is disconnected.
const max_outbox_size = 64 << 10

// A player misses talk while more than this is waiting for them, which leaves room for other news.
const max_backlog_for_talk = 32 << 10
const missed_talk_notice = "You're too far behind, and are missing some talk."

const output_added = tasks.Notify.new()

pub shared port Shared = SharedState<Workshop>

// What a player has yet to be sent. If `is_last` is set, their connection ends after that.
pub data Outbox {
  text: Text = "",
  is_last: Bool = false,
  unwritten: Int = 0,  // the bytes that their connection has taken, but not yet got into its socket
  is_missing_talk: Bool = false,  // They've been told so, and have heard nobody else since.
}

// How many bytes each of these sessions' sockets has yet to deliver.
pub type InTransit = Map<SessionId, Int>

pub type Workshop {
  turn_time: Duration,
  people: Table<Text, Person> = Table(),
  benches: Table<Text, Bench> = Table(),
  outboxes: Table<SessionId, Outbox> = Table(),
  sockets: Table<SessionId, net.ConnId> = Table(),
  computer_turns: KeyQueue<Text> = KeyQueue(),  // the benches where a computer player is to move
  next_session: SessionId = 0,
}
  // Nothing but entering a name or giving a key puts a connection in control of a player.
  claim every method except [enter, come_back, visit_tables] {
    @next_session >= old @next_session and every name: Text {
      if @people.get(name)?.presence is some(:connected(id)) {
        (old @people).get(name)?.presence == :connected(id)
      }
    }
  }

fn Workshop.visit_tables(edit self, edit visitor: Visitor) {
  @people.visit(edit visitor)
  @benches.visit(edit visitor)
  @outboxes.visit(edit visitor)
  @sockets.visit(edit visitor)
  @computer_turns.visit(edit visitor)
}

pub fn new(turn_time: Duration) -> SharedState<Workshop> {
  shared_state.new(Workshop { turn_time }, Workshop.visit_tables)
}

pub fn Workshop.note_socket(edit self, session: Session, socket: net.ConnId) {
  @sockets.put(session.id, socket)
}

pub fn Workshop.run(
  edit self,
  edit tx: Tx,
  session: Session,
  asked: Command,
  in_transit: InTransit = Map(),
) fails Refused {
  // A connection that has been taken over can do nothing.
  claim if (old @people).get(session.name)?.presence != :connected(session.id) {
    identical(self, old self)
  }

  // Talk changes no game, no clock and no player.
  claim if asked is :say(_) {
    identical(self, Workshop { ..old self, outboxes: @outboxes, benches: @benches })
      and @leaves_benches_but_for_talk(old self)
  }

  if not @is_in_control(session) { return }
  name = session.name
  match asked {
    :help => @tell(edit tx, name, command.help)
    :rules => @tell(edit tx, name, command.rules.trim_end())
    :quit => {
      @dismiss(edit tx, session.id, "Goodbye.")
      if copy @people.at(name).bench is some(bench_name) { @leave(edit tx, name, bench_name) }
    }
    :benches => @tell(edit tx, name, @list_benches())
    :join(bench_name) => @join(edit tx, name, bench_name)
    :leave => @leave(edit tx, name, @bench_of(name))
    :add(level) => @add_computer(edit tx, @bench_of(name), level)
    :remove(leaver) => @remove_computer(edit tx, leaver, @bench_of(name))
    :start => @start(edit tx, @bench_of(name))
    :say(message) => @say(edit tx, name, message, in_transit, Clock.monotonic())
    :ask(:hint) => @give_hint(edit tx, name)
    :ask(question) => {
      state = @benches.at(@bench_of(name)).game else fail no_game()
      @tell(edit tx, name, referee.answer(state, seat_of(state, name), question))
    }
    :make(move) => @make_move(edit tx, name, move)
  }
}

spec fn Workshop.leaves_benches_but_for_talk(self, was: Workshop) -> Bool {
  every name: Text {
    match (@benches.get(name), was.benches.get(name)) {
      (some(now), some(before)) => identical(now, Bench { ..before, pace: now.pace })
      (none, none) => true
      else => false
    }
  }
}

fn Workshop.say(
  edit self,
  edit tx: Tx,
  name: Str,
  message: Message,
  in_transit: InTransit,
  now: MonotonicTime,
) fails Refused {
  // At a bench, only the speaker's own count gets a message refused, so nobody can silence them.
  claim if (old @people).get(name)?.bench is some(at) and (old @benches).get(at) is some(bench) {
    succeeds == (bench.pace.charges(name, now) < 5)
  }

  // Nobody hears what's refused.
  claim if fails { identical(self, old self) }

  // Only someone who has a seat at the speaker's bench is sent anything.
  claim every id: SessionId {
    @outboxes.get(id) == (old @outboxes).get(id) or (old self).is_seated_with(id, name)
  }

  // Unless their connection is ending, they get the message under the speaker's name, or are told
  // that they missed it.
  claim every id: SessionId {
    if @outboxes.get(id) is some(outbox) and (old @outboxes).get(id) != outbox {
      outbox.is_last
        or outbox.text.ends_with("{name} says: {message}\n")
        or outbox.text.ends_with("{missed_talk_notice}\n")
    }
  }

  bench_name = @bench_of(name)
  var talk = @benches.at(bench_name).pace
  if not talk.try_say(name, now) {
    fail Refused { reason: "too much talk. Try again in a few seconds" }
  }

  @benches.at_to_edit(bench_name).pace = talk
  line = "{name} says: {message}"
  spec before = self
  for hearer in @benches.at(bench_name).people() {
    invariant every id: SessionId {
      @outboxes.get(id) == before.outboxes.get(id)
        or (before.is_seated_with(id, name)
          and @outboxes.get(id) is some(outbox)
          and outbox.ends_with_talk(line))
    }

    :connected(id) = @people.at(hearer).presence else continue
    if hearer == name {
      @post(edit tx, id, line)
    } else {
      @post_talk(edit tx, id, line, in_transit.get(id) else 0)
    }
  }
}

// Someone who's far behind misses it, and is told so the first time.
fn Workshop.post_talk(edit self, edit tx: Tx, id: SessionId, line: Str, in_transit: Int) {
  edit outbox = @outboxes.at_to_edit(id)
  is_far_behind = outbox.text.size + outbox.unwritten + in_transit > max_backlog_for_talk
  was_told = replace(edit outbox.is_missing_talk, is_far_behind)
  if not is_far_behind {
    @post(edit tx, id, line)
  } else if not was_told {
    @post(edit tx, id, missed_talk_notice)
  }
}

spec fn Outbox.ends_with_talk(self, line: Str) -> Bool {
  @is_last or @text.ends_with("{line}\n") or @text.ends_with("{missed_talk_notice}\n")
}

spec fn Workshop.is_seated_with(self, id: SessionId, name: Str) -> Bool {
  @people.get(name)?.bench is some(bench_name)
    and @benches.get(bench_name) is some(bench)
    and any seated in bench.seats { @people.get(seated)?.presence == :connected(id) }
}

// A socket accepts megabytes before its outbox starts to fill, and by then a slow reader's writes
// would time out. A change can't ask the network, so this comes just before it.
pub fn in_transit_at_bench(session: Session) -> InTransit {
  sockets = shared_state.read(Shared, shop => shop.sockets_at_bench(session))
  Map.of(sockets, ((id, socket)) => (id, Net.unacked_bytes(socket)))
}

fn Workshop.sockets_at_bench(self, session: Session) -> List<(SessionId, net.ConnId)> {
  bench = @benches.at(@people.get(session.name)?.bench else return [])
  bench.people().filter_map(name => {
    :connected(id) = @people.at(name).presence else return none
    (id, try @sockets.get(id))
  })
}

fn Workshop.announce(edit self, edit tx: Tx, bench_name: Str, news: Str) {
  for player in @benches.at(bench_name).people() { @tell(edit tx, player, news) }
}

// Returns what's woken when this session has something to be sent.
pub fn output_for(session: Session) -> tasks.Notify { output_added.derive(session.id) }

pub fn Workshop.has_output(self, session: Session) -> Bool { @outboxes.at(session.id).text != "" }

pub fn Workshop.take_outbox(edit self, session: Session) -> Outbox {
  edit outbox = @outboxes.at_to_edit(session.id)
  outbox.unwritten += outbox.text.size
  text = replace(edit outbox.text, "")
  Outbox { ..outbox, text }
}

// All that has been taken from this session's outbox is now in its socket.
pub fn Workshop.note_written(edit self, session: Session) {
  @outboxes.at_to_edit(session.id).unwritten = 0
}

pub fn Workshop.refuse(edit self, edit tx: Tx, session: Session, refused: Refused) {
  @post(edit tx, session.id, refused.in_words())
}

// Nothing is kept for a player who's away.
pub fn Workshop.tell(edit self, edit tx: Tx, name: Str, message: Str) {
  if @people.at(name).presence is :connected(id) { @post(edit tx, id, message) }
}

fn Workshop.dismiss(edit self, edit tx: Tx, id: SessionId, goodbye: Str) {
  @post(edit tx, id, goodbye)
  @outboxes.at_to_edit(id).is_last = true
}

// Replies and news share the outbox, so a player reads them in the order that they happened.
fn Workshop.post(edit self, edit tx: Tx, id: SessionId, message: Str) {
  edit outbox = @outboxes.at_to_edit(id)
  if outbox.is_last { return }
  outbox.is_last = outbox.text.size + message.size > max_outbox_size
  outbox.text.add(if outbox.is_last { "You fell too far behind. Goodbye." } else { message })
  outbox.text.add("\n")
  tx.wake_all(output_added.derive(id))
}
