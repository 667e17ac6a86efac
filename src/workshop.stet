// The state that all connections share. A change runs on a draft, so if it fails or panics, the
// state stays as it was and the other connections carry on.
part workshop/sessions
part workshop/seating
part workshop/turns
part workshop/background
part workshop/talk
part workshop/delivery

import net
import rate_limit { Window }
import shared_state { KeyQueue, SharedState, Table, Tx, Visitor }
import tasks
import ./capacity { Headcount }
import ./command { Command, Message, Move, Question, Refused }
import ./computer { Choice }
import ./drawing
import ./game { Game, Robot }
import ./key { Key }
import ./outbox { Delivery, Outbox }
import ./pace { Pace }
import ./referee
import ./strategy { Level }

pub shared port Shared = SharedState<Workshop>

pub type Workshop {
  turn_time: Duration,
  people: Table<Text, Person> = Table(),
  benches: Table<Text, Bench> = Table(),
  outboxes: Table<SessionId, Outbox> = Table(),
  computer_turns: KeyQueue<Text> = KeyQueue(),  // the benches where a computer player is to move
  next_session: SessionId = 0,
}
  // Nothing but entering a name or giving a key puts a connection in control of a player.
  claim every method except [enter, come_back, visit_tables] {
    @next_session >= old @next_session and every name: Text {
      if @people.get(name)?.presence is some(:connected(id)) {
        (old @people).get(name)?.presence == :connected(id)
      }
    }
  }

fn Workshop.visit_tables(edit self, edit visitor: Visitor) {
  @people.visit(edit visitor)
  @benches.visit(edit visitor)
  @outboxes.visit(edit visitor)
  @computer_turns.visit(edit visitor)
}

pub fn new(turn_time: Duration) -> SharedState<Workshop> {
  shared_state.new(Workshop { turn_time }, Workshop.visit_tables)
}

// A command that's refused does nothing, since its draft of the state is dropped.
pub fn carry_out(session: Session, asked: Command) fails Refused {
  if asked is :say(_) { measure_hearers_sockets(session) }
  shared_state.change(Shared, (shop, tx) => shop.run(edit tx, session, asked))
}

fn Workshop.run(edit self, edit tx: Tx, session: Session, asked: Command) fails Refused {
  // A connection that has been taken over can do nothing.
  claim if (old @people).get(session.name)?.presence != :connected(session.id) {
    identical(self, old self)
  }

  // Talk changes no game, no clock and no player.
  claim if asked is :say(_) {
    identical(self, Workshop { ..old self, outboxes: @outboxes, benches: @benches })
      and @leaves_benches_but_for_pace(old self)
  }

  if not @is_in_control(session) { return }
  name = session.name
  match asked {
    :help => @tell(edit tx, name, command.help)
    :rules => @tell(edit tx, name, command.rules.trim_end())
    :quit => {
      @dismiss(edit tx, session.id, "Goodbye.")
      if copy @people.at(name).bench is some(bench_name) { @leave(edit tx, name, bench_name) }
    }
    :benches => @tell(edit tx, name, @list_benches())
    :join(bench_name) => @join(edit tx, name, bench_name)
    :leave => @leave(edit tx, name, @bench_of(name))
    :add(level) => @add_computer(edit tx, @bench_of(name), level)
    :remove(leaver) => @remove_computer(edit tx, leaver, @bench_of(name))
    :start => @start(edit tx, @bench_of(name))
    :say(message) => @say(edit tx, name, message, Clock.monotonic())
    :ask(:hint) => @give_hint(edit tx, name)
    :ask(question) => @answer(edit tx, name, question)
    :make(move) => @make_move(edit tx, name, move)
  }
}
