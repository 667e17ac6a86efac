// The game at a bench: its start, all that changes it, and its end.
part of workshop

const max_timeouts_away = 2

// What a change to a game calls for, in the order that `follow_up` sees to it.
data Outcome {
  news: Text? = none,    // for everyone at the bench
  leaver: Text? = none,  // someone who loses their seat by it
  turn: TurnChange,
}

// A turn is `altered` if it goes on, but what its robot can reach may have changed.
type TurnChange = over | altered | untouched

fn Workshop.start(edit self, edit tx: Tx, bench_name: Str) fails Refused {
  edit bench = @benches.at_to_edit(bench_name)
  if bench.game is not none { fail Refused { reason: "the game has already started" } }
  if bench.seats.size < game.min_robots { fail Refused { reason: "a game needs a second player" } }

  state = Game.new(bench.seats, Random.bytes(8).load_le64(0))
  picture = drawing.whole(state)
  bench.game = state
  first = copy bench.seats[0]
  people = bench.people()
  @announce(edit tx, bench_name, "The game begins. You have {@turn_time} for each turn.")

  // The first player is about to see it anyway.
  for name in people.filter(each => each != first) { @tell(edit tx, name, picture) }
  for name in people { @give_key(edit tx, name) }
  @call_next_turn(edit tx, bench_name)
}

fn Workshop.make_move(edit self, edit tx: Tx, name: Str, move: Move) fails Refused {
  bench_name = @bench_of(name)
  edit state = @benches.at_to_edit(bench_name).game else fail no_game()
  outcome = play(edit state, seat_of(state, name), move)
  @follow_up(edit tx, bench_name, outcome)
}

fn Workshop.move_computer(
  edit self,
  edit tx: Tx,
  bench_name: Str,
  choose: pure fn(Game, Size, Level) -> Choice,
) {
  // The last person may have left since the bench was found.
  if not @computer_turns.has(bench_name) { return }
  edit bench = @benches.at_to_edit(bench_name)
  level = bench.level_of_mover() else panic("it's a person's turn")
  edit state = bench.game else panic("only a game has turns")
  seat = seat_to_move(state)
  move = choose(state, seat, level).move()
  outcome = play(edit state, seat, move) catch _ { panic("a computer player's move is fair") }
  @follow_up(edit tx, bench_name, outcome)
}

fn play(edit state: Game, seat: Size, move: Move) -> Outcome fails Refused {
  news = referee.make(edit state, seat, move)
  Outcome { news, turn: if move is :fit(_) { :altered } else { :over } }
}

fn Bench.is_late(self, now: MonotonicTime) -> Bool { @turn_ends is some(end) and end <= now }

fn Workshop.pass_if_late(edit self, edit tx: Tx, bench_name: Str, now: MonotonicTime) {
  // The player may have moved since the bench was found.
  bench = @benches.get(bench_name) else return
  if not bench.is_late(now) { return }
  edit state = @benches.at_to_edit(bench_name).game else panic("only a game has turns")
  name = copy state.robots[seat_to_move(state)].name
  outcome = time_out(edit state, edit @people.at_to_edit(name).presence)
  @follow_up(edit tx, bench_name, outcome)
}

// Passes for the person whose turn it is. If they're away, that may be the end of their game.
fn time_out(edit state: Game, edit presence: Presence) -> Outcome {
  seat = seat_to_move(state)
  passed = referee.make(edit state, seat, :pass) catch _ { panic("a robot can pass on its turn") }
  name = copy state.robots[seat].name
  var outcome = Outcome { news: "{name} has run out of time.\n{passed}", turn: :over }
  if edit presence is :away(timeouts) {
    timeouts += 1
    if timeouts == max_timeouts_away or not state.robots[seat].is_working() {
      state.retire(seat)
      outcome.leaver = name
    }
  }

  outcome
}

fn Workshop.leave(edit self, edit tx: Tx, name: Str, bench_name: Str) {
  @unseat(edit tx, name, bench_name)
  edit bench = @benches.get_to_edit(bench_name) else return
  edit state = bench.game else return
  outcome = withdraw(edit state, seat_of(state, name))
  @follow_up(edit tx, bench_name, outcome)
}

// Puts out the robot of someone who has already left the bench.
fn withdraw(edit state: Game, seat: Size) -> Outcome {
  turn: TurnChange = if seat == seat_to_move(state) {
    :over
  } else if state.robots[seat].covered.is_empty() {
    :untouched
  } else {
    :altered  // The mover's list was made with this arm in the way.
  }

  shift = state.shift()
  state.retire(seat)
  Outcome { news: if state.shift() == shift { none } else { referee.new_shift(state) }, turn }
}

// Every change to a game ends here. A turn that goes on gets no more time.
fn Workshop.follow_up(edit self, edit tx: Tx, bench_name: Str, outcome: Outcome) {
  if outcome.news is some(news) { @announce(edit tx, bench_name, news) }
  if outcome.leaver is some(name) { @unseat(edit tx, name, bench_name) }
  if not @benches.has(bench_name) { return }
  match outcome.turn {
    :over => @call_next_turn(edit tx, bench_name)
    :altered => @brief_mover(edit tx, bench_name)
    :untouched => {}
  }
}

fn Workshop.brief_mover(edit self, edit tx: Tx, bench_name: Str) {
  bench = @benches.at(bench_name)
  if bench.level_of_mover() is not none { return }
  state = bench.running_game()
  seat = seat_to_move(state)
  name = copy state.robots[seat].name
  briefing = referee.briefing(state, seat)
  @tell(edit tx, name, briefing)
}

// Hands the game to the clock or the computer and says whose turn it is, or else ends it.
fn Workshop.call_next_turn(edit self, edit tx: Tx, bench_name: Str) {
  edit bench = @benches.at_to_edit(bench_name)
  bench.turn_ends = none
  @computer_turns.remove(bench_name)
  if bench.running_game().turn() is none { return @end_game(edit tx, bench_name) }
  if bench.level_of_mover() is none {
    bench.turn_ends = Clock.monotonic() + @turn_time
  } else {
    @computer_turns.push_back(bench_name)
    tx.wake_all(computer_called)
  }

  for name in bench.people() {
    notice = turn_notice(@benches.at(bench_name).running_game(), name)
    @tell(edit tx, name, notice)
  }
}

// What this player is sent as the present turn begins.
fn turn_notice(state: Game, name: Str) -> Text {
  seat = seat_to_move(state)
  mover = state.robots[seat].name
  if name == mover { referee.briefing(state, seat) } else { "It's {mover}'s turn." }
}

fn Workshop.end_game(edit self, edit tx: Tx, bench_name: Str) {
  edit bench = @benches.at_to_edit(bench_name)
  state = bench.game.take() else panic("there's no game")
  people = bench.people()  // in this game's order, which is how those who are away leave
  bench.last_hint = none
  bench.last_game_ended = Clock.monotonic()

  // The next player goes first in the next game. If this game's first has left, they already do.
  if bench.seats[0] == state.robots[0].name { bench.seats = bench.seats[1..] + bench.seats[..1] }

  @announce(edit tx, bench_name, referee.verdict(state))
  for name in people {
    @people.at_to_edit(name).key = none
    if @people.at(name).presence is :away(_) { @unseat(edit tx, name, bench_name) }
  }
}

fn Workshop.answer(edit self, edit tx: Tx, name: Str, question: Question) fails Refused {
  state = @benches.at(@bench_of(name)).game else fail no_game()
  @tell(edit tx, name, referee.answer(state, seat_of(state, name), question))
}

// Within one turn, only a fitting or a departure changes the position, and both show in `robots`.
data Position { round: Int, seat: Size, robots: List<Robot> }

// A hint is worked out once for a position, so that asking again and again holds up nobody.
fn Workshop.give_hint(edit self, edit tx: Tx, name: Str) fails Refused {
  edit bench = @benches.at_to_edit(@bench_of(name))
  state = bench.game else fail no_game()
  position = Position { round: state.round, seat: seat_of(state, name), robots: state.robots }
  advice = if bench.last_hint is some((asked_in, known)) and asked_in == position {
    copy known
  } else {
    referee.answer(state, position.seat, :hint)
  }

  bench.last_hint = (position, advice)
  @tell(edit tx, name, advice)
}

fn no_game() -> Refused { Refused { reason: "the game hasn't started. Type start" } }

fn Bench.running_game(self) -> read Game { @game else panic("there's no game") }

// Returns none on a person's turn.
fn Bench.level_of_mover(self) -> Level? {
  state = @running_game()
  @level_of(state.robots[seat_to_move(state)].name)
}

fn seat_to_move(state: Game) -> Size {
  state.turn() else panic("a game that's over is cleared away")
}

fn seat_of(state: Game, name: Str) -> Size {
  state.robots.find_where(robot => robot.name == name) else panic("a player has no robot")
}
