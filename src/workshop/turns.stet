// The game at a bench: its start, all that changes it, and its end.
part of workshop

const max_timeouts_away = 2

// Within one turn, only a fitting or a departure changes the position, and both show in `robots`.
data Position { round: Int, seat: Size, robots: List<Robot> }

fn Workshop.start(edit self, edit tx: Tx, bench_name: Str) fails Refused {
  edit bench = @benches.at_to_edit(bench_name)
  if bench.game is not none { fail Refused { reason: "the game has already started" } }
  if bench.seats.size < game.min_robots { fail Refused { reason: "a game needs a second player" } }

  state = Game.new(bench.seats, Random.bytes(8).load_le64(0))
  picture = drawing.whole(state)
  bench.game = state
  first = copy bench.seats[0]
  people = bench.people()
  @announce(edit tx, bench_name, "The game begins. You have {@turn_time} for each turn.")

  // The first player is about to see it anyway.
  for player in people.filter(name => name != first) { @tell(edit tx, player, picture) }
  for player in people { @give_key(edit tx, player) }
  @call_next_turn(edit tx, bench_name)
}

fn Workshop.make_move(edit self, edit tx: Tx, name: Str, move: Move) fails Refused {
  bench_name = @bench_of(name)
  edit state = @benches.at_to_edit(bench_name).game else fail no_game()
  seat = seat_of(state, name)
  news = referee.make(edit state, seat, move)
  if move is :fit(_) {
    briefing = referee.briefing(state, seat)
    @announce(edit tx, bench_name, news)
    return @tell(edit tx, name, briefing)
  }

  @announce(edit tx, bench_name, news)
  @call_next_turn(edit tx, bench_name)
}

fn Workshop.move_computer(
  edit self,
  edit tx: Tx,
  bench_name: Str,
  choose: pure fn(Game, Size, Level) -> Choice,
) {
  // The last person may have left since the bench was found.
  if not @computer_turns.has(bench_name) { return }
  bench = copy @benches.at(bench_name)
  edit state = @benches.at_to_edit(bench_name).game else panic("only a game has turns")
  seat = state.turn() else panic("a game that's over is cleared away")
  level = bench.level_of(state.robots[seat].name) else panic("it's a person's turn")
  move = choose(state, seat, level).move()
  news = referee.make(edit state, seat, move) catch _ { panic("a computer player's move is fair") }
  @announce(edit tx, bench_name, news)
  if move is :fit(_) { return }
  @computer_turns.remove(bench_name)
  @call_next_turn(edit tx, bench_name)
}

fn Workshop.pass_if_late(edit self, edit tx: Tx, bench_name: Str, now: MonotonicTime) {
  // The player may have moved since the bench was found.
  bench = @benches.get(bench_name) else return
  if not bench.is_late(now) { return }
  edit state = @benches.at_to_edit(bench_name).game else panic("only a game has turns")
  seat = state.turn() else panic("a game that's over is cleared away")
  news = referee.make(edit state, seat, :pass) catch _ { panic("a robot can pass on its turn") }
  robot = copy state.robots[seat]
  var must_leave = false
  if edit @people.at_to_edit(robot.name).presence is :away(timeouts) {
    timeouts += 1
    must_leave = timeouts == max_timeouts_away or not robot.is_working()
  }

  // They leave before the next turn is called, so that its drawing shows their robot as out.
  if must_leave { state.retire(seat) }
  @announce(edit tx, bench_name, "{robot.name} has run out of time.\n{news}")
  if must_leave { @unseat(edit tx, robot.name, bench_name) }
  if @benches.has(bench_name) { @call_next_turn(edit tx, bench_name) }
}

fn Bench.is_late(self, now: MonotonicTime) -> Bool { @turn_ends is some(end) and end <= now }

fn Workshop.leave(edit self, edit tx: Tx, name: Str, bench_name: Str) {
  @unseat(edit tx, name, bench_name)
  edit bench = @benches.get_to_edit(bench_name) else return
  edit state = bench.game else return
  seat = seat_of(state, name)
  mover = state.turn() else panic("a game that's over is cleared away")
  was_arm_out = not state.robots[seat].covered.is_empty()
  shift = state.shift()
  state.retire(seat)
  if seat == mover {
    if state.shift() != shift { @announce(edit tx, bench_name, referee.new_shift(state)) }
    @call_next_turn(edit tx, bench_name)
  } else if was_arm_out and @people.has(state.robots[mover].name) {
    // The mover's list was made with that arm in the way. Their clock runs on.
    @tell(edit tx, state.robots[mover].name, referee.briefing(state, mover))
  }
}

// Says whose turn it is, or else ends the game.
fn Workshop.call_next_turn(edit self, edit tx: Tx, bench_name: Str) {
  bench = copy @benches.at(bench_name)
  state = bench.game else panic("there's no game")
  seat = state.turn() else return @end_game(edit tx, bench_name, state)
  if bench.level_of(state.robots[seat].name) is none {
    @benches.at_to_edit(bench_name).turn_ends = Clock.monotonic() + @turn_time
  } else {
    @benches.at_to_edit(bench_name).turn_ends = none
    @computer_turns.push_back(bench_name)
    tx.wake_all(computer_called)
  }

  for player in bench.people() { @tell(edit tx, player, turn_notice(state, player)) }
}

// What this player is sent as the present turn begins.
fn turn_notice(state: Game, name: Str) -> Text {
  seat = state.turn() else panic("a game that's over is cleared away")
  mover = state.robots[seat].name
  if name == mover { referee.briefing(state, seat) } else { "It's {mover}'s turn." }
}

fn Workshop.end_game(edit self, edit tx: Tx, bench_name: Str, state: Game) {
  @announce(edit tx, bench_name, referee.verdict(state))

  // The next player goes first in the next game. If this game's first has left, they already do.
  bench = copy @benches.at(bench_name)
  next = if bench.seats[0] == state.robots[0].name { 1 } else { 0 }
  players = bench.seats[next..] + bench.seats[..next]
  @benches.put(bench_name, Bench {
    seats: players,
    computers: bench.computers,
    last_game_ended: Clock.monotonic(),
    joins: bench.joins,
    pace: bench.pace,
  })

  for player in bench.people() {
    @people.at_to_edit(player).key = none
    if @people.at(player).presence is :away(_) { @unseat(edit tx, player, bench_name) }
  }
}

// A hint is worked out once for a position, so that asking again and again holds up nobody.
fn Workshop.give_hint(edit self, edit tx: Tx, name: Str) fails Refused {
  edit bench = @benches.at_to_edit(@bench_of(name))
  state = bench.game else fail no_game()
  position = Position { round: state.round, seat: seat_of(state, name), robots: state.robots }
  advice = if bench.last_hint is some((asked_in, known)) and asked_in == position {
    copy known
  } else {
    referee.answer(state, position.seat, :hint)
  }

  bench.last_hint = (position, advice)
  @tell(edit tx, name, advice)
}

fn no_game() -> Refused { Refused { reason: "the game hasn't started. Type start" } }

fn seat_of(state: Game, name: Str) -> Size {
  state.robots.find_where(robot => robot.name == name) else panic("a player has no robot")
}
