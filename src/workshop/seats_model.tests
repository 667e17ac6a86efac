// A model of who holds each seat, written from the rules in README.md and NOTES.md. Its game and
// its clock hear only of moves, timeouts and departures, so a drop or a return that changed either
// would show.
import random
import shared_state
import tasks
import ../command { Move }
import ../drawing
import ../game { Game }
import ../model
import ../referee
import ../workshop {
  Session, Shared, check_clock_at, end_session, game_at_oak, gather, heard_by, key_of, return_with,
  row_count, run_line, session_of, turn_end_at_oak,
}

const model_turn_time = 5s

data Seat {
  name: Text,
  key: Text,
  session: Session?,
  has_left: Bool = false,
  timeouts: Int = 0,
  returns: List<MonotonicTime> = [],
}

data Seating {
  game: Game,
  turn_ends: MonotonicTime,
  seats: List<Seat>,
  replaced: List<Session> = [],  // connections that were taken over, and haven't ended yet
}

fn Seating.depart(edit self, at: Size) {
  @seats[at].has_left = true
  if @game.turn() == at { @turn_ends = Clock.monotonic() + model_turn_time }
  @game.retire(at)
}

fn Seating.drop_line(edit self, at: Size) {
  session = @seats[at].session.take() else return
  end_session(session)
  if not @seats[at].has_left and not @game.robots[at].is_working() { @depart(at) }
}

fn Seating.try_key(edit self, at: Size, owner: Size) {
  seat = copy @seats[at]
  now = Clock.monotonic()
  expected = if seat.has_left or owner != at or @game.turn() is none {
    "that name and key don't match"
  } else if seat.returns.count(time => now - time < 10s) == 10 {
    "too many comings and goings"
  } else {
    "accepted"
  }

  session = return_with(seat.name, @seats[owner].key) catch e {
    expect e.reason.starts_with(expected)
    return
  }

  expect expected == "accepted"
  if seat.session is some(earlier) { @replaced.push(earlier) }
  @seats[at] = Seat { ..seat, session, timeouts: 0, returns: seat.returns + [now] }
}

fn Seating.use_replaced(edit self, edit rng: random.Rng) {
  if @replaced.is_empty() { return }
  session = @replaced.remove(rng.below(@replaced.size))
  asked = command.parse(["pass", "leave", "quit"][rng.below(3)])
  workshop.carry_out(session, asked)
  delivery = shared_state.change(Shared, (shop, _) => shop.take_delivery(session))
  expect delivery.is_last and delivery.text.ends_with("from somewhere else. Goodbye.\n")
  end_session(session)
}

fn Seating.take_turn(edit self, mover: Size) {
  if @seats[mover].session is none { return }
  listed = model.entries("{referee.answer(@game, mover, :reach)}\n")
  move: Move = if listed.first() is some(entry) { :go_to(entry.square) } else { :pass }
  session = session_of(@seats[mover].name)
  workshop.carry_out(session, :make(move))
  _ = referee.make(edit @game, mover, move)
  @turn_ends = Clock.monotonic() + model_turn_time
}

fn Seating.let_time_pass(edit self, mover: Size, time: Duration) {
  _ = tasks.sleep(time)
  now = Clock.monotonic()
  check_clock_at(now)
  if now < @turn_ends { return }
  @game.pass(mover)
  @turn_ends = now + model_turn_time
  if @seats[mover].session is not none { return }
  @seats[mover].timeouts += 1
  if @seats[mover].timeouts == 2 or not @game.robots[mover].is_working() { @depart(mover) }
}

// Also reads what each connection has been sent.
fn Seating.check(self) {
  is_over = @game.turn() is none
  if is_over {
    expect game_at_oak() is none
  } else {
    state = game_at_oak() else panic("the game ended early")
    expect state.robots == @game.robots and state.to_move == @game.to_move
    expect drawing.whole(state) == drawing.whole(@game)
    expect turn_end_at_oak() == @turn_ends
  }

  for seat in @seats {
    is_taken = shared_state.read(Shared, shop => shop.is_taken(seat.name))
    expect is_taken == (seat.session is not none or not (seat.has_left or is_over))
    session = seat.session else continue
    expect session_of(seat.name) == session
    heard = heard_by(seat.name)
    expect @seats.all(other => other.name == seat.name or not heard.contains(other.key))
  }
}

test "through any drops and returns, the seats, the game and its clock agree with a model" (
  seed: u64,
) with Shared = workshop.new(model_turn_time) {
  set_time_limit(120s)
  var rng = random.new(seed)
  names = ["ann", "bob", "cy", "dee"][..2 + rng.below(3)]
  gather(names)
  run_line("ann", "start")
  var seating = Seating {
    game: game_at_oak() else panic("no game began"),
    turn_ends: Clock.monotonic() + model_turn_time,
    seats: names.map(name => Seat {
      name,
      key: key_of(name) else panic("no key was made"),
      session: session_of(name),
    }),
  }

  while seating.game.turn() is some(mover) {
    at = rng.below(names.size)
    match rng.below(40) {
      0 => if seating.seats[at].session is not none and not seating.seats[at].has_left {
        run_line(names[at], "leave")
        seating.depart(at)
      }
      1 => for _ in 0..8 { seating.try_key(at, at) }
      2..=7 => seating.try_key(at, at)
      8..=10 => seating.try_key(at, rng.below(names.size))
      11..=16 => seating.drop_line(at)
      17..=20 => seating.use_replaced(edit rng)
      21..=28 => seating.take_turn(mover)
      else => seating.let_time_pass(mover, 1s * rng.below(7))
    }

    seating.check()
  }

  // The game's keys are dead, and nothing is left once every connection has ended.
  while not seating.replaced.is_empty() { seating.use_replaced(edit rng) }
  for at in 0..names.size {
    seating.try_key(at, at)
    seating.drop_line(at)
  }

  expect row_count() == 0
}
