// Benches, and the people and computer players who sit at them.
part of workshop

const max_benches_listed = 50

// Each arrival is news for a whole bench, so without this a stranger could fill those outboxes.
const arrival_limit = rate_limit.WindowLimit { n: 10, per: 10s }

// It belongs to its bench and is never a Person, so no name or key can get control of it. Its name
// has a hyphen, which a person's can't.
type Computer { name: Text, level: Level }

// A bench lasts as long as a person is at it. Nobody joins during a game, so each of its players
// has the robot of the same name.
type Bench {
  seats: List<Text> = [],          // the names of its people and its computer players
  computers: List<Computer> = [],  // the players that aren't people, in the order they were added
  game: Game? = none,
  turn_ends: MonotonicTime? = none,     // Only a person's turn has an end.
  last_hint: (Position, Text)? = none,  // in this game
  last_game_ended: MonotonicTime = MonotonicTime.distant_past(),
  joins: Window = Window.new(),
  pace: Pace = Pace.new(),
}

fn Bench.level_of(self, name: Str) -> Level? {
  @computers.first_where(each => each.name == name)?.level
}

fn Bench.people(self) -> List<Text> { @seats.filter(name => @level_of(name) is none) }

fn Bench.check_between_games(self) fails Refused {
  if @game is not none {
    fail Refused { reason: "that bench is in the middle of a game" }
  }
}

fn Workshop.bench_of(self, name: Str) -> Text fails Refused {
  @people.at(name).bench else fail Refused { reason: "you aren't at a bench. Type join NAME" }
}

fn Workshop.list_benches(self) -> Text {
  if @benches.is_empty() {
    return "There are no benches yet. Type join NAME to set one up."
  }

  // A list of all the names could be over a connection's memory limit.
  var names = List<Text>()
  @benches.each((name, _) => if names.size < max_benches_listed or name < names[names.size - 1] {
    names.insert(names.partition_point(listed => listed < name), name)
    names.truncate(max_benches_listed)
  })

  var lines = names.map(name => {
    bench = @benches.at(name)
    "{name}: {bench.seats.join(", ")}{if bench.game is none { "" } else { " (playing)" }}"
  })

  if @benches.size() > lines.size { lines.push("and {@benches.size() - lines.size} more") }
  lines.join("\n")
}

fn Workshop.join(edit self, edit tx: Tx, name: Str, bench_name: Str) fails Refused {
  if @people.at(name).bench is some(present) {
    fail Refused { reason: "you're at bench {present}. Type leave first" }
  }

  edit bench = @benches.get_or_insert(bench_name, Bench {})
  bench.check_between_games()

  // If the join is then refused, this is dropped with the rest of the draft.
  if bench.seats.size == game.max_robots and copy bench.computers.last() is some(newest) {
    @remove_computer(edit tx, newest.name, bench_name)
  }

  @people.at_to_edit(name).bench = bench_name
  @benches.at_to_edit(bench_name).pace.join(name)
  @seat(edit tx, name, bench_name)
}

fn Workshop.add_computer(edit self, edit tx: Tx, bench_name: Str, level: Level) fails Refused {
  edit bench = @benches.at_to_edit(bench_name)
  bench.check_between_games()
  var number = 1
  while bench.seats.has("{level.name}-{number}") { number += 1 }
  name = "{level.name}-{number}"
  bench.computers.push(Computer { name, level })
  @seat(edit tx, name, bench_name)
}

fn Workshop.remove_computer(edit self, edit tx: Tx, name: Str, bench_name: Str) fails Refused {
  edit bench = @benches.at_to_edit(bench_name)
  bench.check_between_games()
  if bench.level_of(name) is none {
    fail Refused { reason: "there's no computer player of that name here" }
  }

  bench.seats.retain(player => player != name)
  bench.computers.retain(each => each.name != name)
  @announce(edit tx, bench_name, "{name} leaves bench {bench_name}.")
}

// Gives the last seat to a person or a computer player.
fn Workshop.seat(edit self, edit tx: Tx, name: Str, bench_name: Str) fails Refused {
  edit bench = @benches.at_to_edit(bench_name)
  if bench.seats.size >= game.max_robots { fail Refused { reason: "that bench is full" } }
  count_arrival(edit bench.joins)
  bench.seats.push(name)
  next = if bench.seats.size < game.min_robots {
    "Wait for another player, or type add easy or add hard."
  } else {
    "Type start when you're ready."
  }

  news = "{name} joins bench {bench_name}. Here now: {bench.seats.join(", ")}.\n{next}"
  @announce(edit tx, bench_name, news)
}

fn count_arrival(edit arrivals: Window) fails Refused {
  if arrivals.try_take(arrival_limit, Clock.monotonic()) is :wait(_) {
    fail Refused { reason: "too many comings and goings. Try again in a few seconds" }
  }
}

// Takes a person from the bench, which goes too if they were its last. The game is left alone.
fn Workshop.unseat(edit self, edit tx: Tx, name: Str, bench_name: Str) {
  @announce(edit tx, bench_name, "{name} leaves bench {bench_name}.")
  presence = @people.at(name).presence
  if presence is :away(_) { @people.remove(name) } else { @people.put(name, Person { presence }) }
  edit bench = @benches.at_to_edit(bench_name)
  bench.seats.retain(player => player != name)
  bench.pace.leave(name)
  if bench.people().is_empty() {
    @benches.remove(bench_name)
    @computer_turns.remove(bench_name)
  }
}
