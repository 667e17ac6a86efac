import ./drawing
import ./helpers

// drawing.tests shows this game's bench. With no rivals, every prize is certain.
fn opening() -> View {
  View { ..View.of(Game.new(["ann", "bob"], 1), 0), rivals: 0 }
}

// This arm reaches two silvers and four bronzes, and lasts nine turns.
fn fitting_in(round: Int) -> Fitting {
  chosen = design.prize_families[1][0]
  expect drawing.symbols(chosen.arm.parts) == "S H S S G"
  Fitting { design: chosen, round }
}

test "a robot that fits nothing wins nothing, and wears out in round 10" {
  outcome = Forecast.of(opening(), []) else panic("there's no forecast")
  expect outcome.value == 0 and outcome.worn_in == 10 and outcome.first == :wait
}

test "an arm can't be fitted sooner than its parts can be collected, or if they can't be" {
  expect Forecast.of(opening(), [fitting_in(5)]) is none
  var view = opening()
  view.lying[Int(Part.hinge)] = Area.of([])
  expect Forecast.of(view, [fitting_in(10)]) is none
  view.tray[Int(Part.hinge)] = 1
  expect Forecast.of(view, [fitting_in(5)]) is not none
}

test "an arm wins the best prizes of each shift that it works in" {
  (round, points) = each((6, 8 + 2 * 14), (8, 3 + 2 * 14), (10, 2 * 14 + 3 * 6))
  outcome = Forecast.of(opening(), [fitting_in(round)]) else panic("there's no forecast")
  expect outcome.value == 100 * points and outcome.worn_in == round + 8
  expect outcome.collected == 5
}

test "the gripper is collected first, from a square that's open now" {
  square = helpers.square(each("d9", "h9"))
  view = View { ..opening(), open: Area.of([square]).union(opening().lying[Int(Part.slider)]) }
  expect Forecast.of(view, [fitting_in(10)])?.first == :collect(square, 0)
}
