// Strews the bench with parts and prizes.
import random { Rng }
import ./arm { Arm, Part }
import ./grid { Prize, Side, Square }
import ./reach

// How many of each part lie in each quarter of the bench.
table supply(part: Part) -> Int {
  :rod1    => 2
  :rod2    => 3
  :rod3    => 2
  :rod4    => 2
  :slider  => 5
  :hinge   => 5
  :gripper => 4
}

pub fn prizes() -> Map<Square, Prize> {
  claim every square, prize in result { square.prize() == prize }

  Map.of_pairs(grid.squares.filter_map(square => (square, try square.prize())))
}

// The four quarters are alike, so no side is better than another.
pub fn strew(edit rng: Rng) -> Map<Square, Part> {
  claim every square, _ in result { square.holds_parts() }

  parts = Part.all.flat_map(part => List.filled(supply(part), part))
  var quarter = grid.squares.filter(square => square.holds_parts() and is_in_first_quarter(square))
  loop {
    invariant every square in quarter { square.holds_parts() }

    rng.shuffle(edit quarter)
    var loose_parts = Map<Square, Part>()
    for at, part in parts {
      var square = quarter[at]
      for _ in Side.all {
        invariant square.holds_parts()

        loose_parts[square] = part
        square = square.turned()
      }
    }

    if is_fair_opening(loose_parts) { return loose_parts }
  }
}

// Four turns of this rectangle cover every square but the center.
fn is_in_first_quarter(square: Square) -> Bool {
  square.column <= grid.width / 2 and square.row < grid.width / 2
}

// A starting arm has to reach enough for a good second arm, even if a neighbor gets there first.
fn is_fair_opening(loose_parts: Map<Square, Part>) -> Bool {
  tips = reach.all(Arm.starter(), Side.bottom.stand, []).map(way => way.tip)
  [Part.gripper, Part.hinge, Part.slider].all(wanted => {
    loose_parts.count((square, part) => part == wanted and tips.has(square)) >= 2
  })
}
