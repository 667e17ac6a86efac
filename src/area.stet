// A set of squares, as a bit for each. The computer weighs thousands of these for one move.
import ./grid { Square }

pub type Area { bits: i128 }

pub fn Area.of(squares: [Square]) -> Area {
  var bits: i128 = 0
  for square in squares { bits |= bit(square) }
  Area { bits }
}

fn bit(square: Square) -> i128 { i128(1) << (square.row * grid.width + square.column) }

pub fn Area.size(self) -> Int {
  u64.wrap(@bits).count_ones() + u64.wrap(@bits >> 64).count_ones()
}

// Returns the square that comes first in reading order.
pub fn Area.first(self) -> Square? {
  if @bits == 0 { return none }
  below_first = Area { bits: ~@bits & (@bits - 1) }
  grid.squares[below_first.size()]
}

pub fn Area.union(self, other: Area) -> Area { Area { bits: @bits | other.bits } }

pub fn Area.within(self, other: Area) -> Area { Area { bits: @bits & other.bits } }

pub fn Area.remove(edit self, square: Square) { @bits &= ~bit(square) }
