// The workbench's squares, and the things on it that never move.

pub const width = 11
const middle = 5

pub type Coordinate = Int where 0 <= it < width

// Columns count from the left and rows from the top, as the bench is drawn.
pub data Square { column: Coordinate, row: Coordinate }

pub table Direction | columns: Int | rows: Int {
  up                | 0            | -1
  right             | 1            | 0
  down              | 0            | 1
  left              | -1           | 0
}

// A robot stands in the middle of one side, and is drawn as that side's letter.
pub table Side | letter: Str | stand: Square {
  bottom       | "A"         | Square { column: middle, row: width - 1 }
  left         | "B"         | Square { column: 0, row: middle }
  top          | "C"         | Square { column: middle, row: 0 }
  right        | "D"         | Square { column: width - 1, row: middle }
}

pub table Prize | symbol: Str | points: Int {
  bronze        | "*"         | 2
  silver        | "$"         | 3
  gold          | "@"         | 7
}

pub const squares: List<Square> =
  List.filled_by(width * width, at => Square { column: at % width, row: at / width })

pub proof fn squares_has(square: Square) {
  claim squares.has(square)

  prove every at in 0..121 { squares[at].column == at % 11 and squares[at].row == at / 11 }
  prove squares[square.row * width + square.column] == square
}

// Reads a name such as "c4".
pub fn Square.parse(word: Str) -> Square? {
  letter = try word.bytes.first()
  number = try word.bytes[1..].parse_digits(10)
  Square { column: try Coordinate.of(Int(letter) - 'a'), row: try Coordinate.of(number - 1) }
}

pub fn Square.name(self) -> Text { "{column_letter(@column)}{@row + 1}" }

pub fn column_letter(column: Coordinate) -> Char { Char(u8(column) + 'a') }

// Returns none at the edge of the bench.
pub fn Square.neighbor(self, direction: Direction) -> Square? {
  Square {
    column: try Coordinate.of(@column + direction.columns),
    row: try Coordinate.of(@row + direction.rows),
  }
}

// Returns where this square would be if the bench made a quarter turn clockwise.
pub fn Square.turned(self) -> Square { Square { column: width - 1 - @row, row: @column } }

// A post blocks each robot's straight line to the center, which is what makes it awkward. A stand
// is as solid as a post, whether or not a robot is on it.
pub fn Square.is_solid(self) -> Bool {
  // The rules of a move are stated with this, so it's pinned to the eight squares.
  claim result
    == ((@column == 5 and @row is 0 | 3 | 7 | 10) or (@row == 5 and @column is 0 | 3 | 7 | 10))

  (@column == middle or @row == middle) and @steps_from_center() is 2 | grid.middle
}

// So an arm that keeps off solid squares never passes over a robot.
claim every side: Side { side.stand.is_solid() }

// Returns the prize that belongs on this square.
pub fn Square.prize(self) -> Prize? {
  match @steps_from_center() {
    0 => :gold
    1 => :silver
    2 if not @is_solid() => :bronze
    else => none
  }
}

pub fn Square.holds_parts(self) -> Bool {
  // A game relies on this to keep a part and a prize off the same square.
  claim if result { @prize() is none }

  not @is_solid() and @prize() is none
}

fn Square.steps_from_center(self) -> Int { (@column - middle).abs() + (@row - middle).abs() }
