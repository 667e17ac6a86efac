fn names_where(test: fn(Square) -> Bool) -> Text {
  squares.filter(square => test(square)).map(square => square.name()).join(" ")
}

expect names_where(square => square.is_solid()) == "f1 f4 a6 d6 h6 k6 f8 f11"
expect names_where(square => square.prize() == :gold) == "f6"
expect names_where(square => square.prize() == :silver) == "f5 e6 g6 f7"
expect names_where(square => square.prize() == :bronze) == "e5 g5 e7 g7"
expect Side.all.map(side => side.stand.name()) == ["f11", "a6", "f1", "k6"]
expect Side.bottom.stand.turned() == Side.left.stand

test "a square's name reads back" (square: Square) { expect Square.parse(square.name()) == square }

test "a name that's off the bench is refused" {
  word = each("", "a", "4", "a0", "a12", "l1", "a-1", "a+1", "é1", "a99999999999999999999")
  expect Square.parse(word) is none
}

test "nothing lies past an edge" {
  corner = Square { column: 0, row: 10 }
  expect Direction.all.map(way => corner.neighbor(way)?.name() else "-") == ["a10", "b11", "-", "-"]
}
