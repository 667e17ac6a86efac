test "an area agrees with a list of its squares" (a: List<Square>, b: List<Square>, gone: Square) {
  var fewer = Area.of(a + [gone])
  fewer.remove(gone)
  for (area, squares) in [
    (Area.of(a).union(Area.of(b)), grid.squares.filter(square => a.has(square) or b.has(square))),
    (Area.of(a).within(Area.of(b)), grid.squares.filter(square => a.has(square) and b.has(square))),
    (fewer, grid.squares.filter(square => a.has(square) and square != gone)),
  ] {
    expect area == Area.of(squares)
    expect area.size() == squares.size and area.first() == squares.first()
  }
}

expect grid.squares.all(square => Area.of([square]).first() == square)
