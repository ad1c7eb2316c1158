fn piece(bowl: Bowl, crack_count: Size, x: F64 = 0.0) -> Piece {
  Piece(bowl, List.filled_by(crack_count, _ => [xy(x, 0.0)].list()))
}

test "a bowl is replaced by one that's as good, and not by a worse one" {
  var collection = Collection {}
  collection.keep(piece(:rapids, 6))
  collection.keep(piece(:rapids, 7))
  expect collection.pieces == [piece(:rapids, 6)]
  collection.keep(piece(:rapids, 6, x: 1.0))
  expect collection.pieces == [piece(:rapids, 6, x: 1.0)]
}

test "the first unfinished bowl is found, whatever order the others were finished in" {
  collection = Collection { pieces: [piece(:courtyard, 6), piece(:first_frost, 2)] }
  expect collection.first_unfinished() == :four_winds and collection.finished_count() == 2
}

expect Piece(:rapids, [[xy(1.26, -79.94)]]).lines() == [[xy(1.3, -79.9)]]
expect piece(:rapids, 5).is_flawless() and not piece(:rapids, 6).is_flawless()
