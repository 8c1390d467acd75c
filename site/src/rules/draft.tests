type Gate = Int where 1 <= it <= 3
type Gates = List<Gate> where it.size <= 6

fn is_among(few: [PastureId], many: [PastureId]) -> Bool {
  var found = 0
  for to in many {
    if few.get(found) == to { found += 1 }
  }

  found == few.size
}

test "merging a day's moves keeps the book's in order, and adds each missing one once" (
  in_book: Gates,
  in_file: Gates,
) {
  had = in_book.map(gate => PastureId(gate))
  wanted = in_file.map(gate => PastureId(gate))
  moves = merged(had, wanted)
  expect is_among(had, moves) and merged(moves, wanted) == moves
  if is_among(had, wanted) { expect moves == wanted }
  for to in moves {
    expect moves.count(it => it == to)
      == max(had.count(it => it == to), wanted.count(it => it == to))
  }
}
