import ../fixture { Ranch, day, north, pen, small_ranch, south }

// Nena is with her mother, Luna, in the North.
fn with_nena() -> Ranch {
  var ranch = small_ranch()
  ranch.calve("Luna", "Nena", :female, "2026-01-01")
  ranch
}

test "calves go with their mothers until they're apart" {
  var ranch = small_ranch()
  ranch.calve("Luna", "Nena", :female, "2026-10-01")
  rows = """
    birth,2026-10-05,Nene,male,,Sol,,
    move,2026-11-01,Luna,,,,South,
    move,2026-11-01,Sol,,,,South,
    move,2026-12-01,Nene,,,,Pen,
    move,2027-01-01,Sol,,,,North,
    """
  expect ranch.load(rows).calves == 2
  expect ranch.stays("Nena") == "North 2026-10-01, South 2026-11-01"
  expect ranch.stays("Nene") == "North 2026-10-05, South 2026-11-01, Pen 2026-12-01"
  loaded = copy ranch.book
  expect ranch.load(rows).calves == 0 and ranch.book == loaded
}

test "a calf follows on its 180th day, and not on the next" {
  var ranch = with_nena()
  _ = ranch.load("move,2026-07-01,Luna,,,,Pen\nmove,2026-06-30,Luna,,,,South")
  expect ranch.stays("Nena") == "North 2026-01-01, South 2026-06-30"
}

test "a calf's own row for the day is its only move, wherever that leads" {
  var ranch = with_nena()
  to = each(north, south, pen)
  rows = "move,2026-02-01,Luna,,,,South\nmove,2026-02-01,Nena,,,,{ranch.book.pasture_name(to)}"
  expect ranch.load(rows).calves == 0
  expect ranch.animal("Nena").track.all_moves().into_list() == [(day("2026-02-01"), [to])]
}

test "a calf that's back with its mother follows her again" {
  var ranch = with_nena()
  ranch.move(["Nena"], pen, "2026-02-01")
  _ = ranch.load("""
    move,2026-02-01,Luna,,,,South
    move,2026-03-01,Luna,,,,Pen
    move,2026-04-01,Luna,,,,North
    """)
  expect ranch.stays("Nena") == "North 2026-01-01, Pen 2026-02-01, North 2026-04-01"
}

test "a calf goes on with its mother if she's brought through its pasture" {
  var ranch = with_nena()
  ranch.move(["Nena"], pen, "2026-02-01")
  _ = ranch.load("move,2026-03-01,Luna,,,,Pen\nmove,2026-03-01,Luna,,,,South")
  expect ranch.animal("Nena").track.moves_on(day("2026-03-01")) == [south]
}

test "a calf that's born in the file follows the book's moves too, until they're apart" {
  var ranch = small_ranch()
  ranch.move(["Luna"], south, "2026-02-01")
  ranch.move(["Luna"], north, "2026-04-01")
  expect ranch.load("birth,2026-01-01,Nena,F,,Luna\nmove,2026-03-01,Nena,,,,Pen").calves == 1
  expect ranch.stays("Nena") == "North 2026-01-01, South 2026-02-01, Pen 2026-03-01"
}

test "a bought calf follows its mother's moves in the file, from the day that it comes" {
  var ranch = small_ranch()
  ranch.move(["Luna"], pen, "2026-03-01")
  _ = ranch.load("arrival,2026-02-01,Nena,F,2026-01-01,Luna,North\nmove,2026-02-01,Luna,,,,South")
  expect ranch.stays("Nena") == "South 2026-02-01"
}

test "of the moves that the book has, a bought calf follows just those that the file lists" {
  for (written, expected) in [("Pen", "Pen 2026-03-01"), ("South", "North 2026-03-01")] {
    var ranch = small_ranch()
    ranch.move(["Luna"], pen, "2026-03-01")
    _ = ranch.load(
      "arrival,2026-03-01,Nena,F,2026-01-01,Luna,North\nmove,2026-03-01,Luna,,,,{written}"
    )
    expect ranch.stays("Nena") == expected
  }
}

test "a skipped row doesn't fetch a calf that was left behind" {
  var ranch = with_nena()
  ranch.move(["Luna"], south, "2026-02-01")
  was = copy ranch.book
  expect ranch.load("move,2026-02-01,Luna,,,,South").calves == 0 and ranch.book == was
}

test "a calf begins where the file puts its mother, and stops at its death" {
  var ranch = with_nena()
  _ = ranch.load("""
    move,2026-01-01,Luna,,,,South
    move,2026-02-01,Luna,,,,Pen
    death,2026-02-10,Nena
    move,2026-03-01,Luna,,,,North
    """)
  expect ranch.stays("Nena") == "South 2026-01-01, Pen 2026-02-01"
  expect ranch.animal("Nena").track.moves.keys() == [day("2026-02-01")]
}

test "a calf that was moved with its mother on its birthday goes on with her that day" {
  var ranch = with_nena()
  ranch.move(["Luna", "Nena"], south, "2026-01-01")
  expect ranch.load("move,2026-01-01,Luna,,,,Pen").calves == 1
  expect ranch.stays("Nena") == "Pen 2026-01-01"
}

test "a heifer calves where her own mother once led her" {
  var ranch = Ranch()
  _ = ranch.load("""
    move,2026-02-01,B,,,,Pen
    birth,2026-01-01,C,F,,B
    birth,2024-01-01,B,F,,A
    move,2024-02-01,A,,,,South
    arrival,2020-01-01,A,F,2017-10-01,,North
    """)
  expect ranch.stays("C") == "South 2026-01-01, Pen 2026-02-01"
}

test "on a day that the book has moves for, a calf makes just the new ones that it's there for" {
  cases: List<(List<Str>, Text, List<PastureId>)> = [
    (["Luna", "Nena"], "South", [pen, south]),
    (["Luna", "Nena"], "South Pen", [south, pen]),
    (["Luna"], "Pen South", []),
    (["Nena"], "South", [pen]),
  ]
  for (moved, written, expected) in cases {
    var ranch = with_nena()
    ranch.move(moved, pen, "2026-02-01")
    _ = ranch.load(written.words().list().map(to => "move,2026-02-01,Luna,,,,{to}").join("\n"))
    expect ranch.animal("Nena").track.moves_on(day("2026-02-01")) == expected
  }

  // Here Luna is brought to her calf by hand, and they go on together.
  for (written, expected) in [("Pen South", some(south)), ("South Pen", none)] {
    var ranch = with_nena()
    ranch.move(["Nena"], pen, "2026-01-15")
    ranch.move(["Luna"], pen, "2026-02-01")
    _ = ranch.load(written.words().list().map(to => "move,2026-02-01,Luna,,,,{to}").join("\n"))
    expect ranch.animal("Nena").track.moves.get(day("2026-02-01")) == expected
  }
}
