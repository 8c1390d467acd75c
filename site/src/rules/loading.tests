import ./fixture {
  Ranch, bad_sheet, day, first_sheet, headings, north, pen, small_ranch, south, today,
}
import ./sheet { read_sheet }

fn faults(ranch: Ranch, rows: Str, first_row: Str = headings) -> List<(Int, Refusal)> {
  _ = load(ranch.book, read_sheet("{first_row}\n{rows}"), today()) catch bad {
    return bad.rows.map(it => (it.number, it.reason))
  }

  []
}

fn counts(tally: Tally) -> Text {
  added = RecordKind.all.filter_map(kind => tally.added.get(kind).map(n => "{n} {kind.name}"))
  (added + ["{tally.skipped} skipped"]).join(", ")
}

test "rows give the book that the forms would, whatever their order, and only once" {
  rows: List<Text> = [
    "arrival,2026-01-01,007,F,2017-10-01,,south,",
    "birth,2026-10-01,7,M,,007,,",
    "excluded,2027-02-01,7,,,,,TANGO",
    "confirmed,2027-02-01,alba,,,,,Tango",
    "castration,2027-02-02,7,,,,,",
    "sale,2027-02-02,7,,,,,",
    "death,2026-10-01,007,,,,,",
  ]
  var by_hand = small_ranch(), ranch = small_ranch()
  by_hand.buy("007", :female, south, on: "2026-01-01")
  by_hand.calve("007", "7", :male, "2026-10-01")
  by_hand.leave(["007"], :died, "2026-10-01")
  by_hand.add_test("7", "Tango", :excluded)
  by_hand.add_test("Alba", "Tango", :confirmed)
  by_hand.castrate(["7"], "2027-02-02")
  by_hand.leave(["7"], :sold, "2027-02-02")

  file = each(rows, rows.reversed()).join("\n")
  expect counts(ranch.load(file))
    == "1 arrival, 1 birth, 2 test, 1 castration, 1 sale, 1 death, 0 skipped"
  expect ranch.book == by_hand.book
  expect counts(ranch.load(file)) == "7 skipped" and ranch.book == by_hand.book
}

test "a row that repeats another is skipped, even if it leaves out the name" {
  var ranch = small_ranch()
  rows: List<Text> = [
    "birth,1/10/2026,N1,F,Luna,", "birth,1/10/2026,n1,F,luna,Nena", "sale,1/1/2027,N1",
    "sale,1/1/2027,N1",
  ]
  tally =
    ranch.load(each(rows, rows.reversed()).join("\n"), first_row: "record,date,tag,sex,mother,name")
  expect counts(tally) == "1 birth, 1 sale, 2 skipped" and ranch.animal("Nena").tag == "n1"
}

test "a known tag with other details is a bad row, and an animal's name isn't its tag" {
  var ranch = small_ranch()
  ranch.give_name("Tango", "Negro")
  rows = """
    arrival,2020-01-01,tango,M,2017-10-01,,Pen,
    arrival,2020-01-01,tango,M,2017-10-01,,Pen,NEGRO
    arrival,2020-01-01,Tango,F,2017-10-01,,Pen,
    arrival,2020-01-01,Tango,M,2017-10-02,,Pen,
    arrival,2020-01-02,Tango,M,2017-10-01,,Pen,
    arrival,2020-01-01,Tango,M,2017-10-01,,North,
    arrival,2022-10-01,Alba,F,2022-10-01,Luna,North,
    birth,2022-10-01,Alba,F,,Sol,,
    birth,2022-10-01,Alba,F,,Luna,,Blanca
    sale,2027-01-01,Negro
    """
  expect faults(ranch, rows, first_row: "record,date,tag,sex,born,mother,pasture,name") == [
    (4, :other_details("Tango", "sex")),
    (5, :other_details("Tango", "birthday")),
    (6, :other_details("Tango", "arrival")),
    (7, :other_details("Tango", "arrival")),
    (8, :other_details("Alba", "arrival")),
    (9, :other_details("Alba", "mother")),
    (10, :other_details("Alba", "name")),
    (11, :unknown_tag("Negro")),
  ]
}

test "what's refused by hand is a bad row" {
  cases: List<(Text, Refusal)> = [
    ("arrival,2020-01-01,X,F,2020-01-02,,North,", :arrives_before_birth("X")),
    ("arrival,2020-01-01,X,F,1917-10-01,,North,", :unlikely_date),
    ("birth,2026-10-01,X,F,,Tango,,", :not_female("Tango")),
    ("birth,2026-10-01,X,F,,X,,", :parent_too_young("X", "X")),
    ("birth,2023-09-30,X,F,,Alba,,", :parent_too_young("Alba", "X")),
    ("birth,2019-12-31,X,F,,Luna,,", :mother_absent("Luna", "X")),
    ("birth,2022-10-05,X,F,,Luna,,", :calved_too_soon("Luna")),
    ("confirmed,2027-02-01,Brisa,,,,,Tango", :two_fathers("Brisa")),
    ("confirmed,2027-02-02,Brisa,,,,,Moro", :tested_twice("Brisa", "Moro")),
    ("excluded,2027-02-01,Alba,,,,,Sol", :not_male("Sol")),
    ("excluded,2022-09-30,Alba,,,,,Moro", :tested_before_birth("Alba")),
    ("excluded,2027-03-02,Alba,,,,,Moro", :future_date),
    ("castration,2027-02-01,Luna,,,,,", :not_male("Luna")),
    ("castration,2021-12-04,Moro,,,,,", :castrated_too_soon("Moro", "Brisa")),
    ("sale,2019-12-31,Nuevo,,,,,", :not_on_ranch("Nuevo")),
    ("death,2022-09-30,Luna,,,,,", :mother_absent("Luna", "Alba")),
  ]
  ranch = small_ranch()
  for (row, reason) in cases { expect faults(ranch, row) == [(2, reason)] }
}

test "of two rows that contradict each other, one is named" {
  cases: List<(Text, Text, Refusal)> = [
    (
      "castration,2021-12-04,Tango",
      "confirmed,2027-02-01,Alba,,,,,Tango",
      :castrated_too_soon("Tango", "Alba"),
    ),
    ("sale,2026-01-01,Tango", "castration,2026-01-02,Tango", :not_on_ranch("Tango")),
    ("sale,2026-01-01,Tango", "death,2026-01-01,Tango", :other_row("Tango")),
    ("castration,2026-01-01,Tango", "castration,2026-01-02,Tango", :other_row("Tango")),
    ("birth,2026-10-01,X,F,,Luna", "sale,2026-09-30,Luna", :mother_absent("Luna", "X")),
    ("birth,2026-10-01,X,F,,Luna", "birth,2026-10-01,X,M,,Luna", :other_details("X", "sex")),
    ("birth,2026-10-01,X,F,,Luna", "birth,2025-01-01,Y,F,,X", :parent_too_young("X", "Y")),
  ]
  ranch = small_ranch()
  for (one, other, reason) in cases { expect faults(ranch, "{one}\n{other}") == [(3, reason)] }
}

test "a test can't name a bull who was too young for its form to offer him" {
  // Alba's window ends on 9 January 2022, which is 240 days after 14 May 2021.
  test_row = "confirmed,2027-02-01,Alba,,,,,Chico"
  expect faults(small_ranch(), "arrival,2022-01-01,Chico,M,2021-05-14,,Pen\n{test_row}") == []
  expect faults(small_ranch(), "arrival,2022-01-01,Chico,M,2021-05-15,,Pen\n{test_row}")
    == [(3, :parent_too_young("Chico", "Alba"))]
}

test "a row may exclude a steer who was castrated before the window" {
  var ranch = small_ranch()
  ranch.castrate(["Nuevo"], "2021-01-01")
  expect counts(ranch.load("excluded,2027-02-01,Alba,,,,,Nuevo")) == "1 test, 0 skipped"
  expect ranch.animal("Alba").has_excluded(ranch.id("Nuevo"))
}

test "a move to where an animal already is gets recorded, and outlasts an earlier one" {
  var ranch = small_ranch()
  expect counts(ranch.load("move,2027-02-01,Nuevo,,,,Pen")) == "1 move, 0 skipped"
  ranch.move(["Nuevo"], north, "2027-01-01")
  expect ranch.book.pasture_of(ranch.id("Nuevo"), today()) == pen
}

test "a mother's tag that's filled down a column doesn't pass for triplets" {
  twins = "birth,2026-10-01,A,F,,Luna\nbirth,2026-10-04,B,F,,Luna"
  expect faults(small_ranch(), "{twins}\nbirth,2026-10-07,C,F,,Luna")
    == [(4, :calved_too_soon("Luna"))]
  expect faults(small_ranch(), "{twins}\nbirth,2026-10-03,C,F,,Luna") == []
}

test "a bad arrival is listed, and not the sound rows that depend on it" {
  rows = """
    arrival,2020-01-01,A,F,2017-10-01,,Norte,
    arrival,1/1/20,B,F,2017-10-01,,North,
    birth,2026-10-01,C,F,,A,,
    sale,2027-01-01,C,,,,,
    sale,2027-01-01,B,,,,,
    sale,2027-04-01,A,,,,,
    """
  expect faults(small_ranch(), rows)
    == [(2, :unknown_pasture("Norte")), (3, :unreadable_date("1/1/20")), (7, :future_date)]
}

test "a sheet opens a book, and only its new rows count when it's loaded again" {
  var ranch = Ranch()
  expect counts(ranch.load(first_sheet)) == "3 arrival, 1 birth, 3 move, 1 test, 0 skipped"
  expect ranch.fathers_of("007") == "T2"
  loaded = copy ranch.book
  expect counts(ranch.load(first_sheet)) == "8 skipped" and ranch.book == loaded
  expect counts(ranch.load("{first_sheet}\nsale,2026-12-01,T2,,,,,")) == "1 sale, 8 skipped"
}

test "each bad row is listed, and no sound one" {
  expect faults(small_ranch(), bad_sheet) == [
    (3, :unknown_tag("Lunna")),
    (4, :unknown_pasture("Norte")),
    (5, :future_date),
    (6, :other_details("Alba", "birthday")),
    (7, :castrated_too_soon("Moro", "Brisa")),
  ]
}

test "rows with one reason are gathered, in the order of its first, however it's capitalized" {
  rows = """
    move,2027-02-01,Luna,,,,Sur
    move,2027-02-02,Luna,,,,Norte
    move,2/2/27,Luna,,,,South
    arrival,2020-01-01,A,F,2017-10-01,,NORTE
    move,2027-02-03,Sol,,,,norte
    move,2027-01-01,Sol,,,,Sur
    """
  bad = faults(small_ranch(), rows).map(((number, reason)) => BadRow { number, reason })
  found = BadRows { rows: bad }.faults()
  expect found.map(it => it.numbers) == [[2, 7], [3, 5, 6], [4]]
  expect found[1].reason == "There's no pasture called Norte. Add it in Pastures first."
}

test "one day's moves keep the file's order, and the book's keep theirs" {
  cases: List<(List<PastureId>, Text, List<PastureId>, Text)> = [
    ([], "North Pen North", [north, pen, north], "3 move, 0 skipped"),
    ([], "North North", [north], "1 move, 1 skipped"),
    ([], "Pen", [pen], "1 move, 0 skipped"),
    ([south], "North", [south, north], "1 move, 0 skipped"),
    ([north], "North Pen North", [north, pen, north], "2 move, 1 skipped"),
    ([pen, north], "North Pen North", [north, pen, north], "1 move, 2 skipped"),
    ([south, pen], "North Pen", [south, north, pen], "1 move, 1 skipped"),
    ([north, pen], "Pen North", [north, pen], "2 skipped"),
  ]
  for (had, written, expected, tally) in cases {
    var ranch = small_ranch()
    for to in had { ranch.move(["Nuevo"], to, "2021-12-20") }
    rows = written.words().list().map(to => "move,2021-12-20,Nuevo,,,,{to}")
    expect counts(ranch.load(rows.join("\n"))) == tally
    expect counts(ranch.load(rows.join("\n"))) == "{rows.size} skipped"
    expect ranch.animal("Nuevo").track.moves_on(day("2021-12-20")) == expected
  }
}

test "a bull who arrives and is moved on in one day counts for both pastures" {
  var ranch = small_ranch()
  _ = ranch.load("move,2021-12-20,Recien,,,,Pen\narrival,2021-12-20,Recien,M,2017-10-01,,North")
  expect ranch.fathers_of("Alba") == "Tango Moro Recien"
  expect ranch.book.pasture_of(ranch.id("Recien"), day("2021-12-20")) == pen
}

test "an animal can't be moved after it has left, but a death may be found out late" {
  var ranch = small_ranch()
  moves = "move,2027-01-01,Nuevo,,,,North\nmove,2027-01-02,Nuevo,,,,South"
  death = "death,2027-01-01,Nuevo"
  expect faults(ranch, "{moves}\n{death}") == [(3, :not_on_ranch("Nuevo"))]
  expect faults(ranch, "move,2019-12-31,Nuevo,,,,North") == [(2, :not_on_ranch("Nuevo"))]
  _ = ranch.load(moves)
  expect counts(ranch.load("{moves}\n{death}")) == "1 death, 2 skipped"
  expect faults(ranch, "{moves}\nmove,2027-01-02,Nuevo,,,,Pen") == [(4, :not_on_ranch("Nuevo"))]
}
