import ./fixture { day, north, pen, small_ranch, south }

test "a second move on one day replaces the first" {
  var ranch = small_ranch()
  ranch.move(["Tango"], north, "2026-12-01")
  ranch.move(["Tango"], south, "2026-12-01")
  expect ranch.book.in_pasture(north, day("2026-12-01")).map(it => it.tag) == ["Luna", "Sol"]
  expect ranch.animal("Tango").track.pasture_on(day("2026-12-01")) == south
  ranch.apply(:remove_move(ranch.ids(["Tango"]), day("2026-12-01")))
  expect ranch.book == small_ranch().book
}

test "a calf's birthplace follows a late record of its mother's move" {
  var ranch = small_ranch()
  expect ranch.animal("Alba").track.first_pasture == north
  ranch.move(["Luna"], pen, "2022-09-01")
  expect ranch.animal("Alba").track.first_pasture == pen
}

test "a calf that's recorded late goes with its mother for six months" {
  var ranch = small_ranch()
  ranch.move(["Luna"], south, "2026-06-30")
  ranch.move(["Luna"], pen, "2026-07-01")
  ranch.calve("Luna", "Late", :male, "2026-01-01")
  expect ranch.animal("Late").track.moves.keys() == [day("2026-06-30")]
}

test "a death that's recorded late takes the animal out of later moves" {
  var ranch = small_ranch()
  ranch.apply(:add_exit(ranch.ids(["Tango"]), :died, day("2022-02-01")))
  track = ranch.animal("Tango").track
  expect track.pasture_on(day("2022-02-01")) == north
  expect track.pasture_on(day("2022-02-02")) is none and track.moves.size == 1
  expect ranch.move(["Moro", "Tango"], south, "2026-01-01") fails Refusal.not_on_ranch("Tango")
  expect ranch.animal("Moro").track.pasture_on(day("2026-01-01")) == pen
}

test "a correction keeps the animal's moves and tests" {
  var ranch = small_ranch()
  ranch.move(["Brisa"], pen, "2024-01-01")
  was = copy ranch.animal("Brisa")
  details = Details { tag: " 22 ", name: "Brisa", sex: :female, born: was.born, mother: was.mother }
  ranch.apply(:correct_animal(was.id, details))
  expect ranch.animal("Brisa") == Animal { ..was, tag: "22", name: "Brisa" }
  expect ranch.apply(:correct_animal(was.id, Details {
    ..details,
    born: day("2024-02-01"),
  })) fails Refusal.records_outside_stay("Brisa")
}

test "a birth has to be possible" {
  var ranch = small_ranch()
  expect ranch.calve("Luna", "X", :male, "2027-03-02") fails Refusal.future_date
  expect ranch.calve("Luna", "X", :male, "0027-03-01") fails Refusal.unlikely_date
  expect ranch.calve("Tango", "X", :male, "2026-10-01") fails Refusal.not_female("Tango")
  expect ranch.calve("Alba", "X", :male, "2023-09-30") fails Refusal.parent_too_young("Alba", "X")
  expect ranch.calve("Luna", "X", :male, "2019-12-31") fails Refusal.mother_absent("Luna", "X")
  expect ranch.calve("Luna", "X", :male, "2022-11-01") fails Refusal.calved_too_soon("Luna")
  ranch.calve("Luna", "Twin", :male, "2022-10-02")
}

test "tests can't contradict each other" {
  var ranch = small_ranch()
  expect ranch.add_test("Brisa", "Tango", :confirmed) fails Refusal.two_fathers("Brisa")
  expect ranch.add_test("Brisa", "Moro", :excluded) fails Refusal.tested_twice("Brisa", "Moro")
  expect ranch.add_test("Alba", "Sol", :confirmed) fails Refusal.not_male("Sol")
  expect ranch.add_test("Moro", "Moro", :confirmed) fails Refusal.parent_too_young("Moro", "Moro")
}

test "nothing is removed while another record needs it" {
  var ranch = small_ranch()
  expect ranch.apply(:remove_pasture(south)) fails Refusal.pasture_in_use("South")
  expect ranch.apply(:remove_animal(ranch.id("Luna"))) fails Refusal.has_relatives("Luna")
  expect ranch.apply(:remove_animal(ranch.id("Moro"))) fails Refusal.has_relatives("Moro")
  expect ranch.apply(
    :add_exit(ranch.ids(["Luna"]), :sold, day("2022-01-01"))
  ) fails Refusal.mother_absent("Luna", "Alba")
  ranch.apply(:remove_animal(ranch.id("Nuevo")))
  expect ranch.book.animals.size == 6
}
