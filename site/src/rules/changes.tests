import ./drawn { Dice }
import ./entries { entries_of }
import ./fixture { day, north, pen, small_ranch, south, today }
import ./model { fathers, whereabouts }

test "an animal that's moved twice in a day is listed in the last pasture alone" {
  var ranch = small_ranch()
  ranch.move(["Tango"], north, "2026-12-01")
  ranch.move(["Tango"], south, "2026-12-01")
  expect ranch.book.in_pasture(north, day("2026-12-01")).map(it => it.tag) == ["Luna", "Sol"]
  expect ranch.animal("Tango").track.pasture_on(day("2026-12-01")) == south
  for to in [north, south] {
    ranch.apply(:remove_move(Move { group: ranch.ids(["Tango"]), to, day: day("2026-12-01") }, 0))
  }

  expect ranch.book == small_ranch().book
}

test "a pasture that was only passed through is still in use" {
  var ranch = small_ranch()
  ranch.apply(:add_pasture("Yard"))
  for to in [PastureId(4), pen] { ranch.move(["Tango"], to, "2026-12-01") }
  expect ranch.apply(:remove_pasture(PastureId(4))) fails Refusal.pasture_in_use("Yard")
}

test "a death that's recorded late takes the animal out of later moves" {
  var ranch = small_ranch()
  ranch.leave(["Tango"], :died, "2022-02-01")
  track = ranch.animal("Tango").track
  expect track.pasture_on(day("2022-02-01")) == north
  expect track.pasture_on(day("2022-02-02")) is none and track.moves_made().size == 1
  expect ranch.move(["Moro", "Tango"], south, "2026-01-01") fails Refusal.not_on_ranch("Tango")
  expect ranch.animal("Moro").track.pasture_on(day("2026-01-01")) == pen
}

test "a bull whose sale is struck out is a possible father again" {
  var ranch = small_ranch()
  ranch.leave(["Tango"], :sold, "2021-03-01")
  expect fathers(ranch.book, ranch.animal("Alba")).ids == ranch.ids(["Moro"])
  ranch.apply(:remove_exit(ranch.ids(["Tango"])))
  expect fathers(ranch.book, ranch.animal("Alba")).ids == ranch.ids(["Tango", "Moro"])
}

test "a birth has to be possible" {
  var ranch = small_ranch()
  expect ranch.calve("Luna", "X", :male, "2027-03-02") fails Refusal.future_date
  expect ranch.calve("Luna", "X", :male, "0027-03-01") fails Refusal.unlikely_date
  expect ranch.calve("Tango", "X", :male, "2026-10-01") fails Refusal.not_female("Tango")
  expect ranch.calve("Alba", "X", :male, "2023-09-30") fails Refusal.parent_too_young("Alba", "X")
  expect ranch.calve("Luna", "X", :male, "2019-12-31") fails Refusal.mother_absent("Luna", "X")
  expect ranch.calve("Luna", "X", :male, "2022-11-01") fails Refusal.calved_too_soon("Luna")
}

test "tests can't contradict each other" {
  var ranch = small_ranch()
  expect ranch.add_test("Brisa", "Tango", :confirmed) fails Refusal.two_fathers("Brisa")
  expect ranch.add_test("Brisa", "Moro", :excluded) fails Refusal.tested_twice("Brisa", "Moro")
  expect ranch.add_test("Alba", "Sol", :confirmed) fails Refusal.not_male("Sol")
  expect ranch.add_test("Moro", "Moro", :confirmed) fails Refusal.parent_too_young("Moro", "Moro")
}

test "nothing is removed while another record needs it" {
  var ranch = small_ranch()
  expect ranch.apply(:remove_pasture(south)) fails Refusal.pasture_in_use("South")
  expect ranch.apply(:remove_animal(ranch.id("Luna"))) fails Refusal.has_relatives("Luna")
  expect ranch.apply(:remove_animal(ranch.id("Moro"))) fails Refusal.has_relatives("Moro")
  expect ranch.leave(["Luna"], :sold, "2022-01-01") fails Refusal.mother_absent("Luna", "Alba")
  ranch.apply(:remove_animal(ranch.id("Nuevo")))
  expect ranch.book.animals.size == 6
}

test "the ranch and each pasture need a name" {
  var ranch = small_ranch()
  expect ranch.apply(:rename_ranch(" ")) fails Refusal.blank_name
  expect ranch.apply(:add_pasture(" ")) fails Refusal.blank_name
  expect ranch.apply(:rename_pasture(pen, "SOUTH")) fails Refusal.name_taken("SOUTH")
  expect ranch.apply(:rename_pasture(PastureId(9), "Monte")) fails Refusal.missing
  expect ranch.move(["Luna"], PastureId(9), "2026-01-01") fails Refusal.missing
}

// The claims of `apply` would hold if it refused everything, so these tests say what it accepts.
test "any move of animals that are on the ranch is accepted, and lasts until their next" (
  seed: u16,
) {
  var dice = Dice(seed)
  book = dice.ranch().book
  move = dice.move(book)
  after = apply(book, :add_move(move), today())
  for id, was in book.animals {
    // A calf that's born later begins wherever its mother then is.
    if was.is_born_here and was.born >= move.day and not move.group.has(id) { continue }
    for asked in was.track.moves.keys() + [move.day - 1, move.day, move.day + 1, today()] {
      has_moved_on = was.track.moves.any((moved, _) => move.day < moved <= asked)
      is_moved = move.group.has(id) and asked >= move.day and not has_moved_on
      before = whereabouts(was, asked)
      expect after.pasture_of(id, asked)
        == if is_moved and before is not none { some(move.to) } else { before }
    }
  }
}

test "a birth is accepted just if it's possible, and the calf goes with its mother" (seed: u16) {
  var dice = Dice(seed)
  book = dice.ranch().book
  birth = dice.birth(book, "New")
  mother = book.animals[birth.mother else panic("a birth has a mother")]
  gaps = book.animals.values()
    .filter(it => it.is_born_here and it.mother == mother.id)
    .map(it => it.born - birth.born)
  is_too_soon = gaps.any(gap => 3 < gap.abs() < 265)
  is_possible = mother.sex == :female
    and mother.born + 365 <= birth.born <= today()
    and whereabouts(mother, birth.born) is not none
    and not is_too_soon

  after = apply(book, :add_animals([birth]), today()) catch _ {
    expect not is_possible
    return
  }

  expect is_possible and after.animals.size == book.animals.size + 1
  calf = after.animals[next_id(book.animals)]
  expect (calf.tag, calf.sex, calf.born, calf.mother)
    == (birth.tag, birth.sex, birth.born, birth.mother)
  for at_foot in birth.born..=birth.born + 180 {
    if whereabouts(mother, at_foot) is some(pasture) {
      expect whereabouts(calf, at_foot) == pasture
    }
  }
}

test "a wrong record that's struck out of the daybook leaves the book as it was" (seed: u16) {
  var dice = Dice(seed)
  book = dice.ranch().book
  entries = entries_of(book)
  for _ in 0..10 {
    one = dice.animal(book)
    on = dice.day(book)
    wrong = dice.pick([
      Change.add_move(Move { group: [one.id], to: dice.pasture(book), day: on }),
      :add_test(one.id, Test { bull: dice.animal(book).id, outcome: :excluded, day: on }),
      :add_castration([one.id], on),
      :add_exit([one.id], :died, on),
    ])

    marred = apply(book, wrong, today()) catch _ { continue }
    added = entries_of(marred).filter(it => it.group.has(one.id) and not entries.has(it))
    expect added.size == 1
    removal = added[0].removal([one.id]) else panic("these records can be struck out")
    expect apply(marred, removal, today()) == book
  }
}
