import ./changes { Move, apply, next_id }
import ./drawn { Dice }
import ./fixture { correction, day, north, pen, small_ranch, south, today, two_cows }
import ./model { whereabouts }

test "a correction keeps the animal's moves and tests" {
  var ranch = small_ranch()
  ranch.move(["Brisa"], pen, "2024-01-01")
  was = copy ranch.animal("Brisa")
  details = Details { tag: " 22 ", name: "Brisa", sex: :female, born: was.born, mother: was.mother }
  ranch.apply(correction(was, details))
  expect ranch.animal("Brisa") == Animal { ..was, tag: "22", name: "Brisa" }
  expect ranch.apply(correction(ranch.animal("Brisa"), Details {
    ..details,
    born: day("2024-02-01"),
  })) fails Refusal.records_outside_stay("Brisa")
}

test "a calf whose birthday is put back isn't left where its mother was then" {
  var ranch = small_ranch()
  ranch.move(["Luna"], south, "2027-02-25")
  ranch.calve("Luna", "Nena", :female, "2027-03-01")
  ranch.correct_birth("Nena", "Luna", "2027-02-20")
  expect ranch.book.pasture_of(ranch.id("Nena"), day("2027-02-24")) == north
  expect ranch.book.pasture_of(ranch.id("Nena"), today()) == south
}

test "a calf that was put to the wrong cow doesn't go on following her" {
  var ranch = small_ranch()
  ranch.move(["Luna"], pen, "2027-02-25")
  ranch.calve("Luna", "Nena", :female, "2027-02-20")
  ranch.correct_birth("Nena", "Alba", "2027-02-20")
  expect ranch.book.pasture_of(ranch.id("Nena"), today()) == south
}

test "a corrected birth leaves a calf as it was from the day that it left its mother" {
  var ranch = small_ranch()
  ranch.calve("Luna", "Nena", :female, "2026-12-01")
  ranch.move(["Nena"], pen, "2027-01-01")
  ranch.move(["Luna", "Alba"], each(north, south), "2027-02-01")
  ranch.correct_birth("Nena", each("Luna", "Alba"), "2026-11-20")
  expect ranch.animal("Nena").track.moves.keys() == [day("2027-01-01")]
}

test "a calf at foot is given all of its mother's moves of one day, and keeps its own" {
  var ranch = small_ranch()
  for to in [pen, south] { ranch.move(["Luna"], to, "2026-02-01") }
  ranch.calve("Luna", "Nena", :female, "2026-01-01")
  expect ranch.animal("Nena").track.moves_on(day("2026-02-01")) == [pen, south]
  for to in [north, south] { ranch.move(["Nena"], to, "2026-03-01") }
  ranch.correct_birth("Nena", "Alba", "2026-01-01")
  expect ranch.animal("Nena").track.all_moves().into_list() == [(day("2026-03-01"), [north, south])]
}

fn answer_for(moves: [(Str, PastureId)], keeps: Bool) -> KeepOrDrop {
  KeepOrDrop { outgrown: Map.of(moves, ((on, to)) => (day(on), List.filled(1, to))), keeps }
}

test "an earlier birthday loses no move that the calf made with its mother, unless it's dropped" {
  var ranch = small_ranch()
  ranch.calve("Luna", "Nena", :female, "2026-01-01")
  ranch.move(["Luna", "Nena"], south, "2026-06-30")
  expect ranch.correct_birth("Nena", "Luna", "2025-12-20") fails Refusal.moves_undecided
  keeps = each(true, false)
  ranch.correct_birth(
    "Nena",
    "Luna",
    "2025-12-20",
    answer: answer_for([("2026-06-30", south)], keeps),
  )
  expect ranch.book.pasture_of(ranch.id("Nena"), today()) == if keeps { south } else { north }
}

test "a shared move is asked about after the calf has left its mother, and its own moves never are" {
  var ranch = small_ranch()
  ranch.move(["Luna"], south, "2026-03-01")
  ranch.move(["Luna"], north, "2026-04-01")
  ranch.calve("Luna", "Nena", :female, "2026-01-01")
  ranch.move(["Nena"], pen, "2026-02-01")
  ranch.move(["Luna"], pen, "2026-03-01")
  for to in [pen, north] { ranch.move(["Nena"], to, "2026-04-01") }
  ranch.move(["Luna", "Nena"], south, "2026-07-01")

  answer = answer_for([("2026-03-01", south), ("2026-04-01", north)], false)
  ranch.correct_birth("Nena", "Luna", "2025-01-01", answer: answer)
  track = ranch.animal("Nena").track
  expect track.moves.keys().sorted() == [day("2026-02-01"), day("2026-04-01"), day("2026-07-01")]
  expect track.moves_on(day("2026-04-01")) == [pen, north]
}

test "a bought calf that a sheet took along with its mother is asked about too" {
  var ranch = small_ranch()
  _ = ranch.load("arrival,2026-02-01,Nena,F,2026-01-01,Luna,North\nmove,2026-03-01,Luna,,,,South")
  was = copy ranch.animal("Nena")
  details = Details { ..details_of(was), born: day("2025-01-01") }
  expect ranch.apply(correction(was, details)) fails Refusal.moves_undecided
  ranch.apply(correction(was, details, answer: answer_for([("2026-03-01", south)], false)))
  expect ranch.book.pasture_of(was.id, today()) == north
}

test "a corrected birth gives a calf no move that its mother made after its first 180 days" {
  for (moved, expected) in [("2026-07-01", south), ("2026-07-02", north), ("2026-09-01", north)] {
    var ranch = small_ranch()
    ranch.calve("Luna", "Nena", :female, "2026-01-01")
    ranch.move(["Luna"], south, moved)
    ranch.correct_birth("Nena", "Luna", "2026-01-02")
    expect ranch.book.pasture_of(ranch.id("Nena"), today()) == expected
  }
}

test "a calf that was moved with its mother on its birthday hasn't left her" {
  var ranch = two_cows()
  ranch.calve("Luna", "Nena", :female, "2025-12-01")
  ranch.move(["Luna", "Nena"], south, "2025-12-01")
  ranch.move(["Luna", "Nena"], pen, "2026-01-01")

  var to_sol = copy ranch
  to_sol.correct_birth("Nena", "Sol", "2025-12-01")
  expect to_sol.stays("Nena") == "North 2025-12-01"
  ranch.correct_birth("Nena", "Luna", "2025-12-02")
  expect ranch.stays("Nena") == "South 2025-12-02, Pen 2026-01-01"
}

test "a calf that was parted from its mother on its birthday keeps its moves" {
  var ranch = two_cows()
  ranch.calve("Luna", "Nena", :female, "2025-12-01")
  ranch.move(["Luna", "Nena"], south, "2025-12-01")
  ranch.move(["Luna"], pen, "2025-12-01")
  ranch.correct_birth("Nena", "Sol", "2025-12-01")
  expect ranch.stays("Nena") == "South 2025-12-01"
}

test "a birth that's recorded wrongly and then corrected is as if it had been recorded rightly" (
  seed: u16,
) {
  var dice = Dice(seed)
  drawn = dice.ranch().book
  id = next_id(drawn.animals)
  for _ in 0..10 {
    birth = dice.birth(drawn, "New")
    _ = apply(drawn, :add_animals([birth]), today()) catch _ { continue }
    slip = dice.pick([
      dice.birth(drawn, "New"),
      Details { ..birth, born: dice.day(drawn) },
      Details { ..birth, born: birth.born + dice.pick([-365, -10, -1, 1, 10, 365]) },
    ])
    var book = copy drawn, marred = apply(drawn, :add_animals([slip]), today()) catch _ { continue }

    // The two may be moved together on any of its first 180 days.
    cow = slip.mother else panic("a birth has a mother")
    for _ in 0..dice.pick([0, 1, 2]) {
      move = Move {
        group: [cow],
        to: dice.pasture(book),
        day: slip.born + dice.pick([0, 0, 1, 180]),
      }

      book = apply(book, :add_move(move), today()) catch _ { continue }
      marred = apply(marred, :add_move(Move { ..move, group: [cow, id] }), today())
    }

    right = apply(book, :add_animals([birth]), today())
    was = marred.animals[id]
    asked =
      was.track.all_moves().filter((on, _) => slip.mother == birth.mother and on > birth.born + 180)
    answer = KeepOrDrop { outgrown: asked, keeps: dice.pick([true, false]) }
    var expected = copy right.animals[id]
    if (slip.mother, slip.born) == (birth.mother, birth.born) { expected.track = copy was.track }
    if answer.keeps {
      for on, moves in asked { expected.track.set_moves_on(on, moves) }
    }

    calf = apply(marred, correction(was, birth, answer: answer), today()).animals[id]
    expect calf == expected
    mother = book.animals[birth.mother else panic("a birth has a mother")]
    for at_foot in birth.born..=birth.born + 180 {
      if whereabouts(mother, at_foot) is some(pasture) {
        expect whereabouts(calf, at_foot) == pasture
      }
    }
  }
}
