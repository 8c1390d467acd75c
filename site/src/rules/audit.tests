import json
import ./animal { AnimalId, Exit }
import ./book { Book }
import ./drawn { Dice }
import ./fixture { pen, small_ranch }
import ./track { PastureId }

// Makes the small ranch's book again with one animal altered, as a hand-edited backup might be.
fn altered(label: Str, alter: fn(edit Animal)) -> Book {
  ranch = small_ranch()
  var animals = copy ranch.book.animals, animal = copy ranch.animal(label)
  alter(edit animal)
  animals[animal.id] = animal
  Book(ranch.book.ranch, copy ranch.book.pastures, animals)
}

test "records that no form would make are refused too" {
  nobody = AnimalId(99)
  expect altered("Alba", it => it.name = "Alba") succeeds
  expect altered("Alba", it => it.mother = none) fails Refusal.damaged
  expect altered("Alba", it => it.mother = nobody) fails Refusal.missing
  expect altered("Alba", it => it.track.first_pasture = pen) fails Refusal.damaged
  expect altered("Alba", it => it.track.entered += 1) fails Refusal.damaged
  expect altered("Alba", it => it.exit = Exit.sold) fails Refusal.damaged
  expect altered("Alba", it => it.track.last_day = it.born + 900) fails Refusal.damaged
  expect altered("Alba", it => it.castrated = it.born) fails Refusal.not_male("Alba")
  expect altered("Nuevo", it => it.track.earlier_moves[19_000] = [pen]) fails Refusal.damaged
  expect altered("Alba", it => it.track.set_moves_on(20_000, [
    PastureId(9),
    pen,
  ])) fails Refusal.damaged
  expect altered("Brisa", it => it.tests[0].bull = nobody) fails Refusal.missing
  expect altered("Brisa", it => it.tests[0].day = it.born - 1) fails Refusal.tested_before_birth(
    "Brisa"
  )
  expect altered("Nuevo", it => it.born = it.track.entered + 1) fails Refusal.arrives_before_birth(
    "Nuevo"
  )
  expect altered(
    "Nuevo",
    it => it.track.moves[it.track.entered - 1] = pen,
  ) fails Refusal.records_outside_stay("Nuevo")
}

test "a number that would overflow later is refused now" {
  expect altered("Nuevo", it => it.born = Int.min_value()) fails Refusal.unlikely_date
  expect altered("Nuevo", it => it.castrated = Int.max_value()) fails Refusal.unlikely_date
  expect altered("Nuevo", it => {
    it.id = AnimalId(Int.max_value())
    it.tag = "Otro"
  }) fails Refusal.damaged

  var pastures = Pastures()
  pastures[PastureId(Int.max_value())] = "North"
  expect Book("La Prueba", pastures, Map()) fails Refusal.damaged
}

test "any book that the page can make reads back from a backup" (seed: u16) {
  var dice = Dice(seed)
  book = dice.ranch().book
  read_back = json.decode<Book>(json.encode(book))
  expect read_back == book
  expect read_back.audit() succeeds
}
