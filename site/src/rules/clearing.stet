// Works out what's left of the book once the animals that left before some day are cleared out.
// Fathers are never written down, so a bull may be needed though no record names him.
import ./animal { Animal, AnimalId, counts_as_bull }
import ./book { Book }
import ./checks { check_days, checked_book }
import ./days { Day }
import ./gestation
import ./lineage { is_parent }
import ./paternity { was_with }
import ./pedigree { Studbook }
import ./track { PastureId }

pub const usual_days_kept = 730

// What one animal is to another that stays. The plainest reason comes first. A cow's mate may be
// the father of a calf that isn't recorded yet.
pub type Role = mother | father | possible_father | excluded_bull | mate

pub data Reason { role: Role, of: AnimalId }

// `reasons` has the animals that left before the day, but have to stay.
pub data Clearing { book: Book, cleared: Int, reasons: Map<AnimalId, Reason> }

// Each bull, with one of the females whom he was with.
type Mates = Map<AnimalId, AnimalId>

// Says that it's still on the ranch, or left on or after the day.
pub spec fn is_current(animal: Animal, day: Day) -> Bool {
  animal.track.last_day is none or (animal.track.last_day is some(last) and day <= last)
}

pub spec fn are_mates(bull: Animal, cow: Animal, day: Day) -> Bool {
  cow.sex == :female
    and is_current(cow, day)
    and any served: Day { day - 300 <= served < day and was_with(bull, cow, served) }
}

// Says that it stays, whichever of the others that left do.
pub spec fn stays_anyway(book: Book, day: Day, id: AnimalId) -> Bool {
  book.animals.get(id) is some(animal)
    and (is_current(animal, day) or any _, cow in book.animals { are_mates(animal, cow, day) })
}

pub spec fn needs(studbook: Studbook, id: AnimalId, other: AnimalId) -> Bool {
  studbook.book.animals.get(id) is some(calf)
    and (is_parent(studbook.pedigree.possible, id, other)
      or any test in calf.tests { test.bull == other })
}

// Says that a chain of this many needs leads to it, from one that stays anyway.
pub spec fn is_needed(studbook: Studbook, day: Day, id: AnimalId, steps: Int) -> Bool {
  decreases steps

  if steps <= 0 { return steps == 0 and stays_anyway(studbook.book, day, id) }
  any calf, _ in studbook.book.animals {
    needs(studbook, calf, id) and is_needed(studbook, day, calf, steps - 1)
  }
}

// A chain can be of any length, even one that no Int holds.
pub spec data Chain { steps: Int }

pub spec fn has_to_stay(studbook: Studbook, day: Day, id: AnimalId) -> Bool {
  opaque

  any chain: Chain { is_needed(studbook, day, id, chain.steps) }
}

proof fn stays_by(studbook: Studbook, day: Day, id: AnimalId, chain: Chain) {
  require is_needed(studbook, day, id, chain.steps)
  claim has_to_stay(studbook, day, id)
}

proof fn stays_for(studbook: Studbook, day: Day, id: AnimalId, other: AnimalId) {
  require has_to_stay(studbook, day, id) and needs(studbook, id, other)
  claim has_to_stay(studbook, day, other)

  prove every chain: Chain {
    if is_needed(studbook, day, id, chain.steps) { has_to_stay(studbook, day, other) }
  } by {
    stays_by(studbook, day, other, Chain { steps: chain.steps + 1 })
  }
}

// Says that `after` has just the animals that have to stay, each as it was.
pub spec fn is_clearing_of(after: Book, studbook: Studbook, day: Day) -> Bool {
  (every id, animal in after.animals {
    identical(studbook.book.animals.get(id), some(animal)) and has_to_stay(studbook, day, id)
  })
    and (every id: AnimalId {
      if stays_anyway(studbook.book, day, id) { after.animals.has(id) }
    })
    and every id, _ in after.animals {
      every other: AnimalId {
        if needs(studbook, id, other) { after.animals.has(other) }
      }
    }
}

// Fails with a Refusal if the day can't be chosen.
pub fn clear_out(studbook: Studbook, day: Day, today: Day) -> Clearing {
  claim if succeeds {
    day <= today and identical(result.book.pastures, studbook.book.pastures)
  }

  claim if succeeds { is_clearing_of(result.book, studbook, day) }
  claim if succeeds {
    every id, animal in studbook.book.animals {
      if is_current(animal, day) { identical(result.book.animals.get(id), some(animal)) }
    }
  }

  check_days([day], today)
  book = studbook.book
  mates = recent_mates(book, day)
  kept = those_who_stay(studbook, day, mates)
  animals = book.animals.filter((id, _) => kept.has(id))
  prove every id: AnimalId { animals.has(id) == kept.has(id) }

  Clearing {
    cleared: book.animals.size - animals.size,
    book: checked_book(book, book.ranch, copy book.pastures, animals),
    reasons: reasons_for(studbook, day, kept, mates),
  }
}

fn left_before(animal: Animal, day: Day) -> Bool {
  animal.track.last_day is some(last) and last < day
}

spec fn has_only_mates(mates: Mates, book: Book, day: Day) -> Bool {
  every id, mate in mates {
    book.animals.get(id) is some(bull)
      and not is_current(bull, day)
      and book.animals.get(mate) is some(cow)
      and are_mates(bull, cow, day)
  }
}

// Returns the bulls who left before the day, but may have fathered a calf that's born on or after
// it. A birth can be recorded late, or be still to come.
fn recent_mates(book: Book, day: Day) -> Mates {
  claim has_only_mates(result, book, day)
  claim every id, bull in book.animals {
    every _, cow in book.animals {
      if are_mates(bull, cow, day) { is_current(bull, day) or result.has(id) }
    }
  }

  gone = book.animals.keys().filter(id => left_before(book.animals[id], day))
  var mates = Mates()
  for served in day - gestation.longest..day {
    invariant has_only_mates(mates, book, day)
    invariant every id in gone {
      every earlier: Day {
        if day - 300 <= earlier < served and has_company(book, day, id, earlier) { mates.has(id) }
      }
    }

    bulls = gone.filter(id => not mates.has(id) and is_at_stud(book.animals[id], served))
    if not bulls.is_empty() { add_mates(edit mates, book, day, bulls, served) }
  }

  mates
}

spec fn has_company(book: Book, day: Day, id: AnimalId, served: Day) -> Bool {
  book.animals.get(id) is some(bull) and any _, cow in book.animals {
    cow.sex == :female and is_current(cow, day) and was_with(bull, cow, served)
  }
}

fn add_mates(edit mates: Mates, book: Book, day: Day, bulls: [AnimalId], served: Day) {
  proved require day - 300 <= served < day and has_only_mates(mates, book, day)
  proved require every id in bulls {
    book.animals.get(id) is some(bull)
      and not is_current(bull, day)
      and counts_as_bull(bull, served)
  }

  claim has_only_mates(mates, book, day)
  claim every id, _ in old mates { mates.has(id) }
  claim every id in bulls {
    if has_company(book, day, id, served) { mates.has(id) }
  }

  cows = cows_by_pasture(book, day, served)
  for at, bull in bulls {
    invariant every id in bulls[..at] {
      if has_company(book, day, id, served) { mates.has(id) }
    }

    pastures = book.animals[bull].track.pastures_on(served)
    if pastures.first_where(it => cows.has(it)) is some(shared) { mates[bull] = cows[shared] }
  }
}

fn is_at_stud(animal: Animal, day: Day) -> Bool {
  animal.track.is_on_ranch(day) and animal.is_bull(day)
}

// Returns a female from each pasture on the day `served`, of those who hadn't left before `day`.
fn cows_by_pasture(book: Book, day: Day, served: Day) -> Map<PastureId, AnimalId> {
  claim every pasture, id in result {
    book.animals.get(id) is some(cow)
      and cow.sex == :female
      and is_current(cow, day)
      and cow.track.was_in(pasture, served)
  }

  claim every _, cow in book.animals {
    every pasture: PastureId {
      if cow.sex == :female and is_current(cow, day) and cow.track.was_in(pasture, served) {
        result.has(pasture)
      }
    }
  }

  var cows = Map<PastureId, AnimalId>()
  for id, cow in book.animals {
    if cow.sex != :female or left_before(cow, day) { continue }
    for pasture in cow.track.pastures_on(served) {
      if not cows.has(pasture) { cows[pasture] = id }
    }
  }

  cows
}

// Returns the animals that this one's records name, and its possible fathers.
fn needed_by(studbook: Studbook, id: AnimalId) -> List<AnimalId> {
  claim studbook.book.animals.has(id)
  claim every other: AnimalId { result.has(other) == needs(studbook, id, other) }

  studbook.pedigree.possible[id] + studbook.book.animals[id].tests.map(test => test.bull)
}

spec fn has_its_needs(studbook: Studbook, kept: Set<AnimalId>, id: AnimalId) -> Bool {
  studbook.book.animals.has(id) and every other: AnimalId {
    if needs(studbook, id, other) { kept.has(other) }
  }
}

fn those_who_stay(studbook: Studbook, day: Day, mates: Mates) -> Set<AnimalId> {
  proved require every id, animal in studbook.book.animals {
    stays_anyway(studbook.book, day, id) == (is_current(animal, day) or mates.has(id))
  }

  claim every id in result {
    has_to_stay(studbook, day, id) and has_its_needs(studbook, result, id)
  }

  claim every id: AnimalId {
    if stays_anyway(studbook.book, day, id) { result.has(id) }
  }

  animals = studbook.book.animals
  var waiting = animals.keys().filter(id => not left_before(animals[id], day) or mates.has(id))
  var kept = Set.of(waiting)
  prove every id in kept { has_to_stay(studbook, day, id) } by {
    stays_by(studbook, day, id, Chain { steps: 0 })
  }

  while waiting.pop() is some(id) {
    invariant every it in waiting { kept.has(it) }
    invariant every it in kept { has_to_stay(studbook, day, it) }
    invariant every it in kept { waiting.has(it) or has_its_needs(studbook, kept, it) }

    for other in needed_by(studbook, id) {
      invariant every it in kept {
        it == id or waiting.has(it) or has_its_needs(studbook, kept, it)
      }

      proof stays_for(studbook, day, id, other)
      if kept.add(other) { waiting.push(other) }
    }
  }

  kept
}

fn reasons_for(
  studbook: Studbook,
  day: Day,
  kept: Set<AnimalId>,
  mates: Mates,
) -> Map<AnimalId, Reason> {
  var reasons = Map<AnimalId, Reason>()
  for bull, cow in mates { reasons[bull] = Reason { role: :mate, of: cow } }
  for id in kept {
    for other in needed_by(studbook, id) {
      if not left_before(studbook.book.animals[other], day) { continue }
      role = role_of(other, studbook.book.animals[id])
      if reasons.get(other) is some(found) and Int(found.role) <= Int(role) { continue }
      reasons[other] = Reason { role, of: id }
    }
  }

  reasons
}

fn role_of(needed: AnimalId, calf: Animal) -> Role {
  if calf.mother == needed { return :mother }
  test = calf.tests.first_where(it => it.bull == needed) else return :possible_father
  if test.outcome == :confirmed { :father } else { :excluded_bull }
}
