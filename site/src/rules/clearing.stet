// Works out what's left of the book once the animals that left before some day are cleared out.
// Fathers are never written down, so a bull may be needed though no record names him.
import ./animal { Animal, AnimalId }
import ./book { Book }
import ./changes { check_days, checked_book }
import ./days { Day }
import ./new_pairs { Herd }
import ./track { PastureId }
import ./gestation

pub const usual_days_kept = 730

// What one animal is to another that stays. The plainest reason comes first. A mate may be the
// father of a calf that she has yet to have recorded.
pub type Role = mother | father | possible_father | excluded_bull | mate

pub data Reason { role: Role, of: AnimalId }

// `reasons` has the animals that left before the day, but have to stay.
pub data Clearing { book: Book, cleared: Int, reasons: Map<AnimalId, Reason> }

// Each bull, with one of the females whom he was with.
type Mates = Map<AnimalId, AnimalId>

// Fails with a Refusal if the day can't be chosen.
pub fn clear_out(herd: Herd, day: Day, today: Day) -> Clearing {
  check_days([day], today)
  book = herd.book
  mates = recent_mates(book, day)
  kept = those_who_stay(herd, day, mates)
  animals = book.animals.filter((id, _) => kept.has(id))
  Clearing {
    cleared: book.animals.size - animals.size,
    book: checked_book(book, book.ranch, copy book.pastures, animals),
    reasons: reasons_for(herd, day, kept, mates),
  }
}

fn left_before(animal: Animal, day: Day) -> Bool {
  animal.track.last_day is some(last) and last < day
}

// Returns the bulls who left before the day, but may have fathered a calf that's born on or after
// it. A birth can be recorded late, or be still to come.
fn recent_mates(book: Book, day: Day) -> Mates {
  gone = book.animals.keys().filter(id => left_before(book.animals[id], day))
  var mates = Mates()
  for served in day - gestation.longest..day {
    bulls = gone.filter(id => not mates.has(id) and is_at_stud(book.animals[id], served))
    if bulls.is_empty() { continue }
    cows = cows_by_pasture(book, day, served)
    for bull in bulls {
      for pasture in book.animals[bull].track.pastures_on(served) {
        if cows.get(pasture) is some(cow) { mates[bull] = cow }
      }
    }
  }

  mates
}

fn is_at_stud(animal: Animal, day: Day) -> Bool {
  animal.track.is_on_ranch(day) and animal.is_bull(day)
}

// Returns a female from each pasture on the day `served`, of those who hadn't left before `day`.
fn cows_by_pasture(book: Book, day: Day, served: Day) -> Map<PastureId, AnimalId> {
  var cows = Map<PastureId, AnimalId>()
  for id, cow in book.animals {
    if cow.sex != :female or left_before(cow, day) { continue }
    for pasture in cow.track.pastures_on(served) {
      if not cows.has(pasture) { cows[pasture] = id }
    }
  }

  cows
}

// Returns the animals that this one's records name, and its possible fathers.
fn needed_by(herd: Herd, id: AnimalId) -> List<AnimalId> {
  herd.pedigree.possible[id] + herd.book.animals[id].tests.map(test => test.bull)
}

fn those_who_stay(herd: Herd, day: Day, mates: Mates) -> Set<AnimalId> {
  animals = herd.book.animals
  var waiting = animals.keys().filter(id => not left_before(animals[id], day) or mates.has(id))
  var kept = Set.of(waiting)
  while waiting.pop() is some(id) {
    for other in needed_by(herd, id) {
      if kept.add(other) { waiting.push(other) }
    }
  }

  kept
}

fn reasons_for(herd: Herd, day: Day, kept: Set<AnimalId>, mates: Mates) -> Map<AnimalId, Reason> {
  var reasons = Map<AnimalId, Reason>()
  for bull, cow in mates { reasons[bull] = Reason { role: :mate, of: cow } }
  for id in kept {
    for other in needed_by(herd, id) {
      if not left_before(herd.book.animals[other], day) { continue }
      role = role_of(other, herd.book.animals[id])
      if reasons.get(other) is some(found) and Int(found.role) <= Int(role) { continue }
      reasons[other] = Reason { role, of: id }
    }
  }

  reasons
}

fn role_of(needed: AnimalId, calf: Animal) -> Role {
  if calf.mother == needed { return :mother }
  test = calf.tests.first_where(it => it.bull == needed) else return :possible_father
  if test.outcome == :confirmed { :father } else { :excluded_bull }
}
