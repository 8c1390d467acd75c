// The related pairs that Pastures would point out in one book, on a day that it doesn't in another.
import ./animal { AnimalId, Sex }
import ./book { Book }
import ./days { Day, Span }
import ./kinship { Kinship, kinship_of }
import ./mating { breeding_days, compare }
import ./pedigree { Pedigree }
import ./track { PastureId }
import ./gestation

// A cow who was with a bull before this can't still be carrying his calf.
pub const days_checked = gestation.longest

// It has the pair's first such day, and where they were on it.
pub data NewPair { bull: AnimalId, cow: AnimalId, kinship: Kinship, day: Day, pasture: PastureId }

// A book, with the pedigree that follows from it.
pub data Herd { book: read Book, pedigree: read Pedigree }

// Where an animal is on each of the days that are checked, if it can breed then or soon will.
type Diary = List<PastureId?>
data Diaries { before: Diary, after: Diary }

// The earliest comes first.
pub fn new_pairs(before: Herd, after: Herd, today: Day) -> List<NewPair> {
  first = today - days_checked
  bulls = diaries_of(before.book, after.book, :male, first)
  cows = diaries_of(before.book, after.book, :female, first)
  var pairs = List<NewPair>()
  for bull in compare(after.pedigree, bulls.keys(), cows.keys()) {
    was = before.pedigree.ancestry(bull.id)
    for cow in bull.close() {
      was_close = kinship_of(was, before.pedigree.ancestry(cow.id)).is_close()
      (at, pasture) = first_new_meeting(bulls[bull.id], cows[cow.id], was_close) else continue
      pairs.push(NewPair {
        bull: bull.id,
        cow: cow.id,
        kinship: cow.kinship,
        day: first + at,
        pasture,
      })
    }
  }

  pairs.sorted_by(pair => pair.day)
}

// Leaves out the animals who'd have no such day.
fn diaries_of(before: Book, after: Book, sex: Sex, first: Day) -> Map<AnimalId, Diaries> {
  var found = Map<AnimalId, Diaries>()
  for id, _ in after.animals {
    diary = diary_of(after, id, sex, first)
    if diary.any(place => place is not none) {
      found[id] = Diaries { before: diary_of(before, id, sex, first), after: diary }
    }
  }

  found
}

fn diary_of(book: Book, id: AnimalId, sex: Sex, first: Day) -> Diary {
  List.filled_by(days_checked + 1, at => breeding_place(book, id, sex, first + at))
}

fn breeding_place(book: Book, id: AnimalId, sex: Sex, day: Day) -> PastureId? {
  animal = try book.animals.get(id)
  if animal.sex == sex and breeding_days(animal).has(day) {
    animal.track.pasture_on(day)
  } else {
    none
  }
}

fn first_new_meeting(bull: Diaries, cow: Diaries, was_close: Bool) -> (Int, PastureId)? {
  for at in 0..=days_checked {
    pasture = bull.after[at] else continue
    if cow.after[at] != pasture { continue }
    were_together = bull.before[at] is not none and bull.before[at] == cow.before[at]
    if not (was_close and were_together) { return (at, pasture) }
  }

  none
}
