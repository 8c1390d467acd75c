// The related pairs that Pastures would point out in one book, on a day that it doesn't in another.
import ./animal { AnimalId, Sex }
import ./book { Book }
import ./days { Day, Span }
import ./kinship { Kinship, kinship_of }
import ./mating { breeding_days }
import ./pedigree { Ancestry, Pedigree }
import ./track { PastureId }
import ./gestation

// A cow who was with a bull before this can't still be carrying his calf.
pub const days_checked = gestation.longest

// It has the pair's first such day, and where they were on it.
pub data NewPair { bull: AnimalId, cow: AnimalId, kinship: Kinship, day: Day, pasture: PastureId }

// A book, with the pedigree that follows from it.
pub data Herd { book: read Book, pedigree: read Pedigree }

// `places` is where it is on each of the days that are checked, if it can breed then or soon will.
data Diary { places: List<PastureId?>, ancestry: Ancestry }
data Breeder { id: AnimalId, before: Diary, after: Diary }

// The earliest comes first.
pub fn new_pairs(before: Herd, after: Herd, today: Day) -> List<NewPair> {
  first = today - days_checked
  cows = breeders_since(before, after, :female, first)
  var pairs = List<NewPair>()
  for bull in breeders_since(before, after, :male, first) {
    pairs.append(cows.filter_map(cow => new_pair(bull, cow, first)))
  }

  pairs.sorted_by(pair => pair.day)
}

// Kinship is the slow part, so it's left until the two are known to meet.
fn new_pair(bull: Breeder, cow: Breeder, first: Day) -> NewPair? {
  var meeting = try first_meeting(bull, cow)
  kinship = kinship_of(bull.after.ancestry, cow.after.ancestry)
  if not kinship.is_close() { return none }
  if kinship_of(bull.before.ancestry, cow.before.ancestry).is_close() {
    meeting = try first_meeting(bull, cow, only_new: true)
  }

  NewPair { bull: bull.id, cow: cow.id, kinship, day: first + meeting.0, pasture: meeting.1 }
}

fn first_meeting(bull: Breeder, cow: Breeder, only_new: Bool = false) -> (Int, PastureId)? {
  for at in 0..=days_checked {
    pasture = shared_place(bull.after, cow.after, at) else continue
    if not only_new or shared_place(bull.before, cow.before, at) is none { return (at, pasture) }
  }

  none
}

fn shared_place(one: Diary, other: Diary, at: Int) -> PastureId? {
  if one.places[at] == other.places[at] { one.places[at] } else { none }
}

fn breeders_since(before: Herd, after: Herd, sex: Sex, first: Day) -> List<Breeder> {
  var found = List<Breeder>()
  for id, _ in after.book.animals {
    diary = diary_of(after, id, sex, first)
    if diary.places.any(place => place is not none) {
      found.push(Breeder { id, before: diary_of(before, id, sex, first), after: diary })
    }
  }

  found
}

fn diary_of(herd: Herd, id: AnimalId, sex: Sex, first: Day) -> Diary {
  places = List.filled_by(days_checked + 1, at => breeding_place(herd.book, id, sex, first + at))
  Diary { places, ancestry: herd.pedigree.ancestry(id) }
}

fn breeding_place(book: Book, id: AnimalId, sex: Sex, day: Day) -> PastureId? {
  animal = try book.animals.get(id)
  if animal.sex == sex and breeding_days(animal).has(day) {
    animal.track.pasture_on(day)
  } else {
    none
  }
}
