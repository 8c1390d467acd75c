// The related pairs that Pastures would point out in one book, on a day that it doesn't in another.
import ./animal { AnimalId, Sex }
import ./book { Book }
import ./days { Day, Span }
import ./gestation
import ./kinship { Couple, Kinship, are_close, is_kinship_of, kinship_is_right, kinship_of }
import ./mating { breeding_days, may_breed }
import ./pedigree { Ancestry, Studbook, is_ancestry_of }
import ./track { PastureId }

// A cow who was with a bull before this can't still be carrying his calf.
pub const days_checked = gestation.longest

// It has the pair's first such day, and where they were on it.
pub data NewPair { bull: AnimalId, cow: AnimalId, kinship: Kinship, day: Day, pasture: PastureId }

// `places` is where it is on each day from `first`, if it can breed then or soon will.
data Diary { first: Day, places: List<PastureId?>, ancestry: Ancestry }
data Breeder { id: AnimalId, before: Diary, after: Diary }

spec fn place_of(book: Book, id: AnimalId, sex: Sex, day: Day) -> PastureId? {
  animal = try book.animals.get(id)
  if may_breed(animal, sex, day) { animal.track.pasture_on(day) } else { none }
}

// Says that Pastures points out the pair on this day. safeguards.stet proves that the two agree.
pub spec fn points_out(studbook: Studbook, bull: AnimalId, cow: AnimalId, day: Day) -> Bool {
  place_of(studbook.book, bull, :male, day) is some(pasture)
    and place_of(studbook.book, cow, :female, day) == pasture
    and are_close(studbook.pedigree.possible, bull, cow)
}

spec fn is_new_on(
  before: Studbook,
  after: Studbook,
  bull: AnimalId,
  cow: AnimalId,
  day: Day,
) -> Bool {
  points_out(after, bull, cow, day) and not points_out(before, bull, cow, day)
}

// Says that the pair has its own kinship, the first of these days on which it's new, and its
// pasture.
spec fn is_right(pair: NewPair, before: Studbook, after: Studbook, days: Span) -> Bool {
  days.has(pair.day)
    and is_new_on(before, after, pair.bull, pair.cow, pair.day)
    and after.book.pasture_of(pair.bull, pair.day) == pair.pasture
    and is_kinship_of(pair.kinship, after.pedigree, pair.bull, pair.cow)
    and every day: Day {
      if days.first <= day < pair.day { not is_new_on(before, after, pair.bull, pair.cow, day) }
    }
}

pub spec fn has_pair(pairs: [NewPair], bull: AnimalId, cow: AnimalId) -> Bool {
  any pair in pairs { pair.bull == bull and pair.cow == cow }
}

spec fn has_all_of(
  pairs: [NewPair],
  before: Studbook,
  after: Studbook,
  bull: AnimalId,
  days: Span,
) -> Bool {
  every cow: AnimalId {
    every day: Day {
      if days.has(day) and is_new_on(before, after, bull, cow, day) { has_pair(pairs, bull, cow) }
    }
  }
}

spec fn is_diary_of(diary: Diary, studbook: Studbook, id: AnimalId, sex: Sex, days: Span) -> Bool {
  is_ancestry_of(diary.ancestry, studbook.pedigree, id)
    and diary.first == days.first
    and diary.places.size == days.last - days.first + 1
    and every day: Day {
      if days.has(day) {
        diary.places[day - days.first] == place_of(studbook.book, id, sex, day)
      }
    }
}

spec fn is_breeder(it: Breeder, before: Studbook, after: Studbook, sex: Sex, days: Span) -> Bool {
  is_diary_of(it.before, before, it.id, sex, days)
    and is_diary_of(it.after, after, it.id, sex, days)
}

// The earliest comes first.
pub fn new_pairs(before: Studbook, after: Studbook, today: Day) -> List<NewPair> {
  claim every pair in result {
    is_right(pair, before, after, Span { first: today - 300, last: today })
  }

  claim every bull: AnimalId {
    every cow: AnimalId {
      every day: Day {
        if today - 300 <= day <= today and is_new_on(before, after, bull, cow, day) {
          has_pair(result, bull, cow)
        }
      }
    }
  }

  days = Span { first: today - days_checked, last: today }
  cows = breeders_on(before, after, :female, days)
  bulls = breeders_on(before, after, :male, days)
  var pairs = List<NewPair>()
  for at, bull in bulls {
    invariant every done in bulls[..at] { has_all_of(pairs, before, after, done.id, days) }

    pairs.append(pairs_of(before, after, bull, cows, days))
  }

  prove every bull: AnimalId { has_all_of(pairs, before, after, bull, days) }

  pairs.sorted_by(pair => pair.day)
}

fn pairs_of(
  before: Studbook,
  after: Studbook,
  bull: Breeder,
  cows: [Breeder],
  days: Span,
) -> List<NewPair> {
  proved require is_breeder(bull, before, after, :male, days)
  proved require every cow in cows { is_breeder(cow, before, after, :female, days) }
  claim every pair in result { is_right(pair, before, after, days) }
  claim every cow in cows {
    every day: Day {
      if days.has(day) and is_new_on(before, after, bull.id, cow.id, day) {
        has_pair(result, bull.id, cow.id)
      }
    }
  }

  var pairs = List<NewPair>()
  for cow in cows {
    if new_pair(before, after, bull, cow, days) is some(pair) { pairs.push(pair) }
  }

  pairs
}

// Kinship is the slow part, so it's left until the two are known to meet.
fn new_pair(
  before: Studbook,
  after: Studbook,
  bull: Breeder,
  cow: Breeder,
  days: Span,
) -> NewPair? {
  proved require is_breeder(bull, before, after, :male, days)
  proved require is_breeder(cow, before, after, :female, days)
  claim if result is some(pair) {
    (pair.bull, pair.cow) == (bull.id, cow.id) and is_right(pair, before, after, days)
  }

  claim every day: Day {
    if days.has(day) and is_new_on(before, after, bull.id, cow.id, day) { result is not none }
  }

  var day = try first_meeting(bull, cow, days)
  kinship = kinship_in(after, bull.id, cow.id, bull.after, cow.after)
  if not kinship.is_close() { return none }
  if kinship_in(before, bull.id, cow.id, bull.before, cow.before).is_close() {
    day = try first_meeting(bull, cow, days, only_new: true)
  }

  pasture = bull.after.place_on(day) else panic("they meet somewhere")
  NewPair { bull: bull.id, cow: cow.id, kinship, day, pasture }
}

fn kinship_in(
  studbook: Studbook,
  bull: AnimalId,
  cow: AnimalId,
  his: Diary,
  hers: Diary,
) -> Kinship {
  proved require is_ancestry_of(his.ancestry, studbook.pedigree, bull)
    and is_ancestry_of(hers.ancestry, studbook.pedigree, cow)
  claim is_kinship_of(result, studbook.pedigree, bull, cow)

  proof kinship_is_right(studbook.pedigree, Couple {
    one: bull,
    other: cow,
    ones: his.ancestry,
    others: hers.ancestry,
  })

  kinship_of(his.ancestry, hers.ancestry)
}

fn first_meeting(bull: Breeder, cow: Breeder, days: Span, only_new: Bool = false) -> Day? {
  claim if result is some(first) { days.has(first) and meet(bull, cow, first, only_new) }
  claim every day: Day {
    if days.has(day) and meet(bull, cow, day, only_new) { result is some(first) and first <= day }
  }

  for day in days.first..=days.last {
    if meet(bull, cow, day, only_new) { return day }
  }

  none
}

fn meet(bull: Breeder, cow: Breeder, day: Day, only_new: Bool) -> Bool {
  bull.after.is_with(cow.after, day) and not (only_new and bull.before.is_with(cow.before, day))
}

fn Diary.is_with(self, other: Diary, day: Day) -> Bool {
  @place_on(day) is some(pasture) and other.place_on(day) == pasture
}

fn Diary.place_on(self, day: Day) -> PastureId? { @places[day - @first] }

fn breeders_on(before: Studbook, after: Studbook, sex: Sex, days: Span) -> List<Breeder> {
  claim every it in result { is_breeder(it, before, after, sex, days) }
  claim every id: AnimalId {
    every day: Day {
      if days.has(day) and place_of(after.book, id, sex, day) is not none {
        any it in result { it.id == id }
      }
    }
  }

  var found = List<Breeder>()
  for id, _ in after.book.animals {
    diary = diary_of(after, id, sex, days)
    if diary.places.any(place => place is not none) {
      found.push(Breeder { id, before: diary_of(before, id, sex, days), after: diary })
    }
  }

  found
}

fn diary_of(studbook: Studbook, id: AnimalId, sex: Sex, days: Span) -> Diary {
  claim is_diary_of(result, studbook, id, sex, days)

  places =
    List.filled_by(days.length(), at => breeding_place(studbook.book, id, sex, days.first + at))
  Diary { first: days.first, places, ancestry: studbook.pedigree.ancestry(id) }
}

fn breeding_place(book: Book, id: AnimalId, sex: Sex, day: Day) -> PastureId? {
  claim result == place_of(book, id, sex, day)

  animal = try book.animals.get(id)
  if animal.sex != sex or not breeding_days(animal).has(day) { return none }
  animal.track.pasture_on(day)
}
