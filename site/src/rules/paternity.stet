// Counts back from a birth to find which bulls were with the mother.
import ./animal { Animal, AnimalId, Outcome, counts_as_bull }
import ./book { Book }
import ./days { Day, Span }
import ./gestation { conception_window }

pub data Paternity {
  fathers: List<AnimalId>,
  // Only a test confirms a father. A lone bull in the pasture is still just a possible one.
  is_confirmed: Bool = false,
  // It's true if the father may be a bull that the book doesn't place with the mother.
  is_open: Bool = false,
}

// The brief's rule, in its own words.
pub spec fn shared_her_pasture(book: Book, bull: Animal, calf: Animal) -> Bool {
  calf.mother is some(id) and book.animals.get(id) is some(mother) and any day: Day {
    calf.born - 300 <= day <= calf.born - 265 and was_with(bull, mother, day)
  }
}

pub spec fn was_with(bull: Animal, cow: Animal, day: Day) -> Bool {
  counts_as_bull(bull, day) and bull.track.met(cow.track, day)
}

pub spec fn has_result(calf: Animal, bull: AnimalId, outcome: Outcome) -> Bool {
  any test in calf.tests { test.bull == bull and test.outcome == outcome }
}

// The audit refuses a second one.
pub spec fn confirmed_father(calf: Animal) -> AnimalId? {
  calf.tests.first_where(test => test.outcome == :confirmed)?.bull
}

pub spec fn may_be_father(book: Book, calf: Animal, id: AnimalId) -> Bool {
  if confirmed_father(calf) is some(father) { return id == father }
  book.animals.get(id) is some(bull)
    and shared_her_pasture(book, bull, calf)
    and not has_result(calf, id, :excluded)
}

spec fn mother_was_on_record(book: Book, calf: Animal) -> Bool {
  calf.mother is some(id) and book.animals.get(id) is some(mother) and every day: Day {
    if calf.born - 300 <= day <= calf.born - 265 { mother.track.is_on_ranch(day) }
  }
}

// Says that the father can't be a bull whom the book doesn't name.
pub spec fn father_is_on_record(book: Book, calf: Animal) -> Bool {
  confirmed_father(calf) is not none
    or (mother_was_on_record(book, calf) and any id: AnimalId { may_be_father(book, calf, id) })
}

// Says that it lists just those who may be the father, and is never passed off as complete if it's
// empty, or the mother was away for a day.
pub spec fn is_paternity_of(found: Paternity, book: Book, calf: Animal) -> Bool {
  found.is_confirmed == (confirmed_father(calf) is not none)
    and found.is_open != father_is_on_record(book, calf)
    and every id: AnimalId { found.fathers.has(id) == may_be_father(book, calf, id) }
}

pub fn paternity_of(book: Book, calf: Animal) -> Paternity {
  claim is_paternity_of(result, book, calf)

  // That says who's listed, and not how often.
  claim if result.is_confirmed { result.fathers.size == 1 }

  if calf.tests.first_where(test => test.outcome == :confirmed) is some(test) {
    return Paternity { fathers: [test.bull], is_confirmed: true }
  }

  unknown = Paternity { fathers: [], is_open: true }
  mother = book.animals.get(calf.mother else return unknown) else return unknown
  window = conception_window(calf.born)

  var fathers = List<AnimalId>()
  for id, bull in book.animals {
    if were_together(bull, mother, window) and not calf.has_excluded(id) { fathers.push(id) }
  }

  was_here = mother.track.is_on_ranch(window.first) and mother.track.is_on_ranch(window.last)
  Paternity { fathers, is_open: fathers.is_empty() or not was_here }
}

fn could_serve(bull: Animal, cow: Animal, day: Day) -> Bool {
  claim result == was_with(bull, cow, day)

  bull.is_bull(day) and bull.track.shares_a_pasture(cow.track, day)
}

pub fn were_together(bull: Animal, cow: Animal, span: Span) -> Bool {
  claim result == (any day: Day { span.has(day) and was_with(bull, cow, day) })

  // Few of a herd are bulls, so most can be passed over without a look at each day.
  if bull.sex != :male or bull.of_age_from() > span.last { return false }
  if (bull.castrated else span.first) < span.first { return false }
  if (bull.track.last_day else span.first) < span.first { return false }

  for day in span.first..=span.last {
    if could_serve(bull, cow, day) { return true }
  }

  false
}

// Returns the runs of days within `span` on which the bull could have served the cow.
pub fn days_together(bull: Animal, cow: Animal, span: Span) -> List<Span> {
  var runs = List<Span>()
  for day in span.first..=span.last {
    if not could_serve(bull, cow, day) { continue }
    if runs.last()?.last == day - 1 {
      runs[runs.size - 1].last = day
    } else {
      runs.push(Span { first: day, last: day })
    }
  }

  runs
}
