// Who'd be in a move's destination, on its day and on each day since, if the move were recorded.
import ./animal { Animal, AnimalId }
import ./book { Book }
import ./changes { Move }
import ./days { Day, Span, earliest }
import ./track { PastureId }

// The days that an animal would spend there because of the move. `walker` is the one of the group
// who'd bring it, which is itself unless it would be born there.
pub data Visit { walker: AnimalId, days: Span }

pub data Visits { to: PastureId, of: Map<AnimalId, Visit> }

pub fn visits_of(book: Book, move: Move, today: Day) -> Visits {
  claim result.to == move.to
  claim every id, animal in book.animals {
    if move.group.has(id) and animal.track.is_on_ranch(move.day) {
      result.of.get(id)?.days == animal.track.stay_from(move.to, move.day, today)
    } else {
      not result.of.has(id) or (animal.is_born_here and animal.born >= move.day)
    }
  }

  claim every _, visit in result.of { visit.days.first >= move.day }

  var of = Map<AnimalId, Visit>()
  for id in move.group {
    track = book.animals.get(id)?.track else continue
    if track.is_on_ranch(move.day) {
      of[id] = Visit { walker: id, days: track.stay_from(move.to, move.day, today) }
    }
  }

  add_calves(edit of, book, move, today)
  Visits { to: move.to, of }
}

// A calf is born wherever its mother is, so her move can change where it begins. The oldest go
// first, since their own calves follow from them.
fn add_calves(edit visits: Map<AnimalId, Visit>, book: Book, move: Move, today: Day) {
  claim every id, visit in old visits { visits.get(id) == visit }
  claim every id, visit in visits {
    (old visits).has(id)
      or (book.animals.get(id) is some(calf)
        and calf.is_born_here
        and move.day <= calf.born <= visit.days.first)
  }

  born_since = book.animals.keys().filter(id => book.animals[id].born >= move.day)
  for id in born_since.sorted_by(id => book.animals[id].born) {
    calf = book.animals[id]
    if not calf.is_born_here or visits.has(id) { continue }
    if calf.track.first_pasture == move.to or calf.track.moves.has(calf.born) { continue }
    hers = visits.get(calf.mother else continue) else continue
    if hers.days.has(calf.born) {
      visits[id] = Visit { ..hers, days: calf.track.stay_from(move.to, calf.born, today) }
    }
  }
}

pub spec fn Visits.is_brought(self, animal: Animal, day: Day) -> Bool {
  @of.get(animal.id) is some(visit) and visit.days.has(day)
}

// Says that it would be there on this day, whether by the move or by the book's other records.
pub spec fn Visits.is_there(self, animal: Animal, day: Day) -> Bool {
  @is_brought(animal, day) or animal.track.pasture_on(day) == @to
}

pub fn Visits.first_day_there(self, animal: Animal, span: Span) -> Day? {
  claim if result is some(first) { span.has(first) and @is_there(animal, first) }
  claim every day: Day {
    if span.has(day) and @is_there(animal, day) { result is some(first) and first <= day }
  }

  recorded = animal.track.first_day_in(@to, span)
  days = (@of.get(animal.id) else return recorded).days.within(span)
  if days.is_empty() { recorded } else { earliest(recorded, days.first) }
}

// Returns the days from the first visit's beginning to the last one's end.
pub fn Visits.days(self) -> Span {
  claim every _, visit in @of {
    result.first <= visit.days.first and visit.days.last <= result.last
  }

  var all = Span { first: Int.max_value(), last: Int.min_value() }
  for _, visit in @of {
    all = Span { first: min(all.first, visit.days.first), last: max(all.last, visit.days.last) }
  }

  all
}
