// A calf is given its mother's moves by what the book knows at the time. A row that comes later can
// show that it wasn't with her. A file never removes a record, so those moves are only pointed out.
import ../animal { Animal, AnimalId }
import ../book { Animals, Book }
import ../checks { checked_book }
import ../days { Day }
import ../details { has_same_details }
import ../track { MovesByDay, PastureId }
import ./birthplaces { settle_birthplaces }
import ./following { OwnMoves, days_to_follow, morning, moves_with }
import ./shared_moves { drop_moves, shared_on, times, without }

// Each calf's moves that it wouldn't have been given if the new rows had come first.
pub type Doubts = Map<AnimalId, MovesByDay>

pub fn count_moves(doubts: Doubts) -> Int {
  doubts.values().sum(doubted => doubted.values().sum(moves => moves.size))
}

data CalfAndMother { calf: read Animal, mother: read Animal }

// Where the two are on a morning that finds them apart, and where she's moved that day, which may
// bring her to it.
data Separation { calf_in: PastureId, mother_in: PastureId, her_moves: List<PastureId> }

// Each calf's first days are gone through again. The oldest go first, since where a heifer would
// have been decides where her own calf is born.
pub fn doubts_after(before: Animals, loaded: Animals, own: OwnMoves) -> Doubts {
  var doubts = Doubts(), replayed = Animals()
  for id in before.keys().sorted_by(id => before[id].born) {
    mother_id = before[id].mother else continue
    was = CalfAndMother { calf: before[id], mother: before[mother_id] }
    mother = replayed.get(mother_id) else loaded[mother_id]
    var calf = copy loaded[id]
    if calf.is_born_here {
      calf.track.first_pasture =
        mother.track.pasture_on(calf.born) else panic("the load has been audited")
    }

    // If the file has her sale or death, her later moves are only among the book's.
    days = Set.of(days_to_follow(calf, mother) + days_to_follow(calf, was.mother))
    for day in days.keys().sorted() {
      moves = moves_if_first(was, CalfAndMother { calf, mother }, day, own.get((id, day)) else [])
      calf.track.set_moves_on(day, moves)
      lost = without(was.calf.track.moves_on(day), moves)
      if not lost.is_empty() { doubts.get_or_insert(id, Map())[day] = lost }
    }

    replayed[id] = calf
  }

  doubts
}

// Returns the calf's moves for the day, had the file come first. `was` is from the book, and `now`
// has the earlier days as they'd then be. The first of these rules that applies decides.
fn moves_if_first(
  was: CalfAndMother,
  now: CalfAndMother,
  day: Day,
  own: [PastureId],
) -> List<PastureId> {
  if not own.is_empty() { return moves_by_own_rows(was, now, day, own) }
  if stand_as_before(was, now, day) { return moves_left_standing(was, now, day) }
  moves_afresh(was, now, day)
}

// A calf that has rows of its own for a day doesn't follow its mother on it.
fn moves_by_own_rows(
  was: CalfAndMother,
  now: CalfAndMother,
  day: Day,
  own: [PastureId],
) -> List<PastureId> {
  had = was.calf.track.moves_on(day)
  loaded = now.calf.track.moves_on(day)

  // Rows that the book has are no news, unless a shared move takes the calf on from there.
  if loaded == had and own.last() == had.last() { return had }

  // The rows take the place of the shared moves, among any others that the book has.
  shared = shared_on(was.calf, was.mother, day)
  if had == shared { own } else { without(loaded, without(shared, own)) }
}

// While the file changes nothing between the two, the book's moves aren't doubted, though the calf
// may have been brought to its mother, or left behind. It follows just the moves that she gains.
fn moves_left_standing(was: CalfAndMother, now: CalfAndMother, day: Day) -> List<PastureId> {
  decided = was.mother.track.moves_on(day)
  moves_with(was.calf.track.moves_on(day), now.calf.track, now.mother.track, day, decided)
}

// Otherwise the shared moves count for nothing. The calf follows its mother as a new one would,
// unless she has left the ranch, or the book has a move of the calf's own for the day.
fn moves_afresh(was: CalfAndMother, now: CalfAndMother, day: Day) -> List<PastureId> {
  unshared = without(was.calf.track.moves_on(day), shared_on(was.calf, was.mother, day))
  follows = unshared.is_empty() and now.mother.track.is_on_ranch(day)
  if follows { moves_with([], now.calf.track, now.mother.track, day, []) } else { unshared }
}

// Says whether she's still on the ranch, and they're either still together or apart in the same
// way.
fn stand_as_before(was: CalfAndMother, now: CalfAndMother, day: Day) -> Bool {
  now.mother.track.is_on_ranch(day) and now.separation(day) == was.separation(day)
}

// Returns none if they begin the day together, as they do if it's born here on that day.
fn CalfAndMother.separation(self, day: Day) -> Separation? {
  (calf_in, mother_in) = (morning(@calf.track, day), morning(@mother.track, day))
  if calf_in == mother_in or (@calf.is_born_here and day == @calf.born) { return none }
  Separation { calf_in, mother_in, her_moves: @mother.track.moves_on(day) }
}

// Says that the animal has lost just these moves, and none of its other records.
spec fn has_lost_only(was: Animal, now: Animal, struck: MovesByDay) -> Bool {
  has_same_details(was, now)
    and (now.tests, now.castrated, now.exit) == (was.tests, was.castrated, was.exit)
    and now.track.last_day == was.track.last_day
    and (every day: Day {
      struck.has(day) or now.track.route(day) == was.track.route(day)
    })
    and every day, moves in struck {
      every to: PastureId {
        times(now.track.route(day), to)
          == max(0, times(was.track.route(day), to) - times(moves, to))
      }
    }
}

pub fn strike_out(book: Book, doubts: Doubts) -> Book {
  claim if succeeds {
    identical(result.pastures, book.pastures)
      and every id, _ in result.animals { book.animals.has(id) }
  }

  claim if succeeds {
    every id, was in book.animals {
      result.animals.get(id) is some(now)
        and has_lost_only(was, now, doubts.get(id) else MovesByDay())
    }
  }

  var animals = copy book.animals
  for id, moves in doubts {
    invariant every other, _ in animals { book.animals.has(other) }
    invariant every other, was in book.animals {
      animals.get(other) is some(now)
        and if doubts.has(other) and not _rest.has(other) {
          has_lost_only(was, now, doubts[other])
        } else {
          identical(now, was)
        }
    }

    drop_moves(edit animals[id].track, moves)
  }

  settle_birthplaces(edit animals)
  checked_book(book, book.ranch, copy book.pastures, animals)
}
