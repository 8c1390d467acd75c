// A young calf is given its mother's moves without anyone's saying that it made them, and the book
// doesn't tell those from the ones that were recorded. So when one comes into doubt, the foreman is
// asked.
import ../animal { Animal }
import ../book { Animals }
import ../days { Day }
import ../track { MovesByDay, PastureId, Track }
import ./ages { age_on }

// A birth may be written down after the mother has moved on, and her calf will have gone too.
pub fn given_moves(calf: Animal, animals: Animals) -> MovesByDay {
  claim every day, to in result { not to.is_empty() and is_at_foot(animals, calf, day, to) }
  claim if calf.is_born_here {
    every day: Day { (result.get(day) else []) == given_on(animals, calf, day) }
  }

  if not calf.is_born_here { return Map() }
  mother = calf.mother else panic("a calf that was born here has a mother")
  var moves = animals[mother].track.moves_made()

  // Its birthplace already accounts for her moves on its birthday.
  moves.retain((day, _) => age_on(day, calf.born) == :at_foot)
  moves
}

// Returns the moves that the calf and its mother both made on this day.
pub fn shared_on(calf: Animal, mother: Animal, day: Day) -> List<PastureId> {
  claim are_shared(result, calf, mother, day)

  // The birthday counts, since the two may have been moved together after the birth.
  is_young = age_on(day, calf.born) is :newborn | :at_foot
  if not (is_young and mother.track.is_on_ranch(day)) { return [] }
  moves = calf.track.moves_on(day)
  without(moves, without(moves, mother.track.moves_on(day)))
}

pub fn drop_moves(edit track: Track, dropped: MovesByDay) {
  claim (track.entered, track.first_pasture, track.last_day)
    == old (track.entered, track.first_pasture, track.last_day)
  claim every day: Day {
    dropped.has(day) or track.route(day) == (old track).route(day)
  }

  claim every day, moves in dropped {
    (every to: PastureId {
      times(track.route(day), to) == max(0, times((old track).route(day), to) - times(moves, to))
    }) and (moves != (old track).route(day) or track.route(day).is_empty())
  }

  for day, moves in dropped { track.set_moves_on(day, without(track.moves_on(day), moves)) }
}

// Takes one move out of a day's for each of the others, the earliest first.
pub fn without(moves: [PastureId], others: [PastureId]) -> List<PastureId> {
  claim every to: PastureId {
    times(result, to) == max(0, times(moves, to) - times(others, to))
  }

  claim if others.is_empty() { result == moves }
  claim if are_last_of(moves, others) { result.is_empty() }

  var left: List<PastureId> = moves
  for other in others {
    if left.find(other) is some(turn) { left.remove(turn) }
  }

  prove if left.first() is some(to) {
    times(left, to) > 0 and every at in 0..=others.size {
      times(others, to) == times(others[..at], to) + times(others[at..], to)
    }
  }

  left
}

pub spec fn is_at_foot(animals: Animals, calf: Animal, day: Day, moves: [PastureId]) -> Bool {
  0 < day - calf.born <= 180
    and calf.mother is some(id)
    and animals.get(id) is some(mother)
    and mother.track.is_on_ranch(day)
    and mother.track.route(day) == moves
}

// The moves that a calf is given for this day, if its birth is recorded late.
pub spec fn given_on(animals: Animals, calf: Animal, day: Day) -> [PastureId] {
  id = calf.mother else return []
  mother = animals.get(id) else return []
  if 0 < day - calf.born <= 180 and mother.track.is_on_ranch(day) {
    mother.track.route(day)
  } else {
    []
  }
}

pub spec fn times(moves: [PastureId], to: PastureId) -> Int { moves.count(it => it == to) }

pub spec fn are_last_of(few: [PastureId], all: [PastureId]) -> Bool {
  few.size <= all.size and all[all.size - few.size..] == few
}

// Says that these are the moves that both made on this day, if it's one of the calf's first 180.
pub spec fn are_shared(moves: [PastureId], calf: Animal, mother: Animal, day: Day) -> Bool {
  if not (0 <= day - calf.born <= 180 and mother.track.is_on_ranch(day)) { return moves.is_empty() }
  its = calf.track.route(day)
  hers = mother.track.route(day)
  (moves == its or not are_last_of(its, hers))
    and every to: PastureId { times(moves, to) == min(times(its, to), times(hers, to)) }
}
