// A young calf is given its mother's moves without anyone's saying that it made them, and the book
// doesn't tell those from the ones that were recorded. So when one comes into doubt, the foreman is
// asked.
import ./animal { Animal }
import ./changes { days_at_foot }
import ./days { Day }
import ./track { PastureId }

pub spec fn times(moves: [PastureId], to: PastureId) -> Int { moves.count(it => it == to) }

pub spec fn are_last_of(few: [PastureId], all: [PastureId]) -> Bool {
  few.size <= all.size and all[all.size - few.size..] == few
}

// Says that these are the moves that both made on this day, if it's one of the calf's first 180.
pub spec fn are_shared(moves: [PastureId], calf: Animal, mother: Animal, day: Day) -> Bool {
  if not (0 <= day - calf.born <= 180 and mother.track.is_on_ranch(day)) { return moves.is_empty() }
  its = calf.track.route(day)
  hers = mother.track.route(day)
  (moves == its or not are_last_of(its, hers))
    and every to: PastureId { times(moves, to) == min(times(its, to), times(hers, to)) }
}

pub fn shared_on(calf: Animal, mother: Animal, day: Day) -> List<PastureId> {
  claim are_shared(result, calf, mother, day)

  if not (0 <= day - calf.born <= days_at_foot and mother.track.is_on_ranch(day)) { return [] }
  moves = calf.track.moves_on(day)
  without(moves, without(moves, mother.track.moves_on(day)))
}

// Takes one move out of a day's for each of the others, the earliest first.
pub fn without(moves: [PastureId], others: [PastureId]) -> List<PastureId> {
  claim every to: PastureId {
    times(result, to) == max(0, times(moves, to) - times(others, to))
  }

  claim if others.is_empty() { result == moves }
  claim if are_last_of(moves, others) { result.is_empty() }

  var left: List<PastureId> = moves
  for other in others {
    if left.find(other) is some(turn) { left.remove(turn) }
  }

  prove if left.first() is some(to) {
    times(left, to) > 0 and every at in 0..=others.size {
      times(others, to) == times(others[..at], to) + times(others[at..], to)
    }
  }

  left
}
