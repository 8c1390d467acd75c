// A ranch's lists name only the cows, so a young calf is taken to have gone with its mother.
import ../animal { Animal }
import ../days { Day }
import ../track { PastureId, Track }
import ./ages { has_to_be_brought }

// Returns the days of her moves that it may have made too, in order.
pub fn days_to_follow(calf: Animal, mother: Animal) -> List<Day> {
  mother.track.moves.keys()
    .filter(day => has_to_be_brought(calf, day) and mother.track.is_on_ranch(day))
    .sorted()
}

// Returns all of the calf's moves for the day, given those that it `had`. `settled` are those of
// its mother's that the book already had, which it has either made or been left behind by.
pub fn moves_with(
  had: [PastureId],
  calf: Track,
  mother: Track,
  day: Day,
  settled: [PastureId],
) -> List<PastureId> {
  var moves: List<PastureId> = had
  hers = mother.moves_on(day)
  if moves == settled and morning(calf, day) == morning(mother, day) { return hers }

  var her_pasture = settled.last() else morning(mother, day)
  for to in moves_after(settled, hers) {
    if (moves.last() else morning(calf, day)) == her_pasture { moves.push(to) }
    her_pasture = to
  }

  moves
}

pub fn morning(track: Track, day: Day) -> PastureId {
  track.pasture_on(day - 1) else track.first_pasture
}

// Returns the moves that come after the last of the settled ones.
fn moves_after(settled: [PastureId], moves: [PastureId]) -> List<PastureId> {
  var passed = 0
  for turn, to in moves {
    if passed == settled.size { return moves[turn..] }
    if to == settled[passed] { passed += 1 }
  }

  []
}
