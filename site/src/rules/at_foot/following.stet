// A ranch's spreadsheets name only the cows, so a young calf is taken to have gone with its mother.
import ../animal { Animal, AnimalId }
import ../days { Day }
import ../draft { Draft }
import ../track { PastureId, Track }
import ./ages { has_to_be_brought }

// The moves that a file gives each animal on each day, in rows of its own.
pub type OwnMoves = Map<(AnimalId, Day), List<PastureId>>

// Moves each young calf with its mother, except on a day that it has rows of its own. Returns how
// many calves went. The oldest go first, since where a heifer was led decides where her own calf is
// born.
pub fn bring_calves(edit draft: Draft, own: OwnMoves) -> Int {
  var calves = 0
  for id in draft.animals.keys().sorted_by(id => draft.animals[id].born) {
    mother = draft.animals[id].mother else continue
    draft.settle_birthplace(id)
    var has_followed = false
    for day in days_to_follow(draft.animals[id], draft.animals[mother]) {
      if own.has((id, day)) { continue }
      decided = decided_moves(draft, id, mother, day, own)
      track = draft.animals[id].track
      moves = moves_with(track.moves_on(day), track, draft.animals[mother].track, day, decided)
      new = draft.add_moves(id, day, moves) catch _ { panic("it's on the ranch that day") }
      if new > 0 { has_followed = true }
    }

    if has_followed { calves += 1 }
  }

  calves
}

// Returns the mother's moves of this day that the book has already decided for the calf, which has
// either made them or been left behind.
fn decided_moves(
  draft: Draft,
  calf: AnimalId,
  mother: AnimalId,
  day: Day,
  own: OwnMoves,
) -> List<PastureId> {
  had = (draft.before.animals.get(mother) else return []).track.moves_on(day)
  if draft.before.animals.has(calf) { return had }

  // A calf that's born in the file follows all of them, and one that's bought in it follows just
  // those that the file lists.
  if draft.animals[calf].is_born_here { return [] }
  had.filter(to => not (own.get((mother, day)) is some(listed) and listed.has(to)))
}

// Returns the days of her moves that it may have made too, in order.
pub fn days_to_follow(calf: Animal, mother: Animal) -> List<Day> {
  mother.track.moves.keys()
    .filter(day => has_to_be_brought(calf, day) and mother.track.is_on_ranch(day))
    .sorted()
}

// Returns all of the calf's moves for the day, given those that it `had`. It makes each move of its
// mother's that isn't `decided`, if it's in her pasture at the time.
pub fn moves_with(
  had: [PastureId],
  calf: Track,
  mother: Track,
  day: Day,
  decided: [PastureId],
) -> List<PastureId> {
  var moves: List<PastureId> = had
  hers = mother.moves_on(day)
  if moves == decided and morning(calf, day) == morning(mother, day) { return hers }

  var her_pasture = decided.last() else morning(mother, day)
  for to in moves_after(decided, hers) {
    if (moves.last() else morning(calf, day)) == her_pasture { moves.push(to) }
    her_pasture = to
  }

  moves
}

// Returns the pasture that it began the day in.
pub fn morning(track: Track, day: Day) -> PastureId {
  track.pasture_on(day - 1) else track.first_pasture
}

// Returns the moves that come after the last of the decided ones.
fn moves_after(decided: [PastureId], moves: [PastureId]) -> List<PastureId> {
  var passed = 0
  for turn, to in moves {
    if passed == decided.size { return moves[turn..] }
    if to == decided[passed] { passed += 1 }
  }

  []
}
