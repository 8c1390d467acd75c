// A calf that was given the wrong mother or birthday was given the wrong moves too.
import ../animal { Animal }
import ../book { Animals }
import ../days { Day }
import ../details { Details }
import ../track { MovesByDay }
import ./ages { age_on }
import ./shared_moves { are_last_of, are_shared, given_moves, given_on, is_at_foot, shared_on }

// Up to the day that a calf first went its own way, its moves only follow from its birth. So if the
// birth was wrong, those are worked out again.
pub fn reworked_moves(was: Animal, now: Animal, animals: Animals) -> MovesByDay {
  claim every day, to in was.track.all_moves() {
    result.get(day) == to
      or is_at_foot(animals, was, day, to)
      or is_birthday_with_her(animals, was, day)
  }

  claim every day, to in result {
    was.track.route(day) == to or is_at_foot(animals, now, day, to)
  }

  claim if now.mother == was.mother {
    every day: Day {
      if day - now.born > 180 { (result.get(day) else []) == was.track.route(day) }
    }
  }

  claim if has_just_her_moves(animals, was)
      and now.is_born_here
      and (now.born, now.mother) != (was.born, was.mother) {
    every day: Day {
      (now.mother == was.mother and day - now.born > 180)
        or (result.get(day) else []) == given_on(animals, now, day)
    }
  }

  var moves = was.track.all_moves()
  is_same_mother = now.mother == was.mother
  if not (was.is_born_here and now.is_born_here) or (is_same_mother and now.born == was.born) {
    return moves
  }

  var followed = given_moves(was, animals)
  if moves.get(was.born) is some(first_moves) and spent_birthday_with_her(was, animals) {
    followed[was.born] = first_moves
  }

  differences = (followed.keys() + moves.keys()).filter(day => followed.get(day) != moves.get(day))
  parted = differences.min()
  prove every day, to in moves { has_come(parted, day) or followed.get(day) == to }

  // A move with the right mother may have been recorded for the calf too, so only the foreman drops
  // it.
  moves.retain((day, _) => has_come(parted, day) or (is_same_mother and day > now.born))
  spec retained = moves
  given = given_moves(now, animals)
  for day, to in given {
    invariant every done: Day {
      moves.get(done)
        == if given.has(done) and not _rest.has(done) and not has_come(parted, done) {
          given.get(done)
        } else {
          retained.get(done)
        }
    }

    if not has_come(parted, day) { moves[day] = to }
  }

  moves
}

fn spent_birthday_with_her(calf: Animal, animals: Animals) -> Bool {
  claim result == is_birthday_with_her(animals, calf, calf.born)

  hers = (animals.get(calf.mother else return false) else return false).track
  hers.is_on_ranch(calf.born) and hers.moves_on(calf.born).ends_with(calf.track.moves_on(calf.born))
}

fn has_come(first: Day?, day: Day) -> Bool { first is some(it) and it <= day }

// Returns the moves that a calf shared with its mother, and that an earlier birthday would put past
// its 180th day.
pub fn outgrown_moves(was: Animal, details: Details, animals: Animals) -> MovesByDay {
  claim are_outgrown(animals, was, details, result)

  var outgrown = MovesByDay()
  id = was.mother else return outgrown
  if details.mother != id { return outgrown }
  for day, _ in was.track.moves {
    shared = shared_on(was, animals[id], day)
    if age_on(day, details.born) == :grown and not shared.is_empty() { outgrown[day] = shared }
  }

  outgrown
}

// Says that it's the calf's birthday, and it made whatever moves it has for that day with its
// mother. She may have made others before it was born.
pub spec fn is_birthday_with_her(animals: Animals, calf: Animal, day: Day) -> Bool {
  day == calf.born
    and calf.mother is some(id)
    and animals.get(id) is some(mother)
    and mother.track.is_on_ranch(day)
    and are_last_of(calf.track.route(day), mother.track.route(day))
}

pub spec fn has_just_her_moves(animals: Animals, calf: Animal) -> Bool {
  calf.is_born_here and every day: Day {
    calf.track.route(day) == given_on(animals, calf, day)
      or is_birthday_with_her(animals, calf, day)
  }
}

// Says that these are the moves that the calf shared with a mother who's kept, and that the
// corrected birthday puts past its 180th day.
pub spec fn are_outgrown(
  animals: Animals,
  was: Animal,
  details: Details,
  moves: MovesByDay,
) -> Bool {
  id = was.mother else return moves.is_empty()
  mother = animals.get(id) else return moves.is_empty()
  (every day, listed in moves {
    details.mother == id
      and day - details.born > 180
      and was.track.moves.has(day)
      and not listed.is_empty()
  })
    and every day, _ in was.track.moves {
      if details.mother == id and day - details.born > 180 {
        are_shared(moves.get(day) else [], was, mother, day)
      }
    }
}
