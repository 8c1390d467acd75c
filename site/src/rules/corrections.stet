// Puts an animal's details right, and keeps its history.
import ./animal { Animal, AnimalId }
import ./at_foot/corrected_births {
  are_outgrown, has_just_her_moves, is_birthday_with_her, outgrown_moves, reworked_moves,
}
import ./at_foot/shared_moves { drop_moves, given_on, is_at_foot, times }
import ./book { Animals }
import ./days { Day }
import ./details { Details, described, details_of }
import ./refusal { Refusal }
import ./track { MovesByDay, PastureId, Track }

// `seen` is what the form said when it opened.
pub data Correction {
  id: AnimalId,
  seen: Details,
  details: Details,
  answer: KeepOrDrop = KeepOrDrop {},
}

// The foreman's answer to whether a calf keeps the moves that it has outgrown, or drops them all.
pub data KeepOrDrop { outgrown: MovesByDay = Map(), keeps: Bool = true }

pub fn apply_correction(edit animals: Animals, correction: Correction) {
  proved require every id, animal in animals { animal.id == id }
  claim every other: AnimalId {
    other == correction.id or identical(animals.get(other), (old animals).get(other))
  }

  claim if succeeds {
    (old animals).get(correction.id) is some(before)
      and animals.get(correction.id) is some(after)
      and corrects_as_seen(correction, before)
      and has_same_history(correction, before, after)
      and has_corrected_moves(old animals, before, after, correction)
  }

  id = correction.id
  was = animals.get(id) else fail Refusal.missing
  if details_of(was) != correction.seen { fail Refusal.record_changed }
  answer = correction.answer
  if answer.outgrown != outgrown_moves(was, correction.details, animals) {
    fail Refusal.moves_undecided
  }

  now = described(id, correction.details, animals)
  animals[id] = with_history(was, now, correction, animals)
}

// Gives `now`, which has only what a form says, the history of `was`.
fn with_history(was: Animal, now: Animal, correction: Correction, animals: Animals) -> Animal {
  proved require (now.born, now.mother) == (correction.details.born, correction.details.mother)
  proved require are_outgrown(animals, was, correction.details, correction.answer.outgrown)
  claim has_corrected_moves(animals, was, result, correction)
  claim if (correction.answer.keeps and not was.is_born_here)
      or (now.born, now.mother) == (was.born, was.mother) {
    every day: Day { result.track.route(day) == was.track.route(day) }
  }

  var track = Track { ..now.track, last_day: was.track.last_day }
  moves = reworked_moves(was, now, animals)
  track.set_all_moves(moves)
  prove every day, _ in was.track.moves { was.track.all_moves().get(day) == was.track.route(day) }

  answer = correction.answer
  prove every day, listed in answer.outgrown {
    track.route(day) == was.track.route(day)
      and 0 <= day - was.born <= 180
      and every to: PastureId { times(listed, to) <= times(was.track.route(day), to) }
  }

  prove if has_just_her_moves(animals, was) {
    every day: Day {
      if now.mother == was.mother and day - now.born > 180 {
        (answer.outgrown.get(day) else []) == was.track.route(day)
      }
    }
  }

  if not answer.keeps { drop_moves(edit track, answer.outgrown) }
  Animal { ..now, track, castrated: was.castrated, exit: was.exit, tests: copy was.tests }
}

// Says that the correction gives a calf another mother or birthday. One that was bought has no
// moves to work out again, though it may have some to drop.
pub spec fn corrects_birth(it: Correction, was: Animal) -> Bool {
  it.id == was.id
    and (was.is_born_here or not it.answer.keeps)
    and (it.details.born, it.details.mother) != (was.born, was.mother)
}

// Says that the correction is by someone who has seen each of the animal's details.
pub spec fn corrects_as_seen(it: Correction, was: Animal) -> Bool {
  it.id == was.id
    and (it.seen.tag, it.seen.name, it.seen.sex) == (was.tag, was.name, was.sex)
    and (it.seen.born, it.seen.mother) == (was.born, was.mother)
    and match it.seen.arrival {
      some(came) => not was.is_born_here
        and (came.day, came.pasture) == (was.track.entered, was.track.first_pasture)
      none => was.is_born_here
    }
}

// Says that the animal has the records that it had, apart from moves that follow from its birth.
spec fn has_same_history(it: Correction, was: Animal, now: Animal) -> Bool {
  now.id == was.id
    and (corrects_birth(it, was) or every day: Day { now.track.route(day) == was.track.route(day) })
    and (now.tests, now.castrated) == (was.tests, was.castrated)
    and (now.exit, now.track.last_day) == (was.exit, was.track.last_day)
}

// The last part says that a birth that was entered wrongly leaves no move behind, unless the
// foreman keeps it.
pub spec fn has_corrected_moves(
  animals: Animals,
  was: Animal,
  now: Animal,
  it: Correction,
) -> Bool {
  keeps_own_moves(animals, was, now, it.answer)
    and gains_only_moves_at_foot(animals, was, now, it.answer)
    and are_outgrown(animals, was, it.details, it.answer.outgrown)
    and if has_just_her_moves(animals, was)
        and now.is_born_here
        and (now.born, now.mother) != (was.born, was.mother) {
          is_as_if_entered(animals, now, it.answer)
        }
}

// Says that the calf still has each of its moves, but for those that it made at its mother's foot.
spec fn keeps_own_moves(animals: Animals, was: Animal, now: Animal, answer: KeepOrDrop) -> Bool {
  every day, _ in was.track.moves {
    now.track.route(day) == was.track.route(day)
      or is_at_foot(animals, was, day, was.track.route(day))
      or is_birthday_with_her(animals, was, day)
      or is_dropped(was, now, answer, day)
  }
}

// Says that the calf has no new move, but for those that its mother made in its first 180 days.
spec fn gains_only_moves_at_foot(
  animals: Animals,
  was: Animal,
  now: Animal,
  answer: KeepOrDrop,
) -> Bool {
  every day, _ in now.track.moves {
    now.track.route(day) == was.track.route(day)
      or is_at_foot(animals, now, day, now.track.route(day))
      or is_dropped(was, now, answer, day)
  }
}

// Says that the foreman chose to drop some of this day's moves, and just those have gone.
spec fn is_dropped(was: Animal, now: Animal, answer: KeepOrDrop, day: Day) -> Bool {
  not answer.keeps and answer.outgrown.get(day) is some(dropped) and every to: PastureId {
    times(now.track.route(day), to) == times(was.track.route(day), to) - times(dropped, to)
  }
}

// Says that the calf has the moves that entering its birth now would give it, and any that were
// kept.
spec fn is_as_if_entered(animals: Animals, calf: Animal, answer: KeepOrDrop) -> Bool {
  every day: Day {
    calf.track.route(day)
      == if answer.keeps and answer.outgrown.has(day) {
        answer.outgrown[day]
      } else {
        given_on(animals, calf, day)
      }
  }
}
