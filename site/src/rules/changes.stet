// Everything that the foreman can do to the book. A change gives a new book, or fails with a
// Refusal, so it's never half made.
import unicode
import ./animal { Animal, AnimalId, Exit, Test }
import ./at_foot/ages { age_on }
import ./at_foot/birthplaces { settle_birthplaces }
import ./at_foot/shared_moves {
  are_last_of, are_shared, drop_moves, given_moves, given_on, is_at_foot, shared_on, times,
}
import ./book { Animals, Book }
import ./calvings { adds_no_close_calving }
import ./castrations { adds_no_early_castration }
import ./checks { check_days, check_on_ranch, checked_book }
import ./days { Day }
import ./details { Details, described, details_of, has_same_details }
import ./refusal { Refusal }
import ./track { MovesByDay, PastureId, Track }

// The moves that the foreman was asked about, and whether he keeps them all or drops them all.
pub data Answer { moves: MovesByDay = Map(), keeps: Bool = true }

// `seen` is what the form said when it opened.
pub data Correction { id: AnimalId, seen: Details, details: Details, answer: Answer = Answer {} }

pub data Move { group: List<AnimalId>, to: PastureId, day: Day }

pub type Change =
  | rename_ranch(Text)
  | add_pasture(Text)
  | rename_pasture(PastureId, Text)
  | remove_pasture(PastureId)
  | add_animals(List<Details>)
  | correct_animal(Correction)
  | remove_animal(AnimalId)
  | add_move(Move)
  // An animal can be put in one pasture several times in a day. `repeat` counts those from 0.
  | remove_move(move: Move, repeat: Int)
  | add_test(calf: AnimalId, test: Test)
  | remove_test(calf: AnimalId, bull: AnimalId)
  | add_castration(List<AnimalId>, Day)
  | remove_castration(List<AnimalId>)
  | add_exit(List<AnimalId>, Exit, Day)
  | remove_exit(List<AnimalId>)

// Says that the change adds to this animal's history, or strikes from it.
pub spec fn names(change: Change, id: AnimalId) -> Bool {
  match change {
    :add_move(move) | :remove_move(move, _) => move.group.has(id)
    :add_castration(group, _)
      | :remove_castration(group)
      | :add_exit(group, _, _)
      | :remove_exit(group) => group.has(id)
    :add_test(calf, _) | :remove_test(calf, _) => calf == id
    else => false
  }
}

// Says that the change gives a calf another mother or birthday. One that was bought has no moves to
// work out again, though it may have some to drop.
spec fn corrects_birth(change: Change, was: Animal) -> Bool {
  change is :correct_animal(it)
    and it.id == was.id
    and (was.is_born_here or not it.answer.keeps)
    and (it.details.born, it.details.mother) != (was.born, was.mother)
}

// Says that the change is a correction by someone who has seen each of the animal's details.
spec fn corrects_as_seen(change: Change, was: Animal) -> Bool {
  change is :correct_animal(it)
    and it.id == was.id
    and (it.seen.tag, it.seen.name, it.seen.sex) == (was.tag, was.name, was.sex)
    and (it.seen.born, it.seen.mother) == (was.born, was.mother)
    and match it.seen.arrival {
      some(came) => not was.is_born_here
        and (came.day, came.pasture) == (was.track.entered, was.track.first_pasture)
      none => was.is_born_here
    }
}

// Says that the calf still has each of its moves, but for those that it made at its mother's foot.
spec fn keeps_own_moves(animals: Animals, was: Animal, now: Animal, answer: Answer) -> Bool {
  every day, _ in was.track.moves {
    now.track.route(day) == was.track.route(day)
      or is_at_foot(animals, was, day, was.track.route(day))
      or is_birthday_with_her(animals, was, day)
      or is_dropped(was, now, answer, day)
  }
}

// Says that the calf has no new move, but for those that its mother made in its first 180 days.
spec fn gains_only_moves_at_foot(
  animals: Animals,
  was: Animal,
  now: Animal,
  answer: Answer,
) -> Bool {
  every day, _ in now.track.moves {
    now.track.route(day) == was.track.route(day)
      or is_at_foot(animals, now, day, now.track.route(day))
      or is_dropped(was, now, answer, day)
  }
}

// Says that the foreman chose to drop some of this day's moves, and just those have gone.
spec fn is_dropped(was: Animal, now: Animal, answer: Answer, day: Day) -> Bool {
  not answer.keeps and answer.moves.get(day) is some(dropped) and every to: PastureId {
    times(now.track.route(day), to) == times(was.track.route(day), to) - times(dropped, to)
  }
}

// Says that these are the moves that the calf shared with a mother who's kept, and that the
// corrected birthday puts past its 180th day.
spec fn are_outgrown(animals: Animals, was: Animal, details: Details, moves: MovesByDay) -> Bool {
  id = was.mother else return moves.is_empty()
  mother = animals.get(id) else return moves.is_empty()
  (every day, listed in moves {
    details.mother == id
      and day - details.born > 180
      and was.track.moves.has(day)
      and not listed.is_empty()
  })
    and every day, _ in was.track.moves {
      if details.mother == id and day - details.born > 180 {
        are_shared(moves.get(day) else [], was, mother, day)
      }
    }
}

// Says that it's the calf's birthday, and it made whatever moves it has for that day with its
// mother. She may have made others before it was born.
spec fn is_birthday_with_her(animals: Animals, calf: Animal, day: Day) -> Bool {
  day == calf.born
    and calf.mother is some(id)
    and animals.get(id) is some(mother)
    and mother.track.is_on_ranch(day)
    and are_last_of(calf.track.route(day), mother.track.route(day))
}

spec fn has_just_her_moves(animals: Animals, calf: Animal) -> Bool {
  calf.is_born_here and every day: Day {
    calf.track.route(day) == given_on(animals, calf, day)
      or is_birthday_with_her(animals, calf, day)
  }
}

// Says that the calf has the moves that entering its birth now would give it, and any that were
// kept.
spec fn is_as_if_entered(animals: Animals, calf: Animal, answer: Answer) -> Bool {
  every day: Day {
    calf.track.route(day)
      == if answer.keeps and answer.moves.has(day) {
        answer.moves[day]
      } else {
        given_on(animals, calf, day)
      }
  }
}

// The last part says that a birth that was entered wrongly leaves no move behind, unless the
// foreman keeps it.
spec fn has_corrected_moves(animals: Animals, was: Animal, now: Animal, it: Correction) -> Bool {
  keeps_own_moves(animals, was, now, it.answer)
    and gains_only_moves_at_foot(animals, was, now, it.answer)
    and are_outgrown(animals, was, it.details, it.answer.moves)
    and if has_just_her_moves(animals, was)
        and now.is_born_here
        and (now.born, now.mother) != (was.born, was.mother) {
          is_as_if_entered(animals, now, it.answer)
        }
}

// Says that `now` is where the animal is moved on `day`, once the change has been made.
spec fn are_moves_after(change: Change, was: Animal, day: Day, now: [PastureId]) -> Bool {
  moves = was.track.route(day)
  match change {
    :add_move(move) if move.group.has(was.id) and day == move.day => now == moves + [move.to]
    :remove_move(move, repeat) if move.group.has(was.id) and day == move.day =>
      is_struck_out(moves, move.to, repeat, now)
    else => now == moves
  }
}

// Says that just that move has gone, if there was one.
spec fn is_struck_out(was: [PastureId], to: PastureId, repeat: Int, now: [PastureId]) -> Bool {
  opaque

  (any turn in 0..was.size {
    is_move_at(was, turn, to, repeat) and now == was[..turn] + was[turn + 1..]
  }) or (now == was and every turn in 0..was.size { not is_move_at(was, turn, to, repeat) })
}

spec fn is_move_at(moves: [PastureId], turn: Int, to: PastureId, repeat: Int) -> Bool {
  0 <= turn < moves.size and moves[turn] == to and moves[..turn].count(it => it == to) == repeat
}

spec fn tests_after(change: Change, was: Animal) -> [Test] {
  match change {
    :add_test(calf, test) if calf == was.id => was.tests + [test]
    :remove_test(calf, bull) if calf == was.id => was.tests.filter(test => test.bull != bull)
    else => was.tests
  }
}

spec fn castration_after(change: Change, was: Animal) -> Day? {
  match change {
    :add_castration(group, day) if group.has(was.id) => day
    :remove_castration(group) if group.has(was.id) => none
    else => was.castrated
  }
}

spec fn exit_after(change: Change, was: Animal) -> (Exit?, Day?) {
  match change {
    :add_exit(group, exit, day) if group.has(was.id) => (exit, day)
    :remove_exit(group) if group.has(was.id) => (none, none)
    else => (was.exit, was.track.last_day)
  }
}

// Says that an exit or a castration is still there, unless it has been struck out.
spec fn keeps_records(change: Change, was: Animal, now: Animal) -> Bool {
  (was.castrated is none or now.castrated == was.castrated or change is :remove_castration(_))
    and (was.exit is none
      or (now.exit, now.track.last_day) == (was.exit, was.track.last_day)
      or change is :remove_exit(_))
}

// Says that the change has done to this animal what it says, and nothing more.
spec fn is_outcome(change: Change, was: Animal, now: Animal) -> Bool {
  now.id == was.id
    and (corrects_birth(change, was)
      or every day: Day { are_moves_after(change, was, day, now.track.route(day)) })
    and now.tests == tests_after(change, was)
    and now.castrated == castration_after(change, was)
    and (now.exit, now.track.last_day) == exit_after(change, was)
    and keeps_records(change, was, now)
    and (has_same_details(was, now) or corrects_as_seen(change, was))
}

pub fn apply(book: Book, change: Change, today: Day) -> Book {
  claim if succeeds {
    every id, was in book.animals {
      if change == :remove_animal(id) {
        not result.animals.has(id)
      } else {
        result.animals.get(id) is some(now) and is_outcome(change, was, now)
      }
    }
  }

  claim if succeeds and change is not :add_animals(_) {
    every id, _ in result.animals { book.animals.has(id) }
  }

  claim if succeeds and change is :correct_animal(it) {
    has_corrected_moves(book.animals, book.animals[it.id], result.animals[it.id], it)
  }

  claim if succeeds { adds_no_early_castration(book, result) }
  claim if succeeds { adds_no_close_calving(book.animals, result.animals) }

  // A move leaves nobody of its group behind.
  claim if succeeds and change is :add_move(move) {
    every id in move.group { result.pasture_of(id, move.day) == move.to }
  }

  check_days(change.days(), today)

  var ranch = book.ranch, pastures = copy book.pastures, animals = copy book.animals
  match change {
    :rename_ranch(name) => ranch = unicode.trim(name)
    :add_pasture(name) => {
      id = PastureId(next_number(pastures.map((taken, _) => Int(taken))))
      pastures[id] = unicode.trim(name)
    }
    :rename_pasture(id, name) => {
      if not pastures.has(id) { fail Refusal.missing }
      pastures[id] = unicode.trim(name)
    }
    :remove_pasture(id) => {
      if animals.any((_, it) => it.track.has_been_in(id)) {
        fail Refusal.pasture_in_use(book.pasture_name(id))
      }

      pastures.retain((other, _) => other != id)
    }
    :add_animals(all) => for details in all {
      invariant every id, was in book.animals { identical(animals.get(id), some(was)) }

      add_animal(edit animals, details)
    }
    :correct_animal(it) => correct_animal(edit animals, it)
    :remove_animal(id) => {
      if animals.any((_, it) => it.mentions(id)) { fail Refusal.has_relatives(book.label(id)) }
      animals.retain((other, _) => other != id)
    }
    :add_move(move) => {
      if not pastures.has(move.to) { fail Refusal.missing }
      check_on_ranch(animals, move.group, move.day)
      change_each(edit animals, move.group, change)
    }
    :add_castration(group, day) | :add_exit(group, _, day) => {
      check_on_ranch(animals, group, day)
      change_each(edit animals, group, change)
    }
    :remove_move(move, _) => change_each(edit animals, move.group, change)
    :remove_castration(group) | :remove_exit(group) => change_each(edit animals, group, change)
    :add_test(calf, _) | :remove_test(calf, _) => change_each(edit animals, [calf], change)
  }

  prove every id, was in book.animals {
    if change == :remove_animal(id) {
      not animals.has(id)
    } else {
      animals.get(id) is some(now) and is_outcome(change, was, now)
    }
  }

  settle_birthplaces(edit animals)
  prove if change is :add_move(move) {
    every id in move.group {
      animals.get(id) is some(now)
        and now.track.is_on_ranch(move.day)
        and now.track.moves.get(move.day) == move.to
    }
  }

  checked_book(book, ranch, pastures, animals)
}

// Returns the days that a change would put in the book.
fn Change.days(self) -> List<Day> {
  match self {
    :add_animals(all) => all.flat_map(details => [details.born, details.entered()])
    :correct_animal(it) => [it.details.born, it.details.entered()]
    :add_move(move) => [move.day]
    :add_test(_, test) => [test.day]
    :add_castration(_, day) | :add_exit(_, _, day) => [day]
    else => []
  }
}

fn next_number(taken: [Int]) -> Int { (taken.max() else 0) + 1 }

pub fn next_id(animals: Animals) -> AnimalId {
  claim not animals.has(result)

  AnimalId(next_number(animals.map((taken, _) => Int(taken))))
}

fn change_each(edit animals: Animals, group: [AnimalId], change: Change) {
  proved require every id, animal in animals {
    animal.id == id and group.has(id) == names(change, id)
  }

  claim every id, _ in animals { (old animals).has(id) }
  claim if succeeds {
    every id, was in old animals {
      animals.get(id) is some(now) and is_outcome(change, was, now)
    }
  }

  if not group.all(id => animals.has(id)) { fail Refusal.missing }

  members = Set.of(group)
  for id, edit animal in animals {
    if members.has(id) { change_one(edit animal, change) }
  }
}

pub fn change_one(edit animal: Animal, change: Change) {
  proved require names(change, animal.id)
  claim if succeeds { is_outcome(change, old animal, animal) }

  match change {
    :add_move(move) =>
      animal.track.set_moves_on(move.day, animal.track.moves_on(move.day) + [move.to])
    :remove_move(move, repeat) => {
      moves = animal.track.moves_on(move.day)
      animal.track.set_moves_on(move.day, struck_out(moves, move.to, repeat))
    }
    :add_test(_, test) => animal.tests.push(test)
    :remove_test(_, bull) => animal.tests.retain(test => test.bull != bull)
    :add_castration(_, day) => {
      if animal.castrated is not none { fail Refusal.already_castrated(animal.label()) }
      animal.castrated = day
    }
    :remove_castration(_) => animal.castrated = none
    :add_exit(_, exit, day) => {
      if animal.exit is not none { fail Refusal.already_left(animal.label()) }
      animal.exit = exit
      animal.track.last_day = day
    }
    :remove_exit(_) => {
      animal.exit = none
      animal.track.last_day = none
    }
    else => panic("no other change adds to an animal's history, or strikes from it")
  }
}

fn struck_out(moves: [PastureId], to: PastureId, repeat: Int) -> List<PastureId> {
  claim is_struck_out(moves, to, repeat, result)

  for turn in 0..moves.size {
    if moves[turn] == to and moves[..turn].count(it => it == to) == repeat {
      return moves[..turn] + moves[turn + 1..]
    }
  }

  moves
}

fn add_animal(edit animals: Animals, details: Details) {
  claim every id, was in old animals { identical(animals.get(id), some(was)) }

  id = next_id(animals)
  var added = described(id, details, animals)
  added.track.set_all_moves(given_moves(added, animals))
  animals[id] = added
}

// Up to the day that a calf first went its own way, its moves only follow from its birth. So if the
// birth was wrong, those are worked out again.
fn corrected_moves(was: Animal, now: Animal, animals: Animals) -> MovesByDay {
  claim every day, to in was.track.all_moves() {
    result.get(day) == to
      or is_at_foot(animals, was, day, to)
      or is_birthday_with_her(animals, was, day)
  }

  claim every day, to in result {
    was.track.route(day) == to or is_at_foot(animals, now, day, to)
  }

  claim if now.mother == was.mother {
    every day: Day {
      if day - now.born > 180 { (result.get(day) else []) == was.track.route(day) }
    }
  }

  claim if has_just_her_moves(animals, was)
      and now.is_born_here
      and (now.born, now.mother) != (was.born, was.mother) {
    every day: Day {
      (now.mother == was.mother and day - now.born > 180)
        or (result.get(day) else []) == given_on(animals, now, day)
    }
  }

  var moves = was.track.all_moves()
  is_same_mother = now.mother == was.mother
  if not (was.is_born_here and now.is_born_here) or (is_same_mother and now.born == was.born) {
    return moves
  }

  var followed = given_moves(was, animals)
  if moves.get(was.born) is some(first_moves) and spent_birthday_with_her(was, animals) {
    followed[was.born] = first_moves
  }

  differences = (followed.keys() + moves.keys()).filter(day => followed.get(day) != moves.get(day))
  parted = differences.min()
  prove every day, to in moves { has_come(parted, day) or followed.get(day) == to }

  // A move with the right mother may have been recorded for the calf too, so only the foreman drops
  // it.
  moves.retain((day, _) => has_come(parted, day) or (is_same_mother and day > now.born))
  spec retained = moves
  given = given_moves(now, animals)
  for day, to in given {
    invariant every done: Day {
      moves.get(done)
        == if given.has(done) and not _rest.has(done) and not has_come(parted, done) {
          given.get(done)
        } else {
          retained.get(done)
        }
    }

    if not has_come(parted, day) { moves[day] = to }
  }

  moves
}

fn spent_birthday_with_her(calf: Animal, animals: Animals) -> Bool {
  claim result == is_birthday_with_her(animals, calf, calf.born)

  hers = (animals.get(calf.mother else return false) else return false).track
  hers.is_on_ranch(calf.born) and hers.moves_on(calf.born).ends_with(calf.track.moves_on(calf.born))
}

fn has_come(first: Day?, day: Day) -> Bool { first is some(it) and it <= day }

fn correct_animal(edit animals: Animals, correction: Correction) {
  proved require every id, animal in animals { animal.id == id }
  claim every other: AnimalId {
    other == correction.id or identical(animals.get(other), (old animals).get(other))
  }

  claim if succeeds {
    (old animals).get(correction.id) is some(before)
      and animals.get(correction.id) is some(after)
      and is_outcome(:correct_animal(correction), before, after)
      and has_corrected_moves(old animals, before, after, correction)
  }

  id = correction.id
  was = animals.get(id) else fail Refusal.missing
  if details_of(was) != correction.seen { fail Refusal.record_changed }
  answer = correction.answer
  if answer.moves != outgrown_moves(was, correction.details, animals) {
    fail Refusal.moves_undecided
  }

  animals[id] = corrected(was, described(id, correction.details, animals), correction, animals)
}

// Returns the moves that a calf shared with its mother, and that an earlier birthday would put past
// its 180th day.
pub fn outgrown_moves(was: Animal, details: Details, animals: Animals) -> MovesByDay {
  claim are_outgrown(animals, was, details, result)

  var outgrown = MovesByDay()
  id = was.mother else return outgrown
  if details.mother != id { return outgrown }
  for day, _ in was.track.moves {
    shared = shared_on(was, animals[id], day)
    if age_on(day, details.born) == :grown and not shared.is_empty() { outgrown[day] = shared }
  }

  outgrown
}

// Gives `now`, which has only what a form says, the history of `was`.
fn corrected(was: Animal, now: Animal, correction: Correction, animals: Animals) -> Animal {
  proved require (now.born, now.mother) == (correction.details.born, correction.details.mother)
  proved require are_outgrown(animals, was, correction.details, correction.answer.moves)
  claim has_corrected_moves(animals, was, result, correction)
  claim if (correction.answer.keeps and not was.is_born_here)
      or (now.born, now.mother) == (was.born, was.mother) {
    every day: Day { result.track.route(day) == was.track.route(day) }
  }

  var track = Track { ..now.track, last_day: was.track.last_day }
  moves = corrected_moves(was, now, animals)
  track.set_all_moves(moves)
  prove every day, _ in was.track.moves { was.track.all_moves().get(day) == was.track.route(day) }

  answer = correction.answer
  prove every day, listed in answer.moves {
    track.route(day) == was.track.route(day)
      and 0 <= day - was.born <= 180
      and every to: PastureId { times(listed, to) <= times(was.track.route(day), to) }
  }

  prove if has_just_her_moves(animals, was) {
    every day: Day {
      if now.mother == was.mother and day - now.born > 180 {
        (answer.moves.get(day) else []) == was.track.route(day)
      }
    }
  }

  if not answer.keeps { drop_moves(edit track, answer.moves) }
  Animal { ..now, track, castrated: was.castrated, exit: was.exit, tests: copy was.tests }
}
