// Everything that the foreman can do to the book. A change gives a new book, or fails with a
// Refusal, so it's never half made.
import unicode
import ./animal { Animal, AnimalId, Exit, Test }
import ./at_foot/birthplaces { settle_birthplaces }
import ./at_foot/shared_moves { given_moves }
import ./book { Animals, Book }
import ./calvings { adds_no_close_calving }
import ./castrations { adds_no_early_castration }
import ./checks { check_days, check_on_ranch, checked_book }
import ./corrections {
  Correction, apply_correction, corrects_as_seen, corrects_birth, has_corrected_moves,
}
import ./days { Day }
import ./details { Details, described, has_same_details }
import ./refusal { Refusal }
import ./track { PastureId }

pub data Move { group: List<AnimalId>, to: PastureId, day: Day }

pub type Change =
  | rename_ranch(Text)
  | add_pasture(Text)
  | rename_pasture(PastureId, Text)
  | remove_pasture(PastureId)
  | add_animals(List<Details>)
  | correct_animal(Correction)
  | remove_animal(AnimalId)
  | add_move(Move)
  // An animal can be put in one pasture several times in a day. `repeat` counts those from 0.
  | remove_move(move: Move, repeat: Int)
  | add_test(calf: AnimalId, test: Test)
  | remove_test(calf: AnimalId, bull: AnimalId)
  | add_castration(List<AnimalId>, Day)
  | remove_castration(List<AnimalId>)
  | add_exit(List<AnimalId>, Exit, Day)
  | remove_exit(List<AnimalId>)

pub fn apply(book: Book, change: Change, today: Day) -> Book {
  claim if succeeds {
    every id, was in book.animals {
      if change == :remove_animal(id) {
        not result.animals.has(id)
      } else {
        result.animals.get(id) is some(now) and is_outcome(change, was, now)
      }
    }
  }

  claim if succeeds and change is not :add_animals(_) {
    every id, _ in result.animals { book.animals.has(id) }
  }

  claim if succeeds and change is :correct_animal(it) {
    has_corrected_moves(book.animals, book.animals[it.id], result.animals[it.id], it)
  }

  claim if succeeds { adds_no_early_castration(book, result) }
  claim if succeeds { adds_no_close_calving(book.animals, result.animals) }

  // A move leaves nobody of its group behind.
  claim if succeeds and change is :add_move(move) {
    every id in move.group { result.pasture_of(id, move.day) == move.to }
  }

  check_days(change.days(), today)

  var ranch = book.ranch, pastures = copy book.pastures, animals = copy book.animals
  match change {
    :rename_ranch(name) => ranch = unicode.trim(name)
    :add_pasture(name) => {
      id = PastureId(next_number(pastures.map((taken, _) => Int(taken))))
      pastures[id] = unicode.trim(name)
    }
    :rename_pasture(id, name) => {
      if not pastures.has(id) { fail Refusal.missing }
      pastures[id] = unicode.trim(name)
    }
    :remove_pasture(id) => {
      if animals.any((_, it) => it.track.has_been_in(id)) {
        fail Refusal.pasture_in_use(book.pasture_name(id))
      }

      pastures.retain((other, _) => other != id)
    }
    :add_animals(all) => for details in all {
      invariant every id, was in book.animals { identical(animals.get(id), some(was)) }

      add_animal(edit animals, details)
    }
    :correct_animal(it) => apply_correction(edit animals, it)
    :remove_animal(id) => {
      if animals.any((_, it) => it.mentions(id)) { fail Refusal.has_relatives(book.label(id)) }
      animals.retain((other, _) => other != id)
    }
    :add_move(move) => {
      if not pastures.has(move.to) { fail Refusal.missing }
      check_on_ranch(animals, move.group, move.day)
      change_each(edit animals, move.group, change)
    }
    :add_castration(group, day) | :add_exit(group, _, day) => {
      check_on_ranch(animals, group, day)
      change_each(edit animals, group, change)
    }
    :remove_move(move, _) => change_each(edit animals, move.group, change)
    :remove_castration(group) | :remove_exit(group) => change_each(edit animals, group, change)
    :add_test(calf, _) | :remove_test(calf, _) => change_each(edit animals, [calf], change)
  }

  prove every id, was in book.animals {
    if change == :remove_animal(id) {
      not animals.has(id)
    } else {
      animals.get(id) is some(now) and is_outcome(change, was, now)
    }
  }

  settle_birthplaces(edit animals)
  prove if change is :add_move(move) {
    every id in move.group {
      animals.get(id) is some(now)
        and now.track.is_on_ranch(move.day)
        and now.track.moves.get(move.day) == move.to
    }
  }

  checked_book(book, ranch, pastures, animals)
}

// Returns the days that a change would put in the book.
fn Change.days(self) -> List<Day> {
  match self {
    :add_animals(all) => all.flat_map(details => [details.born, details.entered()])
    :correct_animal(it) => [it.details.born, it.details.entered()]
    :add_move(move) => [move.day]
    :add_test(_, test) => [test.day]
    :add_castration(_, day) | :add_exit(_, _, day) => [day]
    else => []
  }
}

fn add_animal(edit animals: Animals, details: Details) {
  claim every id, was in old animals { identical(animals.get(id), some(was)) }

  id = next_id(animals)
  var added = described(id, details, animals)
  added.track.set_all_moves(given_moves(added, animals))
  animals[id] = added
}

fn next_number(taken: [Int]) -> Int { (taken.max() else 0) + 1 }

pub fn next_id(animals: Animals) -> AnimalId {
  claim not animals.has(result)

  AnimalId(next_number(animals.map((taken, _) => Int(taken))))
}

fn change_each(edit animals: Animals, group: [AnimalId], change: Change) {
  proved require every id, animal in animals {
    animal.id == id and group.has(id) == names(change, id)
  }

  claim every id, _ in animals { (old animals).has(id) }
  claim if succeeds {
    every id, was in old animals {
      animals.get(id) is some(now) and is_outcome(change, was, now)
    }
  }

  if not group.all(id => animals.has(id)) { fail Refusal.missing }

  members = Set.of(group)
  for id, edit animal in animals {
    if members.has(id) { change_one(edit animal, change) }
  }
}

pub fn change_one(edit animal: Animal, change: Change) {
  proved require names(change, animal.id)
  claim if succeeds { is_outcome(change, old animal, animal) }

  match change {
    :add_move(move) =>
      animal.track.set_moves_on(move.day, animal.track.moves_on(move.day) + [move.to])
    :remove_move(move, repeat) => {
      moves = animal.track.moves_on(move.day)
      animal.track.set_moves_on(move.day, struck_out(moves, move.to, repeat))
    }
    :add_test(_, test) => animal.tests.push(test)
    :remove_test(_, bull) => animal.tests.retain(test => test.bull != bull)
    :add_castration(_, day) => {
      if animal.castrated is not none { fail Refusal.already_castrated(animal.label()) }
      animal.castrated = day
    }
    :remove_castration(_) => animal.castrated = none
    :add_exit(_, exit, day) => {
      if animal.exit is not none { fail Refusal.already_left(animal.label()) }
      animal.exit = exit
      animal.track.last_day = day
    }
    :remove_exit(_) => {
      animal.exit = none
      animal.track.last_day = none
    }
    else => panic("no other change adds to an animal's history, or strikes from it")
  }
}

fn struck_out(moves: [PastureId], to: PastureId, repeat: Int) -> List<PastureId> {
  claim is_struck_out(moves, to, repeat, result)

  for turn in 0..moves.size {
    if moves[turn] == to and moves[..turn].count(it => it == to) == repeat {
      return moves[..turn] + moves[turn + 1..]
    }
  }

  moves
}

// Says that the change has done to this animal what it says, and nothing more.
spec fn is_outcome(change: Change, was: Animal, now: Animal) -> Bool {
  now.id == was.id
    and ((change is :correct_animal(it) and corrects_birth(it, was))
      or every day: Day { are_moves_after(change, was, day, now.track.route(day)) })
    and now.tests == tests_after(change, was)
    and now.castrated == castration_after(change, was)
    and (now.exit, now.track.last_day) == exit_after(change, was)
    and keeps_records(change, was, now)
    and (has_same_details(was, now)
      or (change is :correct_animal(it) and corrects_as_seen(it, was)))
}

// Says that `now` is where the animal is moved on `day`, once the change has been made.
spec fn are_moves_after(change: Change, was: Animal, day: Day, now: [PastureId]) -> Bool {
  moves = was.track.route(day)
  match change {
    :add_move(move) if move.group.has(was.id) and day == move.day => now == moves + [move.to]
    :remove_move(move, repeat) if move.group.has(was.id) and day == move.day =>
      is_struck_out(moves, move.to, repeat, now)
    else => now == moves
  }
}

// Says that just that move has gone, if there was one.
spec fn is_struck_out(was: [PastureId], to: PastureId, repeat: Int, now: [PastureId]) -> Bool {
  opaque

  (any turn in 0..was.size {
    is_move_at(was, turn, to, repeat) and now == was[..turn] + was[turn + 1..]
  }) or (now == was and every turn in 0..was.size { not is_move_at(was, turn, to, repeat) })
}

spec fn is_move_at(moves: [PastureId], turn: Int, to: PastureId, repeat: Int) -> Bool {
  0 <= turn < moves.size and moves[turn] == to and moves[..turn].count(it => it == to) == repeat
}

spec fn tests_after(change: Change, was: Animal) -> [Test] {
  match change {
    :add_test(calf, test) if calf == was.id => was.tests + [test]
    :remove_test(calf, bull) if calf == was.id => was.tests.filter(test => test.bull != bull)
    else => was.tests
  }
}

spec fn castration_after(change: Change, was: Animal) -> Day? {
  match change {
    :add_castration(group, day) if group.has(was.id) => day
    :remove_castration(group) if group.has(was.id) => none
    else => was.castrated
  }
}

spec fn exit_after(change: Change, was: Animal) -> (Exit?, Day?) {
  match change {
    :add_exit(group, exit, day) if group.has(was.id) => (exit, day)
    :remove_exit(group) if group.has(was.id) => (none, none)
    else => (was.exit, was.track.last_day)
  }
}

// Says that an exit or a castration is still there, unless it has been struck out.
spec fn keeps_records(change: Change, was: Animal, now: Animal) -> Bool {
  (was.castrated is none or now.castrated == was.castrated or change is :remove_castration(_))
    and (was.exit is none
      or (now.exit, now.track.last_day) == (was.exit, was.track.last_day)
      or change is :remove_exit(_))
}

// Says that the change adds to this animal's history, or strikes from it.
pub spec fn names(change: Change, id: AnimalId) -> Bool {
  match change {
    :add_move(move) | :remove_move(move, _) => move.group.has(id)
    :add_castration(group, _)
      | :remove_castration(group)
      | :add_exit(group, _, _)
      | :remove_exit(group) => group.has(id)
    :add_test(calf, _) | :remove_test(calf, _) => calf == id
    else => false
  }
}
