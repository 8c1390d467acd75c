// Everything that the foreman can do to the book. A change gives a new book, or fails with a
// Refusal, so it's never half made.
import unicode
import ./animal { Animal, AnimalId, Exit, Sex, Test }
import ./book { Animals, Book }
import ./days { Day }
import ./refusal { Refusal }
import ./track { PastureId, Track }

pub const days_at_foot = 180

pub data Arrival { day: Day, pasture: PastureId }

// What a form says about an animal. One that has no arrival was born on the ranch.
pub data Details {
  tag: Text,
  name: Text = "",
  sex: Sex,
  born: Day,
  mother: AnimalId? = none,
  arrival: Arrival? = none,
}

pub data Move { group: List<AnimalId>, to: PastureId, day: Day }

pub type Change =
  | rename_ranch(Text)
  | add_pasture(Text)
  | rename_pasture(PastureId, Text)
  | remove_pasture(PastureId)
  | add_animals(List<Details>)
  | correct_animal(AnimalId, Details)
  | remove_animal(AnimalId)
  | add_move(Move)
  | remove_move(List<AnimalId>, Day)
  | add_test(calf: AnimalId, test: Test)
  | remove_test(calf: AnimalId, bull: AnimalId)
  | add_castration(List<AnimalId>, Day)
  | remove_castration(List<AnimalId>)
  | add_exit(List<AnimalId>, Exit, Day)
  | remove_exit(List<AnimalId>)

pub fn apply(book: Book, change: Change, today: Day) -> Book {
  if change.days().any(day => not days.believable.has(day)) { fail Refusal.unlikely_date }
  if change.days().any(day => day > today) { fail Refusal.future_date }

  var ranch = book.ranch, pastures = copy book.pastures, animals = copy book.animals
  match change {
    :rename_ranch(name) => ranch = unicode.trim(name)
    :add_pasture(name) => {
      id = PastureId(next_number(pastures.map((taken, _) => Int(taken))))
      pastures[id] = unicode.trim(name)
    }
    :rename_pasture(id, name) => {
      if not pastures.has(id) { fail Refusal.missing }
      pastures[id] = unicode.trim(name)
    }
    :remove_pasture(id) => {
      if animals.any((_, it) => it.track.has_been_in(id)) {
        fail Refusal.pasture_in_use(book.pasture_name(id))
      }

      pastures.retain((other, _) => other != id)
    }
    :add_animals(all) => for details in all { add_animal(edit animals, details) }
    :correct_animal(id, details) => correct_animal(edit animals, id, details)
    :remove_animal(id) => {
      if animals.any((_, it) => it.mentions(id)) { fail Refusal.has_relatives(book.label(id)) }
      animals.retain((other, _) => other != id)
    }
    :add_move(move) => {
      if not pastures.has(move.to) { fail Refusal.missing }
      check_on_ranch(animals, move.group, move.day)
      change_each(edit animals, move.group, it => it.track.moves[move.day] = move.to)
    }
    :remove_move(group, day) =>
      change_each(edit animals, group, it => it.track.moves.retain((moved, _) => moved != day))
    :add_test(calf, test) => change_each(edit animals, [calf], it => it.tests.push(test))
    :remove_test(calf, bull) =>
      change_each(edit animals, [calf], it => it.tests.retain(test => test.bull != bull))
    :add_castration(group, day) => {
      check_on_ranch(animals, group, day)
      change_each(edit animals, group, it => it.castrated = it.castrated else day)
    }
    :remove_castration(group) => change_each(edit animals, group, it => it.castrated = none)
    :add_exit(group, exit, day) => {
      check_on_ranch(animals, group, day)
      change_each(edit animals, group, it => leave(edit it, exit, day))
    }
    :remove_exit(group) => change_each(edit animals, group, it => {
      it.exit = none
      it.track.last_day = none
    })
  }

  settle_birthplaces(edit animals)
  Book(ranch, pastures, animals)
}

// Returns the days that a change would put in the book.
fn Change.days(self) -> List<Day> {
  match self {
    :add_animals(all) => all.flat_map(details => [details.born, details.entered()])
    :correct_animal(_, details) => [details.born, details.entered()]
    :add_move(move) => [move.day]
    :add_test(_, test) => [test.day]
    :add_castration(_, day) | :add_exit(_, _, day) => [day]
    else => []
  }
}

fn Details.entered(self) -> Day { @arrival?.day else @born }

fn next_number(taken: [Int]) -> Int { (taken.max() else 0) + 1 }

pub fn next_id(animals: Animals) -> AnimalId {
  AnimalId(next_number(animals.map((taken, _) => Int(taken))))
}

fn change_each(edit animals: Animals, group: [AnimalId], change: fn(edit Animal)) {
  for id in group {
    edit animal = animals.get(id) else fail Refusal.missing
    change(edit animal)
  }
}

fn check_on_ranch(animals: Animals, group: [AnimalId], day: Day) {
  for id in group {
    animal = animals.get(id) else fail Refusal.missing
    if not animal.track.is_on_ranch(day) { fail Refusal.not_on_ranch(animal.label()) }
  }
}

// A death may be found out late, after the animal has been counted in its group's moves.
fn leave(edit animal: Animal, exit: Exit, day: Day) {
  animal.exit = exit
  animal.track.last_day = day
  animal.track.moves.retain((moved, _) => moved <= day)
}

fn add_animal(edit animals: Animals, details: Details) {
  id = next_id(animals)
  var added = described(id, details, animals)

  // A birth may be written down after the mother has moved on, and her calf will have gone too.
  if added.is_born_here and details.mother is some(mother) {
    for day, to in animals[mother].track.moves {
      if 0 < day - added.born <= days_at_foot { added.track.moves[day] = to }
    }
  }

  animals[id] = added
}

fn correct_animal(edit animals: Animals, id: AnimalId, details: Details) {
  was = animals.get(id) else fail Refusal.missing
  now = described(id, details, animals)
  track = Track { ..now.track, moves: copy was.track.moves, last_day: was.track.last_day }
  animals[id] = Animal {
    ..now,
    track,
    castrated: was.castrated,
    exit: was.exit,
    tests: copy was.tests,
  }
}

pub fn described(id: AnimalId, details: Details, animals: Animals) -> Animal {
  first_pasture = details.arrival?.pasture else birthplace(details, animals)
  Animal {
    id,
    tag: unicode.trim(details.tag),
    name: unicode.trim(details.name),
    sex: details.sex,
    born: details.born,
    mother: details.mother,
    is_born_here: details.arrival is none,
    track: Track { entered: details.entered(), first_pasture },
  }
}

fn birthplace(calf: Details, animals: Animals) -> PastureId {
  id = calf.mother else fail Refusal.missing
  mother = animals.get(id) else fail Refusal.missing
  mother.track.pasture_on(calf.born) else fail Refusal.mother_absent(mother.label(), calf.tag)
}

// A calf is born wherever its mother is, so a change to her past can change its birthplace. The
// oldest go first, since their own calves follow from them.
fn settle_birthplaces(edit animals: Animals) {
  for id in animals.keys().sorted_by(id => animals[id].born) {
    if not animals[id].is_born_here { continue }
    mother = animals.get(animals[id].mother else continue) else continue
    pasture = mother.track.pasture_on(animals[id].born) else continue
    animals[id].track.first_pasture = pasture
  }
}
