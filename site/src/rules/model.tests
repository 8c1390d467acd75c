// The README's rules, worked out the slow and obvious way. It reads the book's records, and calls
// none of the code that it checks.
import ./animal { Animal, AnimalId, Sex }
import ./book { Book }
import ./changes { Move }
import ./days { Day }
import ./track { PastureId }

pub fn whereabouts(animal: Animal, day: Day) -> PastureId? {
  track = animal.track
  if day < track.entered or (track.last_day is some(last) and last < day) { return none }
  var pasture = track.first_pasture
  for moved in track.moves.keys().sorted() {
    if moved <= day { pasture = track.moves[moved] }
  }

  pasture
}

fn set_foot_in(animal: Animal, pasture: PastureId, day: Day) -> Bool {
  last = whereabouts(animal, day) else return false
  if (day, pasture) == (animal.track.entered, animal.track.first_pasture) { return true }
  last == pasture or (animal.track.earlier_moves.get(day) is some(earlier) and earlier.has(pasture))
}

fn can_breed(animal: Animal, sex: Sex, day: Day) -> Bool {
  if animal.castrated is some(castrated) and day > castrated { return false }
  animal.sex == sex and day >= animal.born + 240
}

fn needs_watching(animal: Animal, sex: Sex, day: Day) -> Bool {
  for ahead in 0..=60 {
    if can_breed(animal, sex, day + ahead) { return true }
  }

  false
}

pub data Fathers { ids: List<AnimalId>, is_sure: Bool, may_be_unknown: Bool }

pub fn fathers(book: Book, calf: Animal) -> Fathers {
  for test in calf.tests {
    if test.outcome == :confirmed {
      return Fathers { ids: [test.bull], is_sure: true, may_be_unknown: false }
    }
  }

  var met = Set<AnimalId>(), was_away = false
  for back in 265..=300 {
    day = calf.born - back
    if calf.mother is some(mother) and whereabouts(book.animals[mother], day) is not none {
      for pasture in book.pastures.keys().filter(it => set_foot_in(book.animals[mother], it, day)) {
        for id, bull in book.animals {
          if can_breed(bull, :male, day) and set_foot_in(bull, pasture, day) { met.add(id) }
        }
      }
    } else {
      was_away = true
    }
  }

  ids = book.animals.keys().filter(id => met.has(id) and not calf.tests.any(it => it.bull == id))
  Fathers { is_sure: false, may_be_unknown: was_away or ids.is_empty(), ids }
}

// Returns the animals that are left once those that left before the day are cleared out.
pub fn staying(book: Book, day: Day) -> Set<AnimalId> {
  var kept = Set<AnimalId>()
  for id, animal in book.animals {
    if animal.track.last_day is some(last) and last < day { continue }
    kept.add(id)
    if animal.sex != :female { continue }

    // The windows of these births, end to end, cover the 300 days before the day.
    for later in 0..300 by 36 {
      unborn = Animal { ..animal, born: day + later, mother: id, tests: [] }
      for bull in fathers(book, unborn).ids { kept.add(bull) }
    }
  }

  // Calves are younger than their parents, and than any bull that they're tested against.
  for calf in book.animals.values().sorted_by(it => -it.born) {
    if not kept.has(calf.id) { continue }
    if calf.mother is some(mother) { kept.add(mother) }
    for bull in fathers(book, calf).ids + calf.tests.map(it => it.bull) { kept.add(bull) }
  }

  kept
}

// One way up from an animal to an ancestor. `has_gap` says that the ancestor has an unknown parent.
data Line { ancestor: AnimalId, steps: Int, is_sure: Bool, has_gap: Bool }

pub type Model { book: Book, lines: Map<AnimalId, List<Line>> }

// Parents are older than their calves, so their lines are there when the calves need them.
pub fn Model.new(book: Book) -> Model {
  var lines = Map<AnimalId, List<Line>>()
  for calf in book.animals.values().sorted_by(it => it.born) {
    found = fathers(book, calf)
    var parents = found.ids.map(father => (father, found.is_sure))
    if calf.mother is some(mother) { parents.push((mother, true)) }

    has_gap = calf.mother is none or found.may_be_unknown
    var own: List<Line> = [Line { ancestor: calf.id, steps: 0, is_sure: true, has_gap }]
    for (parent, is_sure) in parents {
      for line in lines[parent] {
        own.push(Line { ..line, steps: line.steps + 1, is_sure: is_sure and line.is_sure })
      }
    }

    lines[calf.id] = own
  }

  Model { book, lines }
}

// Returns the steps in the shortest tie between two animals.
pub fn Model.distance(self, one: AnimalId, other: AnimalId, only_sure: Bool = false) -> Int? {
  var lengths = List<Int>()
  for up in @lines[one] {
    for down in @lines[other] {
      if up.ancestor == down.ancestor and (not only_sure or (up.is_sure and down.is_sure)) {
        lengths.push(up.steps + down.steps)
      }
    }
  }

  lengths.min()
}

pub fn Model.first_gap(self, one: AnimalId, other: AnimalId) -> Int? {
  (@lines[one] + @lines[other]).filter(it => it.has_gap).map(it => it.steps).min()
}

// Returns the days since the move on which two animals could have come together, or come of age.
pub fn eventful_days(book: Book, move: Move, today: Day) -> List<Day> {
  all = book.animals.values()
    .flat_map(it => it.track.moves.keys() + [it.track.entered, it.born + 180])
  Set.of((all + [move.day]).filter(it => move.day <= it <= today)).keys().sorted()
}

// Returns the animals as they'd be with the move written in, and each calf born where its mother
// is.
fn Model.after(self, move: Move) -> List<Animal> {
  var animals = copy @book.animals
  for id in move.group { animals[id].track.moves[move.day] = move.to }
  for calf in @book.animals.values().sorted_by(it => it.born) {
    if calf.is_born_here and calf.mother is some(mother) {
      birthplace = whereabouts(animals[mother], calf.born) else panic("she was on the ranch")
      animals[calf.id].track.first_pasture = birthplace
    }
  }

  animals.values()
}

// Returns each bull and close female relative that the move would bring together, with their first
// day.
pub fn Model.warnings(self, move: Move, today: Day) -> Map<(AnimalId, AnimalId), Day> {
  animals = @after(move)
  var pairs = Map<(AnimalId, AnimalId), Day>(), staying = move.group
  for day in eventful_days(@book, move, today) {
    there = animals.filter(it => whereabouts(it, day) == move.to)
    staying.retain(id => there.any(it => it.id == id))
    for calf in there {
      if calf.born == day and whereabouts(@book.animals[calf.id], day) != move.to {
        staying.push(calf.id)
      }
    }

    cows = there.filter(it => needs_watching(it, :female, day))
    for bull in there.filter(it => needs_watching(it, :male, day)) {
      for cow in cows {
        if pairs.has((bull.id, cow.id)) or not (staying.has(bull.id) or staying.has(cow.id)) {
          continue
        }

        if @distance(bull.id, cow.id) is some(steps) and steps <= 4 {
          pairs[(bull.id, cow.id)] = day
        }
      }
    }
  }

  pairs
}

// Returns the females that a bull would meet there if he went too.
fn Model.females_met(self, move: Move, today: Day, bull: AnimalId) -> Set<AnimalId> {
  animals = @after(Move { ..move, group: move.group + [bull] })
  var met = Set<AnimalId>()
  for day in eventful_days(@book, move, today) {
    there = animals.filter(it => whereabouts(it, day) == move.to)
    if not there.any(it => it.id == bull) { break }
    for cow in there.filter(it => it.sex == :female) { met.add(cow.id) }
  }

  met
}

pub fn Model.suggestions(self, move: Move, today: Day) -> List<AnimalId> {
  @book.animals.values()
    .filter(it => whereabouts(it, move.day) is not none and can_breed(it, :male, move.day))
    .filter(it => whereabouts(it, move.day + 1) is not none and can_breed(it, :male, move.day + 1))
    .map(it => it.id)
    .filter(bull => @females_met(move, today, bull).all(cow => @distance(bull, cow) is none))
}
