// Finds records that can't all be true. The whole book is audited after every change, since
// correcting one animal can contradict the records of another.
import unicode
import ./animal { Animal }
import ./book { Animals, Pastures }
import ./days { Day }
import ./refusal { Refusal }

const least_days_between_generations = 365

// The page counts its ids up from 1. A larger one was put in a backup by hand, and counting on from
// it could overflow.
const largest_id = 1_000_000_000

pub fn check_pastures(pastures: Pastures) {
  var seen = Set<Text>()
  for id, name in pastures {
    if Int(id) > largest_id { fail Refusal.damaged }
    if name.is_blank() { fail Refusal.blank_name }
    if not seen.add(unicode.name_key(name)) { fail Refusal.name_taken(name) }
  }
}

pub fn check_animals(animals: Animals) {
  var seen = Set<Text>()
  for _, animal in animals {
    if Int(animal.id) > largest_id { fail Refusal.damaged }
    if animal.tag.is_blank() { fail Refusal.blank_tag }
    if not seen.add(unicode.name_key(animal.tag)) { fail Refusal.tag_taken(animal.tag) }
    check_dates(animal)
  }

  for _, animal in animals {
    check_mother(animal, animals)
    check_tests(animal, animals)
  }
}

pub fn check_dates(animal: Animal) {
  track = animal.track
  move_days = track.moves.keys()
  var ranch_days = List<Day>()
  if track.last_day is some(day) { ranch_days.push(day) }
  if animal.castrated is some(day) { ranch_days.push(day) }

  all_days =
    move_days + ranch_days + [animal.born, track.entered] + animal.tests.map(test => test.day)
  if not all_days.all(day => days.believable.has(day)) { fail Refusal.unlikely_date }
  if track.entered < animal.born { fail Refusal.arrives_before_birth(animal.label()) }

  // A death may be found out late, so a move can come after it.
  if move_days.any(day => day < track.entered)
      or not ranch_days.all(day => track.is_on_ranch(day)) {
    fail Refusal.records_outside_stay(animal.label())
  }

  if animal.castrated is not none and animal.sex != :male { fail Refusal.not_male(animal.label()) }
  if (animal.exit is none) != (track.last_day is none) { fail Refusal.damaged }
  if track.earlier_moves.any((day, _) => not track.moves.has(day)) { fail Refusal.damaged }
}

pub fn check_mother(calf: Animal, animals: Animals) {
  id = calf.mother else {
    if calf.is_born_here { fail Refusal.damaged }
    return
  }

  mother = animals.get(id) else fail Refusal.missing
  if mother.sex != :female { fail Refusal.not_female(mother.label()) }
  check_ages(mother, calf)
  if not calf.is_born_here { return }

  birthplace =
    mother.track.pasture_on(calf.born) else fail Refusal.mother_absent(mother.label(), calf.label())
  if calf.track.entered != calf.born or calf.track.first_pasture != birthplace {
    fail Refusal.damaged
  }
}

pub fn check_tests(calf: Animal, animals: Animals) {
  for test in calf.tests {
    bull = animals.get(test.bull) else fail Refusal.missing
    if bull.sex != :male { fail Refusal.not_male(bull.label()) }
    if test.day < calf.born { fail Refusal.tested_before_birth(calf.label()) }
    check_ages(bull, calf)
    if calf.tests.count(other => other.bull == test.bull) > 1 {
      fail Refusal.tested_twice(calf.label(), bull.label())
    }
  }

  if calf.tests.count(test => test.outcome == :confirmed) > 1 {
    fail Refusal.two_fathers(calf.label())
  }
}

// This also keeps an animal from being its own ancestor.
fn check_ages(parent: Animal, calf: Animal) {
  if calf.born - parent.born < least_days_between_generations {
    fail Refusal.parent_too_young(parent.label(), calf.label())
  }
}
