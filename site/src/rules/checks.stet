// The checks that a record has to pass, whether it comes from a form or from a spreadsheet.
import ./animal { AnimalId }
import ./book { Animals, Book, Pastures }
import ./calvings { check_calvings }
import ./castrations { check_castrations }
import ./days { Day }
import ./refusal { Refusal }

pub fn check_days(recorded: [Day], today: Day) {
  if recorded.any(day => not days.believable.has(day)) { fail Refusal.unlikely_date }
  if recorded.any(day => day > today) { fail Refusal.future_date }
}

pub fn check_on_ranch(animals: Animals, group: [AnimalId], day: Day) {
  claim succeeds == (every id in group {
    animals.get(id) is some(animal) and animal.track.is_on_ranch(day)
  })

  for id in group {
    animal = animals.get(id) else fail Refusal.missing
    if not animal.track.is_on_ranch(day) { fail Refusal.not_on_ranch(animal.label()) }
  }
}

// Every change ends here, and so do a spreadsheet and a clearing.
pub fn checked_book(
  before: Book,
  ranch: Str,
  take pastures: Pastures,
  take animals: Animals,
) -> Book {
  changed = Book(ranch, pastures, animals)
  check_castrations(before, changed)
  check_calvings(before.animals, changed.animals)
  changed
}
