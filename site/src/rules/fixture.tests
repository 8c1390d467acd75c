// A small ranch for the tests, whose answers are worked out by hand.
import time
import ./animal { Animal, AnimalId, Exit, Outcome, Sex, Test }
import ./book { Book }
import ./changes { Change, Move }
import ./corrections { Correction, KeepOrDrop }
import ./days { Day, Span, date_of }
import ./details { Arrival, Details, details_of }
import ./loading { Tally }
import ./paternity { paternity_of }
import ./sheet { read_sheet }
import ./track { PastureId }

pub const north = PastureId(1)
pub const south = PastureId(2)
pub const pen = PastureId(3)

pub fn day(date: Str) -> Day {
  (time.Date.parse(date) else panic("a test's date is valid")).day_number()
}

// This is the day on the tests' clock.
pub fn today() -> Day { day("2027-03-01") }

pub data Ranch { book: Book }

pub fn Ranch.new() -> Ranch {
  var ranch = Ranch { book: Book.empty("La Prueba") }
  for name in ["North", "South", "Pen"] { ranch.apply(:add_pasture(name)) }
  ranch
}

pub fn Ranch.apply(edit self, change: Change) { @book = changes.apply(@book, change, today()) }

pub fn Ranch.animal(self, label: Str) -> Animal {
  @book.animals.values().first_where(it => it.label() == label) else panic("no such animal")
}

pub fn Ranch.id(self, label: Str) -> AnimalId { @animal(label).id }

pub fn Ranch.ids(self, labels: [Str]) -> List<AnimalId> { labels.map(label => @id(label)) }

// Gives "North 2026-10-01, South 2026-11-01".
pub fn Ranch.stays(self, label: Str) -> Text {
  @animal(label).track
    .stays(Span { first: 0, last: today() })
    .map(stay => "{@book.pasture_name(stay.pasture)} {date_of(stay.days.first)}")
    .join(", ")
}

// Gives "Tango Moro", "Moro confirmed", or "Moro open" if it may also be an unknown bull.
pub fn Ranch.fathers_of(self, calf: Str) -> Text {
  found = paternity_of(@book, @animal(calf))
  var words = found.fathers.map(id => @book.label(id))
  if found.is_confirmed { words.push("confirmed") }
  if found.is_open { words.push("open") }
  words.join(" ")
}

pub fn Ranch.buy(edit self, tag: Str, sex: Sex, pasture: PastureId, on: Str = "2020-01-01") {
  arrival = Arrival { day: day(on), pasture }
  @apply(:add_animals([Details { tag, sex, born: day("2017-10-01"), arrival }]))
}

pub fn Ranch.calve(edit self, mother: Str, tag: Str, sex: Sex, on: Str) {
  @apply(:add_animals([Details { tag, sex, born: day(on), mother: @id(mother) }]))
}

// It's made in a form that has just been opened.
pub fn correction(was: Animal, details: Details, answer: KeepOrDrop = KeepOrDrop {}) -> Change {
  :correct_animal(Correction { id: was.id, seen: details_of(was), details, answer })
}

pub fn Ranch.correct_birth(
  edit self,
  calf: Str,
  mother: Str,
  on: Str,
  answer: KeepOrDrop = KeepOrDrop {},
) {
  was = @animal(calf)
  details = Details { ..details_of(was), born: day(on), mother: @id(mother) }
  @apply(correction(was, details, answer: answer))
}

pub fn Ranch.give_name(edit self, tag: Str, name: Str) {
  was = @animal(tag)
  @apply(correction(was, Details { ..details_of(was), name }))
}

pub fn Ranch.move(edit self, labels: [Str], to: PastureId, on: Str) {
  @apply(:add_move(Move { group: @ids(labels), to, day: day(on) }))
}

pub fn Ranch.add_test(edit self, calf: Str, bull: Str, outcome: Outcome) {
  @apply(:add_test(@id(calf), Test { bull: @id(bull), outcome, day: day("2027-02-01") }))
}

pub fn Ranch.castrate(edit self, labels: [Str], on: Str) {
  @apply(:add_castration(@ids(labels), day(on)))
}

pub fn Ranch.leave(edit self, labels: [Str], exit: Exit, on: Str) {
  @apply(:add_exit(@ids(labels), exit, day(on)))
}

pub const headings = "record,date,tag,sex,born,mother,pasture,bull"

pub fn Ranch.load(edit self, rows: Str, first_row: Str = headings) -> Tally {
  loaded = loading.load(@book, read_sheet("{first_row}\n{rows}"), today())
  @book = loaded.book
  loaded.tally
}

// This is for a book with no animals, and has its newest row first.
pub const first_sheet = """
  excluded,2023-01-10,007,,,,,T1
  birth,2022-10-01,007,F,,C1,,
  move,2022-03-01,T1,,,,Pen,
  move,2022-01-01,T2,,,,North,
  move,2021-12-01,T1,,,,North,
  arrival,2020-01-01,C1,female,2017-10-01,,North,
  arrival,2020-01-01,T1,male,2017-10-01,,Pen,
  arrival,2020-01-01,T2,M,2017-10-01,,Pen,
  """

// This is for the small ranch. Only its first row is sound.
pub const bad_sheet = """
  move,2027-02-01,Luna,,,,South,
  move,2027-02-01,Lunna,,,,South,
  move,2027-02-01,Sol,,,,Norte,
  birth,2027-03-02,X1,female,,Alba,,
  birth,2022-10-02,Alba,female,,Luna,,
  castration,2021-12-04,Moro,,,,,
  """

// Alba was conceived between 5 December 2021 and 9 January 2022. Tango was with her mother for all
// 36 of those days, and Moro for the last 9. Brisa's window is the same, and only Moro was with her
// mother, for its first 27 days. A test has confirmed him. Nuevo has never left the pen.
//
// Today Luna and Sol are in the North, Alba and Brisa are in the South, and the bulls are in the
// Pen.
pub fn small_ranch() -> Ranch {
  var ranch = Ranch()
  ranch.buy("Luna", :female, north)
  ranch.buy("Sol", :female, south)
  for bull in ["Tango", "Moro", "Nuevo"] { ranch.buy(bull, :male, pen) }
  ranch.move(["Tango"], north, "2021-12-01")
  ranch.move(["Moro"], south, "2021-12-01")
  ranch.move(["Moro"], north, "2022-01-01")
  ranch.move(["Tango", "Moro"], pen, "2022-03-01")
  ranch.calve("Luna", "Alba", :female, "2022-10-01")
  ranch.calve("Sol", "Brisa", :female, "2022-10-01")
  ranch.move(["Sol"], north, "2023-04-01")
  ranch.move(["Alba"], south, "2023-04-01")
  ranch.add_test("Brisa", "Moro", :confirmed)
  ranch
}

// The same, after Nuevo has had a summer in the South, where Alba has since had Cielo.
pub fn three_generations() -> Ranch {
  var ranch = small_ranch()
  ranch.move(["Nuevo"], south, "2023-12-01")
  ranch.move(["Nuevo"], pen, "2024-03-01")
  ranch.calve("Alba", "Cielo", :female, "2024-10-01")
  ranch
}

pub const heifers = PastureId(4)

// Luna and Sol are in the North. Tango was with them until he went to the Pen on 1 March 2024.
pub const two_cows_sheet = """
  arrival,2020-01-01,Luna,F,2017-10-01,,North
  arrival,2020-01-01,Sol,F,2017-10-01,,North
  arrival,2020-01-01,Tango,M,2017-10-01,,North
  move,2024-03-01,Tango,,,,Pen
  """

pub fn two_cows() -> Ranch {
  var ranch = Ranch()
  ranch.apply(:add_pasture("Heifers"))
  _ = ranch.load(two_cows_sheet)
  ranch
}
