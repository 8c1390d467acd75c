// Draws spreadsheets for drawn books, and compares each load with a foreman who enters the same
// records by hand, a day at a time.
import ./animal { Animal, AnimalId, Test }
import ./book { Book }
import ./changes { Change, Move, apply }
import ./days { Day, date_of }
import ./details { Arrival, Details }
import ./drawn { Dice }
import ./entries { entries_of }
import ./fixture { Ranch, headings, today }
import ./loading { load }
import ./model { whereabouts }
import ./refusal { Refusal }
import ./sheet { Newcomer, Record, Row, read_sheet }
import ./track { PastureId }

fn rows_for(book: Book, change: Change) -> List<Row> {
  var written = List<(AnimalId, Day, Record)>()
  match change {
    :add_animals([it]) => {
      mother = it.mother.map(id => book.animals[id].tag)
      pasture = it.arrival.map(arrival => book.pastures[arrival.pasture])
      record = Record.newcomer(Newcomer { name: none, sex: it.sex, born: it.born, mother, pasture })
      return [Row { number: 0, day: it.arrival?.day else it.born, tag: it.tag, record }]
    }
    :add_move(move) => for id in move.group {
      // A move that the book has is skipped, which is for the other tests.
      if not book.animals[id].track.moves_on(move.day).has(move.to) {
        written.push((id, move.day, :move(book.pastures[move.to])))
      }
    }
    :add_test(calf, it) if not book.animals[calf].tests.has(it) =>
      written.push((calf, it.day, :result(it.outcome, book.animals[it.bull].tag)))
    :add_castration([id], day) if book.animals[id].castrated != day =>
      written.push((id, day, :castration))
    :add_exit([id], exit, day) if book.animals[id].track.last_day != day =>
      written.push((id, day, :exit(exit)))
    else => {}
  }

  written.map(((id, day, record)) => Row { number: 0, day, tag: book.animals[id].tag, record })
}

// A cow, or sometimes her calf, is moved while the calf is young.
fn move_at_foot(edit dice: Dice, book: Book) -> Change {
  calf = dice.animal(book)
  mother = calf.mother else calf.id
  day = calf.born + dice.pick([0, 1, 1, 179, 180, 180, 181])
  :add_move(Move { group: [dice.pick([mother, mother, calf.id])], to: dice.pasture(book), day })
}

// Some calves are moved with their mothers on their birthdays.
fn move_newborns(edit dice: Dice, edit ranch: Ranch) {
  for calf in ranch.book.animals.values() {
    if calf.is_born_here and calf.mother is some(mother) and dice.pick([true, false, false]) {
      move = Move { group: [mother, calf.id], to: dice.pasture(ranch.book), day: calf.born }
      ranch.apply(:add_move(move))
    }
  }
}

// Most of the rows are sound.
fn drawn_rows(edit dice: Dice, book: Book) -> List<Row> {
  var rows = List<Row>(), so_far = copy book
  for number in 0..30 {
    change = if number % 3 == 2 {
      move_at_foot(edit dice, so_far)
    } else {
      dice.change(so_far, "F{number}")
    }

    written = rows_for(so_far, change)
    if written.is_empty() { continue }
    so_far = apply(so_far, change, today()) catch _ {
      if dice.pick(List.filled_by(20, it => it)) == 0 { rows.append(written) }
      continue
    }

    rows.append(written)
  }

  rows
}

fn line_for(row: Row) -> Text {
  (word, rest): (Text, Text) = match row.record {
    :newcomer(it) => (
      if it.pasture is none { "birth" } else { "arrival" },
      "{it.sex.name},{date_of(it.born)},{it.mother else ""},{it.pasture else ""}",
    )
    :move(pasture) => ("move", ",,,{pasture}")
    :result(outcome, bull) => (outcome.name, ",,,,{bull}")
    :castration => ("castration", "")
    :exit(exit) => (if exit == :sold { "sale" } else { "death" }, "")
  }

  "{word},{date_of(row.day)},{row.tag},{rest}"
}

fn find(ranch: Ranch, tag: Str) -> AnimalId {
  ranch.book.animals.values().first_where(it => it.tag == tag)?.id else fail Refusal.missing
}

fn pasture_called(ranch: Ranch, name: Str) -> PastureId {
  ranch.book.pastures.keys().first_where(id => ranch.book.pastures[id] == name)
    else panic("it's drawn from the book")
}

// The moves that the form gives a late calf are struck out, to be made on their own days.
fn enter_newcomer(edit ranch: Ranch, row: Row, it: Newcomer) {
  arrival = it.pasture.map(name => Arrival { day: row.day, pasture: pasture_called(ranch, name) })
  mother = it.mother.map(tag => find(ranch, tag))
  ranch.apply(:add_animals([Details { tag: row.tag, sex: it.sex, born: it.born, mother, arrival }]))
  id = find(ranch, row.tag)
  for day, moves in ranch.book.animals[id].track.all_moves() {
    for to in moves { ranch.apply(:remove_move(Move { group: [id], to, day }, 0)) }
  }
}

// A newborn that hasn't been moved is wherever she is, without a move.
fn is_at_foot(calf: Animal, mother: AnimalId, day: Day) -> Bool {
  needs_no_move = calf.is_born_here and day == calf.born and calf.track.moves_on(day).is_empty()
  calf.mother == mother and calf.born <= day <= calf.born + 180 and not needs_no_move
}

// `rows` are the day's. Returns the calves that went along.
fn enter_moves(edit ranch: Ranch, before: Book, rows: [Row], day: Day) -> List<AnimalId> {
  listed = rows.filter(row => row.record is :move(_)).map(row => find(ranch, row.tag))
  var followers = List<AnimalId>()
  for calf in ranch.book.animals.values() {
    id = calf.mother else continue
    if before.animals.has(calf.id) or not calf.is_born_here or listed.has(calf.id) { continue }
    mother = ranch.book.animals[id]
    if not is_at_foot(calf, id, day) or whereabouts(mother, day) is none { continue }
    var hers = whereabouts(mother, day - 1)
    for to in mother.track.moves_on(day) {
      if whereabouts(ranch.book.animals[calf.id], day) == hers {
        ranch.apply(:add_move(Move { group: [calf.id], to, day }))
        followers.push(calf.id)
      }

      hers = to
    }
  }

  for row in rows {
    :move(pasture) = row.record else continue
    cow = ranch.book.animals[find(ranch, row.tag)]
    calves = ranch.book.animals.values()
      .filter(it => is_at_foot(it, cow.id, day) and not listed.has(it.id))
      .filter(it => whereabouts(it, day) == whereabouts(cow, day))
      .map(it => it.id)
    ranch.apply(:add_move(Move {
      group: calves + [cow.id],
      to: pasture_called(ranch, pasture),
      day,
    }))

    followers.extend(calves)
  }

  followers
}

fn enter_event(edit ranch: Ranch, row: Row) {
  id = find(ranch, row.tag)
  match row.record {
    :result(outcome, tag) => {
      bull = find(ranch, tag)
      is_offered = ranch.book.animals[bull].born + 240 <= ranch.book.animals[id].born - 265
      if not is_offered { fail Refusal.missing }
      ranch.apply(:add_test(id, Test { bull, outcome, day: row.day }))
    }
    :castration => ranch.apply(:add_castration([id], row.day))
    :exit(exit) => ranch.apply(:add_exit([id], exit, row.day))
    else => {}
  }
}

// Also returns how many calves went with their mothers.
fn entered_by_hand(before: Book, rows: [Row]) -> (Book, Int) {
  var ranch = Ranch { book: before }, followers = List<AnimalId>()
  for row in rows.sorted_by(row => if row.record is :newcomer(it) { it.born } else { 0 }) {
    if row.record is :newcomer(it) { enter_newcomer(edit ranch, row, it) }
  }

  days = rows.map(row => row.day) + before.animals.values().flat_map(it => it.track.moves.keys())
  for day in Set.of(days).keys().sorted() {
    todays = rows.filter(row => row.day == day)
    followers.append(enter_moves(edit ranch, before, todays, day))
    for row in todays { enter_event(edit ranch, row) }
  }

  (ranch.book, Set.of(followers).size)
}

// Each line of the Daybook, for each of its animals. Ids are left out, as they follow the rows'
// order.
fn records_in(book: Book) -> Set<(Text, Day, Text)> {
  Set.of(entries_of(book).flat_map(entry => {
    what: Text = match entry.event {
      :birth(mother) => "born to {book.label(mother)}"
      :arrival(pasture) => "came to {Int(pasture)}"
      :move(to, repeat) => "moved to {Int(to)} {repeat}"
      :result(_, bull, outcome) => "{outcome.name} {book.label(bull)}"
      :castration => "castrated"
      :exit(exit) => exit.name
    }

    entry.group.map(id => (book.label(id), entry.day, what))
  }))
}

fn tracks_in(book: Book) -> Map<Text, track.Track> {
  Map.of(book.animals.values(), it => (it.tag, it.track))
}

test "a drawn sheet is loaded just if it could be entered by hand, and to the same effect" (
  seed: u16,
) {
  set_time_limit(120s)
  var dice = Dice(seed)
  var ranch = dice.ranch()
  move_newborns(edit dice, edit ranch)
  before = ranch.book
  rows = drawn_rows(edit dice, before)

  // The rows are shuffled, but one animal's keep their order.
  ranks = Map.of(rows, row => (row.tag, dice.pick([0, 1, 2, 3, 4, 5])))
  shuffled = rows.sorted_by(row => (row.record is not :move(_), ranks[row.tag]))
  sheet = read_sheet("{headings}\n{shuffled.map(row => line_for(row)).join("\n")}")
  loaded = load(before, sheet, today()) catch bad {
    expect entered_by_hand(before, rows) fails _
    expect not bad.rows.is_empty() and bad.rows.all(it => it.number > 1)
    return
  }

  (expected, calves) = entered_by_hand(before, rows)
  expect records_in(loaded.book) == records_in(expected)
  expect tracks_in(loaded.book) == tracks_in(expected)
  expect loaded.tally.calves == calves and loaded.tally.added.values().sum() == rows.size

  again = load(loaded.book, sheet, today())
  expect again.doubts.is_empty()
  expect again.book == loaded.book and again.tally == loading.Tally { skipped: rows.size }
}
