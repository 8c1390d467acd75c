// Works out what a spreadsheet's rows would make of the book. Any row may name an animal from any
// other, so the animals go in first, and then what happened to them.
import unicode { name_key }
import ./animal { Animal, AnimalId, Test }
import ./at_foot/doubts { Doubts, doubts_after }
import ./at_foot/following { OwnMoves, bring_calves }
import ./book { Book }
import ./calvings { adds_no_close_calving }
import ./castrations { adds_no_early_castration }
import ./changes { Change }
import ./checks { check_days }
import ./days { Day }
import ./details { Arrival, Details, details_of }
import ./draft { Draft, only_adds }
import ./refusal { Refusal }
import ./sheet { BadRow, Newcomer, Record, Row, Sheet }
import ./track { PastureId }

pub type RecordKind = arrival | birth | move | test | castration | sale | death

// `calves` is how many go with their mothers.
pub data Tally { added: Map<RecordKind, Int> = Map(), skipped: Int = 0, calves: Int = 0 }

pub data Load { book: Book, tally: Tally, doubts: Doubts }
pub data BadRows { rows: List<BadRow> }

// One reason, and the numbers of all the rows that have it.
pub data Fault { reason: Text, numbers: List<Int> }

data MoveRow { number: Int, to: PastureId }

// Each animal's moves on each day, in the file's order.
type MoveRows = Map<(AnimalId, Day), List<MoveRow>>

// Tags and pastures are kept by their `name_key`.
type Loader {
  draft: Draft,
  today: Day,
  ids: Map<Text, AnimalId>,
  pastures: Map<Text, PastureId>,
  tally: Tally = Tally {},
  bad_rows: List<BadRow>,
  // The tags of the animals whose own rows are bad.
  doubtful: Set<Text>,
}

// Gives a new book, or fails with the rows that stand in its way, so a file is never half loaded.
pub fn load(book: Book, sheet: Sheet, today: Day) -> Load fails BadRows {
  claim if succeeds { sheet.bad_rows.is_empty() }
  claim if succeeds {
    only_adds(book.animals, result.book.animals) and identical(result.book.pastures, book.pastures)
  }

  claim if succeeds { adds_no_early_castration(book, result.book) }
  claim if succeeds { adds_no_close_calving(book.animals, result.book.animals) }

  var loader = Loader {
    draft: Draft(book),
    today,
    ids: Map.of(book.animals.keys(), id => (name_key(book.animals[id].tag), id)),
    pastures: Map.of(book.pastures.keys(), id => (name_key(book.pastures[id]), id)),
    bad_rows: sheet.bad_rows,
    doubtful: Set.of(sheet.unread_tags.map(tag => name_key(tag))),
  }

  loader.add_newcomers(sheet.rows)
  loader.add_events(sheet.rows)
  move_rows = loader.moves_by_day(sheet.rows)
  for (id, day), rows in move_rows { loader.add_moves(id, day, rows) }
  if not loader.bad_rows.is_empty() { fail BadRows { rows: loader.rows_to_mend() } }

  var own = OwnMoves()
  for whose, rows in move_rows { own[whose] = moves_in(rows) }
  loader.tally.calves = bring_calves(edit loader.draft, own)

  // If it's only the whole that's refused, there's no row to blame but the first.
  loaded = loader.draft.finish() catch reason {
    fail BadRows { rows: [BadRow { number: 1, reason }] }
  }

  doubts = doubts_after(book.animals, loaded.animals, own)
  Load { book: loaded, tally: loader.tally, doubts }
}

// Gives each reason once, in the order of its first row. Norte and NORTE are the same slip.
pub fn BadRows.faults(self) -> List<Fault> {
  var found = Map<Text, Fault>()
  for row in @rows {
    reason = row.reason.message()
    found.get_or_insert(name_key(reason), Fault { reason, numbers: [] }).numbers.push(row.number)
  }

  found.values()
}

// One slip in an arrival would otherwise be buried under all of that animal's other rows.
fn Loader.rows_to_mend(self) -> List<BadRow> {
  @bad_rows
    .filter(it => not (it.reason is :unknown_tag(tag) and @doubtful.has(name_key(tag))))
    .sorted_by(it => it.number)
}

fn Loader.refuse(edit self, number: Int, reason: Refusal) {
  @bad_rows.push(BadRow { number, reason })
}

fn Loader.id_of(self, tag: Str) -> AnimalId {
  @ids.get(name_key(tag)) else fail Refusal.unknown_tag(tag)
}

fn Loader.pasture_called(self, name: Str) -> PastureId {
  @pastures.get(name_key(name)) else fail Refusal.unknown_pasture(name)
}

fn Tally.count(edit self, kind: RecordKind, new: Int, rows: Int = 1) {
  if new > 0 { @added.get_or_insert(kind, 0) += new }
  @skipped += rows - new
}

fn kind_of(record: Record) -> RecordKind {
  match record {
    :newcomer(it) => if it.pasture is none { :birth } else { :arrival }
    :move(_) => :move
    :result(_, _) => :test
    :castration => :castration
    :exit(:sold) => :sale
    :exit(:died) => :death
  }
}

// Mothers are older than their calves, so the oldest go first. Of two rows for one animal, the
// fuller goes first, and the other then repeats it.
fn Loader.add_newcomers(edit self, rows: [Row]) {
  var newcomers = List<(Row, Newcomer)>()
  for row in rows {
    if row.record is :newcomer(it) { newcomers.push((row, it)) }
  }

  newcomers.sort_by(((_, it)) => (it.born, it.name is none, it.mother is none))
  var to_come = Set.of(newcomers.map(((row, _)) => name_key(row.tag)))
  for (row, newcomer) in newcomers {
    @add_newcomer(row, newcomer) catch reason {
      if reason is :unknown_tag(mother) and to_come.has(name_key(mother)) {
        @refuse(row.number, :parent_too_young(mother, row.tag))
      } else {
        @refuse(row.number, reason)
      }

      @doubtful.add(name_key(row.tag))
    }

    to_come.swap_remove(name_key(row.tag))
  }
}

fn Loader.add_newcomer(edit self, row: Row, newcomer: Newcomer) {
  check_days([newcomer.born, row.day], @today)
  details = Details {
    tag: row.tag,
    name: newcomer.name else "",
    sex: newcomer.sex,
    born: newcomer.born,
    arrival: newcomer.pasture.map(name => Arrival { day: row.day, pasture: @pasture_called(name) }),
    mother: newcomer.mother.map(tag => @id_of(tag)),
  }

  known = @ids.get(name_key(row.tag))
  if known is some(id) {
    held = details_of(@draft.animals[id])
    if difference(held, details) is some(what) { fail Refusal.other_details(held.tag, what) }
  } else {
    @ids[name_key(row.tag)] = @draft.add_animal(details)
  }

  @tally.count(kind_of(row.record), if known is none { 1 } else { 0 })
}

// A name or a mother that's left blank contradicts nothing.
fn difference(known: Details, row: Details) -> Str? {
  if row.sex != known.sex { return "sex" }
  if row.born != known.born { return "birthday" }
  if row.arrival != known.arrival { return "arrival" }
  if row.mother is not none and row.mother != known.mother { return "mother" }
  if not row.name.is_empty() and name_key(row.name) != name_key(known.name) { return "name" }
  none
}

fn Loader.add_events(edit self, rows: [Row]) {
  events = rows.filter(row => row.record is :result(_, _) | :castration | :exit(_))
  for row in events.sorted_by(row => row.day) {
    @add_event(row) catch reason { @refuse(row.number, reason) }
  }
}

fn Loader.add_event(edit self, row: Row) {
  check_days([row.day], @today)
  id = @id_of(row.tag)
  change: Change = match row.record {
    :result(outcome, bull) => :add_test(id, Test { bull: @id_of(bull), outcome, day: row.day })
    :castration => :add_castration([id], row.day)
    :exit(exit) => :add_exit([id], exit, row.day)
    else => panic("no other record is an event")
  }

  is_new = not has_event(@draft.animals[id], change)
  if is_new {
    @draft.add_event(id, change) catch reason { fail @blaming_the_file(id, reason) }
  }

  @tally.count(kind_of(row.record), if is_new { 1 } else { 0 })
}

fn has_event(animal: Animal, change: Change) -> Bool {
  match change {
    :add_test(_, test) => animal.tests.has(test)
    :add_castration(_, day) => animal.castrated == day
    :add_exit(_, exit, day) => animal.exit == exit and animal.track.last_day == day
    else => false
  }
}

// These two send the foreman to the Daybook, which is no use if the other record is in the file.
fn Loader.blaming_the_file(self, id: AnimalId, reason: Refusal) -> Refusal {
  was: read Animal? = @draft.before.animals.get(id)
  match reason {
    :already_left(animal) if was?.exit is none => :other_row(animal)
    :already_castrated(animal) if was?.castrated is none => :other_row(animal)
    else => reason
  }
}

fn Loader.moves_by_day(edit self, rows: [Row]) -> MoveRows {
  var found = MoveRows()
  for row in rows {
    :move(pasture) = row.record else continue
    {
      check_days([row.day], @today)
      move = MoveRow { number: row.number, to: @pasture_called(pasture) }
      found.get_or_insert((@id_of(row.tag), row.day), []).push(move)
    } catch reason {
      @refuse(row.number, reason)
    }
  }

  found
}

// A second move to where the last one went only repeats it.
fn moves_in(rows: [MoveRow]) -> List<PastureId> {
  var moves = List<PastureId>()
  for row in rows {
    if moves.last() != row.to { moves.push(row.to) }
  }

  moves
}

fn Loader.add_moves(edit self, id: AnimalId, day: Day, rows: [MoveRow]) {
  wanted = moves_in(rows)
  new = @draft.add_moves(id, day, wanted) catch reason {
    had = @draft.animals[id].track.moves_on(day)
    for row in rows {
      if had.count(to => to == row.to) < wanted.count(to => to == row.to) {
        @refuse(row.number, reason)
      }
    }

    return
  }

  @tally.count(:move, new, rows: rows.size)
}
