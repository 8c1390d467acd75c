// A book that many records are being added to. A change audits the whole book, which would take
// minutes for a spreadsheet. So each record is checked here against just the animals that it
// concerns, and the book is audited once, at the end. A record that's refused changes nothing.
import ./animal { Animal, AnimalId }
import ./at_foot/birthplaces { settle_birthplace }
import ./audit
import ./book { Animals, Book }
import ./calvings { check_calving }
import ./castrations { was_a_steer }
import ./changes { Change }
import ./checks { check_on_ranch, checked_book }
import ./days { Day }
import ./details { Details, described, has_same_details }
import ./gestation { conception_window }
import ./refusal { Refusal }
import ./track { PastureId }

pub type Draft { pub readonly before: Book, pub readonly animals: Animals }
  claim only_adds(@before.animals, @animals)
  claim every id, animal in @animals { animal.id == id }

// Says that no record has been removed or rewritten.
pub spec fn only_adds(before: Animals, after: Animals) -> Bool {
  every id, was in before { after.get(id) is some(now) and keeps_history(was, now) }
}

spec fn keeps_history(was: Animal, now: Animal) -> Bool {
  now.id == was.id
    and has_same_details(was, now)
    and (every test in was.tests { now.tests.has(test) })
    and (was.castrated is none or now.castrated == was.castrated)
    and (was.exit is none or (now.exit, now.track.last_day) == (was.exit, was.track.last_day))
    and every day: Day { keeps_moves(was.track.route(day), now.track.route(day)) }
}

spec fn keeps_moves(was: [PastureId], now: [PastureId]) -> Bool {
  every to: PastureId { was.count(it => it == to) <= now.count(it => it == to) }
}

pub fn Draft.new(book: Book) -> Draft { Draft { before: book, animals: book.animals } }

pub fn Draft.add_animal(edit self, details: Details) -> AnimalId {
  id = changes.next_id(@animals)
  added = described(id, details, @animals)
  audit.check_dates(added)
  audit.check_mother(added, @animals)
  check_calving(@before.animals, @animals, id, added)
  @animals[id] = added
  id
}

// An event is a test, a castration or an exit.
pub fn Draft.add_event(edit self, id: AnimalId, change: Change) {
  proved require change is :add_test(_, _) | :add_castration(_, _) | :add_exit(_, _, _)
  proved require changes.names(change, id)

  if change is :add_castration(_, day) | :add_exit(_, _, day) {
    check_on_ranch(@animals, [id], day)
  }

  var changed = copy @animals[id]
  changes.change_one(edit changed, change)
  audit.check_dates(changed)
  audit.check_tests(changed, @animals)
  if change is :add_test(_, test) {
    check_tested_bull(@animals[test.bull], changed)
  } else {
    for _, calf in @animals {
      if change is :add_castration(_, _) { check_father(changed, calf) }
      if calf.is_born_here and calf.mother == id and not changed.track.is_on_ranch(calf.born) {
        fail Refusal.mother_absent(changed.label(), calf.label())
      }
    }
  }

  @animals[id] = changed
}

// The form for a test offers no bull who was too young.
fn check_tested_bull(bull: Animal, calf: Animal) {
  if bull.of_age_from() > conception_window(calf.born).last {
    fail Refusal.parent_too_young(bull.label(), calf.label())
  }

  check_father(bull, calf)
}

fn check_father(bull: Animal, calf: Animal) {
  if was_a_steer(bull, calf) {
    fail Refusal.castrated_too_soon(bull.full_label(), calf.full_label())
  }
}

// Gives the animal those of this day's moves that it doesn't have yet, and returns how many.
pub fn Draft.add_moves(edit self, id: AnimalId, day: Day, wanted: [PastureId]) -> Int {
  had = @animals[id].track.moves_on(day)
  moves = merged(had, wanted)
  if moves.size == had.size { return 0 }
  check_on_ranch(@animals, [id], day)
  @animals[id].track.set_moves_on(day, moves)
  moves.size - had.size
}

// Puts the wanted moves that are missing among the others. Each goes as late as `wanted` allows.
fn merged(had: [PastureId], wanted: [PastureId]) -> List<PastureId> {
  claim keeps_moves(had, result)

  var moves = List<PastureId>(), next = 0
  for turn, to in wanted {
    invariant 0 <= next <= had.size and keeps_moves(had[..next], moves)

    while next < had.size and not wanted[turn..].has(had[next]) {
      moves.push(had[next])
      next += 1
    }

    held = moves.count(it => it == to) + had[next..].count(it => it == to)
    if had.get(next) == to {
      moves.push(to)
      next += 1
    } else if held < wanted.count(it => it == to) {
      moves.push(to)
    }
  }

  moves + had[next..]
}

pub fn Draft.settle_birthplace(edit self, id: AnimalId) { settle_birthplace(edit @animals, id) }

pub fn Draft.finish(self) -> Book {
  checked_book(@before, @before.ranch, copy @before.pastures, copy @animals)
}
