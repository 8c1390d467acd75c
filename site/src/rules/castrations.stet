// A confirmed father can't have been castrated before his calf's window. This isn't left to the
// audit, since a saved book that already has the slip has to stay usable.
import ./animal { Animal, AnimalId }
import ./book { Book }
import ./gestation { conception_window }
import ./paternity { has_result }
import ./refusal { Refusal }

// Says that a test confirms him as the calf's father, though he was castrated before its window.
spec fn is_castrated_too_soon(book: Book, bull: AnimalId, calf: AnimalId) -> Bool {
  book.animals.get(calf) is some(child)
    and has_result(child, bull, :confirmed)
    and book.animals.get(bull)?.castrated is some(day)
    and day < child.born - 300
}

pub spec fn adds_no_early_castration(before: Book, after: Book) -> Bool {
  every bull: AnimalId {
    every calf: AnimalId {
      if is_castrated_too_soon(after, bull, calf) { is_castrated_too_soon(before, bull, calf) }
    }
  }
}

pub fn check_castrations(before: Book, after: Book) {
  claim succeeds == adds_no_early_castration(before, after)

  for id, calf in after.animals {
    invariant every bull: AnimalId {
      every done: AnimalId {
        if not _rest.has(done) and is_castrated_too_soon(after, bull, done) {
          is_castrated_too_soon(before, bull, done)
        }
      }
    }

    for test in calf.tests {
      if has_early_castration(after, test.bull, id)
          and not has_early_castration(before, test.bull, id) {
        fail Refusal.castrated_too_soon(after.full_label(test.bull), calf.full_label())
      }
    }

    prove every bull: AnimalId {
      if is_castrated_too_soon(after, bull, id) { is_castrated_too_soon(before, bull, id) }
    }
  }
}

fn has_early_castration(book: Book, bull: AnimalId, calf: AnimalId) -> Bool {
  claim result == is_castrated_too_soon(book, bull, calf)

  was_a_steer(book.animals.get(bull) else return false, book.animals.get(calf) else return false)
}

// Says whether he's the calf's confirmed father, though he was castrated before its window.
pub fn was_a_steer(bull: Animal, calf: Animal) -> Bool {
  bull.castrated is some(castrated)
    and castrated < conception_window(calf.born).first
    and calf.tests.any(test => test.bull == bull.id and test.outcome == :confirmed)
}
