import ./drawn { Dice }
import ./fixture { today }
import ./mating { compare }
import ./model { Fathers, Model }
import ./sample { sample_book }

// Lists every line up from an animal, the slow way, as (ancestor, generations, is_certain).
fn every_line(book: Book, id: AnimalId) -> List<(AnimalId, Int, Bool)> {
  found = paternity_of(book, book.animals[id])
  var parents = found.fathers.map(father => (father, found.is_confirmed))
  if book.animals[id].mother is some(mother) { parents.push((mother, true)) }

  var lines: List<(AnimalId, Int, Bool)> = [(id, 0, true)]
  for (parent, is_sure) in parents {
    for (ancestor, back, is_certain) in every_line(book, parent) {
      lines.push((ancestor, back + 1, is_sure and is_certain))
    }
  }

  lines
}

test "every pair in the sample is judged as a walk of all their lines would judge it" {
  book = sample_book(today())
  ids = book.animals.keys()
  lines = Map.of(ids, id => (id, every_line(book, id)))
  for one in compare(Pedigree(book), ids, ids) {
    for other in one.others {
      var meetings = List<(Int, Bool)>()
      for up in lines[one.id] {
        for down in lines[other.id] {
          if up.0 == down.0 { meetings.push((up.1 + down.1, up.2 and down.2)) }
        }
      }

      expect (other.kinship is :no_recorded_tie(_)) == meetings.is_empty()
      expect other.kinship.is_close() == meetings.any(it => it.0 <= 4)
      expect (other.kinship is :certain(_, _)) == meetings.any(it => it.0 <= 4 and it.1)
    }
  }
}

test "a drawn book gives each calf the model's fathers" (seed: u16) {
  var dice = Dice(seed)
  book = dice.ranch().book
  for id, found in Pedigree(book).paternities {
    expect model.fathers(book, book.animals[id])
      == Fathers { ids: found.fathers, is_sure: found.is_confirmed, may_be_unknown: found.is_open }
  }
}

test "every pair in a drawn book is judged as the model judges it" (seed: u16) {
  var dice = Dice(seed)
  book = dice.ranch().book
  slow = Model(book)
  ids = book.animals.keys()
  for one in compare(Pedigree(book), ids, ids) {
    for other in one.others {
      closest = slow.distance(one.id, other.id)
      surest = slow.distance(one.id, other.id, only_sure: true)
      expect (other.kinship is :certain(_, _)) == (surest is some(steps) and steps <= 4)
      match other.kinship {
        :certain(sure, closer) => {
          expect surest == sure.steps()
          expect closer?.steps() == if closest == surest { none } else { closest }
        }
        :possible(tie) => expect closest == tie.steps() and tie.steps() <= 4
        :distant(tie) => expect closest == tie.steps() and tie.steps() > 4
        :no_recorded_tie(known) =>
          expect closest is none and slow.first_gap(one.id, other.id) == known
      }
    }
  }
}

test "the drawn books have every kind of kinship in them" {
  var seen = Set<Text>()
  for seed in 0..20 {
    var dice = Dice(u16(seed))
    book = dice.ranch().book
    for one in compare(Pedigree(book), book.animals.keys(), book.animals.keys()) {
      for other in one.others {
        seen.add(match other.kinship {
          :certain(_, some(_)) => "certain, and maybe closer"
          :certain(_, none) => "certain"
          :possible(_) => "possible"
          :distant(_) => "distant"
          :no_recorded_tie(0) => "no tie, and a parent unknown"
          :no_recorded_tie(_) => "no tie"
        })
      }
    }
  }

  expect seen.size == 6
}
