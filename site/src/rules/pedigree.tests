import ./fixture { today }
import ./mating { compare }
import ./sample { sample_book }

// Lists every line up from an animal, the slow way, as (ancestor, generations, is_certain).
fn every_line(book: Book, id: AnimalId) -> List<(AnimalId, Int, Bool)> {
  found = paternity_of(book, book.animals[id])
  var parents = found.fathers.map(father => (father, found.is_confirmed))
  if book.animals[id].mother is some(mother) { parents.push((mother, true)) }

  var lines: List<(AnimalId, Int, Bool)> = [(id, 0, true)]
  for (parent, is_sure) in parents {
    for (ancestor, back, is_certain) in every_line(book, parent) {
      lines.push((ancestor, back + 1, is_sure and is_certain))
    }
  }

  lines
}

test "every pair in the sample is judged as a walk of all their lines would judge it" {
  book = sample_book(today())
  ids = book.animals.keys()
  lines = Map.of(ids, id => (id, every_line(book, id)))
  for one in compare(Pedigree(book), ids, ids) {
    for other in one.others {
      var meetings = List<(Int, Bool)>()
      for up in lines[one.id] {
        for down in lines[other.id] {
          if up.0 == down.0 { meetings.push((up.1 + down.1, up.2 and down.2)) }
        }
      }

      expect (other.kinship is :no_recorded_tie(_)) == meetings.is_empty()
      expect other.kinship.is_close() == meetings.any(it => it.0 <= 4)
      expect (other.kinship is :certain(_, _)) == meetings.any(it => it.0 <= 4 and it.1)
    }
  }
}
