import ./book { Book }
import ./days { Day, date_of }
import ./drawn { Dice }
import ./fixture { Ranch, day, headings, today, two_cows }
import ./loading { Load, load }
import ./sheet { read_sheet }
import ./track { PastureId }

fn preview(book: Book, rows: [Text]) -> Load {
  load(book, read_sheet("{headings}\n{rows.join("\n")}"), today())
}

// Gives "Nena 2025-03-20 South" for each.
fn listed(found: Load) -> List<Text> {
  var lines = List<Text>()
  for id, doubted in found.doubts {
    for on, moves in doubted {
      for to in moves { lines.push(line_for(found.book, id, on, to)) }
    }
  }

  lines.sorted()
}

fn line_for(book: Book, id: AnimalId, on: Day, to: PastureId) -> Text {
  "{book.label(id)} {date_of(on)} {book.pasture_name(to)}"
}

// Nena and Nene are twins, Chica is Sol's and was bought, and Nieta is Nena's own calf.
const calves: List<Text> = [
  "birth,2024-01-01,Nena,F,,Luna",
  "birth,2024-01-01,Nene,M,,Luna",
  "arrival,2024-01-02,Chica,F,2024-01-01,Sol,North",
  "birth,2026-01-01,Nieta,F,,Nena",
]

data DrawnMove { tag: Text, on: Day, to: Text, is_late: Bool }

// There are few days, so that many moves share one.
fn drawn_move(edit dice: Dice) -> DrawnMove {
  (tag, born): (Text, Str) = dice.pick([
    ("Luna", "2024-01-01"),
    ("Luna", "2024-01-01"),
    ("Nena", "2024-01-01"),
    ("Nene", "2024-01-01"),
    ("Sol", "2024-01-02"),
    ("Chica", "2024-01-02"),
    ("Nena", "2026-01-01"),
    ("Nieta", "2026-01-01"),
  ])
  on = day(born) + dice.pick([0, 1, 30, 60, 179, 180, 181])
  DrawnMove {
    tag,
    on,
    to: dice.pick(["North", "South", "Pen"]),
    is_late: dice.pick([true, false, false]),
  }
}

fn rows_for(moves: [DrawnMove]) -> List<Text> {
  calves + moves.map(it => "move,{date_of(it.on)},{it.tag},,,,{it.to}")
}

test "a sheet that's added to lists just the moves that loading it at once wouldn't give" (
  seed: u16,
) {
  var dice = Dice(seed)
  moves = List.filled_by(30, _ => drawn_move(edit dice))
  start = two_cows().book
  earlier = preview(start, rows_for(moves.filter(it => not it.is_late))).book
  at_once = preview(start, rows_for(moves))
  expect listed(at_once) == []

  var expected = List<Text>()
  for id, calf in earlier.animals {
    for on, had in calf.track.all_moves() {
      var right = at_once.book.animals[id].track.moves_on(on)

      // Rows of its own that the book has, and that end its day where the book does, aren't news.
      has_rows = moves.any(it => it.tag == calf.tag and it.on == on)
      is_known = right.all(to => right.count(it => it == to) <= had.count(it => it == to))
      if has_rows and is_known and right.last() == had.last() { continue }

      for to in had {
        if right.find(to) is some(turn) {
          right.remove(turn)
        } else {
          expected.push(line_for(earlier, id, on, to))
        }
      }
    }
  }

  expect listed(preview(earlier, rows_for(moves))) == expected.sorted()
}
