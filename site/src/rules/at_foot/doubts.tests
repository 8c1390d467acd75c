import ../book { Book }
import ../days { Day, date_of }
import ../drawn { Dice }
import ../fixture { Ranch, day, headings, heifers, pen, south, today, two_cows }
import ../loading { Load, load }
import ../sheet { read_sheet }
import ../track { PastureId }

fn preview(book: Book, rows: [Text]) -> Load {
  load(book, read_sheet("{headings}\n{rows.join("\n")}"), today())
}

// Gives "Nena 2025-03-20 South" for each.
fn listed(found: Load) -> List<Text> {
  var lines = List<Text>()
  for id, doubted in found.doubts {
    for on, moves in doubted {
      for to in moves { lines.push(line_for(found.book, id, on, to)) }
    }
  }

  lines.sorted()
}

fn line_for(book: Book, id: AnimalId, on: Day, to: PastureId) -> Text {
  "{book.label(id)} {date_of(on)} {book.pasture_name(to)}"
}

const nene_at_foot: List<Text> = [
  "birth,2026-10-05,Nene,M,,Sol",
  "move,2027-01-01,Sol,,,,South",
  "move,2027-02-01,Sol,,,,Pen",
]

const weaning = "move,2026-12-01,Nene,,,,Heifers"

fn with_nene() -> Ranch { Ranch { book: preview(two_cows().book, nene_at_foot).book } }

test "a late weaning puts all of the calf's later moves with its mother in doubt" {
  found = preview(with_nene().book, nene_at_foot + [weaning])
  expect listed(found) == ["Nene 2027-01-01 South", "Nene 2027-02-01 Pen"]
  expect Ranch { book: found.book }.stays("Nene")
    == "North 2026-10-05, Heifers 2026-12-01, South 2027-01-01, Pen 2027-02-01"

  var ranch = Ranch { book: strike_out(with_nene().book, found.doubts) }
  _ = ranch.load(weaning)
  expect ranch.stays("Nene") == "North 2026-10-05, Heifers 2026-12-01"
  expect ranch.animal("Sol") == with_nene().animal("Sol")
}

test "no move is in doubt once the file has put the calf back with its mother" {
  back: Text = each("move,2026-12-10,Nene,,,,North", "move,2027-01-01,Nene,,,,South")
  found = preview(with_nene().book, nene_at_foot + [weaning, back])
  expect listed(found) == [] and found.book.pasture_of(with_nene().id("Nene"), today()) == pen
}

test "a calf that's weaned on the day of its mother's move wouldn't have been given it" {
  expect listed(preview(with_nene().book, ["move,2027-02-01,Nene,,,,Heifers"]))
    == ["Nene 2027-02-01 Pen"]

  // Here he stays in the pen that she's driven through.
  var ranch = with_nene()
  _ = ranch.load("move,2027-02-01,Sol,,,,North")
  expect listed(preview(ranch.book, ["move,2027-02-01,Nene,,,,Pen"])) == ["Nene 2027-02-01 North"]
}

test "once the moves in doubt are struck out, no more come up" {
  var ranch = with_nene()
  _ = ranch.load("move,2027-02-01,Sol,,,,North")
  rows: List<Text> = [weaning, "move,2027-01-15,Sol,,,,Heifers", "move,2027-02-01,Nene,,,,North"]
  found = preview(ranch.book, rows)
  expect listed(found) == ["Nene 2027-01-01 South"]
  expect listed(preview(strike_out(ranch.book, found.doubts), rows)) == []
}

test "a move after the mother's death is in doubt, but one after the calf's counts for nothing" {
  book = with_nene().book
  expect listed(preview(book, ["death,2027-01-15,Sol"])) == ["Nene 2027-02-01 Pen"]
  expect listed(preview(book, [weaning, "death,2027-01-15,Nene"])) == ["Nene 2027-01-01 South"]
}

test "rows that change nothing between a calf and its mother put none of its moves in doubt" {
  var ranch = two_cows()
  ranch.calve("Sol", "Nene", :male, "2026-10-05")
  ranch.move(["Nene"], heifers, "2026-12-01")
  ranch.move(["Sol", "Nene"], south, "2027-01-01")
  row: Text = each(weaning, "move,2026-11-01,Luna,,,,Pen", "move,2027-02-01,Nene,,,,Pen")
  expect listed(preview(ranch.book, [row])) == []
}

// Nena and Nene are twins, Chica is Sol's and was bought, and Nieta is Nena's own calf.
const calves: List<Text> = [
  "birth,2024-01-01,Nena,F,,Luna",
  "birth,2024-01-01,Nene,M,,Luna",
  "arrival,2024-01-02,Chica,F,2024-01-01,Sol,North",
  "birth,2026-01-01,Nieta,F,,Nena",
]

data DrawnMove { tag: Text, on: Day, to: Text, is_late: Bool }

// There are few days, so that many moves share one.
fn drawn_move(edit dice: Dice) -> DrawnMove {
  (tag, born): (Text, Str) = dice.pick([
    ("Luna", "2024-01-01"),
    ("Luna", "2024-01-01"),
    ("Nena", "2024-01-01"),
    ("Nene", "2024-01-01"),
    ("Sol", "2024-01-02"),
    ("Chica", "2024-01-02"),
    ("Nena", "2026-01-01"),
    ("Nieta", "2026-01-01"),
  ])
  on = day(born) + dice.pick([0, 1, 30, 60, 179, 180, 181])
  DrawnMove {
    tag,
    on,
    to: dice.pick(["North", "South", "Pen"]),
    is_late: dice.pick([true, false, false]),
  }
}

fn rows_for(moves: [DrawnMove]) -> List<Text> {
  calves + moves.map(it => "move,{date_of(it.on)},{it.tag},,,,{it.to}")
}

test "a sheet that's added to lists just the moves that loading it at once wouldn't give" (
  seed: u16,
) {
  var dice = Dice(seed)
  moves = List.filled_by(30, _ => drawn_move(edit dice))
  start = two_cows().book
  earlier = preview(start, rows_for(moves.filter(it => not it.is_late))).book
  at_once = preview(start, rows_for(moves))
  expect listed(at_once) == []

  var expected = List<Text>()
  for id, calf in earlier.animals {
    for on, had in calf.track.all_moves() {
      var right = at_once.book.animals[id].track.moves_on(on)

      // Rows of its own that the book has are no news, if they end its day where the book does.
      has_rows = moves.any(it => it.tag == calf.tag and it.on == on)
      is_known = right.all(to => right.count(it => it == to) <= had.count(it => it == to))
      if has_rows and is_known and right.last() == had.last() { continue }

      for to in had {
        if right.find(to) is some(turn) {
          right.remove(turn)
        } else {
          expected.push(line_for(earlier, id, on, to))
        }
      }
    }
  }

  found = preview(earlier, rows_for(moves))
  expect listed(found) == expected.sorted()
  expect listed(preview(strike_out(earlier, found.doubts), rows_for(moves))) == []
}
