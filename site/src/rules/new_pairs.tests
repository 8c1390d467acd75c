import ./days { date_of }
import ./drawn { Dice }
import ./fixture { Ranch, first_sheet, pen, small_ranch, south, today }
import ./mating { risks_among }
import ./pedigree { Pedigree }

fn pairs_between(before: Book, after: Book, today: Day) -> List<NewPair> {
  new_pairs(Studbook(before), Studbook(after), today)
}

// Gives "Tango Alba South 2027-02-03" for each.
fn pairs_from(edit ranch: Ranch, rows: Str) -> List<Text> {
  before = copy ranch.book
  _ = ranch.load(rows)
  book = ranch.book
  pairs_between(before, book, today()).map(
    it => "{book.label(it.bull)} {book.label(it.cow)} {book.pasture_name(it.pasture)} {date_of(it.day)}"
  )
}

test "a tie that the file itself makes is listed from 300 days ago, and only the first time" {
  var ranch = Ranch()
  expect pairs_from(edit ranch, first_sheet) == ["T2 007 North 2026-05-05"]
  expect pairs_from(edit ranch, "{first_sheet}\nsale,2026-12-01,T2,,,,,").is_empty()
}

test "the 300th day back counts, and so does today, but the day before those doesn't" {
  cases: List<(Text, Text, List<Text>)> = [
    ("2026-05-04", "2026-05-05", []),
    ("2026-05-04", "2026-05-06", ["Tango Alba South 2026-05-05"]),
    ("2027-03-01", "2020-01-01", ["Tango Alba South 2027-03-01"]),
  ]
  for (came, went, expected) in cases {
    var ranch = small_ranch()
    expect pairs_from(edit ranch, "move,{came},Tango,,,,South\nmove,{went},Tango,,,,Pen")
      == expected
  }
}

test "a pair is given once, with the first day on which it isn't pointed out already" {
  var ranch = small_ranch()
  ranch.move(["Tango"], south, "2026-06-01")
  ranch.move(["Tango"], pen, "2026-07-01")
  rows =
    "move,2026-08-01,Alba,,,,Pen\nmove,2026-09-01,Alba,,,,North\nmove,2026-10-01,Tango,,,,North"
  expect pairs_from(edit ranch, rows) == ["Tango Alba Pen 2026-08-01", "Moro Alba Pen 2026-08-01"]
}

test "two who were together all along are listed if an old move makes them kin" {
  rows =
    "move,2021-12-20,Nuevo,,,,North\nmove,2021-12-20,Nuevo,,,,Pen\nmove,2021-12-20,Nuevo,,,,North"
  var with_alba = small_ranch(), apart = small_ranch()
  with_alba.move(["Nuevo"], south, "2026-01-01")
  expect pairs_from(edit with_alba, rows) == ["Nuevo Alba South 2026-05-05"]
  expect pairs_from(edit apart, rows).is_empty()
}

test "a calf that follows its mother to a bull is listed from its 180th day" {
  var ranch = small_ranch()
  expect pairs_from(edit ranch, "birth,2026-06-01,Nena,F,,Brisa\nmove,2026-07-01,Brisa,,,,Pen")
    == ["Moro Brisa Pen 2026-07-01", "Moro Nena Pen 2026-11-28"]
}

// Asks what Pastures asks, for every pasture.
fn pointed_out(book: Book, pedigree: Pedigree, day: Day) -> Map<(AnimalId, AnimalId), NewPair> {
  var pairs = Map<(AnimalId, AnimalId), NewPair>()
  for pasture, _ in book.pastures {
    for bull in risks_among(pedigree, book.in_pasture(pasture, day), day) {
      for cow in bull.others {
        pairs[(bull.id, cow.id)] = NewPair {
          bull: bull.id,
          cow: cow.id,
          kinship: cow.kinship,
          day,
          pasture,
        }
      }
    }
  }

  pairs
}

test "the new pairs of two drawn books are those that a look at each day's Pastures finds" (
  seed: u16,
) {
  var dice = Dice(seed), ranch = dice.ranch()
  before = copy ranch.book
  for number in 0..12 {
    ranch.apply(dice.change(ranch.book, "L{number}")) catch _ { continue }
  }

  last = dice.day(ranch.book) + dice.pick([0, 150, 300])
  (was, now) = (Pedigree(before), Pedigree(ranch.book))
  var expected = Map<(AnimalId, AnimalId), NewPair>()
  for day in last - 300..=last {
    known = pointed_out(before, was, day)
    for couple, pair in pointed_out(ranch.book, now, day) {
      if not known.has(couple) and not expected.has(couple) { expected[couple] = pair }
    }
  }

  found = pairs_between(before, ranch.book, last)
  expect found.size == expected.size and Map.of(found, it => ((it.bull, it.cow), it)) == expected
}
