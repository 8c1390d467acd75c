import ./fixture { Ranch, day, north, pen, small_ranch, south }
import ./track { PastureId }

test "each bull who was with the mother is a possible father, until a test says otherwise" {
  var ranch = small_ranch()
  expect ranch.fathers_of("Alba") == "Tango Moro"
  ranch.add_test("Alba", "Tango", :excluded)
  expect ranch.fathers_of("Alba") == "Moro"
  ranch.add_test("Alba", "Moro", :excluded)
  expect ranch.fathers_of("Alba") == "open"
}

test "a test can confirm a bull who jumped the fence" {
  var ranch = small_ranch()
  ranch.add_test("Alba", "Nuevo", :confirmed)
  expect ranch.fathers_of("Alba") == "Nuevo confirmed"
}

test "one day at either end of the window counts, and the day beyond it doesn't" {
  visits = [
    ("2021-12-04", "2021-12-05", "Tango Moro"),
    ("2021-12-05", "2021-12-06", "Tango Moro Nuevo"),
    ("2022-01-09", "2022-01-10", "Tango Moro Nuevo"),
    ("2022-01-10", "2022-01-11", "Tango Moro"),
  ]
  for (came, went, expected) in visits {
    var ranch = small_ranch()
    ranch.move(["Nuevo"], north, came)
    ranch.move(["Nuevo"], pen, went)
    expect ranch.fathers_of("Alba") == expected
  }
}

test "a cow who's taken through the bulls' pen for part of a day may have been served there" {
  var ranch = small_ranch()
  ranch.move(["Luna"], pen, "2021-12-20")
  ranch.move(["Luna"], north, "2021-12-20")
  expect ranch.fathers_of("Alba") == "Tango Moro Nuevo"
  window = conception_window(day("2022-10-01"))
  expect days_together(ranch.animal("Tango"), ranch.animal("Luna"), window) == [window]
}

test "the pasture that a bull arrives in counts for that day, even if he's moved on" {
  var ranch = small_ranch()
  ranch.buy("Recien", :male, north, on: "2021-12-20")
  ranch.move(["Recien"], pen, "2021-12-20")
  arrived = day("2021-12-20")
  expect ranch.fathers_of("Alba") == "Tango Moro Recien"
  expect days_together(ranch.animal("Recien"), ranch.animal("Luna"), days.believable)
    == [Span { first: arrived, last: arrived }]
  listed_in = [north, south, pen].filter(
    pasture => ranch.book.in_pasture(pasture, arrived).any(it => it.tag == "Recien")
  )
  expect listed_in == [pen]
}

test "so does the pasture that a cow arrives in" {
  var ranch = small_ranch()
  ranch.buy("Rosa", :female, pen, on: "2021-12-05")
  ranch.move(["Rosa"], south, "2021-12-05")
  ranch.calve("Rosa", "Flor", :female, "2022-10-01")
  expect ranch.fathers_of("Flor") == "Moro Nuevo"
}

test "a steer is a possible father only up to the day of his castration" {
  for (castrated, expected) in [("2021-12-31", "Tango"), ("2022-01-01", "Tango Moro")] {
    var ranch = small_ranch()
    ranch.castrate(["Moro"], castrated)
    expect ranch.fathers_of("Alba") == expected
  }
}

test "a bull calf who's left with the cows counts from his 240th day" {
  // He comes of age on 28 August 2024, which is 265 days before 20 May 2025.
  for (born, expected) in [("2025-05-19", "open"), ("2025-05-20", "Chico")] {
    var ranch = small_ranch()
    ranch.calve("Luna", "Chico", :male, "2024-01-01")
    ranch.calve("Sol", "Nena", :female, born)
    expect ranch.fathers_of("Nena") == expected
  }
}

test "a cow who was bought during the window may have come in calf" {
  var ranch = small_ranch()
  ranch.buy("Rosa", :female, south, on: "2021-12-06")
  ranch.calve("Rosa", "Flor", :female, "2022-10-01")
  expect ranch.fathers_of("Flor") == "Moro open"
  expect ranch.fathers_of("Rosa") == "open"
}

test "the days together are split by a time apart" {
  var ranch = small_ranch()
  ranch.move(["Luna"], pen, "2021-12-10")
  ranch.move(["Luna"], north, "2021-12-20")
  window = conception_window(day("2022-10-01"))
  expect days_together(ranch.animal("Tango"), ranch.animal("Luna"), window) == [
    Span { first: day("2021-12-05"), last: day("2021-12-09") },
    Span { first: day("2021-12-20"), last: day("2022-01-09") },
  ]
}

type Walker = cow | bull
type Gate = Int where 1 <= it <= 3
type DayInWindow = Int where -1 <= it <= 2
data Walk { who: Walker, to: Gate, on: DayInWindow }

// Returns the pastures that count for one day. The animal begins in `first`.
fn gates_on(diary: [Walk], who: Walker, first: Gate, on: Int) -> List<Gate> {
  own = diary.filter(it => it.who == who and it.on <= on).sorted_by(it => it.on)
  that_day = own.filter(it => it.on == on).map(it => it.to)
  if that_day.is_empty() { [own.last()?.to else first] } else { that_day }
}

// This goes by what the foreman wrote down, and not by the book, which might have lost some of it.
test "a bull is with the mother on just the days that the recorded moves say" (diary: List<Walk>) {
  var ranch = Ranch()
  ranch.buy("cow", :female, PastureId(1))
  ranch.buy("bull", :male, PastureId(2))
  ranch.calve("cow", "calf", :female, "2022-10-01")
  window = conception_window(day("2022-10-01"))
  for walk in diary {
    ranch.move([walk.who.name], PastureId(walk.to), "{days.date_of(window.first + walk.on)}")
  }

  runs = days_together(ranch.animal("bull"), ranch.animal("cow"), window)
  for on in 0..36 {
    hers = gates_on(diary, :cow, 1, on)
    have_met = gates_on(diary, :bull, 2, on).any(gate => hers.has(gate))
    expect runs.any(run => run.has(window.first + on)) == have_met
  }

  expect ranch.fathers_of("calf") == if runs.is_empty() { "open" } else { "bull" }
}
