import ./fixture { day }
import ./mating { risks_among }
import ./pedigree { Pedigree }

test "whenever the sample is opened, Moro is the one bull who's with his relatives" {
  today = day(each("2027-01-08", "2027-04-10", "2031-07-31"))
  book = sample_book(today)
  pedigree = Pedigree(book)
  risks =
    book.pastures.keys().flat_map(id => risks_among(pedigree, book.in_pasture(id, today), today))
  expect risks.map(risk => book.label(risk.id)) == ["Moro"]
}

// Each record's day is counted from the day that the book was opened.
fn story_of(book: Book) -> List<(Text, Day, List<Day>)> {
  opened = book.animals.values()[0].track.entered
  book.animals.map(
    (_, it) => (it.tag, it.born - opened, it.track.moves.keys().map(moved => moved - opened))
  )
}

// If nothing in it depends on the calendar, there's no unlucky day to look for.
test "the sample tells the same story whatever the device's clock says" (today: i32) {
  expect story_of(sample_book(today)) == story_of(sample_book(day("2027-03-01")))
}
