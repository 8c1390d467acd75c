import ./fixture { day }
import ./mating { risks_among }
import ./pedigree { Pedigree }

test "whenever the sample is opened, Moro is the one bull who's with his relatives" {
  today = day(each("2027-01-08", "2027-04-10", "2031-07-31"))
  book = sample_book(today)
  pedigree = Pedigree(book)
  risks =
    book.pastures.keys().flat_map(id => risks_among(pedigree, book.in_pasture(id, today), today))
  expect risks.map(risk => book.label(risk.id)) == ["Moro"]
}
