const north = PastureId(1)
const south = PastureId(2)

fn two_pastures() -> Pastures {
  Map.of([(north, "North"), (south, "South")], ((id, name)) => (id, Text(name)))
}

fn cow(number: Int, tag: Str) -> Animal {
  Animal {
    id: AnimalId(number),
    tag,
    sex: :female,
    born: 100,
    track: Track { entered: 900, first_pasture: north },
  }
}

fn book_of(animals: [Animal]) -> Book {
  Book("Test", two_pastures(), Map.of(animals, animal => (animal.id, animal)))
}

test "a pasture lists an animal from the day that it's moved in" {
  var moved = cow(1, "A")
  moved.track.moves[950] = south
  book = book_of([moved, cow(2, "B")])
  expect book.in_pasture(north, 899).is_empty()
  expect book.in_pasture(north, 949).map(it => it.tag) == ["A", "B"]
  expect book.in_pasture(north, 950).map(it => it.tag) == ["B"]
  expect book.in_pasture(south, 950).map(it => it.tag) == ["A"]
}

test "a book can't put an animal in a pasture that it doesn't have" {
  var stray = cow(1, "A")
  stray.track.moves[950] = PastureId(3)
  expect book_of([stray]) fails Refusal.damaged
}

test "each animal has a tag of its own" {
  expect book_of([cow(1, "ñ1"), cow(2, "Ñ1")]) fails Refusal.tag_taken("Ñ1")
  expect book_of([cow(1, " ")]) fails Refusal.blank_tag
}
