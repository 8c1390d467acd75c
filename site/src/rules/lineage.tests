fn links_of(pairs: [(Int, Int)]) -> Links {
  var links = Links()
  for (child, parent) in pairs {
    links.get_or_insert(AnimalId(child), []).push(AnimalId(parent))
  }

  links
}

test "an ancestor who's reached by two lines counts by the shorter" {
  links = links_of([(1, 2), (2, 3), (3, 4), (1, 3), (5, 4)])
  found = ancestors_of(links, AnimalId(1))
  expect found.map((id, back) => (Int(id), back)) == [(1, 0), (2, 1), (3, 1), (4, 2)]
  expect line_to(links, found, AnimalId(4)).map(id => Int(id)) == [1, 3, 4]
  expect closest_tie(found, ancestors_of(links, AnimalId(5)))
    == Tie { ancestor: AnimalId(4), from_one: 2, from_other: 1 }
  expect closest_tie(found, ancestors_of(links, AnimalId(6))) is none
}
