import ./fixture { Ranch, day, north, pen, south, three_generations, today }

fn labels(ranch: Ranch, comparisons: [Comparison]) -> List<Text> {
  comparisons.flat_map(
    it => it.others.map(other => "{ranch.book.label(it.id)}+{ranch.book.label(other.id)}")
  )
}

test "a move is checked whichever of the two is walking" {
  ranch = three_generations()
  pedigree = Pedigree(ranch.book)
  bull_in = Move { group: ranch.ids(["Tango"]), to: south, day: today() }
  expect labels(ranch, risks_of(ranch.book, pedigree, bull_in)) == ["Tango+Alba", "Tango+Cielo"]
  cow_in = Move { group: ranch.ids(["Brisa"]), to: pen, day: today() }
  expect labels(ranch, risks_of(ranch.book, pedigree, cow_in)) == ["Moro+Brisa"]
  both = Move { group: ranch.ids(["Brisa", "Moro"]), to: north, day: today() }
  expect labels(ranch, risks_of(ranch.book, pedigree, both)) == ["Moro+Brisa"]
}

test "relatives who can't breed with each other are listed apart" {
  var ranch = three_generations()
  ranch.move(["Tango"], north, "2027-01-01")
  move = Move { group: ranch.ids(["Alba"]), to: north, day: today() }
  expect labels(ranch, harmless_relatives(ranch.book, Pedigree(ranch.book), move)) == ["Alba+Luna"]
}

test "a calf is a risk from its 180th day, unless he's castrated" {
  var ranch = three_generations()
  ranch.calve("Luna", "Chico", :male, "2026-01-01")
  pedigree = Pedigree(ranch.book)
  together = ranch.book.in_pasture(north, today())
  expect risks_among(pedigree, together, day("2026-06-29")).is_empty()
  expect labels(ranch, risks_among(pedigree, together, day("2026-06-30"))) == ["Chico+Luna"]
  ranch.apply(:add_castration(ranch.ids(["Chico"]), day("2026-07-01")))
  expect risks_among(pedigree, ranch.book.in_pasture(north, today()), today()).is_empty()
}

test "a suggested bull has no tie to the cows who are there, or to those who are coming" {
  ranch = three_generations()
  move = Move { group: ranch.ids(["Alba"]), to: north, day: today() }
  bulls = bulls_against(ranch.book, Pedigree(ranch.book), company_after(ranch.book, move), today())
  expect labels(ranch, suggested(bulls)) == ["Nuevo+Luna", "Nuevo+Sol", "Nuevo+Alba"]
}
