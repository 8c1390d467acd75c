import ./fixture { Ranch, north, pen, small_ranch, south, three_generations }

fn between(ranch: Ranch, one: Str, other: Str) -> Kinship {
  pedigree = Pedigree(ranch.book)
  kinship_of(pedigree.ancestry(ranch.id(one)), pedigree.ancestry(ranch.id(other)))
}

fn through(ranch: Ranch, ancestor: Str, from_one: Int, from_other: Int) -> Tie {
  Tie { ancestor: ranch.id(ancestor), from_one, from_other }
}

test "a father is certain only after a test" {
  ranch = small_ranch()
  expect between(ranch, "Moro", "Brisa") == :certain(through(ranch, "Moro", 0, 1), none)
  expect between(ranch, "Moro", "Alba") == :possible(through(ranch, "Moro", 0, 1))
  expect between(ranch, "Alba", "Brisa") == :possible(through(ranch, "Moro", 1, 1))
}

test "a doubt is carried down, and so is the test that settles it" {
  var ranch = three_generations()
  expect between(ranch, "Tango", "Cielo") == :possible(through(ranch, "Tango", 0, 2))
  ranch.add_test("Alba", "Moro", :confirmed)
  expect between(ranch, "Moro", "Cielo") == :certain(through(ranch, "Moro", 0, 2), none)
  expect between(ranch, "Tango", "Cielo") == :no_recorded_tie(0)
}

test "a certain grandfather may also be the father" {
  var ranch = small_ranch()
  ranch.move(["Moro"], south, "2023-12-01")
  ranch.calve("Brisa", "Duda", :female, "2024-10-01")
  expect between(ranch, "Moro", "Duda")
    == :certain(through(ranch, "Moro", 0, 2), through(ranch, "Moro", 0, 1))
}

test "first cousins are close, and a cousin's calf is distant" {
  var ranch = three_generations()
  ranch.move(["Nuevo"], north, "2023-12-01")
  ranch.calve("Brisa", "Primo", :male, "2024-10-01")
  ranch.move(["Primo"], pen, "2025-04-01")
  ranch.calve("Cielo", "Nieta", :female, "2026-10-01")
  expect between(ranch, "Primo", "Cielo") == :possible(through(ranch, "Moro", 2, 2))
  expect between(ranch, "Primo", "Nieta") == :distant(through(ranch, "Moro", 2, 3))
}

test "with no tie, the answer says how far back both sides are known" {
  var ranch = small_ranch()
  ranch.add_test("Alba", "Moro", :excluded)
  expect between(ranch, "Alba", "Brisa") == :no_recorded_tie(1)
  expect between(ranch, "Nuevo", "Brisa") == :no_recorded_tie(0)
}

test "a known mother doesn't make up for a father who may be unknown" {
  var ranch = small_ranch()
  ranch.buy("Rosa", :female, pen, on: "2021-12-20")
  ranch.calve("Rosa", "Flor", :female, "2022-10-01")
  expect between(ranch, "Flor", "Brisa") == :no_recorded_tie(0)
}
