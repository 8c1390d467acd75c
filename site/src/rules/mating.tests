import ./drawn { Dice }
import ./fixture { Ranch, day, north, pen, small_ranch, south, three_generations, today }
import ./model { Model, eventful_days, whereabouts }

fn labels(ranch: Ranch, comparisons: [Comparison]) -> List<Text> {
  comparisons.flat_map(
    it => it.others.map(other => "{ranch.book.label(it.id)}+{ranch.book.label(other.id)}")
  )
}

fn pairs_in(comparisons: [Comparison]) -> Set<(AnimalId, AnimalId)> {
  Set.of(comparisons.flat_map(it => it.others.map(other => (it.id, other.id))))
}

fn first_days(risks: [Comparison], move: Move) -> Map<(AnimalId, AnimalId), Day> {
  Map.of_pairs(
    risks.flat_map(it => it.others.map(cow => ((it.id, cow.id), cow.from else move.day)))
  )
}

// Gives "Tango+Alba 2026-10-01" for each pair that's warned about.
fn warnings_for(ranch: Ranch, group: [Str], to: PastureId, on: Str) -> List<Text> {
  move = Move { group: ranch.ids(group), to, day: day(on) }
  first_days(risks_of(ranch.book, Pedigree(ranch.book), move, today()), move).map(
    (pair, first) => "{ranch.book.label(pair.0)}+{ranch.book.label(pair.1)} {days.date_of(first)}"
  )
}

test "a late move lasts through a move to the same pasture, and ends with a sale" {
  var ranch = small_ranch()
  ranch.move(["Tango"], north, "2026-10-01")
  for to in [pen, north] { ranch.move(["Alba"], to, "2026-09-30") }
  expect warnings_for(ranch, ["Alba"], north, "2026-09-28") == ["Tango+Alba 2026-10-01"]
  last_day = each("2026-09-30", "2026-10-01")
  ranch.leave(["Alba"], :sold, last_day)
  expect warnings_for(ranch, ["Alba"], north, "2026-09-28").is_empty() == (last_day == "2026-09-30")
}

test "a calf who comes of age during a late move's stay is warned about from its 180th day" {
  var ranch = small_ranch()
  ranch.move(["Tango"], north, "2022-11-01")
  ranch.move(["Moro"], pen, "2023-03-30")
  expect warnings_for(ranch, ["Moro"], north, "2022-11-01").is_empty()
  expect warnings_for(ranch, ["Moro"], north, "2023-03-31") == ["Moro+Alba 2023-03-31"]
  expect warnings_for(ranch, ["Tango"], south, "2022-12-01") == ["Tango+Alba 2023-04-01"]
  expect warnings_for(ranch, ["Tango"], north, "2022-10-15") == ["Tango+Alba 2023-03-30"]
}

test "a move is checked whichever of the two is walking" {
  ranch = three_generations()
  pedigree = Pedigree(ranch.book)
  bull_in = Move { group: ranch.ids(["Tango"]), to: south, day: today() }
  expect labels(ranch, risks_of(ranch.book, pedigree, bull_in, today()))
    == ["Tango+Alba", "Tango+Cielo"]
  cow_in = Move { group: ranch.ids(["Brisa"]), to: pen, day: today() }
  expect labels(ranch, risks_of(ranch.book, pedigree, cow_in, today())) == ["Moro+Brisa"]
  both = Move { group: ranch.ids(["Brisa", "Moro"]), to: north, day: today() }
  expect labels(ranch, risks_of(ranch.book, pedigree, both, today())) == ["Moro+Brisa"]
}

test "relatives who can't breed with each other are listed apart" {
  var ranch = three_generations()
  ranch.move(["Tango"], north, "2027-01-01")
  move = Move { group: ranch.ids(["Alba"]), to: north, day: today() }
  expect labels(ranch, harmless_relatives(ranch.book, Pedigree(ranch.book), move)) == ["Alba+Luna"]
}

test "a calf is a risk from its 180th day, unless he's castrated" {
  var ranch = three_generations()
  ranch.calve("Luna", "Chico", :male, "2026-01-01")
  pedigree = Pedigree(ranch.book)
  together = ranch.book.in_pasture(north, today())
  expect risks_among(pedigree, together, day("2026-06-29")).is_empty()
  expect labels(ranch, risks_among(pedigree, together, day("2026-06-30"))) == ["Chico+Luna"]
  ranch.castrate(["Chico"], "2026-07-01")
  expect risks_among(pedigree, ranch.book.in_pasture(north, today()), today()).is_empty()
}

test "a suggested bull has no tie to the cows who are there, or to those who are coming" {
  ranch = three_generations()
  move = Move { group: ranch.ids(["Alba"]), to: north, day: today() }
  bulls = suggestions_for(ranch.book, Pedigree(ranch.book), move, today())
  expect labels(ranch, bulls) == ["Nuevo+Luna", "Nuevo+Sol", "Nuevo+Alba"]
}

test "a calf that's born on the day of its mother's move isn't said to be left behind" {
  var ranch = three_generations()
  ranch.calve("Luna", "Nena", :female, "2027-03-01")
  move = Move { group: ranch.ids(["Luna"]), to: south, day: today() }
  expect calves_left_behind(ranch.book, move).is_empty()
  ranch.apply(:add_move(move))
  expect ranch.book.pasture_of(ranch.id("Nena"), today()) == south
}

test "a drawn move gets the model's warnings and suggestions" (seed: u16) {
  var dice = Dice(seed)
  book = dice.ranch().book
  (pedigree, slow) = (Pedigree(book), Model(book))
  for _ in 0..5 {
    move = dice.move(book)
    risks = risks_of(book, pedigree, move, today())
    warnings = slow.warnings(move, today())
    expect first_days(risks, move) == warnings and count_pairs(risks) == warnings.size
    expect suggestions_for(book, pedigree, move, today()).map(it => it.id)
      == slow.suggestions(move, today())
  }
}

test "a move makes no warning on its day that the planner didn't give first" (seed: u16) {
  var dice = Dice(seed)
  var ranch = dice.ranch()
  chosen = dice.move(ranch.book)
  move = planned(ranch.book, chosen.group, chosen.to, chosen.day)
  pedigree = Pedigree(ranch.book)
  foretold = risks_of(ranch.book, pedigree, move, today())
      .map(it => Comparison { ..it, others: it.others.filter(cow => cow.from is none) })
    + risks_among(pedigree, ranch.book.in_pasture(move.to, move.day), move.day)

  ranch.apply(:add_move(move))
  grazing = ranch.book.in_pasture(move.to, move.day)
  expect pairs_in(risks_among(Pedigree(ranch.book), grazing, move.day)) == pairs_in(foretold)
}

test "a move makes no warning, on any day since, that the planner didn't give first" (seed: u16) {
  var dice = Dice(seed)
  book = dice.ranch().book
  pedigree = Pedigree(book)
  for _ in 0..3 {
    chosen = dice.move(book)
    move = planned(book, chosen.group, chosen.to, chosen.day)
    foretold = pairs_in(risks_of(book, pedigree, move, today()))
    after = changes.apply(book, :add_move(move), today())
    for on in eventful_days(after, move, today()) {
      for pasture, _ in book.pastures {
        known = pairs_in(risks_among(pedigree, book.in_pasture(pasture, on), on))
        for pair in pairs_in(risks_among(pedigree, after.in_pasture(pasture, on), on)) {
          expect foretold.has(pair) or known.has(pair)
        }
      }
    }
  }
}

test "a suggested bull who's sent along meets no relative until he's moved out" (seed: u16) {
  var dice = Dice(seed)
  book = dice.ranch().book
  (move, slow) = (dice.move(book), Model(book))
  for bull in suggestions_for(book, Pedigree(book), move, today()) {
    after = changes.apply(book, :add_move(Move { ..move, group: move.group + [bull.id] }), today())
    for on in eventful_days(after, move, today()) {
      if after.pasture_of(bull.id, on) != move.to { break }
      females = after.in_pasture(move.to, on).filter(it => it.sex == :female)
      expect females.all(cow => slow.distance(bull.id, cow.id) is none)
    }
  }
}

test "the calves that are said to be left behind are those that the move leaves behind" (
  seed: u16,
) {
  var dice = Dice(seed)
  book = dice.ranch().book
  for _ in 0..5 {
    chosen = dice.move(book)
    move = planned(book, chosen.group, chosen.to, chosen.day)
    after = changes.apply(book, :add_move(move), today())
    left = book.animals.values().filter(
      calf => calf.mother is some(mother)
        and move.group.has(mother)
        and move.day - calf.born <= 180
        and whereabouts(calf, move.day) == whereabouts(book.animals[mother], move.day)
        and whereabouts(after.animals[calf.id], move.day) != move.to
    )
    expect calves_left_behind(book, move) == left.map(calf => calf.id)
  }
}
