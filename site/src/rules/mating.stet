// Which bulls should be kept from which cows, in a pasture as it is or as a move would leave it.
import ./animal { Animal, AnimalId, Sex }
import ./at_foot/ages { has_to_be_brought }
import ./book { Book }
import ./changes { Move }
import ./days { Day, Span, earliest }
import ./kinship {
  Couple, Kinship, are_close, are_tied, is_kinship_of, kinship_is_right, kinship_of,
}
import ./pedigree { Pedigree }
import ./track { PastureId }
import ./visits { Visits, visits_of }

// A calf counts this long before it comes of age, which leaves time to move it.
pub const days_of_notice = 60

pub data Relative {
  key id: AnimalId,
  kinship: Kinship,
  // In a move's warning, it's the pair's first day, if that's after the move's.
  from: Day? = none,
}

// One animal, and how it stands with each of some others.
pub data Comparison { key id: AnimalId, others: List<Relative> }

pub fn Comparison.close(self) -> List<Relative> { @others.filter(it => it.kinship.is_close()) }

pub fn Comparison.has_no_recorded_tie(self) -> Bool {
  @others.all(it => it.kinship is :no_recorded_tie(_))
}

pub spec fn Comparison.mentions(self, other: AnimalId) -> Bool {
  any relative in @others { relative.id == other }
}

pub spec fn has_row(comparisons: [Comparison], id: AnimalId) -> Bool {
  any row in comparisons { row.id == id }
}

pub spec fn lists(comparisons: [Comparison], one: AnimalId, other: AnimalId) -> Bool {
  any row in comparisons { row.id == one and row.mentions(other) }
}

spec fn has_entry(comparisons: [Comparison], one: AnimalId, relative: Relative) -> Bool {
  any row in comparisons { row.id == one and row.others.has(relative) }
}

// Says that each pair is given the kinship that it has in the pedigree.
pub spec fn are_judged(comparisons: [Comparison], pedigree: Pedigree) -> Bool {
  every row in comparisons {
    every relative in row.others {
      is_kinship_of(relative.kinship, pedigree, row.id, relative.id)
    }
  }
}

// The README's rule: it's of age and whole on this day, or on one of the next 60.
pub spec fn may_breed(animal: Animal, sex: Sex, day: Day) -> Bool {
  animal.sex == sex and any later: Day {
    day <= later <= day + 60 and is_whole_and_of_age(animal, later)
  }
}

pub spec fn is_whole_and_of_age(animal: Animal, day: Day) -> Bool {
  day - animal.born >= 240 and not (animal.castrated is some(castrated) and castrated < day)
}

pub spec fn breeds_among(animals: [Animal], id: AnimalId, sex: Sex, day: Day) -> Bool {
  any animal in animals { animal.id == id and may_breed(animal, sex, day) }
}

// Returns those of one sex that can breed on this day, or soon will.
pub fn breeders(animals: [Animal], sex: Sex, day: Day) -> List<AnimalId> {
  claim every id: AnimalId { result.has(id) == breeds_among(animals, id, sex, day) }

  animals.filter(it => it.sex == sex and breeding_days(it).has(day)).map(it => it.id)
}

// Returns the days on which it can breed, or soon will.
pub fn breeding_days(animal: Animal) -> Span {
  claim every day: Day { result.has(day) == may_breed(animal, animal.sex, day) }

  of_age = animal.of_age_from()
  last = animal.castrated else Int.max_value()
  prove every day: Day {
    is_whole_and_of_age(animal, max(day, of_age)) == (max(day, of_age) <= last)
  }

  Span { first: of_age - days_of_notice, last: if last < of_age { Int.min_value() } else { last } }
}

pub fn compare(pedigree: Pedigree, ids: [AnimalId], others: [AnimalId]) -> List<Comparison> {
  claim result.map(row => row.id) == ids
  claim every row in result { row.others.map(relative => relative.id) == others }
  claim every one: AnimalId {
    every other: AnimalId {
      lists(result, one, other) == (ids.has(one) and others.has(other))
    }
  }

  claim are_judged(result, pedigree)

  if ids.is_empty() { return [] }
  theirs = others.map(other => (other, pedigree.ancestry(other)))
  ids.map(id => {
    own = pedigree.ancestry(id)
    Comparison {
      id,
      others: theirs.map(((other, ancestry)) => {
        proof kinship_is_right(pedigree, Couple { one: id, other, ones: own, others: ancestry })
        Relative { id: other, kinship: kinship_of(own, ancestry) }
      }),
    }
  })
}

pub fn closest_first(relatives: [Relative]) -> List<Relative> {
  claim is_permutation(result, relatives)

  relatives.sorted_by(it => it.kinship.closest_tie()?.steps() else Int.max_value())
}

fn only_close(comparisons: [Comparison]) -> List<Comparison> {
  claim every row in result {
    not row.others.is_empty() and every relative in row.others {
      relative.kinship.is_close() and has_entry(comparisons, row.id, relative)
    }
  }

  claim every row in comparisons {
    every relative in row.others {
      if relative.kinship.is_close() { lists(result, row.id, relative.id) }
    }
  }

  narrowed = comparisons.map(it => Comparison { id: it.id, others: closest_first(it.close()) })
  narrowed.filter(it => not it.others.is_empty())
}

// Returns each bull among these animals who has close female relatives among them.
pub fn risks_among(pedigree: Pedigree, animals: [Animal], day: Day) -> List<Comparison> {
  claim every bull: AnimalId {
    every cow: AnimalId {
      lists(result, bull, cow)
        == (breeds_among(animals, bull, :male, day)
          and breeds_among(animals, cow, :female, day)
          and are_close(pedigree.possible, bull, cow))
    }
  }

  claim are_judged(result, pedigree)

  only_close(compare(pedigree, breeders(animals, :male, day), breeders(animals, :female, day)))
}

pub fn count_pairs(comparisons: [Comparison]) -> Int {
  claim (result > 0) == (any row in comparisons { not row.others.is_empty() })

  comparisons.sum(it => it.others.size)
}

// Says that the animal is in the destination already, or is on the ranch and in the group.
pub spec fn would_be_there(animal: Animal, move: Move) -> Bool {
  animal.track.pasture_on(move.day) is some(pasture)
    and (pasture == move.to or move.group.has(animal.id))
}

pub spec fn would_breed_there(book: Book, move: Move, id: AnimalId, sex: Sex) -> Bool {
  book.animals.get(id) is some(animal)
    and would_be_there(animal, move)
    and may_breed(animal, sex, move.day)
}

pub spec fn could_mate_there(book: Book, move: Move, bull: AnimalId, cow: AnimalId) -> Bool {
  would_breed_there(book, move, bull, :male) and would_breed_there(book, move, cow, :female)
}

// Leaves out those who are there already, or aren't on the ranch that day.
pub fn planned(book: Book, chosen: [AnimalId], to: PastureId, day: Day) -> Move {
  claim result.to == to and result.day == day
  claim every id: AnimalId {
    result.group.has(id)
      == (chosen.has(id)
        and book.pasture_of(id, day) is not none
        and book.pasture_of(id, day) != to)
  }

  walkers = chosen.filter(id => book.pasture_of(id, day) is some(pasture) and pasture != to)
  Move { group: walkers, to, day }
}

// Returns everyone who'd be in the destination once the move was made.
pub fn company_after(book: Book, move: Move) -> List<Animal> {
  claim every animal in result {
    identical(book.animals.get(animal.id), some(animal)) and would_be_there(animal, move)
  }

  claim every id, animal in book.animals {
    if would_be_there(animal, move) {
      any listed in result { listed.id == id }
    }
  }

  claim every id: AnimalId {
    every sex: Sex {
      breeds_among(result, id, sex, move.day) == would_breed_there(book, move, id, sex)
    }
  }

  book.on_ranch(move.day)
    .filter(it => it.track.pasture_on(move.day) == move.to or move.group.has(it.id))
}

// Says that both would be there and able to breed on this day, and at least one because of the
// move.
pub spec fn could_mate_on(visits: Visits, bull: Animal, cow: Animal, day: Day) -> Bool {
  visits.is_there(bull, day)
    and visits.is_there(cow, day)
    and (visits.is_brought(bull, day) or visits.is_brought(cow, day))
    and may_breed(bull, :male, day)
    and may_breed(cow, :female, day)
}

fn first_meeting(visits: Visits, bull: Animal, cow: Animal) -> Day? {
  claim if result is some(first) { could_mate_on(visits, bull, cow, first) }
  claim every day: Day {
    if could_mate_on(visits, bull, cow, day) { result is some(first) and first <= day }
  }

  if bull.sex != :male or cow.sex != :female { return none }
  days = breeding_days(bull).within(breeding_days(cow))
  earliest(first_day_with(visits, bull, cow, days), first_day_with(visits, cow, bull, days))
}

fn first_day_with(visits: Visits, visitor: Animal, other: Animal, span: Span) -> Day? {
  visit = try visits.of.get(visitor.id)
  visits.first_day_there(other, visit.days.within(span))
}

// Returns those of one sex who'd be there, and able to breed, while the visits last.
pub fn breeders_during(book: Book, visits: Visits, sex: Sex) -> List<AnimalId> {
  claim every id in result { book.animals.has(id) }
  claim every id, animal in book.animals {
    every day: Day {
      if visits.days().has(day) and visits.is_there(animal, day) and may_breed(animal, sex, day) {
        result.has(id)
      }
    }
  }

  days = visits.days()
  var found = List<AnimalId>()
  for id, animal in book.animals {
    if animal.sex != sex { continue }
    if visits.first_day_there(animal, breeding_days(animal).within(days)) is not none {
      found.push(id)
    }
  }

  found
}

// A pair's first such day, if it has one.
pub spec fn first_day_of(book: Book, visits: Visits, bull: AnimalId, cow: AnimalId) -> Day? {
  first_meeting(visits, try book.animals.get(bull), try book.animals.get(cow))
}

// Keeps the cows that the bull would meet, and says from when.
fn met_by(book: Book, visits: Visits, moved: Day, bull: Comparison) -> Comparison {
  claim result.id == bull.id
  claim every cow: AnimalId {
    result.mentions(cow)
      == (bull.mentions(cow) and first_day_of(book, visits, bull.id, cow) is not none)
  }

  claim every cow in result.others {
    cow.from != moved
      and first_day_of(book, visits, bull.id, cow.id) == (cow.from else moved)
      and any was in bull.others { was.id == cow.id and was.kinship == cow.kinship }
  }

  var others = List<Relative>()
  for cow in bull.others {
    first = first_meeting(visits, book.animals[bull.id], book.animals[cow.id]) else continue
    others.push(Relative { ..cow, from: if first == moved { none } else { first } })
  }

  Comparison { id: bull.id, others }
}

// A bull who travels with the group counts as much as one who's waiting there, or who comes later.
pub fn risks_of(book: Book, pedigree: Pedigree, move: Move, today: Day) -> List<Comparison> {
  claim every bull: AnimalId {
    every cow: AnimalId {
      lists(result, bull, cow)
        == (first_day_of(book, visits_of(book, move, today), bull, cow) is not none
          and are_close(pedigree.possible, bull, cow))
    }
  }

  claim every row in result {
    every cow in row.others {
      cow.from != move.day
        and first_day_of(book, visits_of(book, move, today), row.id, cow.id)
          == (cow.from else move.day)
    }
  }

  claim are_judged(result, pedigree)

  visits = visits_of(book, move, today)
  bulls = breeders_during(book, visits, :male)
  cows = breeders_during(book, visits, :female)
  prove every bull: AnimalId {
    every cow: AnimalId {
      if first_day_of(book, visits, bull, cow) is not none { bulls.has(bull) and cows.has(cow) }
    }
  }

  close = only_close(compare(pedigree, bulls, cows))
  prove are_judged(close, pedigree)
  prove every bull: AnimalId {
    every cow: AnimalId {
      lists(close, bull, cow)
        == (bulls.has(bull) and cows.has(cow) and are_close(pedigree.possible, bull, cow))
    }
  }

  close.map(bull => met_by(book, visits, move.day, bull)).filter(risk => not risk.others.is_empty())
}

// Returns the close relatives that each of the group would meet but couldn't breed with, because
// they're of one sex, or one is a steer or a young calf.
pub fn harmless_relatives(book: Book, pedigree: Pedigree, move: Move) -> List<Comparison> {
  claim every mover: AnimalId {
    every resident: AnimalId {
      lists(result, mover, resident)
        == (move.group.has(mover)
          and not move.group.has(resident)
          and book.pasture_of(resident, move.day) == move.to
          and not could_mate_there(book, move, mover, resident)
          and not could_mate_there(book, move, resident, mover)
          and are_close(pedigree.possible, mover, resident))
    }
  }

  claim are_judged(result, pedigree)

  company = company_after(book, move)
  bulls = Set.of(breeders(company, :male, move.day))
  cows = Set.of(breeders(company, :female, move.day))
  residents = company.map(it => it.id).filter(id => not move.group.has(id))

  prove every id: AnimalId { bulls.has(id) == would_breed_there(book, move, id, :male) }
  prove every id: AnimalId { cows.has(id) == would_breed_there(book, move, id, :female) }
  prove every id: AnimalId {
    residents.has(id) == (not move.group.has(id) and book.pasture_of(id, move.day) == move.to)
  }

  var found = compare(pedigree, move.group, residents)
  for edit mover in found {
    if bulls.has(mover.id) { mover.others.retain(it => not cows.has(it.id)) }
    if cows.has(mover.id) { mover.others.retain(it => not bulls.has(it.id)) }
  }

  prove are_judged(found, pedigree)
  prove every mover: AnimalId {
    every resident: AnimalId {
      lists(found, mover, resident)
        == (move.group.has(mover)
          and residents.has(resident)
          and not (bulls.has(mover) and cows.has(resident))
          and not (cows.has(mover) and bulls.has(resident)))
    }
  }

  only_close(found)
}

pub fn calves_left_behind(book: Book, move: Move) -> List<AnimalId> {
  young = book.on_ranch(move.day)
    .filter(it => has_to_be_brought(it, move.day) and not move.group.has(it.id))
  parted = young.filter(
    calf => calf.mother is some(mother)
      and move.group.has(mother)
      and book.pasture_of(mother, move.day) == calf.track.pasture_on(move.day)
  )
  parted.map(calf => calf.id)
}

// Compares each bull on the ranch with the females among these animals. The youngest count too,
// since "no recorded tie" would be untrue of a bull whose calf is among them.
pub fn bulls_against(
  book: Book,
  pedigree: Pedigree,
  animals: [Animal],
  day: Day,
) -> List<Comparison> {
  claim every bull: AnimalId { has_row(result, bull) == book.has_bull(bull, day) }
  claim every row in result {
    every cow: AnimalId {
      row.mentions(cow) == (any animal in animals { animal.id == cow and animal.sex == :female })
    }
  }

  claim are_judged(result, pedigree)

  compare(pedigree, book.bulls(day), animals.filter(it => it.sex == :female).map(it => it.id))
}

// Even a distant tie to a single cow keeps a bull from being suggested.
pub fn suggested(bulls: [Comparison]) -> List<Comparison> {
  claim every bull in result {
    every cow in bull.others { cow.kinship is :no_recorded_tie(_) }
  }

  claim every bull in result { bulls.has(bull) }
  claim every bull in bulls {
    result.has(bull) or any cow in bull.others { cow.kinship is not :no_recorded_tie(_) }
  }

  bulls.filter(bull => bull.has_no_recorded_tie())
}

// Says that she'd be there on a day of the stay that he'd have if he went with the move.
pub spec fn would_join(book: Book, move: Move, today: Day, bull: AnimalId, cow: AnimalId) -> Bool {
  opaque

  book.animals.get(bull) is some(male)
    and book.animals.get(cow) is some(female)
    and female.sex == :female
    and any day: Day {
      male.track.would_stay(move.to, move.day, today, day)
        and visits_of(book, move, today).is_there(female, day)
    }
}

// Returns the bulls who have no recorded tie to any female who'd be there during their own stay.
pub fn suggestions_for(book: Book, pedigree: Pedigree, move: Move, today: Day) -> List<Comparison> {
  claim every bull: AnimalId {
    has_row(result, bull)
      == (book.has_bull(bull, move.day) and every cow: AnimalId {
        not (would_join(book, move, today, bull, cow) and are_tied(pedigree.possible, bull, cow))
      })
  }

  // Each was compared with all of those females.
  claim every row in result {
    every cow: AnimalId {
      row.mentions(cow) == would_join(book, move, today, row.id, cow)
    }
  }

  since = Span { first: move.day, last: max(move.day, today) }
  arrivals = females_during(book, visits_of(book, move, today), since)
  prove every bull, male in book.animals {
    every cow: AnimalId {
      if male.track.is_on_ranch(move.day) {
        would_join(book, move, today, bull, cow)
          == (arrivals.get(cow) is some(first)
            and male.track.stay_from(move.to, move.day, today).has(first))
      }
    }
  }

  compared = compare(pedigree, book.bulls(move.day), arrivals.keys())
  bulls = compared.map(bull => {
    stay = book.animals[bull.id].track.stay_from(move.to, move.day, today)
    joined_by(bull, arrivals, stay)
  })

  prove every bull: AnimalId { has_row(bulls, bull) == book.has_bull(bull, move.day) }
  prove every row in bulls {
    every cow: AnimalId {
      row.mentions(cow) == would_join(book, move, today, row.id, cow)
    }
  }

  prove every row in bulls {
    every cow in row.others {
      (cow.kinship is :no_recorded_tie(_)) != are_tied(pedigree.possible, row.id, cow.id)
    }
  }

  suggested(bulls)
}

// Keeps the females who'd come during his stay.
fn joined_by(bull: Comparison, arrivals: Map<AnimalId, Day>, stay: Span) -> Comparison {
  claim result.id == bull.id and every cow in result.others { bull.others.has(cow) }
  claim every cow: AnimalId {
    result.mentions(cow)
      == (bull.mentions(cow) and arrivals.get(cow) is some(first) and stay.has(first))
  }

  Comparison { ..bull, others: bull.others.filter(cow => stay.has(arrivals[cow.id])) }
}

// Returns each female who'd be there during the span, with her first day.
pub fn females_during(book: Book, visits: Visits, span: Span) -> Map<AnimalId, Day> {
  claim every id, first in result {
    book.animals.get(id) is some(cow)
      and cow.sex == :female
      and span.has(first)
      and visits.is_there(cow, first)
  }

  claim every id, cow in book.animals {
    every day: Day {
      if cow.sex == :female and span.has(day) and visits.is_there(cow, day) {
        result.get(id) is some(first) and first <= day
      }
    }
  }

  var arrivals = Map<AnimalId, Day>()
  for id, animal in book.animals {
    if animal.sex == :female and visits.first_day_there(animal, span) is some(first) {
      arrivals[id] = first
    }
  }

  arrivals
}
