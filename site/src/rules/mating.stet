// Which bulls should be kept from which cows, in a pasture as it is or as a move would leave it.
import ./animal { Animal, AnimalId, Sex }
import ./book { Book }
import ./changes { Move, days_at_foot }
import ./days { Day }
import ./kinship {
  Couple, Kinship, are_close, are_tied, is_kinship_of, kinship_is_right, kinship_of,
}
import ./pedigree { Pedigree }
import ./track { PastureId }

// A calf counts this long before it comes of age, which leaves time to move it.
pub const days_of_notice = 60

pub data Relative { key id: AnimalId, kinship: Kinship }

// One animal, and how it stands with each of some others.
pub data Comparison { key id: AnimalId, others: List<Relative> }

pub fn Comparison.close(self) -> List<Relative> { @others.filter(it => it.kinship.is_close()) }

pub fn Comparison.has_no_recorded_tie(self) -> Bool {
  @others.all(it => it.kinship is :no_recorded_tie(_))
}

pub spec fn Comparison.mentions(self, other: AnimalId) -> Bool {
  any relative in @others { relative.id == other }
}

pub spec fn has_row(comparisons: [Comparison], id: AnimalId) -> Bool {
  any row in comparisons { row.id == id }
}

pub spec fn lists(comparisons: [Comparison], one: AnimalId, other: AnimalId) -> Bool {
  any row in comparisons { row.id == one and row.mentions(other) }
}

spec fn has_entry(comparisons: [Comparison], one: AnimalId, relative: Relative) -> Bool {
  any row in comparisons { row.id == one and row.others.has(relative) }
}

// Says that each pair is given the kinship that it has in the pedigree.
pub spec fn are_judged(comparisons: [Comparison], pedigree: Pedigree) -> Bool {
  every row in comparisons {
    every relative in row.others {
      is_kinship_of(relative.kinship, pedigree, row.id, relative.id)
    }
  }
}

// The README's rule: it's of age and whole on this day, or on one of the next 60.
pub spec fn may_breed(animal: Animal, sex: Sex, day: Day) -> Bool {
  animal.sex == sex and any later: Day {
    day <= later <= day + 60 and is_whole_and_of_age(animal, later)
  }
}

pub spec fn is_whole_and_of_age(animal: Animal, day: Day) -> Bool {
  day - animal.born >= 240 and not (animal.castrated is some(castrated) and castrated < day)
}

pub spec fn breeds_among(animals: [Animal], id: AnimalId, sex: Sex, day: Day) -> Bool {
  any animal in animals { animal.id == id and may_breed(animal, sex, day) }
}

// Returns those of one sex that can breed on this day, or soon will.
pub fn breeders(animals: [Animal], sex: Sex, day: Day) -> List<AnimalId> {
  claim every animal in animals {
    if animal.sex == sex and animal.is_fertile(day) { result.has(animal.id) }
  }

  claim every id: AnimalId { result.has(id) == breeds_among(animals, id, sex, day) }

  animals.filter(it => it.sex == sex and breeds_soon(it, day)).map(it => it.id)
}

fn breeds_soon(animal: Animal, day: Day) -> Bool {
  claim result == may_breed(animal, animal.sex, day)

  from = max(day, animal.of_age_from())
  prove is_whole_and_of_age(animal, from) == animal.is_fertile(from)
  from - day <= days_of_notice and animal.is_fertile(from)
}

pub fn compare(pedigree: Pedigree, ids: [AnimalId], others: [AnimalId]) -> List<Comparison> {
  claim result.map(row => row.id) == ids
  claim every row in result { row.others.map(relative => relative.id) == others }
  claim every one: AnimalId {
    every other: AnimalId {
      lists(result, one, other) == (ids.has(one) and others.has(other))
    }
  }

  claim are_judged(result, pedigree)

  if ids.is_empty() { return [] }
  theirs = others.map(other => (other, pedigree.ancestry(other)))
  ids.map(id => {
    own = pedigree.ancestry(id)
    Comparison {
      id,
      others: theirs.map(((other, ancestry)) => {
        proof kinship_is_right(pedigree, Couple { one: id, other, ones: own, others: ancestry })
        Relative { id: other, kinship: kinship_of(own, ancestry) }
      }),
    }
  })
}

pub fn closest_first(relatives: [Relative]) -> List<Relative> {
  claim is_permutation(result, relatives)

  relatives.sorted_by(it => it.kinship.closest_tie()?.steps() else Int.max_value())
}

fn only_close(comparisons: [Comparison]) -> List<Comparison> {
  claim every row in result {
    not row.others.is_empty() and every relative in row.others {
      relative.kinship.is_close() and has_entry(comparisons, row.id, relative)
    }
  }

  claim every row in comparisons {
    every relative in row.others {
      if relative.kinship.is_close() { lists(result, row.id, relative.id) }
    }
  }

  narrowed = comparisons.map(it => Comparison { id: it.id, others: closest_first(it.close()) })
  narrowed.filter(it => not it.others.is_empty())
}

// Returns each bull among these animals who has close female relatives among them.
pub fn risks_among(pedigree: Pedigree, animals: [Animal], day: Day) -> List<Comparison> {
  claim every bull: AnimalId {
    every cow: AnimalId {
      lists(result, bull, cow)
        == (breeds_among(animals, bull, :male, day)
          and breeds_among(animals, cow, :female, day)
          and are_close(pedigree.possible, bull, cow))
    }
  }

  claim are_judged(result, pedigree)

  only_close(compare(pedigree, breeders(animals, :male, day), breeders(animals, :female, day)))
}

pub fn count_pairs(comparisons: [Comparison]) -> Int {
  claim (result > 0) == (any row in comparisons { not row.others.is_empty() })

  comparisons.sum(it => it.others.size)
}

// Says that the animal is in the destination already, or is on the ranch and in the group.
pub spec fn would_be_there(animal: Animal, move: Move) -> Bool {
  animal.track.pasture_on(move.day) is some(pasture)
    and (pasture == move.to or move.group.has(animal.id))
}

pub spec fn would_breed_there(book: Book, move: Move, id: AnimalId, sex: Sex) -> Bool {
  book.animals.get(id) is some(animal)
    and would_be_there(animal, move)
    and may_breed(animal, sex, move.day)
}

pub spec fn would_be_a_female_there(book: Book, move: Move, id: AnimalId) -> Bool {
  book.animals.get(id) is some(animal) and would_be_there(animal, move) and animal.sex == :female
}

pub spec fn could_mate_there(book: Book, move: Move, bull: AnimalId, cow: AnimalId) -> Bool {
  would_breed_there(book, move, bull, :male) and would_breed_there(book, move, cow, :female)
}

// Leaves out those who are there already, or aren't on the ranch that day.
pub fn planned(book: Book, chosen: [AnimalId], to: PastureId, day: Day) -> Move {
  claim result.to == to and result.day == day
  claim every id: AnimalId {
    result.group.has(id)
      == (chosen.has(id)
        and book.pasture_of(id, day) is not none
        and book.pasture_of(id, day) != to)
  }

  walkers = chosen.filter(id => book.pasture_of(id, day) is some(pasture) and pasture != to)
  Move { group: walkers, to, day }
}

// Returns everyone who'd be in the destination once the move was made.
pub fn company_after(book: Book, move: Move) -> List<Animal> {
  claim every animal in result {
    identical(book.animals.get(animal.id), some(animal)) and would_be_there(animal, move)
  }

  claim every id, animal in book.animals {
    if would_be_there(animal, move) {
      any listed in result { listed.id == id }
    }
  }

  claim every id: AnimalId {
    every sex: Sex {
      breeds_among(result, id, sex, move.day) == would_breed_there(book, move, id, sex)
    }
  }

  book.on_ranch(move.day)
    .filter(it => it.track.pasture_on(move.day) == move.to or move.group.has(it.id))
}

// A bull who travels with the group counts as much as one who's waiting there.
pub fn risks_of(book: Book, pedigree: Pedigree, move: Move) -> List<Comparison> {
  claim every bull: AnimalId {
    every cow: AnimalId {
      lists(result, bull, cow)
        == (could_mate_there(book, move, bull, cow)
          and (move.group.has(bull) or move.group.has(cow))
          and are_close(pedigree.possible, bull, cow))
    }
  }

  claim are_judged(result, pedigree)

  if move.group.is_empty() { return [] }
  var risks = risks_among(pedigree, company_after(book, move), move.day)
  for edit risk in risks {
    if not move.group.has(risk.id) { risk.others.retain(cow => move.group.has(cow.id)) }
  }

  risks.filter(risk => not risk.others.is_empty())
}

// Returns the close relatives that each of the group would meet but couldn't breed with, because
// they're of one sex, or one is a steer or a young calf.
pub fn harmless_relatives(book: Book, pedigree: Pedigree, move: Move) -> List<Comparison> {
  claim every mover: AnimalId {
    every resident: AnimalId {
      lists(result, mover, resident)
        == (move.group.has(mover)
          and not move.group.has(resident)
          and book.pasture_of(resident, move.day) == move.to
          and not could_mate_there(book, move, mover, resident)
          and not could_mate_there(book, move, resident, mover)
          and are_close(pedigree.possible, mover, resident))
    }
  }

  claim are_judged(result, pedigree)

  company = company_after(book, move)
  bulls = Set.of(breeders(company, :male, move.day))
  cows = Set.of(breeders(company, :female, move.day))
  residents = company.map(it => it.id).filter(id => not move.group.has(id))

  prove every id: AnimalId { bulls.has(id) == would_breed_there(book, move, id, :male) }
  prove every id: AnimalId { cows.has(id) == would_breed_there(book, move, id, :female) }
  prove every id: AnimalId {
    residents.has(id) == (not move.group.has(id) and book.pasture_of(id, move.day) == move.to)
  }

  var found = compare(pedigree, move.group, residents)
  for edit mover in found {
    if bulls.has(mover.id) { mover.others.retain(it => not cows.has(it.id)) }
    if cows.has(mover.id) { mover.others.retain(it => not bulls.has(it.id)) }
  }

  prove are_judged(found, pedigree)
  prove every mover: AnimalId {
    every resident: AnimalId {
      lists(found, mover, resident)
        == (move.group.has(mover)
          and residents.has(resident)
          and not (bulls.has(mover) and cows.has(resident))
          and not (cows.has(mover) and bulls.has(resident)))
    }
  }

  only_close(found)
}

pub fn calves_left_behind(book: Book, move: Move) -> List<AnimalId> {
  young = book.on_ranch(move.day)
    .filter(it => move.day - it.born <= days_at_foot and not move.group.has(it.id))
  parted = young.filter(
    calf => calf.mother is some(mother)
      and move.group.has(mother)
      and book.pasture_of(mother, move.day) == calf.track.pasture_on(move.day)
  )
  parted.filter(calf => not is_wherever_its_mother_is(calf, move.day)).map(calf => calf.id)
}

// A calf is born where its mother is, so on that day it goes with her unasked.
fn is_wherever_its_mother_is(calf: Animal, day: Day) -> Bool {
  calf.is_born_here and calf.born == day and not calf.track.moves.has(day)
}

// Compares each bull on the ranch with the females among these animals. The youngest count too,
// since "no recorded tie" would be untrue of a bull whose calf is among them.
pub fn bulls_against(
  book: Book,
  pedigree: Pedigree,
  animals: [Animal],
  day: Day,
) -> List<Comparison> {
  claim every bull: AnimalId { has_row(result, bull) == book.has_bull(bull, day) }
  claim every row in result {
    every cow: AnimalId {
      row.mentions(cow) == (any animal in animals { animal.id == cow and animal.sex == :female })
    }
  }

  claim are_judged(result, pedigree)

  compare(pedigree, book.bulls(day), animals.filter(it => it.sex == :female).map(it => it.id))
}

// Even a distant tie to a single cow keeps a bull from being suggested.
pub fn suggested(bulls: [Comparison]) -> List<Comparison> {
  claim every bull in result {
    every cow in bull.others { cow.kinship is :no_recorded_tie(_) }
  }

  claim every bull in result { bulls.has(bull) }
  claim every bull in bulls {
    result.has(bull) or any cow in bull.others { cow.kinship is not :no_recorded_tie(_) }
  }

  bulls.filter(bull => bull.has_no_recorded_tie())
}

// Returns the bulls who have no recorded tie to any female that the move would leave there.
pub fn suggestions_for(book: Book, pedigree: Pedigree, move: Move) -> List<Comparison> {
  claim every bull: AnimalId {
    has_row(result, bull)
      == (book.has_bull(bull, move.day) and every cow: AnimalId {
        not (would_be_a_female_there(book, move, cow) and are_tied(pedigree.possible, bull, cow))
      })
  }

  // Each was compared with all of those females.
  claim every row in result {
    every cow: AnimalId {
      row.mentions(cow) == would_be_a_female_there(book, move, cow)
    }
  }

  bulls = bulls_against(book, pedigree, company_after(book, move), move.day)
  prove every row in bulls {
    every cow: AnimalId {
      row.mentions(cow) == would_be_a_female_there(book, move, cow)
    }
  }

  prove every row in bulls {
    every cow in row.others {
      (cow.kinship is :no_recorded_tie(_)) != are_tied(pedigree.possible, row.id, cow.id)
    }
  }

  suggested(bulls)
}
