// Which bulls should be kept from which cows, in a pasture as it is or as a move would leave it.
import ./animal { Animal, AnimalId, Sex }
import ./book { Book }
import ./changes { Move, days_at_foot }
import ./days { Day }
import ./kinship { Kinship, kinship_of }
import ./pedigree { Pedigree }

// A calf counts this long before it comes of age, which leaves time to move it.
pub const days_of_notice = 60

pub data Relative { key id: AnimalId, kinship: Kinship }

// One animal, and how it stands with each of some others.
pub data Comparison { key id: AnimalId, others: List<Relative> }

pub fn Comparison.close(self) -> List<Relative> { @others.filter(it => it.kinship.is_close()) }

pub fn Comparison.has_no_recorded_tie(self) -> Bool {
  @others.all(it => it.kinship is :no_recorded_tie(_))
}

// Returns those of one sex that can breed on this day, or soon will.
pub fn breeders(animals: [Animal], sex: Sex, day: Day) -> List<AnimalId> {
  claim every animal in animals {
    if animal.sex == sex and animal.is_fertile(day) { result.has(animal.id) }
  }

  animals.filter(it => it.sex == sex and breeds_soon(it, day)).map(it => it.id)
}

fn breeds_soon(animal: Animal, day: Day) -> Bool {
  from = max(day, animal.of_age_from())
  from - day <= days_of_notice and animal.is_fertile(from)
}

pub fn compare(pedigree: Pedigree, ids: [AnimalId], others: [AnimalId]) -> List<Comparison> {
  if ids.is_empty() { return [] }
  theirs = others.map(other => (other, pedigree.ancestry(other)))
  ids.map(id => {
    own = pedigree.ancestry(id)
    Comparison {
      id,
      others: theirs.map(((other, ancestry)) => Relative {
        id: other,
        kinship: kinship_of(own, ancestry),
      }),
    }
  })
}

pub fn closest_first(relatives: [Relative]) -> List<Relative> {
  relatives.sorted_by(it => it.kinship.closest_tie()?.steps() else Int.max_value())
}

fn only_close(comparisons: [Comparison]) -> List<Comparison> {
  narrowed = comparisons.map(it => Comparison { id: it.id, others: closest_first(it.close()) })
  narrowed.filter(it => not it.others.is_empty())
}

// Returns each bull among these animals who has close female relatives among them.
pub fn risks_among(pedigree: Pedigree, animals: [Animal], day: Day) -> List<Comparison> {
  only_close(compare(pedigree, breeders(animals, :male, day), breeders(animals, :female, day)))
}

pub fn count_pairs(comparisons: [Comparison]) -> Int { comparisons.sum(it => it.others.size) }

// Returns everyone who'd be in the destination once the move was made.
pub fn company_after(book: Book, move: Move) -> List<Animal> {
  book.on_ranch(move.day)
    .filter(it => it.track.pasture_on(move.day) == move.to or move.group.has(it.id))
}

// A bull who travels with the group counts as much as one who's waiting there.
pub fn risks_of(book: Book, pedigree: Pedigree, move: Move) -> List<Comparison> {
  if move.group.is_empty() { return [] }
  var risks = risks_among(pedigree, company_after(book, move), move.day)
  for edit risk in risks {
    if not move.group.has(risk.id) { risk.others.retain(cow => move.group.has(cow.id)) }
  }

  risks.filter(risk => not risk.others.is_empty())
}

// Returns the close relatives that each of the group would meet but couldn't breed with, because
// they're of one sex, or one is a steer or a young calf.
pub fn harmless_relatives(book: Book, pedigree: Pedigree, move: Move) -> List<Comparison> {
  company = company_after(book, move)
  bulls = Set.of(breeders(company, :male, move.day))
  cows = Set.of(breeders(company, :female, move.day))
  residents = company.map(it => it.id).filter(id => not move.group.has(id))

  var found = compare(pedigree, move.group, residents)
  for edit mover in found {
    if bulls.has(mover.id) { mover.others.retain(it => not cows.has(it.id)) }
    if cows.has(mover.id) { mover.others.retain(it => not bulls.has(it.id)) }
  }

  only_close(found)
}

pub fn calves_left_behind(book: Book, move: Move) -> List<AnimalId> {
  young = book.on_ranch(move.day)
    .filter(it => move.day - it.born <= days_at_foot and not move.group.has(it.id))
  parted = young.filter(
    calf => calf.mother is some(mother)
      and move.group.has(mother)
      and book.pasture_of(mother, move.day) == calf.track.pasture_on(move.day)
  )
  parted.map(calf => calf.id)
}

// Compares each bull on the ranch with the females among these animals.
pub fn bulls_against(
  book: Book,
  pedigree: Pedigree,
  animals: [Animal],
  day: Day,
) -> List<Comparison> {
  compare(pedigree, book.bulls(day), breeders(animals, :female, day))
}

// Even a distant tie to a single cow keeps a bull from being suggested.
pub fn suggested(bulls: [Comparison]) -> List<Comparison> {
  claim every bull in result {
    every cow in bull.others { cow.kinship is :no_recorded_tie(_) }
  }

  bulls.filter(bull => bull.has_no_recorded_tie())
}
