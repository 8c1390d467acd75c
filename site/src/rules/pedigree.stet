// Carries each calf's possible fathers down the generations.
import ./animal { Animal, AnimalId }
import ./book { Book }
import ./lineage { Ancestors, Links, ancestors_of, are_ancestors, is_parent }
import ./paternity { Paternity, paternity_of }

pub type Pedigree {
  pub readonly paternities: Map<AnimalId, Paternity> = Map(),
  // Mothers, and fathers whom a test has confirmed.
  pub readonly certain: Links = Map(),
  // Those, and every possible father too.
  pub readonly possible: Links = Map(),
  // The animals that have no unknown parent.
  pub readonly accounted_for: Set<AnimalId> = Set(),
}

pub data Ancestry {
  certain: Ancestors,
  possible: Ancestors,
  // How many generations back the records go before the first unknown parent.
  known_generations: Int,
}

pub fn Pedigree.new(book: Book) -> Pedigree {
  var pedigree = Pedigree {}
  for _, calf in book.animals { pedigree.add(calf, paternity_of(book, calf)) }
  pedigree
}

fn Pedigree.add(edit self, calf: Animal, paternity: Paternity) {
  claim every parent: AnimalId {
    is_parent(@possible, calf.id, parent)
      == (calf.mother == parent or paternity.fathers.has(parent))
  }

  claim every parent: AnimalId {
    is_parent(@certain, calf.id, parent)
      == (calf.mother == parent or (paternity.is_confirmed and paternity.fathers.has(parent)))
  }

  mother: List<AnimalId> = if calf.mother is some(id) { [id] } else { [] }
  @possible[calf.id] = mother + paternity.fathers
  @certain[calf.id] = if paternity.is_confirmed { mother + paternity.fathers } else { mother }
  @paternities[calf.id] = paternity
  if calf.mother is not none and not paternity.is_open { @accounted_for.add(calf.id) }
}

pub fn Pedigree.ancestry(self, id: AnimalId) -> Ancestry {
  claim is_ancestry_of(result, self, id)

  possible = ancestors_of(@possible, id)
  known_generations = @first_gap(possible)
  Ancestry { certain: ancestors_of(@certain, id), possible, known_generations }
}

pub spec fn is_ancestry_of(ancestry: Ancestry, pedigree: Pedigree, id: AnimalId) -> Bool {
  are_ancestors(ancestry.certain, pedigree.certain, id)
    and are_ancestors(ancestry.possible, pedigree.possible, id)
    and every ancestor, back in ancestry.possible {
      pedigree.accounted_for.has(ancestor) or ancestry.known_generations <= back
    }
}

// Returns how far back the nearest ancestor with an unknown parent is.
fn Pedigree.first_gap(self, ancestors: Ancestors) -> Int {
  claim every ancestor, back in ancestors { @accounted_for.has(ancestor) or result <= back }

  var nearest = Int.max_value()
  for ancestor, back in ancestors {
    if not @accounted_for.has(ancestor) { nearest = min(nearest, back) }
  }

  nearest
}

// Returns the animals that certainly or possibly have this parent.
pub fn Pedigree.offspring(self, parent: AnimalId) -> List<AnimalId> {
  @possible.keys().filter(child => is_parent(@possible, child, parent))
}
