// Carries each calf's possible fathers down the generations.
import ./animal { Animal, AnimalId }
import ./book { Book }
import ./lineage { Ancestors, Links, ancestors_of, are_ancestors, is_parent, is_part_of }
import ./paternity {
  Paternity, confirmed_father, father_is_on_record, is_paternity_of, may_be_father, paternity_of,
}

pub type Pedigree {
  pub readonly paternities: Map<AnimalId, Paternity> = Map(),
  // Mothers, and fathers whom a test has confirmed.
  pub readonly certain: Links = Map(),
  // Those, and every possible father too.
  pub readonly possible: Links = Map(),
  // The animals that have no unknown parent.
  pub readonly accounted_for: Set<AnimalId> = Set(),
}
  claim is_part_of(@certain, @possible)

// A book, with the pedigree that follows from it.
pub data Studbook { book: Book, pedigree: Pedigree }

pub data Ancestry {
  certain: Ancestors,
  possible: Ancestors,
  // How many generations back the records go before the first unknown parent.
  known_generations: Int,
}

// Says that the pedigree has all that the book says of each animal's parents, and nothing else.
pub spec fn is_pedigree_of(pedigree: Pedigree, book: Book) -> Bool {
  every id: AnimalId {
    if book.animals.get(id) is some(calf) {
      pedigree.describes(book, calf)
    } else {
      pedigree.omits(id)
    }
  }
}

pub spec fn Pedigree.describes(self, book: Book, calf: Animal) -> Bool {
  @paternities.get(calf.id) is some(found)
    and is_paternity_of(found, book, calf)
    and @accounted_for.has(calf.id) == (calf.mother is not none and father_is_on_record(book, calf))
    and every parent: AnimalId {
      is_parent(@possible, calf.id, parent)
          == (calf.mother == parent or may_be_father(book, calf, parent))
        and is_parent(@certain, calf.id, parent)
          == (calf.mother == parent or confirmed_father(calf) == parent)
    }
}

pub spec fn Pedigree.omits(self, id: AnimalId) -> Bool {
  not (@paternities.has(id) or @possible.has(id) or @certain.has(id) or @accounted_for.has(id))
}

pub fn Studbook.new(take book: Book) -> Studbook { Studbook { pedigree: Pedigree(book), book } }

pub fn Pedigree.new(book: Book) -> Pedigree {
  claim is_pedigree_of(result, book)

  var pedigree = Pedigree {}
  for _, calf in book.animals {
    invariant every id: AnimalId {
      if book.animals.get(id) is some(done) and not _rest.has(id) {
        pedigree.describes(book, done)
      } else {
        pedigree.omits(id)
      }
    }

    pedigree.add(calf, paternity_of(book, calf))
  }

  pedigree
}

fn Pedigree.add(edit self, calf: Animal, paternity: Paternity) {
  proved require @omits(calf.id)
  claim identical(@paternities.get(calf.id), some(paternity))
  claim @accounted_for.has(calf.id) == (calf.mother is not none and not paternity.is_open)
  claim every parent: AnimalId {
    is_parent(@possible, calf.id, parent)
      == (calf.mother == parent or paternity.fathers.has(parent))
  }

  claim every parent: AnimalId {
    is_parent(@certain, calf.id, parent)
      == (calf.mother == parent or (paternity.is_confirmed and paternity.fathers.has(parent)))
  }

  claim every other: AnimalId {
    if other != calf.id {
      identical(@paternities.get(other), (old @paternities).get(other))
        and @possible.get(other) == (old @possible).get(other)
        and @certain.get(other) == (old @certain).get(other)
        and @accounted_for.has(other) == (old @accounted_for).has(other)
    }
  }

  mother: List<AnimalId> = if calf.mother is some(id) { [id] } else { [] }
  @possible[calf.id] = mother + paternity.fathers
  @certain[calf.id] = if paternity.is_confirmed { mother + paternity.fathers } else { mother }
  @paternities[calf.id] = paternity
  if calf.mother is not none and not paternity.is_open { @accounted_for.add(calf.id) }
}

pub fn Pedigree.ancestry(self, id: AnimalId) -> Ancestry {
  claim is_ancestry_of(result, self, id)

  possible = ancestors_of(@possible, id)
  known_generations = @first_gap(possible)
  Ancestry { certain: ancestors_of(@certain, id), possible, known_generations }
}

pub spec fn is_ancestry_of(ancestry: Ancestry, pedigree: Pedigree, id: AnimalId) -> Bool {
  are_ancestors(ancestry.certain, pedigree.certain, id)
    and are_ancestors(ancestry.possible, pedigree.possible, id)
    and every ancestor, back in ancestry.possible {
      pedigree.accounted_for.has(ancestor) or ancestry.known_generations <= back
    }
}

// Returns how far back the nearest ancestor with an unknown parent is.
fn Pedigree.first_gap(self, ancestors: Ancestors) -> Int {
  claim every ancestor, back in ancestors { @accounted_for.has(ancestor) or result <= back }

  var nearest = Int.max_value()
  for ancestor, back in ancestors {
    if not @accounted_for.has(ancestor) { nearest = min(nearest, back) }
  }

  nearest
}

// Returns the animals that certainly or possibly have this parent.
pub fn Pedigree.offspring(self, parent: AnimalId) -> List<AnimalId> {
  claim every child: AnimalId { result.has(child) == is_parent(@possible, child, parent) }

  @possible.keys().filter(child => is_parent(@possible, child, parent))
}
