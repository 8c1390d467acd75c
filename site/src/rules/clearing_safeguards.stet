// What clearing out must never do to the animals that stay. These are worded from the brief and the
// README's rules, and hold of any book that `clear_out` gives.
import ./animal { Animal, AnimalId }
import ./book { Book }
import ./clearing { Chain, is_clearing_of, is_needed, needs, stays_anyway }
import ./days { Day }
import ./kinship { are_close, are_tied, meet_at }
import ./lineage { Links, Tie, descends, is_parent }
import ./paternity { confirmed_father, father_is_on_record, may_be_father, shared_her_pasture }
import ./pedigree { Studbook, is_pedigree_of }

spec fn was_cleared(before: Studbook, after: Studbook, day: Day) -> Bool {
  is_pedigree_of(before.pedigree, before.book)
    and is_pedigree_of(after.pedigree, after.book)
    and is_clearing_of(after.book, before, day)
}

spec fn has_same_fathers(before: Book, after: Book, calf: Animal) -> Bool {
  father_is_on_record(after, calf) == father_is_on_record(before, calf) and every bull: AnimalId {
    may_be_father(after, calf, bull) == may_be_father(before, calf, bull)
  }
}

// An animal that stays has the fathers that it had, and an unknown one only if it had that too.
pub proof fn no_father_is_lost(before: Studbook, after: Studbook, day: Day, id: AnimalId) {
  require was_cleared(before, after, day) and after.book.animals.has(id)
  claim has_same_fathers(before.book, after.book, after.book.animals[id])

  spec calf = after.book.animals[id]
  prove before.pedigree.describes(before.book, calf)
  prove every parent: AnimalId {
    if calf.mother == parent or may_be_father(before.book, calf, parent) {
      needs(before, id, parent)
    }
  }

  keeps_fathers(before.book, after.book, calf)
}

// So does a calf that isn't in the book yet, if it's born on the day or later.
pub proof fn no_later_calf_loses_a_father(
  before: Studbook,
  after: Studbook,
  day: Day,
  calf: Animal,
) {
  require was_cleared(before, after, day) and calf.born >= day
  require calf.mother is some(id)
    and before.book.animals.get(id) is some(mother)
    and mother.sex == :female
    and mother.track.is_on_ranch(calf.born)
  claim has_same_fathers(before.book, after.book, calf)

  prove every id, bull in before.book.animals {
    if shared_her_pasture(before.book, bull, calf) { stays_anyway(before.book, day, id) }
  }

  keeps_fathers(before.book, after.book, calf)
}

// Two animals that stay are tied, close, and certainly close, just when they were.
pub proof fn no_tie_is_lost(
  before: Studbook,
  after: Studbook,
  day: Day,
  one: AnimalId,
  other: AnimalId,
) {
  require was_cleared(before, after, day)
  require after.book.animals.has(one) and after.book.animals.has(other)
  claim are_as_close(before.pedigree.possible, after.pedigree.possible, one, other)
  claim are_as_close(before.pedigree.certain, after.pedigree.certain, one, other)

  keeps_parents(before, after, day)
  keeps_ties(before.pedigree.possible, after.pedigree.possible, after.book, one, other)

  // The certain ties are kept for the same reason as the possible ones.
  keeps_ties(before.pedigree.certain, after.pedigree.certain, after.book, one, other)
}

pub proof fn no_more_go_a_second_time(before: Studbook, after: Studbook, again: Book, day: Day) {
  require was_cleared(before, after, day) and is_clearing_of(again, after, day)
  claim every id, animal in after.book.animals { identical(again.animals.get(id), some(animal)) }

  keeps_parents(before, after, day)
  prove every id, _ in after.book.animals { again.animals.has(id) } by {
    prove every chain: Chain {
      if is_needed(before, day, id, chain.steps) { again.animals.has(id) }
    } by {
      is_kept_twice(before, after, again, day, id, chain.steps)
    }
  }
}

proof fn keeps_fathers(before: Book, after: Book, calf: Animal) {
  require every id, animal in after.animals { identical(before.animals.get(id), some(animal)) }
  require calf.mother is none or (calf.mother is some(mother) and after.animals.has(mother))
  require confirmed_father(calf) is not none or every id: AnimalId {
    if may_be_father(before, calf, id) { after.animals.has(id) }
  }

  claim has_same_fathers(before, after, calf)
}

spec fn are_as_close(before: Links, after: Links, one: AnimalId, other: AnimalId) -> Bool {
  are_tied(after, one, other) == are_tied(before, one, other)
    and are_close(after, one, other) == are_close(before, one, other)
}

// Says that each animal in the book has the parents that it had, and that they're in the book too.
spec fn has_same_parents(before: Links, after: Links, book: Book) -> Bool {
  every id, _ in book.animals {
    every parent: AnimalId {
      is_parent(after, id, parent) == is_parent(before, id, parent)
        and (book.animals.has(parent) or not is_parent(before, id, parent))
    }
  }
}

proof fn keeps_parents(before: Studbook, after: Studbook, day: Day) {
  require was_cleared(before, after, day)
  claim has_same_parents(before.pedigree.possible, after.pedigree.possible, after.book)
  claim has_same_parents(before.pedigree.certain, after.pedigree.certain, after.book)

  prove every _, calf in after.book.animals { has_same_fathers(before.book, after.book, calf) } by {
    no_father_is_lost(before, after, day, calf.id)
  }
}

proof fn keeps_descent(
  before: Links,
  after: Links,
  book: Book,
  id: AnimalId,
  ancestor: AnimalId,
  back: Int,
) {
  require has_same_parents(before, after, book) and book.animals.has(id)
  decreases back
  claim descends(after, id, ancestor, back) == descends(before, id, ancestor, back)
  claim if descends(before, id, ancestor, back) { book.animals.has(ancestor) }

  if back > 0 {
    prove every child: AnimalId {
      descends(after, id, child, back - 1) == descends(before, id, child, back - 1)
        and (book.animals.has(child) or not descends(before, id, child, back - 1))
    } by {
      keeps_descent(before, after, book, id, child, back - 1)
    }
  }
}

proof fn keeps_ties(before: Links, after: Links, book: Book, one: AnimalId, other: AnimalId) {
  require has_same_parents(before, after, book)
  require book.animals.has(one) and book.animals.has(other)
  claim are_as_close(before, after, one, other)

  prove every tie: Tie {
    meet_at(tie, after, one, other) == meet_at(tie, before, one, other)
  } by {
    keeps_descent(before, after, book, one, tie.ancestor, tie.from_one)
    keeps_descent(before, after, book, other, tie.ancestor, tie.from_other)
  }
}

proof fn is_kept_twice(
  before: Studbook,
  after: Studbook,
  again: Book,
  day: Day,
  id: AnimalId,
  steps: Int,
) {
  require is_clearing_of(after.book, before, day) and is_clearing_of(again, after, day)
  require has_same_parents(before.pedigree.possible, after.pedigree.possible, after.book)
  require is_needed(before, day, id, steps)
  decreases steps
  claim again.animals.has(id)

  if steps > 0 {
    prove every calf: AnimalId {
      if needs(before, calf, id) and is_needed(before, day, calf, steps - 1) {
        again.animals.has(calf) and needs(after, calf, id)
      }
    } by {
      is_kept_twice(before, after, again, day, calf, steps - 1)
    }
  } else {
    prove stays_anyway(after.book, day, id)
  }
}
