// What the records say about how two animals are related.
import ./animal { AnimalId }
import ./lineage { Links, Tie, closest_tie, descends, finds_every_ancestor, keeps_lines }
import ./pedigree { Ancestry, Pedigree, is_ancestry_of }

// Counting from one animal up to a shared ancestor and down to the other, a father is one step
// away, a brother two, an uncle three and a first cousin four.
pub const most_steps_when_close = 4

// There's no case for "unrelated". Every line ends in an unknown parent, so no book could show it.
pub type Kinship =
  // Two certain relatives may also have a possible tie that's closer still.
  | certain(tie: Tie, closer: Tie?)
  | possible(Tie)
  | distant(Tie)
  | no_recorded_tie(known_generations: Int)

pub fn Kinship.is_close(self) -> Bool { self is :certain(_, _) | :possible(_) }

pub fn Kinship.closest_tie(self) -> Tie? {
  match self {
    :certain(tie, closer) => closer else tie
    :possible(tie) | :distant(tie) => tie
    :no_recorded_tie(_) => none
  }
}

pub fn kinship_of(one: Ancestry, other: Ancestry) -> Kinship {
  closest = closest_tie(one.possible, other.possible)
  if closest_tie(one.certain, other.certain) is some(sure)
      and sure.steps() <= most_steps_when_close {
    is_closer = closest is some(tie) and tie.steps() < sure.steps()
    return :certain(sure, if is_closer { closest } else { none })
  }

  tie = closest else return :no_recorded_tie(min(one.known_generations, other.known_generations))
  if tie.steps() <= most_steps_when_close { :possible(tie) } else { :distant(tie) }
}

// The rules below are about any two animals, with the ancestries that the pedigree gives them.
pub spec data Couple { one: AnimalId, other: AnimalId, ones: Ancestry, others: Ancestry }

pub spec fn is_from(couple: Couple, pedigree: Pedigree) -> Bool {
  is_ancestry_of(couple.ones, pedigree, couple.one)
    and is_ancestry_of(couple.others, pedigree, couple.other)
}

pub spec fn meet_at(tie: Tie, links: Links, one: AnimalId, other: AnimalId) -> Bool {
  descends(links, one, tie.ancestor, tie.from_one)
    and descends(links, other, tie.ancestor, tie.from_other)
}

pub spec fn joins(tie: Tie, links: Links, couple: Couple) -> Bool {
  meet_at(tie, links, couple.one, couple.other)
}

pub spec fn length(tie: Tie) -> Int { tie.from_one + tie.from_other }

// If two animals may share an ancestor, however far back, they're never said to have no recorded
// tie. If it's within four steps, they're called close.
pub proof fn no_tie_is_missed(pedigree: Pedigree, couple: Couple, tie: Tie) {
  require is_from(couple, pedigree) and joins(tie, pedigree.possible, couple)
  claim kinship_of(couple.ones, couple.others) is not :no_recorded_tie(_)
  claim if tie.from_one + tie.from_other <= 4 { kinship_of(couple.ones, couple.others).is_close() }

  finds_every_ancestor(
    couple.ones.possible, pedigree.possible, couple.one, tie.ancestor, tie.from_one,
  )
  finds_every_ancestor(
    couple.others.possible, pedigree.possible, couple.other, tie.ancestor, tie.from_other,
  )
}

// A tie within four steps that runs through mothers and confirmed fathers is called certain, and
// the closest of those is the one that's shown.
pub proof fn no_certain_tie_is_doubted(pedigree: Pedigree, couple: Couple, tie: Tie) {
  require is_from(couple, pedigree) and joins(tie, pedigree.certain, couple) and length(tie) <= 4
  claim kinship_of(couple.ones, couple.others) is :certain(sure, _) and length(sure) <= length(tie)

  finds_every_ancestor(
    couple.ones.certain, pedigree.certain, couple.one, tie.ancestor, tie.from_one,
  )
  finds_every_ancestor(
    couple.others.certain, pedigree.certain, couple.other, tie.ancestor, tie.from_other,
  )
}

// No possible tie is closer than the closest that's shown. So a certain grandfather who may also be
// the father is shown as both.
pub proof fn no_closer_tie_is_hidden(pedigree: Pedigree, couple: Couple, tie: Tie) {
  require is_from(couple, pedigree) and joins(tie, pedigree.possible, couple)
  claim match kinship_of(couple.ones, couple.others) {
    :certain(_, some(shown)) | :certain(shown, none) | :possible(shown) | :distant(shown) =>
      length(shown) <= length(tie)
    :no_recorded_tie(_) => false
  }

  finds_every_ancestor(
    couple.ones.possible, pedigree.possible, couple.one, tie.ancestor, tie.from_one,
  )
  finds_every_ancestor(
    couple.others.possible, pedigree.possible, couple.other, tie.ancestor, tie.from_other,
  )
}

// They're called certain relatives only through mothers and confirmed fathers, and possible ones
// only through links that the pedigree has.
pub proof fn no_tie_is_made_up(pedigree: Pedigree, couple: Couple) {
  require is_from(couple, pedigree)
  claim match kinship_of(couple.ones, couple.others) {
    :certain(tie, _) => joins(tie, pedigree.certain, couple)
    :possible(tie) | :distant(tie) => joins(tie, pedigree.possible, couple)
    :no_recorded_tie(_) => true
  }

  // The tie that's shown beside a certain one is real too, and is closer.
  claim if kinship_of(couple.ones, couple.others) is :certain(sure, some(closer)) {
    joins(closer, pedigree.possible, couple) and length(closer) < length(sure)
  }

  claim match kinship_of(couple.ones, couple.others) {
    :certain(tie, _) | :possible(tie) => length(tie) <= 4
    :distant(tie) => length(tie) > 4
    :no_recorded_tie(_) => true
  }
}

// When no tie is found, the answer never says that the records reach past an unknown parent.
pub proof fn no_gap_is_hidden(pedigree: Pedigree, couple: Couple, ancestor: AnimalId, back: Int) {
  require is_from(couple, pedigree) and not pedigree.accounted_for.has(ancestor)
  require descends(pedigree.possible, couple.one, ancestor, back)
    or descends(pedigree.possible, couple.other, ancestor, back)
  claim if kinship_of(couple.ones, couple.others) is :no_recorded_tie(known) { known <= back }

  if descends(pedigree.possible, couple.one, ancestor, back) {
    finds_every_ancestor(couple.ones.possible, pedigree.possible, couple.one, ancestor, back)
  } else {
    finds_every_ancestor(couple.others.possible, pedigree.possible, couple.other, ancestor, back)
  }
}

// The rest sums those rules up, for the code that compares whole groups.
pub spec fn are_tied(links: Links, one: AnimalId, other: AnimalId) -> Bool {
  opaque

  any tie: Tie { meet_at(tie, links, one, other) }
}

pub spec fn are_close(links: Links, one: AnimalId, other: AnimalId) -> Bool {
  opaque

  any tie: Tie { meet_at(tie, links, one, other) and length(tie) <= 4 }
}

pub spec fn is_kinship_of(
  kinship: Kinship,
  pedigree: Pedigree,
  one: AnimalId,
  other: AnimalId,
) -> Bool {
  (kinship is not :no_recorded_tie(_)) == are_tied(pedigree.possible, one, other)
    and (kinship is :certain(_, _) | :possible(_)) == are_close(pedigree.possible, one, other)
    and (kinship is :certain(_, _)) == are_close(pedigree.certain, one, other)
    and shows_the_closest(kinship, pedigree, one, other)
    and admits_every_gap(kinship, pedigree, one, other)
}

pub spec fn shows_the_closest(
  kinship: Kinship,
  pedigree: Pedigree,
  one: AnimalId,
  other: AnimalId,
) -> Bool {
  opaque

  shown = kinship.closest_tie() else return true
  meet_at(shown, pedigree.possible, one, other) and every tie: Tie {
    if meet_at(tie, pedigree.possible, one, other) { length(shown) <= length(tie) }
  }
}

pub spec fn admits_every_gap(
  kinship: Kinship,
  pedigree: Pedigree,
  one: AnimalId,
  other: AnimalId,
) -> Bool {
  opaque

  :no_recorded_tie(known) = kinship else return true
  every ancestor: AnimalId {
    every back: Int {
      if descends(pedigree.possible, one, ancestor, back)
          or descends(pedigree.possible, other, ancestor, back) {
        pedigree.accounted_for.has(ancestor) or known <= back
      }
    }
  }
}

pub proof fn kinship_is_right(pedigree: Pedigree, couple: Couple) {
  require is_from(couple, pedigree)
  claim is_kinship_of(kinship_of(couple.ones, couple.others), pedigree, couple.one, couple.other)

  spec found = kinship_of(couple.ones, couple.others)
  no_tie_is_made_up(pedigree, couple)

  prove every tie: Tie {
    if joins(tie, pedigree.certain, couple) and length(tie) <= 4 { found is :certain(_, _) }
  } by {
    no_certain_tie_is_doubted(pedigree, couple, tie)
  }

  prove every tie: Tie {
    if joins(tie, pedigree.possible, couple) {
      found.closest_tie() is some(shown) and length(shown) <= length(tie)
    }
  } by {
    no_closer_tie_is_hidden(pedigree, couple, tie)
  }

  prove every ancestor: AnimalId {
    every back: Int {
      if not pedigree.accounted_for.has(ancestor)
          and (descends(pedigree.possible, couple.one, ancestor, back)
            or descends(pedigree.possible, couple.other, ancestor, back)) {
        found is not :no_recorded_tie(_) or (found is :no_recorded_tie(known) and known <= back)
      }
    }
  } by {
    no_gap_is_hidden(pedigree, couple, ancestor, back)
  }

  // A certain tie is a possible one too, on both sides.
  if found is :certain(tie, _) {
    keeps_lines(pedigree.certain, pedigree.possible, couple.one, tie.ancestor, tie.from_one)
    keeps_lines(pedigree.certain, pedigree.possible, couple.other, tie.ancestor, tie.from_other)
  }
}
