// Two calvings that are too close together usually mean that a calf was put to the wrong cow. This
// isn't left to the audit, since a saved book that already has the slip has to stay usable.
import ./animal { Animal, AnimalId }
import ./book { Animals }
import ./gestation
import ./refusal { Refusal }

// A second twin is sometimes born, or found, a few days after the first.
const most_days_between_twins = 3

// The README's rule, in its own words.
spec fn are_born_too_close(animals: Animals, one: AnimalId, other: AnimalId) -> Bool {
  animals.get(one) is some(elder)
    and animals.get(other) is some(younger)
    and elder.is_born_here
    and younger.is_born_here
    and elder.mother is not none
    and elder.mother == younger.mother
    and 4 <= younger.born - elder.born <= 264
}

pub spec fn adds_no_close_calving(before: Animals, after: Animals) -> Bool {
  every one: AnimalId {
    every other: AnimalId {
      if are_born_too_close(after, one, other) {
        are_born_too_close(before, one, other) or are_born_too_close(before, other, one)
      }
    }
  }
}

pub fn check_calvings(before: Animals, after: Animals) {
  claim succeeds == adds_no_close_calving(before, after)

  for id, calf in after {
    invariant every done, it in after {
      _rest.has(done) or has_same_birth(before, done, it) or is_clear(before, after, done, it)
    }

    if not has_same_birth(before, id, calf) { check_calving(before, after, id, calf) }
  }
}

fn has_same_birth(before: Animals, id: AnimalId, calf: Animal) -> Bool {
  was = before.get(id) else return false
  (was.born, was.mother, was.is_born_here) == (calf.born, calf.mother, calf.is_born_here)
}

spec fn is_clear(before: Animals, others: Animals, id: AnimalId, calf: Animal) -> Bool {
  every other_id, other in others {
    not are_too_close(calf, other) or were_too_close(before, id, other_id)
  }
}

// Fails if this calf is newly too close to any of the others.
pub fn check_calving(before: Animals, others: Animals, id: AnimalId, calf: Animal) {
  claim succeeds == is_clear(before, others, id, calf)

  mother = calf.mother else return
  for other_id, other in others {
    if are_too_close(calf, other) and not were_too_close(before, id, other_id) {
      fail Refusal.calved_too_soon(others[mother].label())
    }
  }
}

fn were_too_close(animals: Animals, one: AnimalId, other: AnimalId) -> Bool {
  are_too_close(animals.get(one) else return false, animals.get(other) else return false)
}

fn are_too_close(one: Animal, other: Animal) -> Bool {
  one.is_born_here
    and other.is_born_here
    and one.mother is not none
    and one.mother == other.mother
    and most_days_between_twins < (one.born - other.born).abs() < gestation.shortest
}
