// A calf is born wherever its mother is, so a change to her past can change its birthplace.
import ../animal { Animal, AnimalId }
import ../book { Animals }
import ../track { Track }

// The oldest go first, since their own calves follow from them.
pub fn settle_birthplaces(edit animals: Animals) {
  claim are_settled(old animals, animals)

  for id in animals.keys().sorted_by(id => animals[id].born) {
    invariant are_settled(old animals, animals)

    settle_birthplace(edit animals, id)
  }
}

pub fn settle_birthplace(edit animals: Animals, id: AnimalId) {
  if not animals[id].is_born_here { return }
  mother = animals.get(animals[id].mother else return) else return
  pasture = mother.track.pasture_on(animals[id].born) else return
  animals[id].track.first_pasture = pasture
}

// Says that nothing has changed but the birthplaces of calves that were born here.
pub spec fn are_settled(before: Animals, after: Animals) -> Bool {
  (every id, _ in after { before.has(id) }) and every id, was in before {
    after.get(id) is some(now)
      and identical(now, Animal {
        ..was,
        track: Track { ..was.track, first_pasture: now.track.first_pasture },
      })
      and (was.is_born_here or now.track.first_pasture == was.track.first_pasture)
  }
}
