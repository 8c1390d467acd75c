// What a form or a spreadsheet's row says about an animal, apart from its history.
import unicode
import ./animal { Animal, AnimalId, Sex }
import ./book { Animals }
import ./days { Day }
import ./refusal { Refusal }
import ./track { PastureId, Track }

pub data Arrival { day: Day, pasture: PastureId }

// An animal that has no arrival was born on the ranch.
pub data Details {
  tag: Text,
  name: Text = "",
  sex: Sex,
  born: Day,
  mother: AnimalId? = none,
  arrival: Arrival? = none,
}

pub fn Details.entered(self) -> Day { @arrival?.day else @born }

pub fn details_of(animal: Animal) -> Details {
  came = Arrival { day: animal.track.entered, pasture: animal.track.first_pasture }
  Details {
    tag: animal.tag,
    name: animal.name,
    sex: animal.sex,
    born: animal.born,
    mother: animal.mother,
    arrival: if animal.is_born_here { none } else { came },
  }
}

// Returns an animal that has these details, and no history yet.
pub fn described(id: AnimalId, details: Details, animals: Animals) -> Animal {
  first_pasture = details.arrival?.pasture else birthplace(details, animals)
  Animal {
    id,
    tag: unicode.trim(details.tag),
    name: unicode.trim(details.name),
    sex: details.sex,
    born: details.born,
    mother: details.mother,
    is_born_here: details.arrival is none,
    track: Track { entered: details.entered(), first_pasture },
  }
}

fn birthplace(calf: Details, animals: Animals) -> PastureId {
  id = calf.mother else fail Refusal.missing
  mother = animals.get(id) else fail Refusal.missing
  mother.track.pasture_on(calf.born) else fail Refusal.mother_absent(mother.label(), calf.tag)
}

// The first pasture of a calf that was born here is left out, since it follows the mother's.
pub spec fn has_same_details(was: Animal, now: Animal) -> Bool {
  (now.tag, now.name, now.sex) == (was.tag, was.name, was.sex)
    and (now.born, now.mother, now.is_born_here) == (was.born, was.mother, was.is_born_here)
    and now.track.entered == was.track.entered
    and (was.is_born_here or now.track.first_pasture == was.track.first_pasture)
}
