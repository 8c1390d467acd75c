// The herd book. It holds only what the foreman recorded. Fathers and relatives are always worked
// out afresh, so a late or corrected record changes them too.
import json { Json }
import ./animal { Animal, AnimalId, counts_as_bull }
import ./audit
import ./days { Day }
import ./refusal { Refusal }
import ./track { PastureId, Track }

pub type Pastures = Map<PastureId, Text>
pub type Animals = Map<AnimalId, Animal>

pub type Book {
  pub readonly ranch: Text,
  pub readonly pastures: Pastures,
  pub readonly animals: Animals,
}
  // allow(slow-guard): The inner loop is over one animal's own moves, so each is visited once.
  claim every id, animal in @animals { animal.id == id and keeps_to(animal.track, @pastures) }

pub Book is Json

pub fn keeps_to(track: Track, pastures: Pastures) -> Bool {
  pastures.has(track.first_pasture)
    and track.moves.all((_, to) => pastures.has(to))
    and track.earlier_moves.all((_, earlier) => earlier.all(to => pastures.has(to)))
}

pub fn Book.empty(ranch: Str) -> Book { Book { ranch, pastures: Map(), animals: Map() } }

// Every change makes its new book here, so none can skip the audit.
pub fn Book.new(ranch: Str, take pastures: Pastures, take animals: Animals) -> Book {
  claim if succeeds {
    identical(result.animals, old animals) and identical(result.pastures, old pastures)
  }

  if not animals.all((id, animal) => animal.id == id and keeps_to(animal.track, pastures)) {
    fail Refusal.damaged
  }

  book = Book { ranch, pastures, animals }
  book.audit()
  book
}

// Fails with a Refusal if the records contradict each other.
pub fn Book.audit(self) {
  if @ranch.is_blank() { fail Refusal.blank_name }
  audit.check_pastures(@pastures)
  audit.check_animals(@animals)
}

pub fn Book.label(self, id: AnimalId) -> Text { @animals.get(id)?.label() else "A removed animal" }

// Two animals can share a name, so whatever a person acts on gives the tag too.
pub fn Book.full_label(self, id: AnimalId) -> Text {
  @animals.get(id)?.full_label() else @label(id)
}

pub fn Book.pasture_name(self, id: PastureId) -> Text { @pastures.get(id) else "a removed pasture" }

pub fn Book.on_ranch(self, day: Day) -> List<Animal> {
  claim every animal in result {
    identical(@animals.get(animal.id), some(animal)) and animal.track.is_on_ranch(day)
  }

  claim every id, animal in @animals {
    if animal.track.is_on_ranch(day) {
      any listed in result { listed.id == id }
    }
  }

  @animals.values().filter(animal => animal.track.is_on_ranch(day))
}

pub fn Book.pasture_of(self, id: AnimalId, day: Day) -> PastureId? {
  (try @animals.get(id)).track.pasture_on(day)
}

pub spec fn Book.has_bull(self, id: AnimalId, day: Day) -> Bool {
  @animals.get(id) is some(animal)
    and animal.track.is_on_ranch(day)
    and counts_as_bull(animal, day)
    and animal.track.last_day != day
    and animal.castrated != day
}

// Returns the bulls who could be put to work. One who leaves or is castrated on this day may still
// have fathered a calf on it, but isn't among them.
pub fn Book.bulls(self, day: Day) -> List<AnimalId> {
  claim every id: AnimalId { result.has(id) == @has_bull(id, day) }

  @animals.keys().filter(id => can_be_put_to_work(@animals[id], day))
}

fn can_be_put_to_work(animal: Animal, day: Day) -> Bool {
  is_lost = animal.track.last_day == day or animal.castrated == day
  animal.track.is_on_ranch(day) and animal.is_bull(day) and not is_lost
}

pub fn Book.in_pasture(self, pasture: PastureId, day: Day) -> List<Animal> {
  claim every animal in result {
    identical(@animals.get(animal.id), some(animal)) and animal.track.pasture_on(day) == pasture
  }

  claim every id, animal in @animals {
    if animal.track.pasture_on(day) == pasture {
      any listed in result { listed.id == id }
    }
  }

  var found = List<Animal>()
  for _, animal in @animals {
    if animal.track.pasture_on(day) == pasture { found.push(animal) }
  }

  found
}

// On any day, an animal that's on the ranch is listed in one of the book's pastures.
pub proof fn is_in_a_pasture(book: Book, id: AnimalId, day: Day) {
  require book.animals.get(id) is some(animal) and animal.track.is_on_ranch(day)
  claim book.animals[id].track.pasture_on(day) is some(pasture)
    and book.pastures.has(pasture)
    and is_listed(book, id, pasture, day)
}

// No animal is ever listed in two.
pub proof fn is_never_in_two(book: Book, id: AnimalId, one: PastureId, other: PastureId, day: Day) {
  require is_listed(book, id, one, day) and is_listed(book, id, other, day)
  claim one == other
}

spec fn is_listed(book: Book, id: AnimalId, pasture: PastureId, day: Day) -> Bool {
  any animal in book.in_pasture(pasture, day) { animal.id == id }
}
