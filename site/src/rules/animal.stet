// What the book records about one animal.
import json { Json }
import ./days { Day }
import ./track { Track }

// Calves can breed from about eight months, which is well before anyone would put them to it.
pub const days_to_breeding_age = 240

pub type AnimalId = distinct Int
pub type Sex = female | male
pub type Outcome = confirmed | excluded

// A parentage test, which says whether one bull is an animal's father.
pub data Test { bull: AnimalId, outcome: Outcome, day: Day }

pub table Exit | label: Str {
  sold         | "Sold"
  died         | "Died"
}

pub data Animal {
  key id: AnimalId,
  tag: Text,
  name: Text = "",
  sex: Sex,
  born: Day,
  mother: AnimalId? = none,
  // It's false for one that was bought, or was already on the ranch when the book was opened.
  is_born_here: Bool = false,
  track: Track,
  castrated: Day? = none,
  // The track says when it left.
  exit: Exit? = none,
  tests: List<Test> = [],
}

pub Animal is Json

pub table Kind | label: Str | plural: Str {
  bull         | "Bull"     | "bulls"
  cow          | "Cow"      | "cows"
  heifer       | "Heifer"   | "heifers"
  steer        | "Steer"    | "steers"
  calf         | "Calf"     | "calves"
}

// Bulls tend to go by their names, and cows by their tags.
pub fn Animal.label(self) -> Text {
  if @name.is_empty() { @tag } else { @name }
}

pub fn Animal.full_label(self) -> Text {
  if @name.is_empty() { @tag } else { "{@name} ({@tag})" }
}

pub fn Animal.mentions(self, other: AnimalId) -> Bool {
  @mother == other or @tests.any(test => test.bull == other)
}

pub fn Animal.has_excluded(self, bull: AnimalId) -> Bool {
  @tests.any(test => test.bull == bull and test.outcome == :excluded)
}

pub fn Animal.of_age_from(self) -> Day { @born + days_to_breeding_age }

// A bull could still have served a cow on the morning that he was castrated.
pub fn Animal.is_fertile(self, day: Day) -> Bool {
  @of_age_from() <= day and day <= (@castrated else day)
}

pub fn Animal.is_bull(self, day: Day) -> Bool {
  claim result == counts_as_bull(self, day)

  @sex == :male and @is_fertile(day)
}

// The README's rule, which shares nothing with the code that it judges.
pub spec fn counts_as_bull(animal: Animal, day: Day) -> Bool {
  animal.sex == :male
    and day - animal.born >= 240
    and not (animal.castrated is some(castrated) and castrated < day)
}

// An animal that has left is remembered as it was on its last day.
pub fn Animal.latest_kind(self, today: Day) -> Kind { @kind(@track.last_day else today) }

pub fn Animal.kind(self, day: Day) -> Kind {
  if day < @of_age_from() { return :calf }
  match @sex {
    :male => if @is_fertile(day) { :bull } else { :steer }
    :female => if day - @born < 3 * 365 { :heifer } else { :cow }
  }
}
