// How the page puts the book's facts into words.
import locale
import ./rules/animal { Animal, AnimalId, Kind, Sex }
import ./rules/book { Book }
import ./rules/days { Day, date_of }
import ./rules/kinship { Kinship }
import ./rules/lineage { Links, Tie, ancestors_of, is_parent, line_to }
import ./rules/paternity { Paternity }
import ./rules/pedigree { Pedigree }

pub fn date(day: Day) -> Text { locale.date(date_of(day)) }

// Gives "1 bull, 12 cows, 9 calves".
pub fn head_count(animals: [Animal], day: Day) -> Text {
  counts = Kind.all.filter_map(kind => {
    count = animals.count(it => it.kind(day) == kind)
    if count > 0 { some(count.with_noun(kind.name, kind.plural)) } else { none }
  })

  if counts.is_empty() { "Empty" } else { counts.join(", ") }
}

// Names one or two animals, and counts any more.
pub fn group(book: Book, ids: [AnimalId]) -> Text {
  if 1 <= ids.size <= 2 {
    ids.map(id => book.full_label(id)).join(" and ")
  } else {
    "{ids.size} animals"
  }
}

// Gives "Tango, Moro or an unknown bull".
pub fn alternatives(book: Book, found: Paternity) -> Text {
  var names = found.fathers.map(id => book.label(id))
  if found.is_open { names.push("an unknown bull") }
  last = names.pop() else panic("a paternity with no fathers is open")
  if names.is_empty() { last } else { "{names.join(", ")} or {last}" }
}

// Says what the other animal is to the first, as in "Possible daughter".
pub fn kinship(found: Kinship, others_sex: Sex) -> Text {
  match found {
    :certain(tie, none) => "Certain {relation(tie, others_sex)}"
    :certain(tie, some(closer)) =>
      "Certain {relation(tie, others_sex)}, possible {relation(closer, others_sex)}"
    :possible(tie) => "Possible {relation(tie, others_sex)}"
    :distant(_) => "Distant tie"
    :no_recorded_tie(_) => "No recorded tie"
  }
}

fn relation(tie: Tie, sex: Sex) -> Text {
  (female, male) = relations(tie.from_one, tie.from_other)
  if sex == :female { female } else { male }
}

table relations(up: Int, down: Int) -> (Str, Str) {
  0 | 1 => ("daughter", "son")
  0 | 2 => ("granddaughter", "grandson")
  0 | 3 => ("great-granddaughter", "great-grandson")
  0 | _ => ("descendant", "descendant")
  1 | 0 => ("mother", "father")
  2 | 0 => ("grandmother", "grandfather")
  3 | 0 => ("great-grandmother", "great-grandfather")
  _ | 0 => ("ancestor", "ancestor")
  1 | 1 => ("sister", "brother")
  1 | 2 => ("niece", "nephew")
  1 | 3 => ("great-niece", "great-nephew")
  2 | 1 => ("aunt", "uncle")
  3 | 1 => ("great-aunt", "great-uncle")
  _ | _ => ("cousin", "cousin")
}

// Gives the records behind a kinship, as in "Cielo's mother is Alba, whose father may be Tango."
pub fn reason(book: Book, pedigree: Pedigree, pair: [AnimalId], found: Kinship) -> Text {
  match found {
    :certain(tie, closer) => {
      sure = descents(book, pedigree, pedigree.certain, pair, tie)
      maybe = closer else return sure
      "{sure} {descents(book, pedigree, pedigree.possible, pair, maybe)}"
    }
    :possible(tie) | :distant(tie) => descents(book, pedigree, pedigree.possible, pair, tie)
    :no_recorded_tie(known) =>
      "{unknown_ancestor(known)} is unknown, so they could still be related."
  }
}

table unknown_ancestor(known_generations: Int) -> Str {
  0    => "A parent"
  1    => "A grandparent"
  2    => "A great-grandparent"
  else => "An earlier ancestor"
}

fn descents(book: Book, pedigree: Pedigree, links: Links, pair: [AnimalId], tie: Tie) -> Text {
  lines = pair.map(id => line_to(links, ancestors_of(links, id), tie.ancestor))
  lines.filter(line => line.size > 1).map(line => descent(book, pedigree, line)).join(" ")
}

fn descent(book: Book, pedigree: Pedigree, line: [AnimalId]) -> Text {
  var steps = List<Text>()
  for i in 1..line.size {
    parent = book.animals[line[i]]
    role = if parent.sex == :female { "mother" } else { "father" }
    verb = if is_parent(pedigree.certain, line[i - 1], parent.id) { "is" } else { "may be" }
    steps.push("{role} {verb} {parent.label()}")
  }

  "{book.label(line[0])}'s {steps.join(", whose ")}."
}
