// Draws small, tangled ranches from a seed. They're entered change by change and out of order, with
// many dates on the edge of a rule, and whatever the book refuses is left out.
import random
import ./animal { Animal, AnimalId, Outcome, Sex, Test }
import ./book { Book }
import ./changes { Change, Move }
import ./days { Day }
import ./details { Arrival, Details }
import ./fixture { Ranch, correction, today }
import ./track { PastureId }

pub type Dice { rng: random.Rng }

pub fn Dice.new(seed: u16) -> Dice { Dice { rng: random.new(seed) } }

pub fn Dice.pick<T: Copy>(edit self, choices: [T]) -> T { choices[@rng.below(choices.size)] }

pub fn Dice.animal(edit self, book: Book) -> Animal { @pick(book.animals.values()) }

pub fn Dice.pasture(edit self, book: Book) -> PastureId { @pick(book.pastures.keys()) }

fn Dice.animal_of(edit self, book: Book, sex: Sex) -> Animal {
  found = book.animals.values().filter(it => it.sex == sex)
  if found.is_empty() { @animal(book) } else { @pick(found) }
}

// Returns a day that's one of the rules' spans away from some record, give or take a day.
pub fn Dice.day(edit self, book: Book) -> Day {
  animal = @animal(book)
  var recorded = animal.track.moves.keys() + [animal.born, animal.track.entered]
  if animal.castrated is some(castrated) { recorded.push(castrated) }
  if animal.track.last_day is some(last) { recorded.push(last) }
  span = @pick([-300, -265, 0, 0, 180, 240, 265, 300, 365, 505, 730])
  min(@pick(recorded) + span + @pick([-1, 0, 1]), today())
}

// Its group is on the ranch that day, and may be empty.
pub fn Dice.move(edit self, book: Book) -> Move {
  moved = if @rng.below(3) == 0 { today() } else { @day(book) }
  var group = List<AnimalId>()
  for animal in book.on_ranch(moved) {
    if @rng.below(3) == 0 { group.push(animal.id) }
  }

  Move { group, to: @pasture(book), day: moved }
}

// Some of those who were moved on one day are moved again on it.
fn Dice.second_move(edit self, book: Book) -> Move {
  moved = @animal(book).track.moves.keys().last() else return @move(book)
  var group = List<AnimalId>()
  for animal in book.on_ranch(moved) {
    if animal.track.moves.has(moved) and @rng.below(3) > 0 { group.push(animal.id) }
  }

  Move { group, to: @pasture(book), day: moved }
}

// The mother is any female, so the birth may well be impossible.
pub fn Dice.birth(edit self, book: Book, tag: Str) -> Details {
  mother = @animal_of(book, :female)
  born = if @rng.below(2) == 0 { @day(book) } else { mother.born + @pick([364, 365, 600, 900]) }
  Details { tag, sex: @pick([Sex.female, :female, :male]), born, mother: mother.id }
}

fn Dice.purchase(edit self, book: Book, tag: Str) -> Details {
  arrival = Arrival { day: @day(book), pasture: @pasture(book) }
  born = arrival.day - @pick([0, 179, 240, 700])
  mother = if @rng.below(3) == 0 { some(@animal(book).id) } else { none }
  Details { tag, sex: @pick(Sex.all), born, mother, arrival }
}

pub fn Dice.change(edit self, book: Book, tag: Str) -> Change {
  one = @animal(book)
  bull = @animal_of(book, :male).id
  match @rng.below(32) {
    0..=9 => :add_animals([@birth(book, tag)])
    10 => :add_animals([@purchase(book, tag)])
    11..=13 => :add_move(@move(book))
    14..=15 => :add_move(@second_move(book))
    16..=24 => :add_test(one.id, Test { bull, outcome: @pick(Outcome.all), day: today() })
    25 => :add_castration([one.id], @day(book))
    26 => :add_exit([one.id], :sold, @day(book))
    27 => correction(one, @birth(book, one.tag))
    28 => correction(one, @purchase(book, one.tag))
    29 => :remove_move(@second_move(book), @pick([0, 0, 1]))
    else => @pick([
      Change.remove_test(one.id, one.tests.first()?.bull else bull),
      :remove_castration([one.id]),
      :remove_exit([one.id]),
      :remove_animal(one.id),
    ])
  }
}

pub fn Dice.ranch(edit self) -> Ranch {
  var ranch = Ranch()
  for tag in ["A", "B", "C"] {
    ranch.buy(tag, :female, @pasture(ranch.book), on: "2018-01-01")
  }

  for tag in ["X", "Y", "Z"] {
    ranch.buy(tag, :male, @pasture(ranch.book), on: "2018-01-01")
  }

  for number in 0..80 {
    ranch.apply(@change(ranch.book, "N{number}")) catch _ { continue }
  }

  ranch
}
