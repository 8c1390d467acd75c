// A made-up ranch with six summers behind it. It's entered change by change, as a real one would
// be, and its days are counted back from today, so the bulls have always just gone out.
import random
import ./animal { AnimalId, Outcome, Sex, Test }
import ./book { Book }
import ./changes { Change, Move }
import ./days { Day }
import ./details { Arrival, Details }
import ./paternity { paternity_of }
import ./track { PastureId }

const pasture_names: List<Text> = [
  "La Cañada", "El Ombú", "La Tapera", "Cerro Chato", "El Tajamar", "El Piquete",
]

const canada = PastureId(1)
const ombu = PastureId(2)
const tapera = PastureId(3)
const cerro = PastureId(4)
const tajamar = PastureId(5)
const piquete = PastureId(6)

// The bulls who served in La Cañada and in El Ombú, for each summer.
const summers: List<(List<Text>, List<Text>)> = [
  (["Tango", "Moro"], ["Cacique"]),
  (["Tango", "Moro"], ["Cacique"]),
  (["Tango", "Moro"], ["Pampero", "Charrúa"]),
  (["Tango", "Moro"], ["Pampero", "Charrúa"]),
  (["Moro", "Zorzal"], ["Pampero", "Charrúa"]),
  (["Tango", "Moro"], ["Zorzal", "Pampero"]),
]

type Story { book: Book, today: Day, rng: random.Rng }

pub fn sample_book(today: Day) -> Book {
  // A device's clock may be far out, and the story's ten years have to fit the book's calendar.
  last_day = today.clamp(days.believable.first + 10 * 365, days.believable.last)
  var story = Story {
    book: Book.empty("Estancia Los Ceibos"),
    today: last_day,
    rng: random.new(11),
  }

  story.tell() catch _ { panic("the sample's records are consistent") }
  story.book
}

fn Story.tell(edit self) {
  for name in pasture_names { @record(:add_pasture(name)) }
  for number in 1..=11 {
    arrival = Arrival { day: @day(0, -20), pasture: if number <= 9 { canada } else { ombu } }
    @record(:add_animals([
      Details { tag: tag_for(0, number), sex: :female, born: @day(-3, -7 * number), arrival },
    ]))
  }

  for year, (in_canada, in_ombu) in summers {
    @move(@ids_in(tapera, @day(year, -5)), ombu, @day(year, -5))
    @serve(year, in_canada, canada)
    @serve(year, in_ombu, ombu)
    @wean(@day(year, 110))
    @calve(year)
  }

  @tell_this_summer(summers.size)
}

// Moro has been put in with cows who may be his daughters, and the heifers still need a bull.
fn Story.tell_this_summer(edit self, year: Int) {
  @record(:add_exit([@bull("Cacique", 0)], :sold, @day(2, -30)))
  @move([@bull("Tango", year), @bull("Pampero", year)], canada, @day(year, 0))
  @move([@bull("Zorzal", year)], ombu, @day(year, 0))
  @move([@bull("Moro", year)], ombu, @day(year, 32))
  _ = @bull("Lucero", year)
  @test_calves(@day(year, -150))
}

// Each of the story's years begins on the day that the bulls go out.
fn Story.day(self, year: Int, days_in: Int) -> Day {
  @today - 35 + (year - summers.size) * 365 + days_in
}

// Each crop of calves has its own hundred, and the first cows are crop 0.
fn tag_for(crop: Int, number: Int) -> Text { "{1000 + 100 * crop + number}" }

fn Story.record(edit self, change: Change) { @book = changes.apply(@book, change, @today) }

fn Story.move(edit self, group: List<AnimalId>, to: PastureId, day: Day) {
  @record(:add_move(Move { group, to, day }))
}

fn Story.ids_in(self, pasture: PastureId, day: Day) -> List<AnimalId> {
  @book.in_pasture(pasture, day).map(it => it.id)
}

// Buys the bull, if this is the first year that he's needed.
fn Story.bull(edit self, name: Str, year: Int) -> AnimalId {
  if @book.animals.values().first_where(it => it.name == name) is some(found) { return found.id }
  number = @book.animals.count((_, it) => not it.name.is_empty()) + 1
  arrival = Arrival { day: @day(year, -20), pasture: piquete }
  born = @day(year - 2, -40 - 6 * number)
  @record(:add_animals([Details { tag: "T{number}", name, sex: :male, born, arrival }]))
  @bull(name, year)
}

// A second bull joins the first a month into the season.
fn Story.serve(edit self, year: Int, names: [Text], pasture: PastureId) {
  for turn, name in names {
    bull = @bull(name, year)
    @move([bull], pasture, @day(year, 28 * turn))
    @move([bull], piquete, @day(year, 85))
  }
}

fn Story.wean(edit self, day: Day) {
  @record(:add_exit(@ids_in(tajamar, day - 10), :sold, day - 10))
  @move(@ids_in(cerro, day), tapera, day)

  calves = @book.on_ranch(day).filter(it => it.kind(day) == :calf)
  males = calves.filter(it => it.sex == :male).map(it => it.id)
  @record(:add_castration(males, day))
  @move(males, tajamar, day)
  @move(calves.filter(it => it.sex == :female).map(it => it.id), cerro, day)
}

fn Story.calve(edit self, year: Int) {
  var calves = List<Details>()
  for mother in @ids_in(canada, @day(year, 200)) + @ids_in(ombu, @day(year, 200)) {
    if @rng.below(100) >= 82 { continue }
    sex: Sex = if @rng.below(2) == 0 { :female } else { :male }
    calves.push(Details { tag: "", sex, born: @day(year, 296 + @rng.below(50)), mother })
  }

  calves.sort_by(calf => calf.born)
  for i in 0..calves.size { calves[i].tag = tag_for(year + 1, i + 1) }
  @record(:add_animals(calves))
}

fn Story.test_calves(edit self, day: Day) {
  heifers = @book.on_ranch(day).filter(it => it.is_born_here and it.sex == :female)
  for i in 0..heifers.size by 4 {
    bull = paternity_of(@book, heifers[i]).fathers.first() else continue
    outcome: Outcome = if i % 12 == 4 { :excluded } else { :confirmed }
    @record(:add_test(heifers[i].id, Test { bull, outcome, day }))
  }
}
