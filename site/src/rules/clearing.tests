import ./days { Span }
import ./drawn { Dice }
import ./fixture { Ranch, day, north, pen, small_ranch, south, three_generations, today }
import ./model { Model, fathers }
import ./paternity { were_together }
import ./refusal { Refusal }

fn clearing_of(book: Book, before: Day) -> Clearing { clear_out(Studbook(book), before, today()) }

// Gives "Nuevo goes" or "Luna is mother of Alba" for each animal that left before the day.
fn fates(ranch: Ranch, before: Str = "2025-03-01") -> List<Text> {
  found = clearing_of(ranch.book, day(before))
  expect found.cleared == ranch.book.animals.size - found.book.animals.size
  ranch.book.animals.values().filter_map(it => {
    if not found.book.animals.has(it.id) { return "{it.tag} goes" }
    reason = try found.reasons.get(it.id)
    "{it.tag} is {reason.role.name} of {ranch.book.label(reason.of)}"
  })
}

test "an animal that left on the day itself stays, and the day can't be after today" {
  var ranch = small_ranch()
  ranch.leave(["Nuevo"], :sold, "2024-06-01")
  expect fates(ranch, before: "2024-06-01") == []
  expect fates(ranch, before: each("2024-06-02", "2027-03-01")) == ["Nuevo goes"]
  expect fates(ranch, before: "2027-03-02") fails Refusal.future_date
  expect fates(Ranch()) == []
}

test "a cow stays for as long as her calf does, and they can go together" {
  var ranch = small_ranch()
  ranch.leave(["Luna"], :died, "2024-06-01")
  expect fates(ranch) == ["Luna is mother of Alba"]
  ranch.leave(["Alba"], :sold, "2024-07-01")
  expect fates(ranch, before: "2024-07-01") == ["Luna is mother of Alba"]
  expect fates(ranch, before: "2024-07-02") == ["Luna goes", "Alba goes"]
}

test "a calf goes though its mother stays" {
  var ranch = small_ranch()
  ranch.leave(["Brisa"], :sold, "2024-06-01")
  expect fates(ranch) == ["Brisa goes"]
}

test "a grandmother stays too, until all three go at once" {
  var ranch = three_generations()
  ranch.leave(["Luna"], :died, "2024-06-01")
  ranch.leave(["Alba"], :sold, "2024-12-01")
  expect fates(ranch) == ["Luna is mother of Alba", "Alba is mother of Cielo"]
  ranch.leave(["Cielo"], :sold, "2025-01-01")
  expect fates(ranch) == ["Luna goes", "Alba goes", "Cielo goes"]
  ranch.book = clearing_of(ranch.book, day("2025-03-01")).book
  expect fates(ranch) == []
}

test "a father stays, whether he's confirmed or only possible, and so does an excluded bull" {
  var ranch = small_ranch()
  ranch.leave(["Tango", "Moro", "Nuevo"], :sold, "2024-06-01")
  expect fates(ranch)
    == ["Tango is possible_father of Alba", "Moro is father of Brisa", "Nuevo goes"]
  ranch.add_test("Alba", "Nuevo", :excluded)
  expect fates(ranch)[2] == "Nuevo is excluded_bull of Alba"
  ranch.add_test("Alba", "Moro", :confirmed)
  expect fates(ranch)[0] == "Tango goes"
}

test "the possible father of a cow who only stays for her calf stays too" {
  var ranch = three_generations()
  ranch.leave(["Tango", "Alba"], :sold, "2024-12-01")
  expect fates(ranch) == ["Tango is possible_father of Alba", "Alba is mother of Cielo"]
}

test "a bull stays if a calf that's born on the day, or later, could be his" {
  // 5 May 2026 is 300 days before 1 March 2027.
  var ranch = small_ranch()
  ranch.move(["Nuevo"], north, "2026-04-01")
  ranch.leave(["Nuevo"], :sold, "2026-05-05")
  expect fates(ranch, before: "2027-03-01") == ["Nuevo is mate of Luna"]

  ranch.book = clearing_of(ranch.book, today()).book
  ranch.calve("Luna", "Nena", :female, "2027-03-01")
  expect fathers(ranch.book, ranch.animal("Nena")).ids == ranch.ids(["Nuevo"])
}

test "a bull goes if no calf that's born from the day on could be his" {
  var ranch = small_ranch()
  ranch.move(["Nuevo"], north, "2026-04-01")
  why = each("too long ago", "moved out", "castrated", "the cows have gone")
  if why == "moved out" { ranch.move(["Nuevo"], pen, "2026-05-05") }
  if why == "castrated" { ranch.castrate(["Nuevo"], "2026-05-04") }

  if why == "the cows have gone" { ranch.leave(["Luna", "Sol"], :sold, "2027-02-28") }
  ranch.leave(["Nuevo"], :sold, if why == "too long ago" { "2026-05-04" } else { "2026-12-01" })
  expect fates(ranch, before: "2027-03-01").has("Nuevo goes")
}

test "a bull who was only driven through the cows stays, with his own mother" {
  var ranch = small_ranch()
  ranch.buy("Vieja", :female, pen)
  ranch.calve("Vieja", "Chico", :male, "2020-06-01")
  for to in [south, pen] { ranch.move(["Chico"], to, "2027-02-28") }
  ranch.leave(["Vieja", "Chico"], :sold, "2027-02-28")
  expect fates(ranch, before: "2027-03-01") == ["Vieja is mother of Chico", "Chico is mate of Alba"]
}

// A drawn ranch that most have left, and a day that's on the edge of some record.
fn thinned_ranch(seed: u16) -> (Book, Day) {
  var dice = Dice(seed)
  var ranch = dice.ranch()
  for id in ranch.book.animals.keys().filter(id => Int(id) % 5 != seed % 5) {
    for _ in 0..3 {
      ranch.apply(:add_exit([id], :sold, dice.day(ranch.book))) catch _ { continue }
    }
  }

  exits = ranch.book.animals.values().filter_map(it => it.track.last_day)
  before = dice.pick(exits + [today()]) + dice.pick([0, 1, 1, 265, 300, 301, 2000])
  (ranch.book, min(before, today()))
}

test "a drawn ranch keeps just those whom the model does, and no more go a second time" (
  seed: u16,
) {
  (book, before) = thinned_ranch(seed)
  found = clearing_of(book, before)
  staying = model.staying(book, before)
  expect found.book.animals.values() == book.animals.values().filter(it => staying.has(it.id))
  expect Set.of(found.reasons.keys())
    == Set.of(staying.keys().filter(id => (book.animals[id].track.last_day else before) < before))
  expect clearing_of(found.book, before).book == found.book

  for id, reason in found.reasons {
    other = found.book.animals[reason.of]
    sires = fathers(book, other)
    expect match reason.role {
      :mother => other.mother == id
      :father => sires.is_sure and sires.ids == [id]
      :possible_father => not sires.is_sure and sires.ids.has(id)
      :excluded_bull => other.has_excluded(id)
      :mate => were_together(book.animals[id], other, Span { first: before - 300, last: before })
    }
  }
}

test "no animal of a drawn ranch loses a father or a tie, and nor does a later calf" (seed: u16) {
  (book, before) = thinned_ranch(seed)
  after = clearing_of(book, before).book
  (was, now) = (Model(book), Model(after))
  for id, animal in after.animals {
    expect fathers(after, animal) == fathers(book, animal)
    for other, _ in after.animals { expect now.distance(id, other) == was.distance(id, other) }
    if animal.sex != :female or (animal.track.last_day else before) < before { continue }
    for later in [0, 36, 150, 299] {
      calf = Animal { ..animal, born: before + later, mother: id, tests: [] }
      expect fathers(after, calf) == fathers(book, calf)
    }
  }
}
