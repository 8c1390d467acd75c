import test_tabs { BrowserTab, css, role, wait }
import ../helpers { grazing, open_ranch }
import ../rules/animal { Test }
import ../rules/drawn { Dice }
import ../rules/fixture { day, north, pen, small_ranch, south, three_generations, today }
import ../rules/model { Model }

with test_tabs

fn plan(tab: BrowserTab, labels: [Str], to: Str) {
  for label in labels {
    tab.type("Animals to move", label)
    tab.click(role(:option, label))
  }

  tab.click("To {to}")
}

test "a bull's relatives are listed before he's moved, and the move has to be confirmed" {
  tab = open_ranch(three_generations(), address: "/move")
  plan(tab, ["Tango"], "South")
  expect tab.texts(css(".risk h3")) == ["Tango would be with 2 possible close relatives"]
  expect tab.texts(css(".risk .badge")) == ["Possible daughter", "Possible granddaughter"]
  expect tab.texts(css(".destinations .badge")) == ["2 related pairs"]
  expect not tab.is_visible(css("#all-clear"))

  tab.click("Record the move")
  tab.click("Cancel")
  expect tab.is_disabled("Undo")
  tab.click("Record the move")
  tab.click("Move anyway")
  expect tab.is_visible("Tango is in South with 2 possible close relatives.")
}

test "a pasture can be moved without the cows who'd meet their father" {
  var ranch = three_generations()
  ranch.move(["Tango"], north, "2027-01-01")
  tab = open_ranch(ranch)
  tab.click("Move from South")
  tab.click("To North")
  tab.click("Leave Alba and Cielo behind")
  expect tab.is_visible("Brisa to North")
  expect tab.has_text(css("#all-clear"), "Unknown parents could still hide one.")
  tab.click("Other close relatives there")
  expect tab.texts(css(".harmless li")) == ["Sol Certain mother Brisa's mother is Sol."]
  tab.click("Record the move")
  expect grazing(tab, "South") == ["Alba", "Cielo"]
}

test "a group can be made up by kind, and nobody is in it twice" {
  tab = open_ranch(three_generations(), address: "/move")
  tab.type("Add from", "South")
  tab.click("+ 2 cows")
  tab.click("To North")
  expect tab.is_visible("Alba and Brisa to North")
  tab.click("+ All 3")
  expect tab.is_visible("3 animals to North")
  tab.click("To South")
  expect tab.texts(css(".note")) == ["Already there: 3 animals."]
  expect tab.is_disabled("Record the move")
}

test "a move in the past is checked against that day, and can change a calf's fathers" {
  tab = open_ranch(three_generations(), address: "/move")
  plan(tab, ["Nuevo", "Cielo"], "North")
  tab.type("Day of the move", "2027-03-02")
  expect tab.is_visible("Choose a day that's no later than today.")
  tab.type("Day of the move", "2022-01-05")
  expect tab.texts(css(".note"))
    == ["Not on the ranch that day: Cielo.", "Later moves still stand for: Nuevo."]
  tab.click("Record the move")
  tab.click("Alba")
  expect tab.is_visible("The father may be Tango, Moro or Nuevo.")
}

test "a bull who's put in and taken out on one day is a possible father" {
  tab = open_ranch(small_ranch())
  for to in [north, pen] {
    tab.visit("/move?animals=5&to={Int(to)}&date=2021-12-20")
    tab.click("Record the move")
  }

  if each(false, true) { tab.reload() }
  tab.type("Look back to an earlier day", "{day("2021-12-20") - today()}")
  expect grazing(tab, "Pen") == ["Nuevo"]
  expect tab.count(css(".grazing a", text: "Nuevo")) == 1
  tab.visit("/herd/6")
  expect tab.is_visible("The father may be Tango, Moro or Nuevo.")
  expect tab.texts(css(".suitor small"))[2] == "With her 1 of 36 days"
  tab.click("Daybook")
  expect tab.texts(css("tbody tr", showing: "Dec 20"))
    == ["Dec 20, 2021 Move Moved to Pen Nuevo", "Dec 20, 2021 Move Moved to North Nuevo"]
  tab.visit("/move?animals=3&to=2")
  expect tab.is_visible("There's no such bull on the ranch.")
}

test "a move that's written up late is warned about a father who has come since" {
  var ranch = small_ranch()
  ranch.move(["Tango"], north, "2026-10-01")
  tab = open_ranch(ranch, address: "/move?animals=6&to=1&date=2026-09-28")
  expect tab.texts(css(".risk li"))
    == ["Alba Possible daughter from Oct 1, 2026 Alba's father may be Tango."]
  expect tab.texts(css(".risk h3"))
    == ["Tango would be there later, with 1 possible close relative"]
  expect tab.texts(css("label:has([aria-label='To North']) .badge")) == ["1 related pair"]
  expect not tab.is_visible(css("#all-clear"))
  tab.click("Record the move")
  expect tab.is_visible("Put 1 related pair in North?")
}

test "a late move is checked up to the day before the bull is moved out" {
  var ranch = small_ranch()
  has_left = each(true, false)
  ranch.move(["Alba"], north, "2026-10-01")
  ranch.move(["Tango"], south, if has_left { "2026-10-01" } else { "2026-10-02" })
  tab = open_ranch(ranch, address: "/move?animals=3&to=1&date=2026-09-28")
  expect tab.is_visible(css("#all-clear")) == has_left
  expect tab.texts(css(".risk li")).join("")
    == if has_left {
      ""
    } else {
      "Alba Possible daughter from Oct 1, 2026 Alba's father may be Tango."
    }
}

test "a bull isn't suggested for a late move if his daughter would have joined him since" {
  var ranch = small_ranch()
  ranch.move(["Alba"], north, "2026-10-01")
  tab = open_ranch(ranch, address: "/move?animals=5&to=1&date=2026-09-28")
  expect tab.texts(css(".suggestions a")) == ["Nuevo"]
}

test "a calf that a late move would have had born among the bulls is warned about too" {
  tab = open_ranch(small_ranch(), address: "/move?animals=1&to=3&date=2022-09-01")
  expect tab.texts(css(".risk li")) == [
    "Alba Possible daughter from Mar 30, 2023 Alba's father may be Tango.",
    "Alba Possible daughter from Mar 30, 2023 Alba's father may be Moro.",
  ]
  expect tab.texts(css(".risk button")) == ["Leave Luna behind", "Leave Luna behind"]
  expect tab.texts(css(".suggestions a")) == ["Nuevo"]
}

test "a warning leads to the move that clears it" {
  var ranch = three_generations()
  ranch.move(["Moro"], south, "2027-03-01")
  tab = open_ranch(ranch)
  tab.click(css("summary"))
  tab.click("Move Moro out")
  tab.click("To Pen")
  expect tab.texts(css(".note"))
    == ["That day's earlier move stays for: Moro. If it's wrong, strike it out in the Daybook."]
  tab.click("Record the move")
  expect tab.count(css("summary")) == 0
}

test "a bull is suggested with what isn't known about him, and can be sent along" {
  tab = open_ranch(three_generations(), address: "/move")
  plan(tab, ["Alba"], "North")
  expect tab.has_text(css("#compared-with"), "the 3 females")
  expect tab.has_text(css("#compared-with"), "This isn't proof that they're unrelated.")
  expect tab.texts(css(".suggestions a")) == ["Nuevo"]
  expect tab.is_visible("A parent is unknown for him and for 2 of the females.")
  tab.click("Send Nuevo")
  expect tab.is_visible("Alba and Nuevo to North")
  plan(tab, ["Cielo"], "North")
  expect tab.is_visible("There's no such bull on the ranch.")
}

test "a bull who died or was castrated this morning isn't suggested" {
  var ranch = three_generations()
  ranch.leave(["Nuevo"], :died, "2027-03-01")
  ranch.castrate(["Tango"], "2027-03-01")
  tab = open_ranch(ranch, address: "/move?animals=1&to=3")
  expect tab.texts(css(".suggestions a")) == ["Moro"]
  tab.click("Sires")
  expect tab.texts(css(".sire")) == ["Moro"]
}

test "a bull isn't said to have no tie to a pasture that has his young daughter in it" {
  var ranch = small_ranch()
  ranch.calve("Luna", "Nena", :female, "2026-09-03")
  ranch.add_test("Nena", "Nuevo", :confirmed)
  tab = open_ranch(ranch, address: "/move?animals=5&to=1")
  expect tab.texts(css(".suggestions a")) == ["Tango", "Moro"]
  expect tab.has_text(css("#compared-with"), "the 3 females")
  expect tab.has_text(css("#all-clear"), "a close female relative of six months or more")
  tab.click("Sires")
  expect tab.texts(css("tbody tr"))[2] == "Nuevo Pen 1 0 1 certain No recorded tie"
}

test "a calf that's born today goes with its mother, and is among the females who are checked" {
  var ranch = small_ranch()
  ranch.calve("Luna", "Nena", :female, "2027-03-01")
  ranch.add_test("Alba", "Tango", :excluded)
  ranch.apply(:add_test(ranch.id("Nena"), Test {
    bull: ranch.id("Nuevo"),
    outcome: :confirmed,
    day: today(),
  }))

  tab = open_ranch(ranch, address: "/move?animals=1&to=2")
  expect tab.texts(css(".suggestions a")) == ["Tango"]
  expect tab.has_text(css("#compared-with"), "the 4 females")
}

test "a bull who's suggested can be told from a father of the same name" {
  var ranch = small_ranch()
  for bull in ["Moro", "Nuevo"] { ranch.give_name(bull, "Negro") }
  tab = open_ranch(ranch, address: "/move?animals=6&to=1")
  expect tab.texts(css(".suggestions span:has(a)")) == ["Negro (Nuevo) in Pen"]
  expect tab.is_visible("Send Negro (Nuevo)")
}

test "an animal with a short tag can be picked from a large herd" {
  var ranch = small_ranch()
  for number in 100..160 { ranch.buy("{number}", :female, north) }
  ranch.buy("1", :female, north)
  tab = open_ranch(ranch, address: "/move")
  plan(tab, ["1"], "South")
  expect tab.is_visible("1 to South")
}

test "a calf isn't parted from its mother by mistake" {
  var ranch = three_generations()
  ranch.calve("Luna", "Chico", :male, "2026-12-01")
  tab = open_ranch(ranch, address: "/move")
  plan(tab, ["Luna", "Alba"], "Pen")
  expect tab.is_visible("Left without a mother at under six months: Chico.")
  tab.click("Bring along")
  expect tab.is_visible("3 animals to Pen") and not tab.is_visible("Bring along")
}

test "a plan outlasts a reload, and a look at a relative's page" {
  tab = open_ranch(three_generations(), address: "/move?from=3")
  tab.type("Day of the move", "2027-02-01")
  tab.reload()
  tab.click("To South")
  tab.click("Brisa")
  tab.back()
  expect tab.is_visible("3 animals to South") and tab.value("Day of the move") == "2027-02-01"
}

test "a planner that was left open, or bookmarked, plans for today" {
  tab = open_ranch(three_generations(), address: "/move")
  bookmark = tab.address()
  wait(48h)
  if each(false, true) { tab.visit(bookmark) }
  expect tab.value("Day of the move") == "2027-03-03"
}

test "a move is recorded on the day that was typed, and otherwise on the day that it's recorded" {
  tab = open_ranch(three_generations(), address: each("/move?animals=1", "/move?from=1"))
  tab.click("To South")
  typed: Str? = each(none, "2027-02-01")
  if typed is some(date) { tab.type("Day of the move", date) }
  wait(16h)
  match each("reload", "back", "stay") {
    "reload" => tab.reload()
    "back" => {
      tab.click("Herd")
      tab.back()
    }
    else => {}
  }

  tab.click("Record the move")
  tab.click("Daybook")
  expect tab.is_visible("Strike out: Moved to South, {typed else "2027-03-02"}")
}

// No claim says what a view draws, so this reads the proved lists back from the screen.
test "the planner shows the model's warnings and suggestions for a drawn book" {
  var dice = Dice(u16(each(0..8)))
  drawn_ranch = dice.ranch()
  book = drawn_ranch.book
  to = dice.pasture(book)
  walkers = book.on_ranch(today()).filter(it => book.pasture_of(it.id, today()) != to)
  move = Move { group: walkers.map(it => it.id).filter(id => Int(id) % 3 == 0), to, day: today() }
  slow = Model(book)
  warnings = slow.warnings(move, today()).keys()

  ids = move.group.map(id => "{Int(id)}").join(",")
  tab = open_ranch(drawn_ranch, address: "/move?animals={ids}&to={Int(to)}")
  var bulls = List<AnimalId>()
  for (bull, _) in warnings {
    if not bulls.has(bull) { bulls.push(bull) }
  }

  expect tab.texts(css(".risk h3 a")) == bulls.map(id => book.label(id))
  for i, bull in bulls {
    cows = warnings.filter(it => it.0 == bull).map(it => book.label(it.1))
    list = ".review > div.risk:nth-child({i + 1} of .risk)"
    if cows.size > 6 { tab.click(css("{list} button.link")) }
    expect tab.texts(css("{list} li strong")).sorted() == cows.sorted()
  }

  expect tab.is_visible(css("#all-clear")) == warnings.is_empty()
  expect tab.texts(css(".suggestions a"))
    == slow.suggestions(move, today()).map(id => book.label(id))
  tab.click("Record the move")
  expect tab.is_visible("Move anyway") == not warnings.is_empty()
}
