import test_tabs { css, open_tab, role }
import ./helpers { add_pasture, choose_bytes, open_ranch, preview_counts, start_book }
import ./rules/fixture { south, three_generations }

with test_tabs

const readme_sheet = """
  record,date,tag,sex,born,mother,pasture
  arrival,2020-01-01,Luna,F,2017-10-01,,North
  arrival,2020-01-01,Tango,M,2017-10-01,,North
  arrival,2020-01-01,Moro,M,2017-10-01,,North
  arrival,2020-01-01,Nuevo,M,2017-10-01,,Pen
  move,2022-03-01,Tango,,,,Pen
  move,2022-03-01,Moro,,,,Pen
  birth,2022-10-01,Alba,F,,Luna,
  """

test "the README's example goes from a new book to a warning before a move" {
  tab = open_tab("/")
  start_book(tab, "La Prueba")
  for name in ["North", "South", "Pen"] { add_pasture(tab, name) }
  tab.click("Herd")
  tab.click(css("main a", text: "Load a spreadsheet"))
  choose_bytes(tab, readme_sheet)
  expect preview_counts(tab)[0] == "To record: 4 arrivals, 1 birth and 2 moves."
  expect tab.is_visible(css("#all-clear"))
  tab.click("Record")

  tab.click("Alba")
  expect tab.is_visible("The father may be Tango or Moro.")

  tab.click("Move")
  tab.type("Animals to move", "Tango")
  tab.click(role(:option, "Tango"))
  tab.click("To North")
  expect tab.texts(css(".risk li")) == ["Alba Possible daughter Alba's father may be Tango."]
  expect tab.texts(css(".suggestions a")) == ["Nuevo"]
  tab.click("Record the move")
  expect tab.is_visible("Put 1 related pair in North?")
}

// A bar in the window's chart may be one day wide, and has its words in a tooltip. A cell with an
// icon has no words, and hangs it in the margin.
const worded =
  "h1, h2, h3, p, a, button, small, strong, summary, td:not(:has(.icon)), span:not(.bar, .sr-only)"

test "every screen fits a phone and a laptop, with no words cut off" {
  set_time_limit(120s)
  tab = open_tab("/")
  tab.resize(each(390, 1280), 800)
  for address in ["/", "/move?from=3&to=1", "/sires", "/herd", "/herd/60", "/daybook", "/load"] {
    tab.visit(address)
    expect not tab.overflows_horizontally(css("html"))
    expect not tab.overflows_horizontally(css("main :is({worded})"))
  }
}

test "clicking and typing at random breaks nothing" {
  set_time_limit(120s)
  tab = open_ranch(
    three_generations(),
    address: each("/", "/move?from=3&to=2", "/herd/6", "/daybook"),
  )
  tab.run_random_steps(60)
}

test "wherever a bull is linked to or offered for a move, his tag is given" {
  var ranch = three_generations()
  ranch.move(["Moro"], south, "2027-01-01")
  for bull in ["Tango", "Moro", "Nuevo"] { ranch.give_name(bull, "Negro") }
  tab = open_ranch(
    ranch,
    address: each("/", "/sires", "/herd", "/herd/6", "/move?from=3&to=2", "/move?animals=7&to=1"),
  )
  for _ in tab.texts(css("summary")) { tab.click(css("summary")) }

  // The pictures of the pastures have no room for it, and each leads to its own animal.
  named = tab.texts(css("main a:not(.grazing a), main button, summary"))
    .filter(it => it.contains("Negro"))
  expect not named.is_empty() and named.filter(it => not it.contains("Negro (")).is_empty()
}
