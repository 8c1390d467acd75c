import test_tabs { css, open_tab, wait }
import ./helpers { add_pasture, grazing, open_ranch, rename_ranch }
import ./rules/book { Book }
import ./rules/fixture { day, small_ranch, today }

with test_tabs

test "a change can be undone and redone, and outlasts a reload" {
  tab = open_ranch(small_ranch())
  expect tab.is_disabled("Undo")
  add_pasture(tab, " Monte ")
  tab.click("Undo")
  expect tab.texts(css(".field h2")) == ["North", "South", "Pen"]
  tab.click("Redo")
  tab.reload()
  expect tab.texts(css(".field h2")) == ["North", "South", "Pen", "Monte"]
}

test "a refused form stays open, and leaves nothing to undo" {
  tab = open_ranch(small_ranch())
  add_pasture(tab, "north")
  expect tab.is_visible("There's already a pasture called north.") and tab.value("Name") == "north"
  tab.click("Cancel")
  expect tab.is_disabled("Undo") and tab.count(css(".field")) == 3
}

test "two tabs with forms open at once keep each other's work" {
  first = open_ranch(small_ranch())
  second = open_tab("/")
  second.click("Add a pasture")
  second.type("Name", "Bajo")
  add_pasture(first, "Monte")
  second.click("Save")
  expect first.texts(css(".field h2")) == ["North", "South", "Pen", "Monte", "Bajo"]
  expect first.is_disabled("Undo")
  second.click("Undo")
  expect first.texts(css(".field h2")) == ["North", "South", "Pen", "Monte"]
}

test "a page that's left open moves on to the next day" {
  tab = open_ranch(small_ranch())
  wait(24h)
  expect tab.texts(css("#shown-day")) == ["Mar 2, 2027"]
}

test "with the storage full, a change isn't called saved, and the page says what would be lost" {
  tab = open_ranch(small_ranch())
  add_pasture(tab, "Bajo")
  expect tab.is_visible("Saved Bajo.") and not tab.is_visible(css("#unsaved"))

  tab.set_storage_full(true)
  add_pasture(tab, "Monte")
  expect tab.is_visible("That isn't saved. See the top of the page.")
    and not tab.is_visible("Saved Monte.")

  wait(1m)
  tab.click("Sires")
  expect tab.address() == "/sires" and tab.browser_messages().is_empty()
  expect tab.has_text(css("#unsaved"), "They'll be lost when this tab is closed or reloaded")
  tab.click("Download them in a backup")
  expect read_saved(tab.downloads()[0].text())?.book?.pastures.size == 5

  tab.reload()
  expect tab.browser_messages() == ["Leave site?"]
  tab.click("Pastures")
  expect tab.texts(css(".field h2")) == ["North", "South", "Pen", "Bajo"]
}

test "changes that found no room are saved once there is some" {
  tab = open_ranch(small_ranch())
  tab.set_storage_full(true)
  add_pasture(tab, "Monte")
  add_pasture(tab, "Bajo")
  tab.click("Try saving again")
  expect tab.is_visible(css("#unsaved"))

  tab.set_storage_full(false)
  if each(true, false) { tab.click("Try saving again") } else { rename_ranch(tab, "La Aurora") }
  expect not tab.is_visible(css("#unsaved"))
  tab.reload()
  expect tab.browser_messages().is_empty()
  expect tab.texts(css(".field h2")) == ["North", "South", "Pen", "Monte", "Bajo"]
}

test "a move, an undo or a new book that finds no room says so too" {
  tab = open_ranch(small_ranch(), address: "/move?animals=5&to=1")
  rename_ranch(tab, "La Aurora")
  tab.set_storage_full(true)
  step = each("Record the move", "Undo", "Start a new book")
  if step == "Start a new book" { tab.click("The book") }
  tab.click(step)
  if step == "Start a new book" {
    tab.type("The ranch's name", "El Alba")
    tab.click("Start")
  }

  expect tab.is_visible(css("#unsaved")) and not tab.is_visible("Moved Nuevo to North.")
  expect tab.is_visible("That isn't saved. See the top of the page.") == (step == "Record the move")
}

test "a tab with unsaved changes never writes over what another tab has saved since" {
  first = open_ranch(small_ranch())
  second = open_tab("/")
  first.set_storage_full(true)
  add_pasture(first, "Monte")
  add_pasture(first, "Cerro")
  first.set_storage_full(false)
  add_pasture(second, "Bajo")

  step = each("Try saving again", "Undo", "Add a pasture")
  if step == "Add a pasture" { add_pasture(first, "Alto") } else { first.click(step) }
  expect first.is_visible(css("#unsaved")) and not second.is_visible(css("#unsaved"))
  first.reload()
  expect first.texts(css(".field h2")) == ["North", "South", "Pen", "Bajo"]
}

test "undoing all that's unsaved brings back the saved book, with nothing to redo over it" {
  first = open_ranch(small_ranch())
  second = open_tab("/")
  first.set_storage_full(true)
  add_pasture(first, "Monte")
  first.set_storage_full(false)
  add_pasture(second, "Bajo")
  first.click("Undo")
  expect first.texts(css(".field h2")) == ["North", "South", "Pen", "Bajo"]
  expect first.is_disabled("Redo") and not first.is_visible(css("#unsaved"))
}

// This is the small ranch as the page saved it when a day had room for one move. Rayo arrived in
// the North in Alba's window, and was moved to the Pen that day.
const older_book: [u8] = embed "older_book.json"

test "a book that an older page saved opens, and counts an arrival's pasture for fathers" {
  tab = open_tab("/")
  tab.store(:unsent, "herd-book", older_book.utf8() else panic("it's JSON"))
  tab.visit("/herd/6")
  expect tab.is_visible("The father may be Tango, Moro or Rayo.")
  expect tab.texts(css(".suitor small"))
    == ["With her 36 of 36 days", "With her 9 of 36 days", "With her 1 of 36 days"]

  tab.visit("/")
  tab.type("Look back to an earlier day", "{day("2021-12-20") - today()}")
  expect grazing(tab, "North") == ["Tango", "Luna"]
  expect grazing(tab, "Pen") == ["Nuevo", "Rayo"]
}

test "a saved book with a father who was castrated too soon takes any change but another like it" {
  var example = small_ranch(), animals = copy example.book.animals
  animals[example.id("Moro")].castrated = day("2021-12-04")
  example.book = Book(example.book.ranch, copy example.book.pastures, animals)
  tab = open_ranch(example)
  add_pasture(tab, "Monte")
  expect tab.texts(css(".field h2")) == ["North", "South", "Pen", "Monte"]

  expect example.add_test("Brisa", "Tango", :excluded) succeeds
  expect example.add_test("Alba", "Moro", :confirmed) fails Refusal.castrated_too_soon(
    "Moro",
    "Alba",
  )
  expect example.apply(:remove_castration(example.ids(["Moro"]))) succeeds
}

test "a saved book with calves that are too close takes any change but another like it" {
  var example = small_ranch()
  for (tag, on) in [("A", "2026-10-01"), ("B", "2026-10-04"), ("C", "2026-10-04")] {
    example.calve("Luna", tag, :female, on)
  }

  var animals = copy example.book.animals
  animals[example.id("C")].born = day("2026-10-07")
  animals[example.id("C")].track.entered = day("2026-10-07")
  example.book = Book(example.book.ranch, copy example.book.pastures, animals)
  tab = open_ranch(example, address: "/move?animals=5&to=2")
  tab.click("Record the move")
  expect grazing(tab, "South") == ["Nuevo", "Alba", "Brisa"]

  expect example.calve("Luna", "D", :male, "2026-10-05") fails Refusal.calved_too_soon("Luna")
  example.apply(:remove_animal(example.id("B")))
  expect open_ranch(example).texts(css("h1")) == ["La Prueba"]
}
