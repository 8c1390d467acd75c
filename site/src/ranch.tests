import test_tabs { BrowserTab, css, open_tab, role, wait }
import ./helpers { open_ranch }
import ./rules/fixture { small_ranch }

with test_tabs

fn add_pasture(tab: BrowserTab, name: Str) {
  tab.click("Add a pasture")
  tab.type("Name", name)
  tab.click("Save")
}

test "a change can be undone and redone, and outlasts a reload" {
  tab = open_ranch(small_ranch())
  expect tab.is_disabled("Undo")
  add_pasture(tab, " Monte ")
  tab.click("Undo")
  expect tab.texts(css(".field h2")) == ["North", "South", "Pen"]
  tab.click("Redo")
  tab.reload()
  expect tab.texts(css(".field h2")) == ["North", "South", "Pen", "Monte"]
}

test "a refused form stays open, and leaves nothing to undo" {
  tab = open_ranch(small_ranch())
  add_pasture(tab, "north")
  expect tab.is_visible("There's already a pasture called north.") and tab.value("Name") == "north"
  tab.click("Cancel")
  expect tab.is_disabled("Undo") and tab.count(css(".field")) == 3
}

test "two tabs with forms open at once keep each other's work" {
  first = open_ranch(small_ranch())
  second = open_tab("/")
  second.click("Add a pasture")
  second.type("Name", "Bajo")
  add_pasture(first, "Monte")
  second.click("Save")
  expect first.texts(css(".field h2")) == ["North", "South", "Pen", "Monte", "Bajo"]
  expect first.is_disabled("Undo")
  second.click("Undo")
  expect first.texts(css(".field h2")) == ["North", "South", "Pen", "Monte"]
}

test "a page that's left open moves on to the next day" {
  tab = open_ranch(small_ranch())
  wait(24h)
  expect tab.texts(css("#shown-day")) == ["Mar 2, 2027"]
}
