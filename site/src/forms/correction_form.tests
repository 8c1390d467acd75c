import test_tabs { BrowserTab, css, open_tab }
import ../helpers {
  add_pasture, correct, open_animal, open_correction, start_book, strike_out, stays, stored_text,
}
import ../rules/fixture { pen, south, two_cows }

with test_tabs

// Nena is Luna's calf, and her form is open.
fn correcting_nena() -> BrowserTab {
  var ranch = two_cows()
  ranch.calve("Luna", "Nena", :female, "2024-10-01")
  tab = open_animal(ranch, "Nena")
  open_correction(tab)
  tab
}

fn mother_shown(tab: BrowserTab) -> Text { tab.texts(css(".window a"))[0] }

const record_changed = "This record has changed since the form was opened, so nothing was saved. Cancel, and open it again."

test "a correction doesn't undo one that another tab has saved" {
  first = correcting_nena()
  second = open_tab(first.address())
  correct(second, "Mother", "Sol")
  first.type("Name (optional)", "Estrella")
  first.click("Save")
  expect mother_shown(second) == "Sol" and second.texts(css("h1")) == ["Nena"]
  expect first.is_visible(record_changed)

  first.click("Cancel")
  correct(first, "Name (optional)", "Estrella")
  expect mother_shown(second) == "Sol" and second.texts(css("h1")) == ["Estrella (Nena)"]
}

test "a correction is refused whichever detail the other tab corrected" {
  set_time_limit(120s)
  first = open_animal(two_cows(), "Sol")
  second = open_tab(first.address())
  corrections: List<(Str, Str)> = [
    ("Ear tag", "S2"),
    ("Name (optional)", "Rosa"),
    ("Mother (optional)", "Luna"),
    ("Sex", "Male"),
    ("Born, or your best guess", "2019-10-01"),
    ("First pasture", "South"),
    ("There since", "2020-02-01"),
  ]
  correct(second, "Born, or your best guess", "2019-01-01")
  for (field, text) in corrections {
    open_correction(first)
    correct(second, field, text)
    saved = stored_text(second)
    first.click("Save")
    expect first.is_visible(record_changed) and stored_text(first) == saved
    first.click("Cancel")
  }
}

test "other changes to the book don't stop a correction, and are kept" {
  first = correcting_nena()
  second = open_tab("/")
  add_pasture(second, "Monte")

  // Luna's move changes where Nena was born.
  for address in ["/move?animals=4&to=5", "/move?animals=1&to=2&date=2024-09-01"] {
    second.visit(address)
    second.click("Record the move")
  }

  first.type("Name (optional)", "Estrella")
  first.click("Save")
  expect first.texts(css("h1")) == ["Estrella (Nena)"]
  expect stays(first) == ["Monte Mar 1, 2027 to today", "South Oct 1, 2024 to Feb 28, 2027"]
}

test "a correction keeps its mother, though another tab gives her tag to another cow" {
  first = correcting_nena()
  second = open_tab("/herd/1")
  correct(second, "Ear tag", "L2")
  if each(false, true) {
    second.visit("/herd/2")
    correct(second, "Ear tag", "Luna")
  }

  first.type("Name (optional)", "Estrella")
  first.click("Save")
  expect first.texts(css("h1")) == ["Estrella (Nena)"] and mother_shown(first) == "L2"
}

fn moves_asked_about(tab: BrowserTab) -> List<Text> { tab.texts(css("#outgrown li")) }

const must_choose = "Choose whether to keep or drop the moves that are listed."

test "a birthday that's put back a year asks about the move that the calf was given" {
  var ranch = two_cows()
  ranch.move(["Luna"], south, "2025-12-01")
  ranch.calve("Luna", "Nena", :female, "2025-10-01")
  tab = open_animal(ranch, "Nena")
  before = stored_text(tab)
  correct(tab, "Born", "2024-10-01")
  expect stored_text(tab) == before and tab.is_visible(must_choose)
  expect moves_asked_about(tab) == ["To South on Dec 1, 2025"]

  tab.click("Keep them all")
  tab.click("Save")
  expect stays(tab) == ["South Dec 1, 2025 to today", "North Oct 1, 2024 to Nov 30, 2025"]
  tab.click("Undo")
  expect stored_text(tab) == before and tab.is_disabled("Undo")

  correct(tab, "Born", "2024-10-01")
  tab.click("Drop them all")
  tab.click("Save")
  expect stays(tab) == ["North Oct 1, 2024 to today"]
  tab.click("Undo")
  expect stored_text(tab) == before and tab.is_disabled("Undo")
  tab.click("Redo")

  tab.visit("/herd/1")
  expect stays(tab)[0] == "South Dec 1, 2025 to today"
  tab.visit("/move?animals=3&to=1")
  expect tab.texts(css(".risk li")) == ["Nena Possible daughter Nena's father may be Tango."]
  expect tab.is_visible("There's no such bull on the ranch.")
}

test "a correction of both the mother and the birthday asks about no move" {
  var ranch = two_cows()
  ranch.move(["Sol"], pen, "2025-01-01")
  ranch.move(["Luna"], south, "2025-12-01")
  ranch.calve("Luna", "Nena", :female, "2025-10-01")
  tab = open_animal(ranch, "Nena")
  open_correction(tab)
  tab.type("Born", "2024-10-01")
  tab.type("Mother", "Sol")
  tab.focus("Sex")
  expect moves_asked_about(tab) == []
  tab.click("Save")
  expect stays(tab) == ["Pen Jan 1, 2025 to today", "North Oct 1, 2024 to Dec 31, 2024"]
  expect tab.is_visible("Tango is the only possible father on record. No test has confirmed him.")
}

test "a move after the calf's sale is asked about, and counts once the sale is struck out" {
  var ranch = two_cows()
  ranch.move(["Luna"], south, "2025-12-01")
  ranch.calve("Luna", "Nena", :female, "2025-10-01")
  ranch.leave(["Nena"], :sold, "2025-11-15")
  tab = open_animal(ranch, "Nena")
  correct(tab, "Born", "2024-10-01")
  expect moves_asked_about(tab) == ["To South on Dec 1, 2025"]
  keeps = each(true, false)
  tab.click(if keeps { "Keep them all" } else { "Drop them all" })
  tab.click("Save")

  tab.click("Daybook")
  strike_out(tab, "Sold, 2025-11-15")
  tab.visit("/herd/4")
  if keeps {
    expect stays(tab) == ["South Dec 1, 2025 to today", "North Oct 1, 2024 to Nov 30, 2025"]
  } else {
    expect stays(tab) == ["North Oct 1, 2024 to today"]
  }
}

// Nena was moved with Luna on her 180th day.
fn moved_on_last_day() -> BrowserTab {
  var ranch = two_cows()
  ranch.calve("Luna", "Nena", :female, "2026-01-01")
  ranch.move(["Luna", "Nena"], south, "2026-06-30")
  open_animal(ranch, "Nena")
}

test "a move on a calf's 180th day is asked about only if its birthday is put back" {
  tab = moved_on_last_day()
  (field, text): (Str, Str) =
    each(("Born", "2025-12-31"), ("Born", "2026-01-02"), ("Name (optional)", "Estrella"))
  correct(tab, field, text)
  if text == "2025-12-31" {
    expect moves_asked_about(tab) == ["To South on Jun 30, 2026"]
    tab.click("Keep them all")
    tab.click("Save")
  }

  expect tab.is_visible("Saved in the book.") and stays(tab)[0] == "South Jun 30, 2026 to today"
}

test "an answer about moves doesn't cover one that's listed afterwards" {
  first = moved_on_last_day()
  correct(first, "Born", "2025-01-01")
  first.click("Drop them all")
  open_tab("/move?animals=1,4&to=3&date=2026-02-01").click("Record the move")
  expect moves_asked_about(first) == ["To Pen on Feb 1, 2026", "To South on Jun 30, 2026"]
  expect not first.is_checked("Drop them all") and not first.is_checked("Keep them all")
  first.click("Save")
  expect first.is_visible(must_choose)

  first.type("Born", "2026-01-02")
  first.click("Save")
  expect stays(first)[..2] == ["South Jun 30, 2026 to today", "Pen Feb 1, 2026 to Jun 29, 2026"]
}

test "a form that lists moves goes when another tab starts a new book" {
  first = moved_on_last_day()
  correct(first, "Born", "2025-01-01")
  start_book(open_tab("/"), "El Alba")
  expect first.is_visible("That animal isn't in the book.")
}
