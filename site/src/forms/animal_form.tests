import test_tabs { BrowserTab, css, open_tab, role }
import ../helpers { open_animal, open_ranch }
import ../rules/fixture { three_generations, two_cows }

with test_tabs

test "a birth shows its possible fathers as it's typed, and the calf joins its mother" {
  tab = open_ranch(three_generations())
  tab.click("Record a birth")
  tab.type("Mother", "bri")
  tab.click(role(:option, "Brisa"))
  expect tab.is_visible("Counting back, the father may be an unknown bull.")
  tab.type("Born", "2024-11-01")
  expect tab.is_visible("Counting back, the father may be Nuevo.")
  tab.type("Ear tag", "luna")
  tab.click("Save")
  expect tab.is_visible("Another animal already has the tag luna.")
  tab.type("Ear tag", "2401")
  tab.click("Save")
  expect tab.texts(css("[aria-label=South] .grazing a")) == ["Alba", "Brisa", "Cielo", "2401"]
}

test "several animals can be added at once, but not under a mother who isn't in the book" {
  tab = open_ranch(three_generations())
  tab.click("Add animals")
  tab.type("Name (optional)", "Rosa")
  tab.type("Mother (optional)", "Lun")
  tab.type("Ear tags, with commas between them", "7, 8,")
  tab.type("Born, or your best guess", "2025-10-01")
  tab.type("First pasture", "North")
  tab.click("Save")
  expect tab.is_visible("Choose the mother from the list, or type her whole tag.")
  tab.type("Mother (optional)", "luna")
  tab.focus("Sex")
  tab.click("Save")
  expect tab.texts(css("[aria-label=North] .grazing a")) == ["Luna", "Sol", "7", "8"]
}

fn open_correction(tab: BrowserTab) {
  tab.click("More")
  tab.click("Correct the record")
}

fn correct(tab: BrowserTab, field: Str, text: Str) {
  open_correction(tab)
  tab.type(field, text)
  tab.focus("Sex")
  tab.click("Save")
}

// Nena is Luna's calf, and her form is open.
fn correcting_nena() -> BrowserTab {
  var ranch = two_cows()
  ranch.calve("Luna", "Nena", :female, "2024-10-01")
  tab = open_animal(ranch, "Nena")
  open_correction(tab)
  tab
}

fn mother_shown(tab: BrowserTab) -> Text { tab.texts(css(".window a"))[0] }

const record_changed = "This record has changed since the form was opened, so nothing was saved. Cancel, and open it again."

test "a correction doesn't undo one that another tab has saved" {
  first = correcting_nena()
  second = open_tab(first.address())
  correct(second, "Mother", "Sol")
  first.type("Name (optional)", "Estrella")
  first.click("Save")
  expect mother_shown(second) == "Sol" and second.texts(css("h1")) == ["Nena"]
  expect first.is_visible(record_changed)

  first.click("Cancel")
  correct(first, "Name (optional)", "Estrella")
  expect mother_shown(second) == "Sol" and second.texts(css("h1")) == ["Estrella (Nena)"]
}
