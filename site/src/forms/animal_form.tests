import test_tabs { css, role }
import ../helpers { open_ranch }
import ../rules/fixture { three_generations }

with test_tabs

test "a birth shows its possible fathers as it's typed, and the calf joins its mother" {
  tab = open_ranch(three_generations())
  tab.click("Record a birth")
  tab.type("Mother", "bri")
  tab.click(role(:option, "Brisa"))
  expect tab.is_visible("Counting back, the father may be an unknown bull.")
  tab.type("Born", "2024-11-01")
  expect tab.is_visible("Counting back, the father may be Nuevo.")
  tab.type("Ear tag", "luna")
  tab.click("Save")
  expect tab.is_visible("Another animal already has the tag luna.")
  tab.type("Ear tag", "2401")
  tab.click("Save")
  expect tab.texts(css("[aria-label=South] .grazing a")) == ["Alba", "Brisa", "Cielo", "2401"]
}

test "several animals can be added at once, but not under a mother who isn't in the book" {
  tab = open_ranch(three_generations())
  tab.click("Add animals")
  tab.type("Name (optional)", "Rosa")
  tab.type("Mother (optional)", "Lun")
  tab.type("Ear tags, with commas between them", "7, 8,")
  tab.type("Born, or your best guess", "2025-10-01")
  tab.type("First pasture", "North")
  tab.click("Save")
  expect tab.is_visible("Choose the mother from the list, or type her whole tag.")
  tab.type("Mother (optional)", "luna")
  tab.focus("Sex")
  tab.click("Save")
  expect tab.texts(css("[aria-label=North] .grazing a")) == ["Luna", "Sol", "7", "8"]
}
