import test_tabs
import ../helpers { grazing, open_ranch }
import ../rules/fixture { three_generations }

with test_tabs

test "several animals can be added at once, but not under a mother who isn't in the book" {
  tab = open_ranch(three_generations())
  tab.click("Add animals")
  tab.type("Name (optional)", "Rosa")
  tab.type("Mother (optional)", "Lun")
  tab.type("Ear tags, with commas between them", "7, 8,")
  tab.type("Born, or your best guess", "2025-10-01")
  tab.type("First pasture", "North")
  tab.click("Save")
  expect tab.is_visible("Choose the mother from the list, or type her whole tag.")
  tab.type("Mother (optional)", "luna")
  tab.focus("Sex")
  tab.click("Save")
  expect grazing(tab, "North") == ["Luna", "Sol", "7", "8"]
}
