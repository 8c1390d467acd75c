import test_tabs { role }
import ../helpers { grazing, open_ranch }
import ../rules/fixture { three_generations }

with test_tabs

test "a birth shows its possible fathers as it's typed, and the calf joins its mother" {
  tab = open_ranch(three_generations())
  tab.click("Record a birth")
  tab.type("Mother", "bri")
  tab.click(role(:option, "Brisa"))
  expect tab.is_visible("Counting back, the father may be an unknown bull.")
  tab.type("Born", "2024-11-01")
  expect tab.is_visible("Counting back, the father may be Nuevo.")
  tab.type("Ear tag", "luna")
  tab.click("Save")
  expect tab.is_visible("Another animal already has the tag luna.")
  tab.type("Ear tag", "2401")
  tab.click("Save")
  expect grazing(tab, "South") == ["Alba", "Brisa", "Cielo", "2401"]
}
