import test_tabs { css }
import ../helpers { open_ranch }
import ../rules/fixture { small_ranch }

with test_tabs

test "the register lists the youngest first, with what's known of each father" {
  tab = open_ranch(small_ranch(), address: "/herd")
  expect tab.texts(css("tbody tr"))[..3] == [
    "Alba Cow Oct 1, 2022 South Luna Tango or Moro Possible",
    "Brisa Cow Oct 1, 2022 South Sol Moro Confirmed",
    "Luna Cow Oct 1, 2017 North Unknown Unknown Unknown",
  ]
}

test "of the ticked animals only the males are castrated, and all are sold" {
  tab = open_ranch(small_ranch(), address: "/herd")
  for id in [5, 6] { tab.click(css("tr:has([href='/herd/{id}']) input")) }
  tab.click("Castration")
  expect tab.is_visible("Castration of Nuevo")
  tab.click("Save")
  tab.click("Sale or death")
  tab.click("Save")
  expect tab.texts(css("tbody a")) == ["Brisa", "Luna", "Sol", "Tango", "Moro"]
  tab.click("Include sold and dead")
  expect tab.count(css("td", text: "Sold")) == 2
}

test "the ticked animals can be taken to the planner" {
  tab = open_ranch(small_ranch(), address: "/herd")
  for id in [5, 6] { tab.click(css("tr:has([href='/herd/{id}']) input")) }
  tab.click("Plan a move")
  tab.click("To North")
  expect tab.is_visible("Nuevo and Alba to North")
}

test "a sale doesn't write over the death of an animal that's ticked with the rest" {
  var ranch = small_ranch()
  ranch.leave(["Nuevo"], :died, "2027-03-01")
  tab = open_ranch(ranch, address: "/herd")
  tab.click("Include sold and dead")
  for id in [5, 6] { tab.click(css("tr:has([href='/herd/{id}']) input")) }
  tab.click("Sale or death")
  tab.click("Save")
  expect tab.count(css("td", text: "Died")) == 1
  expect tab.is_visible("Nuevo has already left the ranch. Strike that out in the Daybook first.")
}
