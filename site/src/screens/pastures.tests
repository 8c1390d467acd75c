import test_tabs { css, open_tab }
import ../helpers { grazing, open_ranch }
import ../rules/fixture { day, south, three_generations, today }

with test_tabs

test "a first visit shows the sample ranch" {
  tab = open_tab("/")
  expect tab.texts(css("h1")) == ["Estancia Los Ceibos"]
  expect tab.count(css(".field")) == 6
}

test "each animal is drawn once, where it was on the chosen day" {
  tab = open_ranch(three_generations())
  expect tab.texts(css("#head-count")) == ["3 bulls, 4 cows, 1 heifer"]
  expect tab.texts(css(".field hgroup p")) == ["2 cows", "2 cows, 1 heifer", "3 bulls"]
  expect grazing(tab, "South") == ["Alba", "Brisa", "Cielo"]

  tab.type("Look back to an earlier day", "{day("2022-01-01") - today()}")
  expect tab.texts(css("#shown-day")) == ["Jan 1, 2022"]
  expect grazing(tab, "North") == ["Tango", "Moro", "Luna"]
  expect tab.count(css(".grazing a")) == 5
  tab.click("Today")
  expect tab.count(css(".grazing a")) == 8
}

test "a bull who's with his relatives is pointed out, with the reasons" {
  var ranch = three_generations()
  ranch.move(["Moro"], south, "2027-01-01")
  tab = open_ranch(ranch)
  tab.click("Moro is in South with 1 certain and 2 possible close relatives.")
  expect tab.texts(css(".relatives li")) == [
    "Alba Possible daughter Alba's father may be Moro.",
    "Brisa Certain daughter Brisa's father is Moro.",
    "Cielo Possible granddaughter Cielo's mother is Alba, whose father may be Moro.",
  ]
  expect tab.texts(css(".at-risk")) == ["Moro", "Alba", "Brisa", "Cielo"]
}

test "a pasture can be renamed, and removed only if it was never used" {
  var ranch = three_generations()
  ranch.apply(:add_pasture("Monte"))
  tab = open_ranch(ranch)
  tab.click("More for North")
  tab.click("Rename")
  tab.type("Name", "Norte")
  tab.click("Save")
  for name in ["Monte", "Norte"] {
    tab.click("More for {name}")
    tab.click("Remove")
  }

  expect tab.is_visible("Animals have been in Norte, so the book has to keep it.")
  expect tab.texts(css(".field h2")) == ["Norte", "South", "Pen"]
}
