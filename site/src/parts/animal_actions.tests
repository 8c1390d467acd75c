import test_tabs { css, open_tab }
import ../helpers { correct, open_animal, stored_text }
import ../rules/fixture { small_ranch }

with test_tabs

test "a test settles the father" {
  tab = open_animal(small_ranch(), "Alba")
  tab.click("Record a test")
  tab.type("Bull", "Moro")
  tab.type("Result", "He is the father")
  tab.click("Save")
  expect tab.is_visible("A test has confirmed Moro.")
  expect tab.texts(css(".suitor .badge")) == ["Ruled out by test", "Confirmed"]
}

test "a corrected birthday moves the window" {
  tab = open_animal(small_ranch(), "Alba")
  correct(tab, "Born", "2022-09-22")
  expect tab.is_visible("Tango is the only possible father on record. No test has confirmed him.")
}

test "a bull who has died is still a possible father" {
  tab = open_animal(small_ranch(), "Tango")
  tab.click("More")
  tab.click("Record sale or death")
  tab.type("What happened", "Died")
  tab.click("Save")
  expect tab.texts(css("#facts")) == ["Bull · Born on Oct 1, 2017 · Died on Mar 1, 2027"]
  expect tab.texts(css(".calves")) == ["1 possible: Alba"]
}

test "an animal that was entered by mistake can be removed" {
  tab = open_animal(small_ranch(), "Nuevo")
  tab.click("More")
  tab.click("Remove from the book")
  tab.click("Remove")
  expect tab.texts(css("#head-count")) == ["2 bulls, 4 cows"]
}

test "a castration isn't called recorded when another tab's is kept instead" {
  first = open_animal(small_ranch(), "Tango")
  second = open_tab(first.address())
  for tab in [first, second] {
    tab.click("More")
    tab.click("Record castration")
  }

  first.click("Save")
  second.type("Day", "2021-01-01")
  second.click("Save")
  expect first.is_visible("Recorded the castration.")
    and not second.is_visible("Recorded the castration.")
  expect second.is_visible("Tango is already castrated. Strike that out in the Daybook first.")
}

test "a confirmed father can't be castrated before his calf's window" {
  tab = open_animal(small_ranch(), "Moro")
  saved = stored_text(tab)
  tab.click("More")
  tab.click("Record castration")
  tab.type("Day", "2021-12-04")
  tab.click("Save")
  expect tab.is_visible(
    "Moro would be the confirmed father of Brisa, but castrated before that calf was conceived."
  )
  expect stored_text(tab) == saved

  tab.type("Day", "2021-12-05")
  tab.click("Save")
  expect tab.is_visible("Recorded the castration.")
}
