import test_tabs { css, role }
import ../helpers { open_ranch, stays, strike_out }
import ../rules/fixture { north, pen, small_ranch, south, two_cows }

with test_tabs

test "the daybook has the newest first, and a group's move is one entry" {
  tab = open_ranch(small_ranch(), address: "/daybook")
  expect tab.count(css("tbody tr")) == 12
  expect tab.texts(css("tbody tr"))[..6] == [
    "Feb 1, 2027 Test Moro is the father Brisa",
    "Apr 1, 2023 Move Moved to North Sol",
    "Apr 1, 2023 Move Moved to South Alba",
    "Oct 1, 2022 Birth Born to Luna Alba",
    "Oct 1, 2022 Birth Born to Sol Brisa",
    "Mar 1, 2022 Move Moved to Pen Tango, Moro",
  ]
}

test "a test can be struck out, and so can one animal's part in a move" {
  tab = open_ranch(small_ranch(), address: "/daybook")
  tab.click("Strike out: Moved to Pen, 2022-03-01")
  tab.click(role(:checkbox, "Moro"))
  tab.click("Save")
  strike_out(tab, "Moro is the father, 2027-02-01")
  tab.visit("/sires")
  expect tab.texts(css("tbody tr"))[..2]
    == ["Tango North 0 1 No recorded tie 1 possible", "Moro Pen 0 2 No recorded tie 2 possible"]
}

test "either of a day's two moves can be struck out alone" {
  var ranch = small_ranch()
  ranch.move(["Nuevo"], north, "2021-12-20")
  ranch.move(["Nuevo"], pen, "2021-12-20")
  tab = open_ranch(ranch, address: "/daybook")
  struck = each("North", "Pen")
  strike_out(tab, "Moved to {struck}, 2021-12-20")
  kept = if struck == "North" { "Pen" } else { "North" }
  expect tab.texts(css("tbody tr", showing: "Dec 20"))
    == ["Dec 20, 2021 Move Moved to {kept} Nuevo"]

  tab.visit("/herd/6")
  if struck == "North" {
    expect tab.is_visible("The father may be Tango or Moro.")
  } else {
    expect tab.texts(css(".suitor small"))[2] == "With her 21 of 36 days"
    tab.visit("/herd/5")
    expect stays(tab)[0] == "North Dec 20, 2021 to today"
  }
}

test "a group's move is one entry, even if some had moved that day, and a repeat is another" {
  var ranch = small_ranch()
  ranch.move(["Nuevo"], north, "2021-12-20")
  ranch.move(["Tango", "Nuevo"], pen, "2021-12-20")
  ranch.move(["Nuevo"], north, "2021-12-20")
  tab = open_ranch(ranch, address: "/daybook")
  rows = css("tbody tr", showing: "Dec 20")
  shown = tab.texts(rows)
  expect shown == [
    "Dec 20, 2021 Move Moved to North Nuevo",
    "Dec 20, 2021 Move Moved to Pen Tango, Nuevo",
    "Dec 20, 2021 Move Moved to North Nuevo",
  ]

  is_last_struck = each(true, false)
  tab.click(css("tbody tr:nth-child({if is_last_struck { 8 } else { 10 }}) button"))
  tab.click("Save")
  expect tab.texts(rows) == if is_last_struck { shown[1..] } else { shown[..2] }
}

test "striking out a move misses an animal that had died, who makes it if the death is struck out" {
  var ranch = two_cows()
  ranch.move(["Luna", "Sol"], south, "2026-06-01")
  ranch.leave(["Sol"], :died, "2026-05-01")
  tab = open_ranch(ranch, address: "/daybook")
  expect tab.texts(css("tbody tr"))[0] == "Jun 1, 2026 Move Moved to South Luna"
  strike_out(tab, "Moved to South, 2026-06-01")
  strike_out(tab, "Died, 2026-05-01")
  tab.visit("/herd/1")
  expect stays(tab) == ["North Jan 1, 2020 to today"]
  tab.visit("/herd/2")
  expect stays(tab) == ["South Jun 1, 2026 to today", "North Jan 1, 2020 to May 31, 2026"]
}
