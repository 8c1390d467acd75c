import test_tabs { css, open_tab, role }
import ../helpers { open_animal, open_ranch, stays }
import ../rules/fixture { Ranch, north, small_ranch, south, three_generations }

with test_tabs

test "the chart shows who was with the mother, and when" {
  tab = open_animal(small_ranch(), "Alba")
  expect tab.texts(css("#facts")) == ["Cow · Born here on Oct 1, 2022 · In South"]
  expect tab.is_visible("The father may be Tango or Moro.")
  expect tab.has_text(css("#window"), "between Dec 5, 2021 and Jan 9, 2022.")
  expect tab.texts(css(".suitor small")) == ["With her 36 of 36 days", "With her 9 of 36 days"]
  expect tab.attribute(css("li:nth-child(3) .bar"), "style") == "left: 75%; width: 25%;"
  expect stays(tab) == ["South Apr 1, 2023 to today", "North Oct 1, 2022 to Mar 31, 2023"]
}

test "the last bull standing is still only possible" {
  var ranch = small_ranch()
  ranch.add_test("Alba", "Tango", :excluded)
  tab = open_animal(ranch, "Alba")
  expect tab.is_visible("Moro is the only possible father on record. No test has confirmed him.")
  expect tab.texts(css(".suitor .badge")) == ["Ruled out by test", "Possible"]
}

test "a mother who was bought during the window leaves room for an unknown bull" {
  var ranch = small_ranch()
  ranch.buy("Rosa", :female, south, on: "2021-12-08")
  ranch.calve("Rosa", "Flor", :female, "2022-10-01")
  tab = open_animal(ranch, "Flor")
  expect tab.is_visible("The father may be Moro or an unknown bull.")
  expect tab.is_visible("Not on record for 3 days")
}

test "the tree carries each doubt down" {
  tab = open_animal(three_generations(), "Cielo")
  expect tab.texts(role(:treeitem)) == [
    "Alba mother",
    "Luna mother, of unknown parents",
    "Tango possible father, of unknown parents",
    "Moro possible father, of unknown parents",
    "Nuevo possible father, of unknown parents",
  ]
}

test "the tree can be opened as far back as the records go" {
  var ranch = Ranch()
  ranch.buy("G0", :female, north)
  for back in 1..=6 {
    ranch.calve("G{back - 1}", "G{back}", :female, "{2019 + back}-0{back}-01")
  }

  tab = open_animal(ranch, "G6")
  for back in reverse 1..=4 { tab.click(css(".words", text: "G{back} mother")) }
  expect tab.texts(role(:treeitem)).filter(it => it != "Unknown father")
    == ["G5", "G4", "G3", "G2", "G1"].map(it => "{it} mother") + ["G0 mother, of unknown parents"]

  tab.click(css(".words", text: "G5 mother"))
  expect tab.texts(role(:treeitem)) == ["G5 mother", "Unknown father"]
  tab.click(css(".words", text: "G5 mother"))
  expect tab.count(role(:treeitem)) == 12
}

test "the tree shows all of its words, on a phone too" {
  tab = open_tab("/herd/60")
  tab.resize(each(1280, 390), 800)
  expect tab.texts(role(:treeitem)).has("Tango possible father, of unknown parents")
  expect not tab.overflows_horizontally(css("[role=tree], [role=tree] *"))
}

test "a row of the tree grows to hold a long name, and the last of many can be reached" {
  var ranch = small_ranch()
  for number in 1..=40 {
    ranch.buy("Toro {number} de la Estancia Los Ceibos del Norte", :male, north)
  }

  tab = open_animal(ranch, "Alba")
  tab.resize(390, 800)
  tab.press_in(css("[role=tree]"), "end")
  last = css("[role=treeitem]", showing: "Toro 40 ")
  (tree, row) = (tab.bounding_box(css("[role=tree]")), tab.bounding_box(last))
  expect tree.y <= row.y and row.y + row.height <= tree.y + tree.height + 1.0
  expect not tab.overflows_horizontally(css("[role=tree], [role=tree] *"))
  words = tab.bounding_boxes(css("[role=treeitem] .words"))
  for i in 1..words.size { expect words[i - 1].y + words[i - 1].height <= words[i].y }
}

test "a bull with no recorded tie isn't called unrelated" {
  tab = open_animal(small_ranch(), "Brisa")
  expect tab.texts(css(".relatives li")) == [
    "Moro Certain father Brisa's father is Moro.",
    "Tango No recorded tie A parent is unknown, so they could still be related.",
    "Nuevo No recorded tie A parent is unknown, so they could still be related.",
  ]
}

test "a bull's offspring are split into certain and possible" {
  tab = open_animal(small_ranch(), "Moro")
  expect tab.texts(css(".calves")) == ["1 certain: Brisa", "1 possible: Alba"]
  expect tab.is_visible("The father is unknown, and could be any bull.")
}

test "an address with no animal says so" {
  expect open_ranch(small_ranch(), address: "/herd/99").is_visible("That animal isn't in the book.")
}
