import test_tabs { css, in_row }
import ../helpers { open_ranch }
import ../rules/fixture { Ranch, three_generations }

with test_tabs

test "each bull is set against each pasture of cows" {
  tab = open_ranch(three_generations(), address: "/sires")
  expect tab.texts(css("thead th"))[4..] == ["North", "South"]
  expect tab.texts(css("tbody tr")) == [
    "Tango Pen 0 1 No recorded tie 2 possible",
    "Moro Pen 1 1 No recorded tie 1 certain 2 possible",
    "Nuevo Pen 0 1 No recorded tie 1 possible",
  ]
  expect tab.has_text(css("main"), "“No recorded tie” isn't proof of being unrelated")
  tab.click(in_row("Tango", "2 possible"))
  expect tab.is_visible("Tango to South")
}

test "a ranch with no bulls says so" {
  expect open_ranch(Ranch(), address: "/sires").is_visible("There are no bulls on the ranch.")
}
