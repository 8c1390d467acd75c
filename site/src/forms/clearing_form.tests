import test_tabs { BrowserTab, css, open_tab }
import ../helpers {
  choose_bytes, choose_sheet, preview_counts, grazing, open_animal, open_ranch, rename_ranch,
  stored_text, strike_out,
}
import ../ranch { read_saved }
import ../rules/book { Book }
import ../rules/fixture {
  Ranch, day, north, small_ranch, three_generations, today, two_cows, two_cows_sheet,
}

with test_tabs

const day_field = "Sold or died before"

fn begin(tab: BrowserTab, before: Str? = none) {
  tab.click("The book")
  tab.click("Clear out old animals")
  if before is some(date) { tab.type(day_field, date) }
}

fn going(tab: BrowserTab) -> Text { tab.texts(css("#going")).join("") }

fn staying(tab: BrowserTab) -> List<Text> { tab.texts(css("#staying tbody tr")) }

fn whole_herd(tab: BrowserTab) -> List<Text> {
  tab.visit("/herd")
  tab.click("Include sold and dead")
  tab.texts(css("tbody a")).sorted()
}

fn stored_book(tab: BrowserTab) -> Book? { read_saved(try stored_text(tab))?.book }

fn without_nuevo() -> Ranch {
  var example = small_ranch()
  example.leave(["Nuevo"], :sold, "2024-06-01")
  example
}

const one_would_go = "1 animal would go, with its records. Download a backup first"
const none_would_go = "No animals would go."

test "a cleared animal is on no screen and in no later backup, and its tag is free" {
  tab = open_ranch(without_nuevo(), address: "/daybook")
  expect tab.has_text(css("main"), "Nuevo")
  begin(tab)
  expect tab.value(day_field) == "2025-03-01" and going(tab) == one_would_go
  expect tab.has_text(css("dialog"), "A spreadsheet that still has their rows brings them back.")
  tab.click("Download a backup first")
  tab.click("Clear out")
  expect tab.is_visible("Cleared out 1 animal.") and not tab.has_text(css("main"), "Nuevo")
  expect whole_herd(tab) == ["Alba", "Brisa", "Luna", "Moro", "Sol", "Tango"]

  tab.click("The book")
  tab.click("Download a backup")
  backups = tab.downloads().map(file => file.text())
  expect read_saved(backups[0])?.book == without_nuevo().book and not backups[1].contains("Nuevo")

  tab.click("Pastures")
  tab.type("Look back to an earlier day", "{day("2023-01-01") - today()}")
  expect grazing(tab, "Pen") == ["Tango", "Moro"]

  var after = Ranch { book: stored_book(tab) else panic("it was saved") }
  after.calve("Luna", "Nuevo", :male, "2027-01-01")
}

test "one undo gives the book exactly as it was" {
  tab = open_ranch(without_nuevo())
  saved = stored_text(tab)
  begin(tab)
  tab.click("Clear out")
  expect stored_book(tab)?.animals.size == 6
  tab.click("Undo")
  expect stored_text(tab) == saved and tab.is_disabled("Undo")
}

test "there's nothing to accept with none to go or a day that's refused, and Cancel changes nothing" {
  tab = open_ranch(without_nuevo())
  begin(tab, before: "2024-06-01")
  expect going(tab) == none_would_go and staying(tab) == [] and tab.is_disabled("Clear out")
  tab.press_in(day_field, "enter")
  tab.type(day_field, "2027-03-02")
  expect tab.is_visible("That day hasn't come yet.") and tab.is_disabled("Clear out")
  tab.type(day_field, "")
  expect tab.is_visible("Choose a day.") and tab.is_disabled("Clear out")
  tab.type(day_field, "2024-06-02")
  expect going(tab) == one_would_go and not tab.is_disabled("Clear out")
  tab.click("Cancel")
  expect tab.is_disabled("Undo") and stored_book(tab) == without_nuevo().book
}

test "a mother is listed as staying, until her calf can go with her" {
  var example = small_ranch()
  example.leave(["Luna"], :died, "2024-06-01")
  is_sold = each(false, true)
  if is_sold { example.leave(["Alba"], :sold, "2024-07-01") }
  tab = open_ranch(example)
  begin(tab, before: if is_sold { "2024-07-01" } else { none })
  expect going(tab) == none_would_go and staying(tab) == ["Luna She's Alba's mother."]
  expect tab.is_visible("1 animal left before that day, but has to stay.")
  if not is_sold { return }

  tab.type(day_field, "2024-07-02")
  expect going(tab).starts_with("2 animals would go, with their records.") and staying(tab) == []
  tab.click("Clear out")
  expect whole_herd(tab) == ["Brisa", "Moro", "Nuevo", "Sol", "Tango"]
}

test "each kind of reason is put into words, and the fathers are the same afterwards" {
  var example = three_generations()
  example.buy("Rayo", :male, north, on: "2025-01-01")
  example.buy("Viejo", :male, north, on: "2023-01-01")
  example.buy("Otra", :female, north)
  example.add_test("Cielo", "Viejo", :excluded)
  example.leave(["Luna", "Viejo", "Otra"], :died, "2024-06-01")
  example.leave(["Alba", "Tango", "Moro", "Rayo"], :sold, "2025-02-01")
  tab = open_animal(example, "Alba")
  begin(tab)
  expect going(tab) == one_would_go
    and staying(tab) == [
      "Alba She's Cielo's mother.",
      "Luna She's Alba's mother.",
      "Moro He's Brisa's confirmed father.",
      "Rayo He was with Sol, and may be the father of a calf that isn't recorded yet.",
      "Tango He may be Alba's father.",
      "Viejo A test of Cielo excludes him.",
    ]
  tab.click("Clear out")
  expect tab.is_visible("The father may be Tango or Moro.")
}

test "the list of those who stay keeps its order while another tab empties it" {
  var example = small_ranch()
  example.leave(["Luna", "Sol"], :died, "2024-06-01")
  tab = open_ranch(example)
  begin(tab)
  tab.click("Animal")
  second = open_tab("/daybook")
  strike_out(second, "Died, 2024-06-01")
  expect not tab.is_visible(css("#staying"))
  second.click("Undo")
  expect staying(tab) == ["Sol She's Brisa's mother.", "Luna She's Alba's mother."]
}

test "a spreadsheet that still has their rows brings them back" {
  var example = Ranch { book: Book.empty("La Prueba") }
  example.apply(:add_pasture("Pen"))
  empty = copy example.book
  columns = "record,date,tag,sex,born,pasture"
  rows = "arrival,2020-01-01,N1,M,2017-10-01,Pen\nsale,2024-06-01,N1,,,"
  _ = example.load(rows, first_row: columns)
  tab = open_ranch(example, address: "/load")
  choose_bytes(tab, "{columns}\n{rows}")
  expect tab.is_visible("To record: nothing.")
  begin(tab)
  tab.click("Clear out")
  expect stored_book(tab) == empty and tab.is_visible("To record: 1 arrival and 1 sale.")
}

test "a bull whom a spreadsheet brings back has lost the sale that was recorded by hand" {
  var example = two_cows()
  example.leave(["Tango"], :sold, "2024-04-01")
  tab = open_ranch(example)
  begin(tab)
  expect going(tab) == one_would_go
  tab.click("Clear out")
  choose_sheet(tab, two_cows_sheet)
  expect preview_counts(tab)[0] == "To record: 1 arrival and 1 move."
  tab.click("Record")
  tab.click("Pastures")
  expect grazing(tab, "Pen") == ["Tango"]
}

test "a spreadsheet with a move after a cleared animal's exit is refused" {
  var example = two_cows()
  rows = "{two_cows_sheet}\nmove,2024-07-01,Tango,,,,South"
  with_death = "{rows}\ndeath,2024-06-01,Tango"
  _ = example.load(rows)
  _ = example.load(with_death)
  tab = open_ranch(example)
  begin(tab)
  tab.click("Clear out")
  choose_sheet(tab, with_death)
  expect tab.texts(css("#bad-rows tbody tr")) == ["Tango wasn't on the ranch that day. 1 6"]
  expect tab.is_disabled("Record")
}

test "the dialog follows another tab's changes, and keeps them" {
  first = open_ranch(without_nuevo())
  second = open_tab("/")
  begin(first)
  rename_ranch(second, "La Aurora")
  begin(second)
  first.click("Clear out")
  expect going(second) == none_would_go and second.is_disabled("Clear out")
  expect stored_book(second)?.ranch == "La Aurora"
}

test "a screen that shows a cleared animal goes on without it" {
  tab = open_ranch(without_nuevo(), address: each("/herd/5", "/move?animals=5,3&to=1"))
  expect tab.has_text(css("main"), "Nuevo")
  begin(tab)
  tab.click("Clear out")
  expect not tab.has_text(css("main"), "Nuevo")
  expect tab.is_visible("That animal isn't in the book.") or tab.is_visible("Tango to North")
}

test "a clearing that finds no room isn't called done" {
  tab = open_ranch(without_nuevo())
  tab.set_storage_full(true)
  begin(tab)
  tab.click("Clear out")
  expect tab.is_visible(css("#unsaved")) and not tab.is_visible("Cleared out 1 animal.")
}

test "a long list of those who stay can be paged through on a phone, without accepting" {
  var example = without_nuevo()
  for number in 0..30 {
    example.buy("C{number}", :female, north)
    example.calve("C{number}", "H{number}", :female, "2021-01-01")
    example.leave(["C{number}"], :sold, "2022-01-01")
  }

  tab = open_ranch(example)
  tab.resize(390, 800)
  begin(tab)
  expect not tab.overflows_horizontally(css("dialog, #staying, dialog :is(p, td)"))
  tab.click("Why it stays")
  tab.click("Next page")
  expect staying(tab).size == 5 and going(tab) == one_would_go
}
