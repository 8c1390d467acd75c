import json
import test_tabs { css, open_tab }
import ../helpers { open_ranch, rename_ranch, stored_text }
import ../rules/fixture { small_ranch }

with test_tabs

test "a new book takes the sample's place, and says how to begin" {
  tab = open_tab("/")
  tab.click("Start your own book")
  tab.type("The ranch's name", "La Aurora")
  tab.click("Start")
  tab.reload()
  expect tab.texts(css("h1")) == ["La Aurora"] and tab.is_visible("Opening the book")
  expect tab.is_disabled("Add animals") and not tab.is_visible("Start your own book")
}

test "a backup opens in another browser, and a damaged one doesn't" {
  tab = open_ranch(small_ranch())
  tab.click("The book")
  tab.click("Download a backup")
  backup = tab.downloads()[0].text()

  phone = open_tab("/", browser: "phone")
  phone.click("The book")
  phone.click("Open a backup")
  damaged: List<Text> = [
    `{}`,
    backup.replace("Sol", "Luna"),
    backup.replace(`"first_pasture":3`, `"first_pasture":9`),
  ]
  for i, text in damaged {
    phone.add_file("{i}.json", "application/json", text.bytes)
    phone.drop_files(css(".drop-zone"), ["{i}.json"])
    expect phone.is_visible("That isn't a sound herd book, so nothing was changed.")
  }

  phone.add_file("good.json", "application/json", backup.bytes)
  phone.drop_files(css(".drop-zone"), ["good.json"])
  expect stored_text(phone) == backup
  expect phone.texts(css("#head-count")) == ["3 bulls, 4 cows"]
}

test "a backup that the browser has no room for isn't called opened" {
  tab = open_tab("/")
  backup = json.encode(Saved { book: small_ranch().book, is_sample: false })
  is_full = each(false, true)
  tab.set_storage_full(is_full)
  tab.click("The book")
  tab.click("Open a backup")
  tab.add_file("book.json", "application/json", backup.bytes)
  tab.type(css("input[type=file]"), "book.json")
  expect tab.texts(css("h1")) == ["La Prueba"]
  expect tab.is_visible("Opened the backup.") != is_full
  expect tab.is_visible(css("#unsaved")) == is_full
}

test "a saved book that can't be read isn't passed over in silence" {
  tab = open_tab("/")
  tab.store(:unsent, "herd-book", "rubbish")
  tab.reload()
  expect tab.has_text(css(".alert.danger"), "can't be read")
}

test "a book that can't be read can still be downloaded, even after the sample is tried" {
  tab = open_tab("/")
  tab.store(:unsent, "herd-book", "years of records")
  tab.reload()
  tab.click("Download it as it is")
  rename_ranch(tab, "La Aurora")
  if each(false, true) { tab.reload() }
  tab.click("The book")
  tab.click("Download the unreadable book")
  expect tab.downloads().map(file => file.text()) == ["years of records", "years of records"]
}

test "work that was done in the sample isn't replaced without a warning" {
  tab = open_tab("/")
  is_changed = each(false, true)
  if is_changed { rename_ranch(tab, "La Aurora") }
  tab.click("The book")
  expect not tab.is_visible("Download the unreadable book")
  tab.click(each("Start a new book", "Open a backup"))
  expect tab.is_visible("Download it first") == is_changed
}

test "whatever is stored, it's offered as a download when it's replaced" {
  book = small_ranch().book
  kept: Text = each(
    json.encode(Saved { book, is_sample: false }),
    json.encode(Saved { book, is_sample: true }),
    json.encode(Saved { book }).replace("Sol", "Luna"),
    `{"book":`,
  )
  tab = open_tab("/nowhere")
  tab.store(:unsent, "herd-book", kept)
  tab.visit("/")

  is_new = each(true, false)
  tab.click("The book")
  tab.click(if is_new { "Start a new book" } else { "Open a backup" })
  if tab.is_visible("Download it first") { tab.click("Download it first") }
  if is_new {
    tab.type("The ranch's name", "El Alba")
    tab.click("Start")
  } else {
    other = json.encode(Saved { book: Book.empty("El Alba"), is_sample: false })
    tab.add_file("other.json", "application/json", other.bytes)
    tab.type(css("input[type=file]"), "other.json")
  }

  expect tab.texts(css("h1")) == ["El Alba"]
  tab.click("The book")
  if tab.is_visible("Download the unreadable book") { tab.click("Download the unreadable book") }
  expect tab.downloads().map(file => file.text()) == [kept]
}
