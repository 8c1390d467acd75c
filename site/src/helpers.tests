// The steps that the page's tests share, and what they read back from it.
import json
import test_tabs { BrowserTab, css, open_tab }
import ./ranch { Saved }
import ./rules/fixture { Ranch, headings }

pub fn open_ranch(example: Ranch, address: Str = "/") -> BrowserTab {
  tab = open_tab("/nowhere")
  tab.store(:unsent, "herd-book", json.encode(Saved { book: example.book, is_sample: false }))
  tab.visit(address)
  tab
}

pub fn open_animal(example: Ranch, label: Str) -> BrowserTab {
  open_ranch(example, address: "/herd/{Int(example.id(label))}")
}

pub fn rename_ranch(tab: BrowserTab, name: Str) {
  tab.click("The book")
  tab.click("Rename the ranch")
  tab.type("The ranch's name", name)
  tab.click("Save")
}

pub fn start_book(tab: BrowserTab, name: Str) {
  tab.click("The book")
  tab.click("Start a new book")
  tab.type("The ranch's name", name)
  tab.click("Start")
}

pub fn stored_text(tab: BrowserTab) -> Text? { tab.stored(:unsent, "herd-book") }

// In Pastures.

pub fn add_pasture(tab: BrowserTab, name: Str) {
  tab.click("Add a pasture")
  tab.type("Name", name)
  tab.click("Save")
}

pub fn grazing(tab: BrowserTab, pasture: Str) -> List<Text> {
  tab.texts(css("[aria-label={pasture}] .grazing a"))
}

// On an animal's page.

pub fn stays(tab: BrowserTab) -> List<Text> { tab.texts(css(".stays li")) }

pub fn open_correction(tab: BrowserTab) {
  tab.click("More")
  tab.click("Correct the record")
}

// The focus is moved on, so that a list of mothers doesn't cover the button.
pub fn correct(tab: BrowserTab, field: Str, text: Str) {
  open_correction(tab)
  tab.type(field, text)
  tab.focus("Sex")
  tab.click("Save")
}

// In the Daybook.

// `record` is such as "Moved to Pen, 2022-03-01".
pub fn strike_out(tab: BrowserTab, record: Str) {
  tab.click("Strike out: {record}")
  tab.click("Save")
}

// Loading a spreadsheet.

pub fn choose_sheet(tab: BrowserTab, rows: Str) {
  tab.click("The book")
  tab.click(css("[role=menuitem]", text: "Load a spreadsheet"))
  choose_bytes(tab, "{headings}\n{rows}")
}

pub fn choose_bytes(tab: BrowserTab, bytes: [u8]) {
  tab.add_file("herd.csv", "text/csv", bytes)
  tab.type(css("input[type=file]"), "herd.csv")
}

pub fn preview_counts(tab: BrowserTab) -> List<Text> { tab.texts(css("#counts li")) }

pub fn moves_in_doubt(tab: BrowserTab) -> List<Text> { tab.texts(css("#doubted tbody tr")) }
