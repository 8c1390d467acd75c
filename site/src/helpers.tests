import json
import test_tabs { BrowserTab, open_tab }
import ./ranch { Saved }
import ./rules/fixture { Ranch }

pub fn open_ranch(example: Ranch, address: Str = "/") -> BrowserTab {
  tab = open_tab("/nowhere")
  tab.store(:unsent, "herd-book", json.encode(Saved { book: example.book, is_sample: false }))
  tab.visit(address)
  tab
}

pub fn open_animal(example: Ranch, label: Str) -> BrowserTab {
  open_ranch(example, address: "/herd/{Int(example.id(label))}")
}

pub fn rename_ranch(tab: BrowserTab, name: Str) {
  tab.click("The book")
  tab.click("Rename the ranch")
  tab.type("The ranch's name", name)
  tab.click("Save")
}
