// The page's state: the book, which is kept in the browser, and what follows from it.
import json { Json }
import locale
import storage
import time
import ./rules/book { Book }
import ./rules/days { Day }
import ./rules/pedigree { Pedigree }
import ./rules/sample { sample_book }

// Until something has been saved there's no book, and the page shows the sample.
pub data Saved { book: Book? = none, is_sample: Bool = true }
pub Saved is Json

pub var today = current_day()

live saved = storage.slot("herd-book", Saved {}, from_text: read_saved, area: :unsent)

pub live book = @saved.value.book else sample_book(@today)
pub live pedigree = Pedigree(@book)

fn read_saved(text: Str) -> Saved? {
  found = try json.try_decode<Saved>(text)
  if found.book is some(kept) {
    kept.audit() catch _ { return none }
  }

  found
}

fn current_day() -> Day {
  now = Clock.now()
  (locale.local_date(now) else time.date(now)).day_number()
}

task follow_the_calendar {
  loop {
    await sleep(1m)
    if current_day() != @today { @today = current_day() }
  }
}
