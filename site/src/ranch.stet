// The page's state: the book, which is kept in the browser, and what follows from it.
import json { Json }
import locale
import storage
import time
import extra/undo
import ./rules/book { Book }
import ./rules/changes { Change }
import ./rules/days { Day }
import ./rules/pedigree { Pedigree }
import ./rules/refusal { Refusal }
import ./rules/sample { sample_book }

// Until something has been saved there's no book, and the page shows the sample.
pub data Saved { book: Book? = none, is_sample: Bool = true }
pub Saved is Json

pub var today = current_day()

var history = undo.History<Saved>.new(max_steps: 30)

// An undo after another tab's change would erase that change too.
live saved = storage.slot(
  "herd-book",
  Saved {},
  from_text: read_saved,
  area: :unsent,
  shows_notice: false,
  on.outside_change: @history.clear(),
)

// The slot above puts text that it can't read under this key, before it saves over it.
live set_aside = storage.slot("herd-book.unread", Text(""), from_text: as_it_is, area: :unsent)

pub live book = @saved.value.book else sample_book(@today)
pub live pedigree = Pedigree(@book)
pub live is_sample = @saved.value.is_sample
pub live is_unreadable = @saved.is_unreadable
pub live has_unreadable_text = @is_unreadable or @set_aside.found is not none
pub live has_work = @saved.value.book is not none
pub live can_undo = @history.can_undo()
pub live can_redo = @history.can_redo()

// A change that the browser had no room for stays in this tab, and goes out with the next save.
pub live is_unsaved = @saved.has_failed

// Fails with a Refusal, and changes nothing, if the book can't accept it.
pub fn record(change: Change) {
  day = @today
  before = @saved.change(it => {
    changed = changes.apply(it.book else sample_book(day), change, day)
    replace(edit it, Saved { book: changed, is_sample: it.is_sample })
  })

  @history.record(before)
}

// Puts `next` in the place of the book that it was worked out from. If that's no longer the book,
// its preview doesn't hold, so this fails with a Refusal and changes nothing.
pub fn record_previewed(seen: Book, next: Book) {
  day = @today
  before = @saved.change(it => {
    if (it.book else sample_book(day)) != seen { fail Refusal.book_changed }
    replace(edit it, Saved { book: next, is_sample: it.is_sample })
  })

  @history.record(before)
}

pub fn step_back() {
  var value = copy @saved.value
  if @history.undo(edit value) { save(value) }
}

pub fn step_forward() {
  var value = copy @saved.value
  if @history.redo(edit value) { save(value) }
}

// Puts another book in this one's place. That can be undone too.
pub fn open(next: Saved) {
  @history.record(copy @saved.value)
  save(next)
}

pub fn save_again() { save(copy @saved.value) }

// While it has unsaved changes, this tab doesn't hear of other tabs'. `change` then declines to
// write over their work, where `set` would erase it.
fn save(value: Saved) { @saved.change(it => it = copy value) }

pub fn backup() -> Text { json.encode(Saved { book: @book, is_sample: @is_sample }) }

pub fn unreadable_text() -> Text? {
  if @is_unreadable { Storage.get(:unsent, "herd-book") } else { copy @set_aside.found }
}

fn as_it_is(text: Str) -> Text? { text }

pub fn read_saved(text: Str) -> Saved? {
  found = try json.try_decode<Saved>(text)
  if found.book is some(kept) {
    kept.audit() catch _ { return none }
  }

  found
}

fn current_day() -> Day {
  now = Clock.now()
  (locale.local_date(now) else time.date(now)).day_number()
}

task follow_the_calendar {
  loop {
    await sleep(1m)
    if current_day() != @today { @today = current_day() }
  }
}
