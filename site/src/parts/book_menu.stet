// What can be done to the book as a whole.
import browser
import icons { Icon }
import router
import uploads
import widgets/dialog
import widgets/menus
import ../forms/clearing_form { ClearingForm }
import ../forms/record_form { RecordForm, tell_outcome }
import ../ranch { Saved }
import ../rules/book { Book }
import ../rules/days { date_of }

type Errand = rename | start | restore | clear

var errand: Errand? = none

pub view BookMenu() {
  <menus.Menu class="ghost icon" aria-label="The book">
    view label() { <Icon name={icons.settings}/> }
    <menus.MenuItem on.click={router.push("/load")}>"Load a spreadsheet"</menus.MenuItem>
    <menus.MenuItem on.click={download()}>"Download a backup"</menus.MenuItem>
    if ranch.has_unreadable_text {
      <menus.MenuItem on.click={download_unreadable()}>
        "Download the unreadable book"
      </menus.MenuItem>
    }
    <menus.MenuItem on.click={@errand = :restore}>"Open a backup"</menus.MenuItem>
    <menus.MenuItem on.click={@errand = :rename}>"Rename the ranch"</menus.MenuItem>
    <menus.MenuItem on.click={@errand = :clear}>"Clear out old animals"</menus.MenuItem>
    <menus.MenuItem on.click={@errand = :start}>"Start a new book"</menus.MenuItem>
  </menus.Menu>
  if @errand == :rename { <RenameForm/> }
  if @errand == :start { <StartForm/> }
  if @errand == :restore { <RestoreForm/> }
  if @errand == :clear {
    <ClearingForm on.backup={download()} on.close={@errand = none}/>
  }
}

pub view BookNotice() {
  if ranch.is_unsaved { <UnsavedNotice/> }
  if ranch.is_unreadable {
    <div class="alert danger row">
      <span>
        "The book that was saved here can't be read, so this is the sample. Open a backup, if you have one."
      </span>
      <button class="small end" on.click={download_unreadable()}>"Download it as it is"</button>
    </div>
  } else if ranch.is_sample {
    <div class="alert row">
      <span>
        "This is a sample ranch. Open a calf to see its possible fathers, or try moving a bull."
      </span>
      <button class="small end" on.click={@errand = :start}>"Start your own book"</button>
    </div>
  }
}

view UnsavedNotice() {
  live leaving = router.hold_before_leaving(true, "Leave, and lose the changes that aren't saved?")

  // The browser asks before a reload. Going to another screen loses nothing, so that's let through.
  task allow_other_screens {
    run while @leaving.is_held

    @leaving.go_on()
  }

  <div class="alert danger row" role="alert" id="unsaved">
    <span>
      "The latest changes aren't saved, because this browser's storage is full or turned off. "
      "They'll be lost when this tab is closed or reloaded, and can't be saved from here once "
      "another tab has changed the book."
    </span>
    <button class="small end" on.click={download()}>"Download them in a backup"</button>
    <button class="small" on.click={ranch.save_again()}>"Try saving again"</button>
  </div>
}

fn download() {
  Files.download(File([ranch.backup()], "herd-book-{date_of(ranch.today)}.json"))
}

fn download_unreadable() {
  text = ranch.unreadable_text() else return
  Files.download(File([text], "herd-book-unreadable.json"))
}

fn switch_to(next: Saved) {
  ranch.open(next)
  @errand = none
  router.push("/")
}

view RenameForm() {
  var name = ranch.book.ranch

  <RecordForm
    title="Rename the ranch"
    change={:rename_ranch(@name)}
    done="Renamed the ranch."
    on.close={@errand = none}
  >
    <label>"The ranch's name" <input required value={edit @name}/></label>
  </RecordForm>
}

view ReplaceWarning() {
  if not ranch.has_work { return }
  <p class="alert warning">
    <span>
      "This replaces the book of {ranch.book.ranch}. "
      <button type="button" class="link" on.click={download()}>"Download it first"</button>
    </span>
  </p>
}

view StartForm() {
  var name = ""

  <dialog.AlertDialog aria-label="A new book" on.close={@errand = none}>
    <form on.submit={switch_to(Saved { book: Book.empty(@name.trim()), is_sample: false })}>
      <h2>"A new book"</h2>
      <ReplaceWarning/>
      <label>"The ranch's name" <input autofocus value={edit @name}/></label>
      <p class="muted">"It's kept only in this browser, so download a backup now and then."</p>
      <footer>
        <button type="button" on.click={@errand = none}>"Cancel"</button>
        <button class="primary" disabled={@name.is_blank()}>"Start"</button>
      </footer>
    </form>
  </dialog.AlertDialog>
}

view RestoreForm() {
  var was_refused = false

  action restore(file: File) {
    skip if running

    if await Files.read_text(file) is some(text)
        and ranch.read_saved(text) is some(found)
        and found.book is not none {
      switch_to(found)
      tell_outcome("Opened the backup.")
    } else {
      @was_refused = true
    }
  }

  <dialog.Dialog aria-label="A backup" on.close={@errand = none}>
    <div class="stack">
      <h2>"Open a backup"</h2>
      <ReplaceWarning/>
      <uploads.DropZone class="empty" on.files={for file in value { restore(file) }}>
        <uploads.FileButton
          accept=".json"
          multiple={false}
          on.files={for file in value { restore(file) }}
        >
          "Choose a file"
        </uploads.FileButton>
        "or drop it here"
      </uploads.DropZone>
      if @was_refused {
        <p class="alert danger" role="alert">
          "That isn't a sound herd book, so nothing was changed."
        </p>
      }
      <button class="end" on.click={@errand = none}>"Cancel"</button>
    </div>
  </dialog.Dialog>
}
