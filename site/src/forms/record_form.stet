// What every form has in common. It stays open, with what was typed, if the book refuses it.
import time
import widgets/dialog
import widgets/toasts
import ../ranch
import ../rules/changes { Change }
import ../rules/days { date_of }

// `change` is none while something is still missing, and `done` is said once it's recorded.
pub view RecordForm(title: Str, change: Change?, done: Str, on.close, children: view()) {
  var problem = ""

  fn submit() {
    wanted = change else {
      @problem = "Something is still missing. Fill in each field that isn't optional."
      return
    }

    ranch.record(wanted) catch refusal {
      @problem = refusal.message()
      return
    }

    tell_outcome(done)
    on.close()
  }

  <dialog.AlertDialog aria-label={title} on.close={on.close()}>
    <form on.submit={submit()} on.input={@problem = ""}>
      <h2>{title}</h2>
      children()
      if not @problem.is_empty() { <p class="alert danger" role="alert">{@problem}</p> }
      <footer>
        <button type="button" on.click={on.close()}>"Cancel"</button>
        <button class="primary">"Save"</button>
      </footer>
    </form>
  </dialog.AlertDialog>
}

pub view DateField(label: Str, edit date: time.Date?) {
  <label>
    {label} <input type="date" required max="{date_of(ranch.today)}" value={edit @date}/>
  </label>
}

// Makes a change that needs no form, and says how it went. Returns false if it was refused.
pub fn record_and_tell(change: Change, done: Str) -> ignorable Bool {
  ranch.record(change) catch refusal {
    toasts.show(refusal.message(), kind: :error)
    return false
  }

  tell_outcome(done)
  true
}

// A change isn't called done unless it would outlast a reload.
pub fn tell_outcome(done: Str) {
  if ranch.is_unsaved {
    toasts.show("That isn't saved. See the top of the page.", kind: :error)
  } else {
    toasts.show(done, kind: :success)
  }
}
