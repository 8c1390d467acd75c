// Asks for a day, and shows what clearing out the animals that left before it would do.
import fields
import time
import extra/data_table
import widgets/dialog
import ../parts/paged_table { PagedTable }
import ../ranch
import ../rules/animal { AnimalId }
import ../rules/clearing { Clearing, Reason, clear_out, usual_days_kept }
import ../rules/days { date_of }
import ../rules/pedigree { Studbook }
import ./record_form { DateField, tell_outcome }

type Preview = refused(Text) | ready(Clearing)

pub data StayingRow { number: Int, animal: Text, reason: Text }
pub StayingRow is fields.Fields

// It follows the book, so it's worked out again after a change in another tab.
pub view ClearingForm(on.backup, on.close) {
  var date: time.Date? = date_of(ranch.today - usual_days_kept)
  var problem = ""
  live preview = preview_of(@date)
  live going = if @preview is :ready(found) { found.cleared } else { 0 }

  fn submit() {
    :ready(found) = @preview else return
    done = "Cleared out {@going.with_noun("animal", "animals")}."
    ranch.record_previewed(copy ranch.book, copy found.book) catch refusal {
      @problem = refusal.message()
      return
    }

    tell_outcome(done)
    on.close()
  }

  <dialog.AlertDialog aria-label="Clear out old animals" on.close={on.close()}>
    <form on.submit={submit()} on.input={@problem = ""}>
      <h2>"Clear out old animals"</h2>
      <p class="muted">
        "Cleared animals' tags are free, and records that you add or correct later are judged "
        "without them. A spreadsheet that still has their rows brings them back."
      </p>
      <DateField label="Sold or died before" date={edit @date}/>
      match @preview {
        :refused(why) => <p class="alert danger" role="alert">{why}</p>
        :ready(found) => {
          <p class="alert" class.warning={@going > 0} role="status" id="going">
            if @going == 0 {
              "No animals would go."
            } else {
              <span>
                "{@going.with_noun("animal would go, with its", "animals would go, with their")} records. "
                <button type="button" class="link" on.click={on.backup()}>
                  "Download a backup first"
                </button>
              </span>
            }
          </p>
          <Staying reasons={found.reasons}/>
        }
      }
      if not @problem.is_empty() { <p class="alert danger" role="alert">{@problem}</p> }
      <footer>
        <button type="button" on.click={on.close()}>"Cancel"</button>
        <button class="danger" disabled={@going == 0}>"Clear out"</button>
      </footer>
    </form>
  </dialog.AlertDialog>
}

fn preview_of(date: time.Date?) -> Preview {
  day = date?.day_number() else return :refused("Choose a day.")
  studbook = Studbook { book: ranch.book, pedigree: ranch.pedigree }
  :ready(clear_out(studbook, day, ranch.today) catch refusal { return :refused(refusal.message()) })
}

view Staying(reasons: Map<AnimalId, Reason>) {
  live rows = reasons.map((id, reason) => StayingRow {
    number: Int(id),
    animal: ranch.book.full_label(id),
    reason: describe(reason),
  })

  live columns = [
    data_table.column("animal", "Animal"),
    data_table.column("reason", "Why it stays", cell_class: "wrap"),
  ]

  if not reasons.is_empty() {
    <p>
      "{reasons.size.with_noun("animal left before that day, but has", "animals left before that day, but have")} to stay."
    </p>
  }
  <PagedTable
    rows={@rows}
    id_of={row => "{row.number}"}
    columns={@columns}
    default_sort="animal"
    label="Animals that have to stay"
    id="staying"
    cards={false}
    style.max-height="14rem"
  />
}

fn describe(reason: Reason) -> Text {
  other = ranch.book.full_label(reason.of)
  match reason.role {
    :mother => "She's {other}'s mother."
    :father => "He's {other}'s confirmed father."
    :possible_father => "He may be {other}'s father."
    :excluded_bull => "A test of {other} excludes him."
    :mate => "He was with {other}, and may be the father of a calf that isn't recorded yet."
  }
}
