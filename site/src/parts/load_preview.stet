// What a spreadsheet would do to the book, or why it can't be loaded.
import router
import widgets/dialog
import widgets/toasts
import ../forms/record_form { tell_outcome }
import ../ranch
import ../rules/at_foot/doubts { count_moves, strike_out }
import ../rules/load_plan { Plan, plan_load }
import ../rules/loading { Fault, RecordKind, Tally }
import ../rules/pedigree { Studbook }
import ../rules/sheet { Sheet }
import ./bad_rows { BadRowList }
import ./doubted_moves { DoubtedMoves }
import ./related_pairs { RelatedPairs }

type Preview = refused(List<Fault>) | ready(Plan)

// It follows the book, so it's worked out again after an undo, or a change in another tab.
pub view LoadPreview(name: Str, sheet: Sheet, on.close) {
  var before_striking: Studbook? = none
  live preview = preview_of(sheet, @before_striking)

  fn strike() {
    :ready(plan) = @preview else return
    done = "Struck out {count_moves(plan.doubts).with_noun("move", "moves")}."
    if @before_striking is none {
      @before_striking = Studbook { book: ranch.book, pedigree: ranch.pedigree }
    }

    ranch.record_previewed(copy ranch.book, strike_out(ranch.book, plan.doubts)) catch refusal {
      toasts.show(refusal.message(), kind: :error)
      return
    }

    tell_outcome(done)
  }

  action record() {
    skip if running

    :ready(plan) = @preview else return
    (seen, loaded) = (copy ranch.book, copy plan.after.book)
    done = "Recorded {added(plan.tally)}."
    if question_before(plan) is some(question) {
      if not await dialog.confirm(question, accept: "Record anyway", is_destructive: true) {
        return
      }
    }

    ranch.record_previewed(seen, loaded) catch refusal {
      toasts.show(refusal.message(), kind: :error)
      return
    }

    tell_outcome(done)
    router.push("/herd")
    await on.close()
  }

  <div class="card stack" id="preview">
    <h2>"Preview of {name}"</h2>
    if not sheet.ignored_columns.is_empty() {
      <p id="ignored">
        "Ignored {if sheet.ignored_columns.size == 1 { "column" } else { "columns" }}: "
        "{sheet.ignored_columns.join(", ")}."
      </p>
    }
    match @preview {
      :refused(faults) => <BadRowList faults={faults}/>
      :ready(plan) => {
        <Counts tally={plan.tally}/>
        if not plan.doubts.is_empty() {
          <DoubtedMoves book={plan.after.book} doubts={plan.doubts} on.strike={strike()}/>
        }
        <RelatedPairs plan={plan}/>
      }
    }
    <div class="row">
      <button on.click={on.close()}>"Cancel"</button>
      <button
        class="primary"
        disabled={not (@preview is :ready(plan) and not plan.tally.added.is_empty())}
        on.click={record()}
      >
        "Record"
      </button>
    </div>
  </div>
}

fn preview_of(sheet: Sheet, before_striking: Studbook?) -> Preview {
  now = Studbook { book: ranch.book, pedigree: ranch.pedigree }
  :ready(plan_load(now, before_striking, sheet, ranch.today)) catch bad { :refused(bad.faults()) }
}

fn question_before(plan: Plan) -> Text? {
  var worries = List<Text>()
  if not plan.pairs.is_empty() {
    worries.push(plan.pairs.size.with_noun("related pair", "related pairs"))
  }

  if not plan.doubts.is_empty() {
    worries.push("{count_moves(plan.doubts).with_noun("move", "moves")} in doubt still standing")
  }

  if worries.is_empty() { none } else { "Record this file, with {worries.join(" and ")}?" }
}

// Gives "3 arrivals, 1 birth and 1 test".
fn added(tally: Tally) -> Text {
  var counts = RecordKind.all.filter_map(
    kind => tally.added.get(kind).map(count => count.with_noun(kind.name, "{kind.name}s"))
  )
  last = counts.pop() else return "nothing"
  if counts.is_empty() { last } else { "{counts.join(", ")} and {last}" }
}

view Counts(tally: Tally) {
  <ul id="counts">
    <li><strong>"To record: {added(tally)}."</strong></li>
    <li>
      "Skipped as already in the book, or repeated: {tally.skipped.with_noun("row", "rows")}."
    </li>
    <li>{tally.calves.with_noun("calf goes with its mother.", "calves go with their mothers.")}</li>
  </ul>
}
