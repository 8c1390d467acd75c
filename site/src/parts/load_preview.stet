// What a spreadsheet would do to the book, or why it can't be loaded.
import fields
import router
import time
import extra/data_table
import widgets/dialog
import widgets/toasts
import ../forms/record_form { tell_outcome }
import ../ranch
import ../rules/at_foot/doubts { count_moves, strike_out }
import ../rules/book { Book }
import ../rules/days { date_of }
import ../rules/load_plan { Plan, plan_load }
import ../rules/loading { Fault, RecordKind, Tally }
import ../rules/new_pairs { NewPair, days_checked }
import ../rules/pedigree { Studbook }
import ../rules/sheet { Sheet }
import ../words
import ./doubted_moves { DoubtedMoves }

const numbers_at_first = 10

type Preview = refused(List<Fault>) | ready(Plan)

pub data FaultRow { position: Int, reason: Text, count: Int }
pub FaultRow is fields.Fields

pub data PairRow {
  position: Int,
  bull: Text,
  female: Text,
  tie: Text,
  from: time.Date,
  pasture: Text,
}

pub PairRow is fields.Fields

// It follows the book, so it's worked out again after an undo, or a change in another tab.
pub view LoadPreview(name: Str, sheet: Sheet, on.close) {
  var before_striking: Studbook? = none
  live preview = preview_of(sheet, @before_striking)

  fn strike() {
    :ready(plan) = @preview else return
    done = "Struck out {count_moves(plan.doubts).with_noun("move", "moves")}."
    if @before_striking is none {
      @before_striking = Studbook { book: ranch.book, pedigree: ranch.pedigree }
    }

    ranch.record_previewed(copy ranch.book, strike_out(ranch.book, plan.doubts)) catch refusal {
      toasts.show(refusal.message(), kind: :error)
      return
    }

    tell_outcome(done)
  }

  action record() {
    skip if running

    :ready(plan) = @preview else return
    (seen, loaded) = (copy ranch.book, copy plan.after.book)
    done = "Recorded {added(plan.tally)}."
    if question_before(plan) is some(question) {
      if not await dialog.confirm(question, accept: "Record anyway", is_destructive: true) {
        return
      }
    }

    ranch.record_previewed(seen, loaded) catch refusal {
      toasts.show(refusal.message(), kind: :error)
      return
    }

    tell_outcome(done)
    router.push("/herd")
    await on.close()
  }

  <div class="card stack" id="preview">
    <h2>"Preview of {name}"</h2>
    if not sheet.ignored_columns.is_empty() {
      <p id="ignored">
        "Ignored {if sheet.ignored_columns.size == 1 { "column" } else { "columns" }}: "
        "{sheet.ignored_columns.join(", ")}."
      </p>
    }
    match @preview {
      :refused(faults) => <BadRows faults={faults}/>
      :ready(plan) => {
        <Counts tally={plan.tally}/>
        if not plan.doubts.is_empty() {
          <DoubtedMoves book={plan.after.book} doubts={plan.doubts} on.strike={strike()}/>
        }
        <Pairs plan={plan}/>
      }
    }
    <div class="row">
      <button on.click={on.close()}>"Cancel"</button>
      <button
        class="primary"
        disabled={not (@preview is :ready(plan) and not plan.tally.added.is_empty())}
        on.click={record()}
      >
        "Record"
      </button>
    </div>
  </div>
}

fn preview_of(sheet: Sheet, before_striking: Studbook?) -> Preview {
  now = Studbook { book: ranch.book, pedigree: ranch.pedigree }
  :ready(plan_load(now, before_striking, sheet, ranch.today)) catch bad { :refused(bad.faults()) }
}

fn question_before(plan: Plan) -> Text? {
  var worries = List<Text>()
  if not plan.pairs.is_empty() {
    worries.push(plan.pairs.size.with_noun("related pair", "related pairs"))
  }

  if not plan.doubts.is_empty() {
    worries.push("{count_moves(plan.doubts).with_noun("move", "moves")} in doubt still standing")
  }

  if worries.is_empty() { none } else { "Record this file, with {worries.join(" and ")}?" }
}

view BadRows(faults: [Fault]) {
  live rows = List.filled_by(faults.size, at => FaultRow {
    position: at,
    reason: faults[at].reason,
    count: faults[at].numbers.size,
  })

  live columns = [
    data_table.column("reason", "Reason", cell_class: "wrap"),
    data_table.column("count", "How many rows"),
    data_table.column(
      "numbers",
      "Row numbers",
      sortable: false,
      cell_class: "wrap",
      has_data: false,
    ),
  ]
  live table = data_table.table(@rows, row => row.reason, @columns)
  live total = @rows.sum(row => row.count)

  <p class="alert danger" role="alert">
    "The file has {@total.with_noun("bad row", "bad rows")}, so nothing can be recorded. "
    "Mend it in the spreadsheet, and choose it again. Mending an arrival or a birth may bring more to light."
  </p>
  <data_table.Table table={@table} label="Bad rows" id="bad-rows">
    view cell(row, field) {
      if field == "numbers" and faults.get(row.position) is some(fault) {
        <RowNumbers numbers={fault.numbers}/>
      } else if field == "count" {
        "{row.count.with_commas()}"
      } else {
        {row.reason}
      }
    }
  </data_table.Table>
  if @table.page_count > 1 { <data_table.Footer table={@table}/> }
}

view RowNumbers(numbers: [Int]) {
  var shows_all = false
  live shown = if @shows_all { numbers.size } else { min(numbers.size, numbers_at_first) }

  <span>
    {numbers[..@shown].map(number => "{number}").join(", ")}
    if numbers.size > numbers_at_first {
      rest = numbers.size - numbers_at_first
      " "
      <button type="button" class="link" on.click={@shows_all = not @shows_all}>
        if @shows_all { "Show fewer" } else { "Show {rest.with_commas()} more" }
      </button>
    }
  </span>
}

// Gives "3 arrivals, 1 birth and 1 test".
fn added(tally: Tally) -> Text {
  var counts = RecordKind.all.filter_map(
    kind => tally.added.get(kind).map(count => count.with_noun(kind.name, "{kind.name}s"))
  )
  last = counts.pop() else return "nothing"
  if counts.is_empty() { last } else { "{counts.join(", ")} and {last}" }
}

view Counts(tally: Tally) {
  <ul id="counts">
    <li><strong>"To record: {added(tally)}."</strong></li>
    <li>
      "Skipped as already in the book, or repeated: {tally.skipped.with_noun("row", "rows")}."
    </li>
    <li>{tally.calves.with_noun("calf goes with its mother.", "calves go with their mothers.")}</li>
  </ul>
}

view Pairs(plan: Plan) {
  live rows = List.filled_by(plan.pairs.size, at => row_for(plan.after.book, at, plan.pairs[at]))
  live columns = [
    data_table.column("bull", "Bull"),
    data_table.column("female", "Female"),
    data_table.column("tie", "Tie", cell_class: "wrap"),
    data_table.column("from", "From"),
    data_table.column("pasture", "Pasture"),
  ]
  live table = data_table.table(@rows, row => "{row.position}", @columns)
  live checked =
    "from {days_checked} days ago, {words.date(ranch.today - days_checked)}, through today"

  if plan.pairs.is_empty() {
    <p class="alert" id="all-clear">
      "The records show no new related pair {@checked}. Earlier days weren't checked, and unknown "
      "parents could still hide one."
    </p>
    return
  }
  <p class="alert warning" id="pairs-found">
    "Pastures would newly point out {plan.pairs.size.with_noun("related pair", "related pairs")} "
    "{@checked}. The female may be carrying the bull's calf. Unknown parents could hide more."
  </p>
  <data_table.Table table={@table} label="Related pairs" id="pairs">
    view cell(row, field) {
      if field == "from" {
        "{words.date(row.from.day_number())}"
      } else if field == "tie" and plan.pairs.get(row.position) is some(pair) {
        <span>
          <strong>{row.tie}</strong>
          " "
          <small class="muted">
            {words.reason(
              plan.after.book,
              plan.after.pedigree,
              [pair.cow, pair.bull],
              pair.kinship,
            )}
          </small>
        </span>
      } else {
        "{@table.cell_text(row, field)}"
      }
    }
  </data_table.Table>
  if @table.page_count > 1 { <data_table.Footer table={@table}/> }
}

fn row_for(book: Book, position: Int, pair: NewPair) -> PairRow {
  PairRow {
    position,
    bull: book.full_label(pair.bull),
    female: book.full_label(pair.cow),
    tie: words.kinship(pair.kinship, :female),
    from: date_of(pair.day),
    pasture: book.pasture_name(pair.pasture),
  }
}
