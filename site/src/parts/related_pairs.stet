// The related pairs that a spreadsheet would bring about.
import fields
import time
import extra/data_table
import ../ranch
import ../rules/book { Book }
import ../rules/days { date_of }
import ../rules/load_plan { Plan }
import ../rules/new_pairs { NewPair, days_checked }
import ../words
import ./paged_table { PagedTable }

pub data PairRow {
  position: Int,
  bull: Text,
  female: Text,
  tie: Text,
  from: time.Date,
  pasture: Text,
}

pub PairRow is fields.Fields

pub view RelatedPairs(plan: Plan) {
  live rows = List.filled_by(plan.pairs.size, at => row_for(plan.after.book, at, plan.pairs[at]))
  live columns = [
    data_table.column("bull", "Bull"),
    data_table.column("female", "Female"),
    data_table.column("tie", "Tie", cell_class: "wrap"),
    data_table.column("from", "From"),
    data_table.column("pasture", "Pasture"),
  ]
  live checked =
    "from {days_checked} days ago, {words.date(ranch.today - days_checked)}, through today"

  if plan.pairs.is_empty() {
    <p class="alert" id="all-clear">
      "The records show no new related pair {@checked}. Earlier days weren't checked, and unknown "
      "parents could still hide one."
    </p>
  } else {
    <p class="alert warning" id="pairs-found">
      "Pastures would newly point out {plan.pairs.size.with_noun("related pair", "related pairs")} "
      "{@checked}. The female may be carrying the bull's calf. Unknown parents could hide more."
    </p>
  }
  <PagedTable
    rows={@rows}
    id_of={row => "{row.position}"}
    columns={@columns}
    label="Related pairs"
    id="pairs"
  >
    view cell(row, field, text) {
      if field == "from" {
        "{words.date(row.from.day_number())}"
      } else if field == "tie" and plan.pairs.get(row.position) is some(pair) {
        <span>
          <strong>{row.tie}</strong>
          " "
          <small class="muted">
            {words.reason(
              plan.after.book,
              plan.after.pedigree,
              [pair.cow, pair.bull],
              pair.kinship,
            )}
          </small>
        </span>
      } else {
        {text}
      }
    }
  </PagedTable>
}

fn row_for(book: Book, position: Int, pair: NewPair) -> PairRow {
  PairRow {
    position,
    bull: book.full_label(pair.bull),
    female: book.full_label(pair.cow),
    tie: words.kinship(pair.kinship, :female),
    from: date_of(pair.day),
    pasture: book.pasture_name(pair.pasture),
  }
}
