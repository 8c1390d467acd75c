// The calves' moves that a spreadsheet's new rows put in doubt.
import fields
import time
import extra/data_table
import ../rules/at_foot/doubts { Doubts }
import ../rules/book { Book }
import ../rules/days { date_of }
import ../words
import ./paged_table { PagedTable }

pub data DoubtRow { position: Int, calf: Text, mother: Text, date: time.Date, pasture: Text }
pub DoubtRow is fields.Fields

pub view DoubtedMoves(book: Book, doubts: Doubts, on.strike) {
  live rows = rows_for(book, doubts)
  live columns = [
    data_table.column("calf", "Calf"),
    data_table.column("mother", "Mother"),
    data_table.column("date", "Moved on"),
    data_table.column("pasture", "To"),
  ]

  <p class="alert warning" id="moves-in-doubt">
    "If the new rows had come first, these calves wouldn't have been moved with their mothers. "
    "These moves still stand, and could hide a related pair. They may be true ones, so you decide."
  </p>
  <PagedTable
    rows={@rows}
    id_of={row => "{row.position}"}
    columns={@columns}
    label="Moves in doubt"
    id="doubted"
  >
    view cell(row, field, text) {
      if field == "date" { "{words.date(row.date.day_number())}" } else { {text} }
    }
  </PagedTable>
  <div class="row">
    <button on.click={on.strike()}>"Strike them all out"</button>
    <small class="muted">"The mothers keep theirs, and it's a step of its own to undo."</small>
  </div>
}

fn rows_for(book: Book, doubts: Doubts) -> List<DoubtRow> {
  var rows = List<DoubtRow>()
  for id, doubted in doubts {
    mother = book.animals[id].mother else panic("it shared these moves with her")
    for day, moves in doubted {
      for to in moves {
        rows.push(DoubtRow {
          position: rows.size,
          calf: book.full_label(id),
          mother: book.full_label(mother),
          date: date_of(day),
          pasture: book.pasture_name(to),
        })
      }
    }
  }

  rows
}
