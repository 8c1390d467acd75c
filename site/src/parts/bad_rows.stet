// Why a spreadsheet can't be loaded.
import fields
import extra/data_table
import ../rules/loading { Fault }
import ./paged_table { PagedTable }

const numbers_at_first = 10

pub data FaultRow { position: Int, reason: Text, count: Int }
pub FaultRow is fields.Fields

pub view BadRowList(faults: [Fault]) {
  live rows = List.filled_by(faults.size, at => FaultRow {
    position: at,
    reason: faults[at].reason,
    count: faults[at].numbers.size,
  })

  live columns = [
    data_table.column("reason", "Reason", cell_class: "wrap"),
    data_table.column("count", "How many rows"),
    data_table.column(
      "numbers",
      "Row numbers",
      sortable: false,
      cell_class: "wrap",
      has_data: false,
    ),
  ]
  live total = @rows.sum(row => row.count)

  <p class="alert danger" role="alert">
    "The file has {@total.with_noun("bad row", "bad rows")}, so nothing can be recorded. "
    "Mend it in the spreadsheet, and choose it again. Mending an arrival or a birth may bring more to light."
  </p>
  <PagedTable
    rows={@rows}
    id_of={row => row.reason}
    columns={@columns}
    label="Bad rows"
    id="bad-rows"
  >
    view cell(row, field, text) {
      if field == "numbers" and faults.get(row.position) is some(fault) {
        <RowNumbers numbers={fault.numbers}/>
      } else if field == "count" {
        "{row.count.with_commas()}"
      } else {
        {text}
      }
    }
  </PagedTable>
}

view RowNumbers(numbers: [Int]) {
  var shows_all = false
  live shown = if @shows_all { numbers.size } else { min(numbers.size, numbers_at_first) }

  <span>
    {numbers[..@shown].map(number => "{number}").join(", ")}
    if numbers.size > numbers_at_first {
      rest = numbers.size - numbers_at_first
      " "
      <button type="button" class="link" on.click={@shows_all = not @shows_all}>
        if @shows_all { "Show fewer" } else { "Show {rest.with_commas()} more" }
      </button>
    }
  </span>
}
