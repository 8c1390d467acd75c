// Every record by date, and the place to strike out one that's wrong.
import fields
import icons { Icon }
import time
import extra/data_table { DataTable }
import ../forms/record_form { RecordForm }
import ../layout { Layout }
import ../ranch
import ../rules/animal { AnimalId }
import ../rules/days { date_of }
import ../rules/entries { Entry, Event, entries_of }
import ../words

pub data DaybookRow { position: Int, date: time.Date, kind: Text, what: Text, animals: Text }
pub DaybookRow is fields.Fields

view Daybook() at "/daybook" in Layout {
  var striking: Entry? = none
  live all = entries_of(ranch.book)
  live rows = List.filled_by(@all.size, position => row_for(position, @all[position]))
  live columns = [
    data_table.column("date", "Date"),
    data_table.column("kind", "Kind", filter: true),
    data_table.column("what", "Record"),
    data_table.column("animals", "Animals", cell_class: "wrap"),
    data_table.actions_column("Strike out"),
  ]
  live table = data_table.table(@rows, row => "{row.position}", @columns)

  <title>"Daybook"</title>
  <header>
    <hgroup>
      <h1>"Daybook"</h1><p>"Strike out a wrong record, and the fathers are worked out again."</p>
    </hgroup>
  </header>
  <DataTable table={@table} label="Daybook" empty="Nothing has been recorded yet.">
    view cell(row, field) {
      if field == "date" {
        "{words.date(row.date.day_number())}"
      } else if field != "actions" {
        "{@table.cell_text(row, field)}"
      } else if @all.get(row.position) is some(entry) and entry.removal(entry.group) is not none {
        <button
          class="ghost icon small"
          data-tip="Strike out"
          aria-label="Strike out: {row.what}, {row.date}"
          on.click={@striking = entry}
        >
          <Icon name={icons.eraser}/>
        </button>
      }
    }
  </DataTable>
  if @striking is some(entry) { <StrikeForm entry={entry} on.close={@striking = none}/> }
}

view StrikeForm(entry: Entry, on.close) {
  var struck = entry.group
  live change = if @struck.is_empty() { none } else { entry.removal(@struck) }

  fn choose(id: AnimalId, is_struck: Bool) {
    @struck.retain(other => other != id)
    if is_struck { @struck.push(id) }
  }

  <RecordForm title="Strike out a record" change={@change} done="Struck out." on.close={on.close()}>
    <p>"“{describe(entry.event).1}” on {words.date(entry.day)} will be removed for:"</p>
    <div class="row">
      for id in entry.group key Int(id) {
        <label>
          <input type="checkbox" checked={@struck.has(id)} on.change={choose(id, checked)}/>
          {ranch.book.full_label(id)}
        </label>
      }
    </div>
  </RecordForm>
}

fn row_for(position: Int, entry: Entry) -> DaybookRow {
  (kind, what) = describe(entry.event)
  animals = entry.group.map(id => ranch.book.label(id)).join(", ")
  DaybookRow { position, date: date_of(entry.day), kind, what, animals }
}

fn describe(event: Event) -> (Text, Text) {
  book = ranch.book
  match event {
    :birth(mother) => ("Birth", "Born to {book.label(mother)}")
    :arrival(pasture) => ("Arrival", "Arrived in {book.pasture_name(pasture)}")
    :move(to, _) => ("Move", "Moved to {book.pasture_name(to)}")
    :result(_, bull, :confirmed) => ("Test", "{book.label(bull)} is the father")
    :result(_, bull, :excluded) => ("Test", "{book.label(bull)} is not the father")
    :castration => ("Castration", "Castrated")
    :exit(exit) => ("Exit", "{exit.label}")
  }
}
