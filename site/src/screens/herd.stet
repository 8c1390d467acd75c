// The register, to search, filter and act on.
import fields
import time
import extra/data_table { DataTable }
import ../forms/event_forms { CastrationForm, ExitForm }
import ../layout { Layout }
import ../parts/add_buttons { AddButtons }
import ../ranch
import ../rules/animal { Animal, AnimalId }
import ../rules/days { date_of }
import ../rules/paternity { Paternity }
import ../words

pub data HerdRow {
  number: Int,
  tag: Text,
  kind: Text,
  born: time.Date,
  pasture: Text,
  mother: Text,
  father: Text,
  certainty: Text,
}

pub HerdRow is fields.Fields

type Form = closed | castration(List<AnimalId>) | exit(List<AnimalId>)

view Herd() at "/herd" in Layout {
  var shows_gone = false
  var form = Form.closed
  live rows =
    ranch.book.animals.values().filter(it => @shows_gone or it.exit is none).map(it => row_for(it))
  live columns = [
    data_table.column("tag", "Animal"),
    data_table.column("kind", "Kind", filter: true),
    data_table.column("born", "Born"),
    data_table.column("pasture", "Pasture", filter: true),
    data_table.column("mother", "Mother"),
    data_table.column("father", "Father"),
    data_table.column("certainty", "Certainty", filter: true),
  ]
  live table = data_table.table(
    @rows,
    row => "{row.number}",
    @columns,
    default_sort: "-born",
    selectable: true,
  )
  live chosen = @table.selected_rows().map(row => AnimalId(row.number))
  live entire_males = @chosen.filter(
    id => ranch.book.animals.get(id) is some(it) and it.sex == :male and it.castrated is none
  )

  <title>"Herd"</title>
  <header>
    <h1>"Herd"</h1>
    <div class="row"><a class="button" href="/load">"Load a spreadsheet"</a><AddButtons/></div>
  </header>
  <DataTable table={@table} label="Herd" empty="There are no animals in the book yet.">
    view filters() {
      <label><input type="checkbox" checked={edit @shows_gone}/>"Include sold and dead"</label>
    }
    view buttons() {
      if not @chosen.is_empty() {
        <a class="button" href="/move?animals={@chosen.map(id => "{Int(id)}").join(",")}">
          "Plan a move"
        </a>
        <button on.click={@form = :exit(@chosen)}>"Sale or death"</button>
      }
      if not @entire_males.is_empty() {
        <button on.click={@form = :castration(@entire_males)}>"Castration"</button>
      }
    }
    view cell(row, field) {
      match field {
        "tag" => <a href="/herd/{row.number}">{row.tag}</a>
        "born" => "{words.date(row.born.day_number())}"
        else => "{@table.cell_text(row, field)}"
      }
    }
  </DataTable>
  match @form {
    :closed => {}
    :castration(group) => <CastrationForm group={group} on.close={@form = :closed}/>
    :exit(group) => <ExitForm group={group} on.close={@form = :closed}/>
  }
}

fn row_for(listed: Animal) -> HerdRow {
  found = ranch.pedigree.paternities[listed.id]
  grazing = listed.track.pasture_on(ranch.today).map(id => ranch.book.pasture_name(id)) else ""
  HerdRow {
    number: Int(listed.id),
    tag: listed.full_label(),
    kind: listed.latest_kind(ranch.today).label,
    born: date_of(listed.born),
    pasture: if listed.exit is some(exit) { exit.label } else { grazing },
    mother: listed.mother.map(id => ranch.book.label(id)) else "Unknown",
    father: if found.fathers.is_empty() {
      "Unknown"
    } else {
      words.alternatives(ranch.book, found)
    },
    certainty: certainty(found),
  }
}

fn certainty(found: Paternity) -> Str {
  if found.is_confirmed { return "Confirmed" }
  if found.fathers.is_empty() { "Unknown" } else { "Possible" }
}
