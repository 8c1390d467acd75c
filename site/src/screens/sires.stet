// Every bull on the ranch, set against every pasture that has cows in it.
import fields
import extra/data_table { Column }
import ../layout { Layout }
import ../parts/beast { AnimalLink, Beast }
import ../ranch
import ../rules/animal { AnimalId }
import ../rules/mating { Comparison, bulls_against }
import ../rules/track { PastureId }

pub data SireRow { number: Int, name: Text, pasture: Text, confirmed: Int, possible: Int }
pub SireRow is fields.Fields

data CowGroup { field: Text, pasture: PastureId, bulls: List<Comparison> }

view Sires() at "/sires" in Layout {
  live rows = ranch.book.bulls(ranch.today).map(id => row_for(id))
  live groups = cow_groups()
  live columns = columns_for(@groups)
  live table = data_table.table(@rows, row => "{row.number}", @columns)

  <title>"Sires"</title>
  <header>
    <hgroup>
      <h1>"Sires"</h1>
      <p>
        "Each bull's close relatives among the females in each pasture, calves included. "
        "Choose one to plan that move."
      </p>
    </hgroup>
  </header>
  <data_table.Table
    table={@table}
    label="Sires"
    empty="There are no bulls on the ranch."
    class="pin-first"
  >
    view cell(row, field) {
      if field == "name" {
        <span class="sire"><Beast kind={:bull}/><AnimalLink id={AnimalId(row.number)}/></span>
      } else if @groups.first_where(group => group.field == field) is some(group) {
        for bull in group.bulls if Int(bull.id) == row.number {
          <Standing bull={bull} pasture={group.pasture}/>
        }
      } else {
        "{@table.cell_text(row, field)}"
      }
    }
  </data_table.Table>
  if @table.page_count > 1 { <data_table.Footer table={@table}/> }
  <p class="muted">
    "Close means a first cousin or nearer, and half relations count. “No recorded tie” isn't proof "
    "of being unrelated, since every family tree ends in unknown parents."
  </p>
}

view Standing(bull: Comparison, pasture: PastureId) {
  certain = bull.others.count(it => it.kinship is :certain(_, _))
  possible = bull.others.count(it => it.kinship is :possible(_))
  distant = bull.others.count(it => it.kinship is :distant(_))

  <a class="standing" href="/move?animals={Int(bull.id)}&to={Int(pasture)}">
    if certain > 0 { <span class="badge danger">"{certain} certain"</span> " " }
    if possible > 0 { <span class="badge warning">"{possible} possible"</span> " " }
    if distant > 0 { <span class="badge">"{distant} distant"</span> }
    if bull.has_no_recorded_tie() { <span class="muted">"No recorded tie"</span> }
  </a>
}

fn row_for(id: AnimalId) -> SireRow {
  calves = ranch.pedigree.offspring(id)
  confirmed = calves.count(calf => ranch.pedigree.paternities[calf].is_confirmed)
  SireRow {
    number: Int(id),
    name: ranch.book.label(id),
    pasture: ranch.book.pasture_of(id, ranch.today).map(it => ranch.book.pasture_name(it)) else "",
    confirmed,
    possible: calves.size - confirmed,
  }
}

fn cow_groups() -> List<CowGroup> {
  groups = ranch.book.pastures.map((pasture, _) => {
    grazing = ranch.book.in_pasture(pasture, ranch.today)
    bulls = bulls_against(ranch.book, ranch.pedigree, grazing, ranch.today)
    CowGroup { field: "pasture_{Int(pasture)}", pasture, bulls }
  })

  groups.filter(group => group.bulls.any(bull => not bull.others.is_empty()))
}

fn columns_for(groups: [CowGroup]) -> List<Column> {
  own: List<Column> = [
    data_table.column("name", "Bull"),
    data_table.column("pasture", "Now in"),
    data_table.column("confirmed", "Confirmed calves"),
    data_table.column("possible", "Possible calves"),
  ]
  own + groups.map(
    it => data_table.column(it.field, ranch.book.pasture_name(it.pasture), has_data: false)
  )
}
