// How a spreadsheet has to be laid out, with an example that this book would accept.
import browser
import csv
import fields
import icons { Icon }
import extra/data_table
import ../ranch
import ../rules/at_foot/ages { days_at_foot }
import ../rules/days { date_of }

pub data GuideRow { record: Text, needs: Text, may_have: Text = "", meaning: Text }
pub GuideRow is fields.Fields

const guide_rows: List<GuideRow> = [
  GuideRow {
    record: "arrival",
    needs: "sex, born, pasture",
    may_have: "name, mother",
    meaning: "It was bought, or was here when the records began.",
  },
  GuideRow {
    record: "birth",
    needs: "sex, mother",
    may_have: "name",
    meaning: "It was born here on that date.",
  },
  GuideRow { record: "move", needs: "pasture", meaning: "It was moved into that pasture." },
  GuideRow {
    record: "confirmed, excluded",
    needs: "bull",
    meaning: "A test says that the bull is, or isn't, its father.",
  },
  GuideRow {
    record: "castration, sale, death",
    needs: "",
    meaning: "That happened to it on that date.",
  },
]

pub view SheetGuide() {
  live columns = [
    data_table.column("record", "Record", sortable: false),
    data_table.column("needs", "Also needs", sortable: false),
    data_table.column("may_have", "May have", sortable: false),
    data_table.column("meaning", "What it says of the animal", sortable: false, cell_class: "wrap"),
  ]
  live table = data_table.table(guide_rows, row => row.record, @columns)

  <section class="stack">
    <header>
      <h2>"The columns"</h2>
      <button on.click={Files.download(File([example()], "herd-example.csv"))}>
        <Icon name={icons.download}/>"Download an example"
      </button>
    </header>
    <p>
      "Save the sheet as CSV, with commas or semicolons. Its first row names the columns, in any "
      "order. Each later row is one record of one animal, with "
      <strong>"record"</strong> ", " <strong>"date"</strong> " and " <strong>"tag"</strong>
      ". Other columns are ignored, and so is a cell that a record has no use for."
    </p>
    <data_table.Table table={@table} label="The columns"/>
    <ul>
      <li>"Sex is female, male, F or M. Dates are 2027-02-03 or, day first, 3/2/2027."</li>
      <li>
        "An animal, its mother and a bull are named by tag alone. 007 isn't 7, so make those "
        "columns text, or the spreadsheet will drop the zeros."
      </li>
      <li>"Pastures have to be in the book already."</li>
      <li>
        "Rows may come in any order, but one animal's moves on one day keep the file's order."
      </li>
      <li>
        "Through its first {days_at_foot} days, a calf that's in its mother's pasture goes wherever "
        "she's moved, unless a row moves it elsewhere that day."
      </li>
      <li>
        "A row that the book already has is skipped, so you can keep adding to one sheet. A file "
        "never corrects a record."
      </li>
    </ul>
  </section>
}

fn example() -> Text {
  pastures = ranch.book.pastures.values()
  cows = pastures.first() else "North"
  bulls = pastures.last() else "Pen"
  rows: List<(Text, Int, List<Text>)> = [
    ("arrival", 700, ["EX-1", "Luna", "F", ago(2000), "", cows, ""]),
    ("arrival", 700, ["EX-2", "Tango", "M", ago(1800), "", bulls, ""]),
    ("arrival", 700, ["EX-3", "Moro", "M", ago(1900), "", bulls, ""]),
    ("move", 540, ["EX-2", "", "", "", "", cows, ""]),
    ("move", 450, ["EX-2", "", "", "", "", bulls, ""]),
    ("birth", 220, ["EX-4", "", "M", "", "EX-1", "", ""]),
    ("excluded", 100, ["EX-4", "", "", "", "", "", "EX-3"]),
    ("confirmed", 100, ["EX-4", "", "", "", "", "", "EX-2"]),
    ("castration", 60, ["EX-4", "", "", "", "", "", ""]),
    ("death", 30, ["EX-3", "", "", "", "", "", ""]),
    ("sale", 10, ["EX-4", "", "", "", "", "", ""]),
  ]

  var writer = csv.Writer.for_people(',')
  writer.write_row(["record", "date", "tag", "name", "sex", "born", "mother", "pasture", "bull"])
  for (record, days, rest) in rows { writer.write_row([record, ago(days)] + rest) }

  // Excel needs the mark to read accents.
  "\u{feff}{writer.take_text()}"
}

fn ago(days: Int) -> Text { "{date_of(ranch.today - days)}" }
