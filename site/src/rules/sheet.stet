// Reads a spreadsheet's CSV file into rows. It knows nothing of the book, so animals and pastures
// are still only words.
import csv
import time
import unicode
import ./animal { Exit, Outcome, Sex }
import ./days { Day }
import ./refusal { Refusal }

pub type Column = record | date | tag | sex | born | pasture | mother | name | bull

// What the `record` column may say.
pub type Word = arrival | birth | move | confirmed | excluded | castration | sale | death

// One that has no pasture to arrive in was born here.
pub data Newcomer { name: Text?, sex: Sex, born: Day, mother: Text?, pasture: Text? }

pub type Record =
  | newcomer(Newcomer)
  | move(pasture: Text)
  | result(outcome: Outcome, bull: Text)
  | castration
  | exit(Exit)

// `number` is the one that the spreadsheet shows beside it.
pub data Row { number: Int, day: Day, tag: Text, record: Record }
pub data BadRow { number: Int, reason: Refusal }

pub data Sheet {
  rows: List<Row> = [],
  bad_rows: List<BadRow> = [],
  // The tags of the bad rows that may have been meant as arrivals or births.
  unread_tags: List<Text> = [],
  ignored_columns: List<Text> = [],
}

type Places = Map<Column, Int>

pub fn read_sheet(bytes: [u8]) -> Sheet {
  text = decoded(bytes)
  separator: csv.Separator = if count_columns(text, ';') > count_columns(text, ',') {
    ';'
  } else {
    ','
  }

  strict = repaired(text, separator)
  var reader = csv.reader(strict, separator)
  read_rows(edit reader) catch e {
    // Nothing after that row can be read, and the rest can't be judged without it.
    reason: Refusal = match e {
      csv.ParseError(error) => :unreadable_row("{error.kind.message()}")
      Refusal(refusal) => refusal
    }

    Sheet { bad_rows: [BadRow { number: reader.row_number, reason }] }
  }
}

// Windows-1252 differs from Latin-1 only in the 32 characters from this byte on.
const first_windows_byte = 0x80

const windows_characters: List<Char> =
  "€\u{81}‚ƒ„…†‡ˆ‰Š‹Œ\u{8d}Ž\u{8f}\u{90}‘’“”•–—˜™š›œ\u{9d}žŸ".chars.list()

// Accented letters in Windows-1252 are almost never valid UTF-8.
fn decoded(bytes: [u8]) -> Text {
  if bytes.utf8() is some(text) { return text }
  var text = ""
  for byte in bytes {
    text.push_char(windows_characters.get(Int(byte) - first_windows_byte) else Char(byte))
  }

  text
}

fn repaired(text: Str, separator: csv.Separator) -> Text {
  csv.repair(text, separator, csv.Leniency { quotes: :allow_stray, trim_around_quotes: true })
}

// Counts the known columns that the first row would name, if this were the separator.
fn count_columns(text: Str, separator: csv.Separator) -> Int {
  strict = repaired(text, separator)
  var reader = csv.reader(strict, separator)
  headings = next_cells(edit reader) catch _ { return 0 }
  (headings else []).count(cell => column_named(cell) is not none)
}

fn column_named(heading: Str) -> Column? { Column.from_name(unicode.name_key(heading)) }

// Returns the next row that isn't blank, without the spaces round its cells.
fn next_cells(edit reader: csv.Reader) -> List<Text>? {
  while reader.next() {
    cells: List<Text> = reader.row.map(cell => unicode.trim(cell))
    if cells.any(cell => not cell.is_empty()) { return cells }
  }

  none
}

fn read_rows(edit reader: csv.Reader) -> Sheet {
  headings = next_cells(edit reader) else []
  places = places_of(headings)
  var sheet = Sheet {}, used = Set<Int>()
  while next_cells(edit reader) is some(cells) {
    for place, cell in cells {
      if not cell.is_empty() { used.add(place) }
    }

    sheet.add(Line { number: reader.row_number, cells, places, width: headings.size })
  }

  for place, heading in headings {
    if column_named(heading) is not none { continue }
    if not heading.is_empty() {
      sheet.ignored_columns.push(heading)
    } else if used.has(place) {
      sheet.ignored_columns.push("column {place + 1} (no name)")
    }
  }

  sheet
}

fn places_of(headings: [Text]) -> Places {
  var places = Places()
  for place, heading in headings {
    column = column_named(heading) else continue
    if places.has(column) { fail Refusal.repeated_column(column.name) }
    places[column] = place
  }

  for column in [Column.record, :date, :tag] {
    if not places.has(column) { fail Refusal.missing_column(column.name) }
  }

  places
}

// A row as it's written. `width` is the number of cells in the first row.
data Line { number: Int, cells: [Text], places: read Places, width: Int }

fn Sheet.add(edit self, line: Line) {
  // A note or a formula that's on a row of its own leaves that row blank.
  if Column.all.all(column => line.cell(column) is none) { return }

  row = line.row() catch reason {
    @bad_rows.push(BadRow { number: line.number, reason })
    if line.word() is none | some(:arrival | :birth) and line.cell(:tag) is some(tag) {
      @unread_tags.push(tag)
    }

    return
  }

  @rows.push(row)
}

fn Line.row(self) -> Row {
  if @cells.find_last_where(cell => not cell.is_empty()) is some(last) and last >= @width {
    fail Refusal.extra_cells
  }

  word = @word() else fail Refusal.unknown_record(@needed(:record))
  day = read_day(@needed(:date))
  tag = @needed(:tag)
  record: Record = match word {
    :arrival => @newcomer(read_day(@needed(:born)), @cell(:mother), @needed(:pasture))
    :birth => {
      // Ignoring this could put the window in the wrong place.
      if @cell(:born) is some(born) and read_day(born) != day { fail Refusal.two_birthdays }
      @newcomer(day, @needed(:mother), none)
    }
    :move => :move(@needed(:pasture))
    :confirmed => :result(:confirmed, @needed(:bull))
    :excluded => :result(:excluded, @needed(:bull))
    :castration => :castration
    :sale => :exit(:sold)
    :death => :exit(:died)
  }

  Row { number: @number, day, tag, record }
}

fn Line.newcomer(self, born: Day, mother: Text?, pasture: Text?) -> Record {
  :newcomer(Newcomer { name: @cell(:name), sex: read_sex(@needed(:sex)), born, mother, pasture })
}

fn Line.word(self) -> Word? { Word.from_name(unicode.name_key(try @cell(:record))) }

fn Line.cell(self, column: Column) -> Text? {
  cell = try @cells.get(try @places.get(column))
  if cell.is_empty() { none } else { cell }
}

fn Line.needed(self, column: Column) -> Text {
  @cell(column) else fail Refusal.blank_cell(column.name)
}

fn read_sex(cell: Str) -> Sex {
  match cell.lower_ascii() {
    "female" | "f" => :female
    "male" | "m" => :male
    else => fail Refusal.unknown_sex(cell)
  }
}

fn read_day(cell: Str) -> Day {
  date = time.Date.parse(cell) else day_first(cell) else fail Refusal.unreadable_date(cell)
  date.day_number()
}

fn day_first(cell: Str) -> time.Date? {
  [day, month, year] = cell.split('/').list() else return none
  if day.size > 2 or month.size > 2 or year.size != 4 { return none }
  time.Date.of(try year.parse_digits(10), try month.parse_digits(10), try day.parse_digits(10))
}
