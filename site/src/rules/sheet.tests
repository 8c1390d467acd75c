import ./fixture { day }

fn faults(text: Str) -> List<(Int, Refusal)> {
  read_sheet(text).bad_rows.map(it => (it.number, it.reason))
}

test "each kind of record is read from its own columns, in any order" {
  sheet = read_sheet("""
    bull,Name,pasture,MOTHER,born,sex, tag ,date,record
    ,Negro,Pen,C1,1/10/2017,m,007,2020-01-01,Arrival
    T9,,Pen,C1,2022-10-01,FEMALE,7,01/10/2022,birth
    ,,North,,,junk,7,2023-01-01,move
    T1,,,,,,7,2023-01-02,confirmed
    T2,,,,,,7,2023-01-03,excluded
    ,,,,,,007,2023-01-04,castration
    ,,,,,,007,2023-01-05,sale
    ,,,,,,7,2023-01-06,death
    """)
  expect sheet.bad_rows.is_empty() and sheet.ignored_columns.is_empty()
  expect sheet.rows.map(it => it.tag) == ["007", "7", "7", "7", "7", "007", "007", "7"]
  expect sheet.rows[..2].map(it => it.day) == [day("2020-01-01"), day("2022-10-01")]
  expect sheet.rows.map(it => it.record) == [
    :newcomer(Newcomer {
      name: "Negro",
      sex: :male,
      born: day("2017-10-01"),
      mother: "C1",
      pasture: "Pen",
    }),
    :newcomer(Newcomer {
      name: none,
      sex: :female,
      born: day("2022-10-01"),
      mother: "C1",
      pasture: none,
    }),
    :move("North"),
    :result(:confirmed, "T1"),
    :result(:excluded, "T2"),
    :castration,
    :exit(:sold),
    :exit(:died),
  ]
}

test "a file reads the same in Windows-1252 and in UTF-8, with or without a byte order mark" {
  start = "\"Tag\";Record;Date;Pasture;Notes\r\ntango;Move;3/2/2027; la ca"
  end = " ; \"gate; broken\" \r\n"
  sheet = read_sheet(
    each(
      concat([start, [0xf1], "ada", [0x92], end]),
      concat([start, "ñada’", end]),
      concat(["\u{feff}", start, "ñada’", end]),
    )
  )
  expect sheet == Sheet {
    rows: [Row { number: 2, day: day("2027-02-03"), tag: "tango", record: :move("la cañada’") }],
    ignored_columns: ["Notes"],
  }
}

expect decoded([0x7f, 0x80, 0x9f, 0xa0, 0xff]) == "\u{7f}€Ÿ\u{a0}ÿ"

test "rows have the spreadsheet's numbers, past blank rows and cells of several lines" {
  text = "\n,,,\nrecord,date,tag,notes;more\nsale,1/1/2027,A,\"one;\ntwo\"\n\n , ,,\nsale,1/1/2027,B\nsale,,C,5\" horn"
  file = text.replace("\n", each("\n", "\r\n", "\r"))
  expect read_sheet(file).rows.map(it => (it.number, it.tag)) == [(4, "A"), (7, "B")]
  expect faults(file) == [(8, :blank_cell("date"))]
}

test "a column with no name is mentioned only if it has something in it" {
  sheet = read_sheet("record;date;tag;;Peso, kg;\nsale;1/1/2027;A;x;1,5;;;")
  expect sheet.ignored_columns == ["column 4 (no name)", "Peso, kg"] and sheet.rows.size == 1
}

test "an ignored column neither chooses the separator nor makes a row of its own" {
  sheet = read_sheet(
    each(
      "record,date,tag,owner;name\n,,,From the old book\nsale,1/1/2027,A",
      "record;date;tag;owner,name\n;;;From the old book\nsale;1/1/2027;A",
    )
  )
  expect sheet.bad_rows.is_empty() and sheet.rows.map(it => it.number) == [3]
}

test "a date is refused unless it's a real one, with its whole year" {
  date = each("3/2/27", "27-02-03", "2/13/2027", "29/2/2027", "2027/2/3", "3-2-2027", "+3/2/2027")
  expect faults("record,date,tag\nsale,{date},A") == [(2, :unreadable_date(date))]
}

test "each row that can't be read is listed with its reason" {
  text = """
    record,date,tag,sex,born,mother
    weaning,1/1/2027,A
    ,1/1/2027,B
    sale,1/1/2027
    birth,1/1/2027,C,H,,Luna
    birth,1/1/2027,D,F
    birth,1/1/2027,E,F,2/1/2027,Luna
    arrival,1/1/2027,F,F,1/1/2020
    birth,1/1/2027,G,F,,Luna, la vieja
    confirmed,1/1/2027,H
    """
  expect faults(text) == [
    (2, :unknown_record("weaning")),
    (3, :blank_cell("record")),
    (4, :blank_cell("tag")),
    (5, :unknown_sex("H")),
    (6, :blank_cell("mother")),
    (7, :two_birthdays),
    (8, :blank_cell("pasture")),
    (9, :extra_cells),
    (10, :blank_cell("bull")),
  ]
  expect read_sheet(text).unread_tags == ["A", "B", "C", "D", "E", "F", "G"]
}

test "a file that has no headings, or an open quote, gives no rows" {
  expect faults("") == [(1, :missing_column("record"))]
  expect faults("\nrecord;tag\nsale;A") == [(2, :missing_column("date"))]
  expect faults("record,date,tag,Tag") == [(1, :repeated_column("tag"))]
  unclosed = "record,date,tag\nsale,1/1/2027,A\n\nsale,1/1/2027,\"B\nsale,1/1/2027,C"
  expect faults(unclosed) == [(4, :unreadable_row("a quote isn't closed"))]
  expect read_sheet(unclosed).rows.is_empty()
}
