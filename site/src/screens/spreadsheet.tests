import test_tabs { BrowserTab, css, open_tab }
import ../helpers {
  choose_bytes, choose_sheet, correct, open_animal, grazing, moves_in_doubt, open_ranch,
  preview_counts, stays, stored_text, strike_out,
}
import ../rules/fixture {
  Ranch, bad_sheet, first_sheet, north, small_ranch, south, two_cows, two_cows_sheet,
}

with test_tabs

fn pairs(tab: BrowserTab) -> List<Text> { tab.texts(css("#pairs tbody tr")) }

const tango_to_alba = "move,2027-02-03,Tango,,,,South,"

test "a file is previewed, asked about, recorded, and undone in one step" {
  tab = open_ranch(Ranch())
  choose_sheet(tab, first_sheet)
  expect preview_counts(tab) == [
    "To record: 3 arrivals, 1 birth, 3 moves and 1 test.",
    "Skipped as already in the book, or repeated: 0 rows.",
    "0 calves go with their mothers.",
  ]
  expect pairs(tab) == ["T2 007 Possible daughter 007's father may be T2. May 5, 2026 North"]
  expect not tab.is_visible(css("#all-clear")) and not tab.is_visible(css("#ignored"))

  tab.click("Record")
  expect tab.is_visible("Record this file, with 1 related pair?")
  tab.click(css("dialog button", text: "Cancel"))
  expect tab.is_disabled("Undo")
  tab.click("Record")
  tab.click("Record anyway")
  expect tab.is_visible("Recorded 3 arrivals, 1 birth, 3 moves and 1 test.")

  tab.click("007")
  expect tab.is_visible("T2 is the only possible father on record. No test has confirmed him.")
  expect tab.texts(css(".suitor .badge")) == ["Ruled out by test", "Possible"]
  expect tab.texts(css(".suitor small"))[1] == "With her 9 of 36 days"
  tab.click("Herd")
  tab.click("Undo")
  expect tab.is_visible("There are no animals in the book yet.") and tab.is_disabled("Undo")
}

test "a sheet that has been loaded has nothing to record but its new rows" {
  var ranch = Ranch()
  _ = ranch.load(first_sheet)
  tab = open_ranch(ranch)
  choose_sheet(tab, first_sheet)
  expect preview_counts(tab)[..2]
    == ["To record: nothing.", "Skipped as already in the book, or repeated: 8 rows."]
  expect tab.is_disabled("Record")

  tab.click("Cancel")
  choose_sheet(tab, "{first_sheet}\nsale,2026-12-01,T2,,,,,")
  expect preview_counts(tab)[..2]
    == ["To record: 1 sale.", "Skipped as already in the book, or repeated: 8 rows."]
  expect tab.texts(css("#all-clear")) == [
    "The records show no new related pair from 300 days ago, May 5, 2026, through today. Earlier days weren't checked, and unknown parents could still hide one.",
  ]
  tab.click("Record")
  tab.reload()
  expect tab.texts(css("tbody a")) == ["007", "C1", "T1"]
}

test "a file from a Spanish Excel is read from Herd, and can be canceled" {
  var ranch = small_ranch()
  ranch.apply(:rename_pasture(south, "La Cañada"))
  tab = open_ranch(ranch, address: "/herd")
  tab.click(css("main a", text: "Load a spreadsheet"))
  start = "Tag;Record;Date;Pasture;Notes\r\ntango;Move;3/2/2027; la ca"
  choose_bytes(tab, concat([start, [0xf1], "ada ;\"gate; broken\"\r\n"]))
  expect tab.texts(css("#ignored")) == ["Ignored column: Notes."]
  expect pairs(tab)
    == ["Tango Alba Possible daughter Alba's father may be Tango. Feb 3, 2027 La Cañada"]
  tab.click("Cancel")
  expect tab.is_disabled("Undo") and not tab.is_visible(css("#preview"))

  choose_bytes(tab, "{start.replace("2027", "27")}ñada")
  expect tab.texts(css("#bad-rows tbody tr")) == [
    "“3/2/27” isn't a date such as 2027-02-03 or 3/2/2027, with all four digits of its year. 1 2",
  ]
}

test "the preview counts the calves that go with their mothers" {
  var ranch = small_ranch()
  ranch.calve("Luna", "Nena", :female, "2026-10-01")
  tab = open_ranch(ranch)
  choose_sheet(
    tab,
    "birth,2026-10-05,Nene,M,,Sol\nmove,1/11/2026,Luna,,,,South\nmove,1/11/2026,Sol,,,,South",
  )
  expect preview_counts(tab)[2] == "2 calves go with their mothers."
}

test "with any bad row, nothing can be recorded" {
  tab = open_ranch(small_ranch())
  choose_sheet(tab, bad_sheet)
  expect tab.texts(css("#bad-rows tbody tr")) == [
    "No animal has the tag Lunna, in the book or in the file. 1 3",
    "There's no pasture called Norte. Add it in Pastures first. 1 4",
    "That day hasn't come yet. 1 5",
    "The birthday of Alba isn't the same in the book, or in another row. A file never corrects a record. 1 6",
    "Moro would be the confirmed father of Brisa, but castrated before that calf was conceived. 1 7",
  ]
  expect tab.is_disabled("Record") and not tab.is_visible(css("#counts"))
  tab.click("Pastures")
  expect grazing(tab, "North") == ["Luna", "Sol"]
}

fn moves_to_norte(count: Int) -> Text {
  List.filled_by(count, at => "move,{at + 1}/2/2027,Luna,,,,Norte,").join("\n")
}

test "a reason is given once, with its first ten rows, and the rest can be opened" {
  tab = open_ranch(small_ranch())
  choose_sheet(tab, "{moves_to_norte(12)}\nmove,1/2/2027,Lunna,,,,South,")
  expect tab.has_text(css("#preview .alert"), "The file has 13 bad rows,")
  expect tab.texts(css("#bad-rows tbody td")) == [
    "There's no pasture called Norte. Add it in Pastures first.",
    "12",
    "2, 3, 4, 5, 6, 7, 8, 9, 10, 11 Show 2 more",
    "No animal has the tag Lunna, in the book or in the file.",
    "1",
    "14",
  ]
  tab.click("Show 2 more")
  expect tab.texts(css("#bad-rows tbody td"))[2]
    == "2, 3, 4, 5, 6, 7, 8, 9, 10, 11, 12, 13 Show fewer"
}

test "a reason with just ten rows has none to open" {
  tab = open_ranch(small_ranch())
  choose_sheet(tab, moves_to_norte(10))
  expect tab.texts(css("#bad-rows tbody td"))[1..] == ["10", "2, 3, 4, 5, 6, 7, 8, 9, 10, 11"]
}

test "a file's moves are in the Daybook, where they can be struck out" {
  tab = open_ranch(small_ranch())
  choose_sheet(
    tab,
    ["North", "Pen", "North"].map(to => "move,2021-12-20,Nuevo,,,,{to},").join("\n"),
  )
  expect tab.is_visible(css("#all-clear"))
  tab.click("Record")
  tab.click("Alba")
  expect tab.is_visible("The father may be Tango, Moro or Nuevo.")
  expect tab.texts(css(".suitor small"))[2] == "With her 21 of 36 days"

  tab.click("Daybook")
  rows = css("tbody tr", showing: "Dec 20")
  expect tab.texts(rows)
    == ["North", "Pen", "North"].map(to => "Dec 20, 2021 Move Moved to {to} Nuevo")
  strike_out(tab, "Moved to Pen, 2021-12-20")
  expect tab.count(rows) == 2
}

test "a preview follows another tab's change, and what was agreed to never writes over one" {
  first = open_ranch(small_ranch())
  second = open_tab("/")
  choose_sheet(first, tango_to_alba)
  choose_sheet(second, "move,2027-02-01,Moro,,,,North,")
  first.click("Record")
  second.click("Record")
  first.click("Record anyway")
  expect first.is_visible(
    "The book has changed, so nothing was recorded. Look at the preview again."
  )

  choose_sheet(second, "move,2027-02-01,Nuevo,,,,South,\nmove,2027-02-10,Alba,,,,North,")
  second.click("Record")
  second.click("Record anyway")
  choose_sheet(second, tango_to_alba)
  expect pairs(first).size == 1
  second.click("Record")
  second.click("Record anyway")
  expect preview_counts(first)[0] == "To record: nothing."
  first.click("Pastures")
  expect grazing(first, "South") == ["Tango", "Nuevo", "Brisa"]
  expect grazing(first, "North") == ["Moro", "Alba", "Luna", "Sol"]
}

const nena_at_foot = "birth,2024-10-01,Nena,F,,Luna,\nmove,2025-03-20,Luna,,,,South"
const late_weaning = "move,2025-03-01,Nena,,,,Heifers\nmove,2026-12-01,Tango,,,,Heifers"
const whole_sheet = "{two_cows_sheet}\n{nena_at_foot}\n{late_weaning}"

const tango_and_nena =
  "Tango Nena Possible daughter Nena's father may be Tango. Dec 1, 2026 Heifers"

// The sheet was loaded before it had Nena's weaning, and has now been chosen again.
fn with_late_weaning() -> BrowserTab {
  var ranch = two_cows()
  _ = ranch.load(nena_at_foot)
  tab = open_ranch(ranch)
  choose_sheet(tab, whole_sheet)
  tab
}

test "a move that would overrule a late weaning is listed, and can be struck out" {
  tab = with_late_weaning()
  expect preview_counts(tab)[0] == "To record: 2 moves."
  expect moves_in_doubt(tab) == ["Nena Luna Mar 20, 2025 South"]
  expect tab.has_text(css("#moves-in-doubt"), "still stand, and could hide a related pair")

  tab.click("Strike them all out")
  expect moves_in_doubt(tab) == [] and pairs(tab) == [tango_and_nena]
  tab.click("Undo")
  expect moves_in_doubt(tab).size == 1 and pairs(tab) == [] and tab.is_disabled("Undo")
  tab.click("Redo")

  tab.click("Record")
  expect tab.is_visible("Record this file, with 1 related pair?")
  tab.click("Record anyway")
  tab.click("Pastures")
  expect grazing(tab, "Heifers") == ["Tango", "Nena"] and grazing(tab, "South") == ["Luna"]
  choose_sheet(tab, whole_sheet)
  expect preview_counts(tab)[0] == "To record: nothing." and moves_in_doubt(tab) == []
}

test "moves that were struck out stay so when the preview is canceled, until one undo" {
  tab = with_late_weaning()
  tab.click("Strike them all out")
  tab.click("Cancel")
  tab.click("Herd")
  tab.click("Nena")
  expect stays(tab) == ["North Oct 1, 2024 to today"]
  tab.click("Undo")
  expect stays(tab) == ["South Mar 20, 2025 to today", "North Oct 1, 2024 to Mar 19, 2025"]
}

test "a calf that a later row puts back with its mother isn't given the moves that she had" {
  apart =
    "birth,2026-10-05,Nene,M,,Sol\nmove,2026-11-01,Nene,,,,Heifers\nmove,2027-01-01,Sol,,,,South"
  all_rows = "{apart}\nmove,2026-11-10,Nene,,,,North"
  var ranch = two_cows(), at_once = two_cows()
  _ = ranch.load(apart)
  tab = open_ranch(ranch)
  choose_sheet(tab, all_rows)
  expect preview_counts(tab)[0] == "To record: 1 move."
  expect preview_counts(tab)[2] == "0 calves go with their mothers." and moves_in_doubt(tab) == []
  tab.click("Record")
  tab.click("Nene")
  expect stays(tab)[0] == "North Nov 10, 2026 to today"

  _ = at_once.load(all_rows)
  expect at_once.stays("Nene").ends_with("North 2026-11-10, South 2027-01-01")
}

test "a sheet that still has an animal's old tag makes a second animal" {
  tab = open_animal(two_cows(), "Tango")
  correct(tab, "Ear tag", "T2")
  choose_sheet(tab, two_cows_sheet)
  expect preview_counts(tab)[0] == "To record: 1 arrival and 1 move."
  tab.click("Record")
  tab.click("Pastures")
  expect grazing(tab, "Pen") == ["T2", "Tango"]
}

test "a file is asked about while a move is in doubt, and leaves it standing" {
  tab = with_late_weaning()
  saved = stored_text(tab)
  tab.click("Record")
  expect tab.is_visible("Record this file, with 1 move in doubt still standing?")
  tab.click(css("dialog button", text: "Cancel"))
  expect stored_text(tab) == saved and moves_in_doubt(tab).size == 1

  tab.click("Record")
  tab.click("Record anyway")
  choose_sheet(tab, whole_sheet)
  expect preview_counts(tab)[0] == "To record: nothing." and moves_in_doubt(tab) == []
  tab.visit("/herd/4")
  expect stays(tab)[..2] == ["South Mar 20, 2025 to today", "Heifers Mar 1, 2025 to Mar 19, 2025"]
}

test "a pair that striking out brings to light is listed, though Pastures then has it" {
  var ranch = two_cows()
  _ = ranch.load("{nena_at_foot}\nmove,2026-12-01,Tango,,,,North")
  tab = open_ranch(ranch)
  choose_sheet(tab, "move,2025-03-20,Nena,,,,North")
  tab.click("Strike them all out")
  expect pairs(tab) == [tango_and_nena.replace("Heifers", "North")]
}

test "a sheet that's loaded at once has no move in doubt" {
  tab = open_ranch(two_cows())
  choose_sheet(tab, whole_sheet)
  expect not tab.is_visible(css("#moves-in-doubt")) and pairs(tab) == [tango_and_nena]
}

test "a file with both a pair and moves in doubt asks about both, and fits a phone" {
  var ranch = small_ranch()
  _ = ranch.load(
    "birth,2026-10-05,Nene,M,,Sol\nmove,1/1/2027,Sol,,,,Pen\nmove,1/2/2027,Sol,,,,North"
  )
  tab = open_ranch(ranch)
  tab.resize(390, 800)
  choose_sheet(tab, "{tango_to_alba}\nmove,2026-12-01,Nene,,,,South")
  expect moves_in_doubt(tab) == ["Nene Sol Jan 1, 2027 Pen", "Nene Sol Feb 1, 2027 North"]
  expect not tab.overflows_horizontally(css("html, #preview, #preview :is(p, td, li)"))
  tab.click("Record")
  expect tab.is_visible(
    "Record this file, with 1 related pair and 2 moves in doubt still standing?"
  )
}

test "a load that finds no room isn't called recorded" {
  tab = open_ranch(small_ranch())
  tab.set_storage_full(true)
  choose_sheet(tab, "sale,2027-02-01,Nuevo")
  tab.click("Record")
  expect tab.is_visible(css("#unsaved")) and not tab.is_visible("Recorded 1 sale.")
}

test "a file can be loaded into the sample" {
  tab = open_tab("/")
  choose_sheet(tab, "sale,2027-03-01,T2")
  tab.click("Record")
  expect tab.is_visible("Recorded 1 sale.") and tab.is_visible("Start your own book")
}

test "the columns are explained, and the example loads as it is" {
  var ranch = Ranch()
  ranch.apply(:rename_pasture(north, "La Cañada, al fondo"))
  tab = open_ranch(ranch, address: "/load")
  expect tab.texts(css("tbody tr"))[1] == "birth sex, mother name It was born here on that date."
  tab.click("Download an example")
  choose_bytes(tab, tab.downloads()[0].text())
  expect preview_counts(tab)[0]
    == "To record: 3 arrivals, 1 birth, 2 moves, 2 tests, 1 castration, 1 sale and 1 death."
}

test "a preview fits a phone" {
  tab = open_ranch(small_ranch())
  tab.resize(390, 800)
  choose_sheet(tab, each(bad_sheet, moves_to_norte(12), tango_to_alba))
  expect tab.count(css("#preview tbody tr")) > 0
  expect not tab.overflows_horizontally(css("html, #preview, #preview :is(p, td, li)"))
}
