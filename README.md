# Herd and Sire Book

This is a cattle register for a ranch where several bulls run with the cows. It counts back from
each birth to find the calf's possible fathers, carries them down the generations, and warns before
a move puts a bull with his likely daughters. It's a web page with no server, and keeps the book in
the browser. It's written in Stet, whose pages are experimental.

To start it, run `stet run --watch` and open http://127.0.0.1:8080, where you'll see a sample ranch.
`stet release` writes the site to site/dist.

## An example

1. Choose **Start your own book**, name the ranch, and choose **Start**.
2. Use **Add a pasture** to add North, South and Pen.
3. Save these lines as herd.csv. In **Herd**, choose **Load a spreadsheet**, and then that file.

   ```csv
   record,date,tag,sex,born,mother,pasture
   arrival,2020-01-01,Luna,F,2017-10-01,,North
   arrival,2020-01-01,Tango,M,2017-10-01,,North
   arrival,2020-01-01,Moro,M,2017-10-01,,North
   arrival,2020-01-01,Nuevo,M,2017-10-01,,Pen
   move,2022-03-01,Tango,,,,Pen
   move,2022-03-01,Moro,,,,Pen
   birth,2022-10-01,Alba,F,,Luna,
   ```

4. The preview says "To record: 4 arrivals, 1 birth and 2 moves", and finds no related pair. Choose
   **Record**.
5. Choose Alba. Her page says "The father may be Tango or Moro", since both were with Luna when Alba
   was conceived.
6. In **Move**, pick Tango, and then North. The page warns that Alba is his possible daughter, and
   suggests only Nuevo.

Records can also be entered by hand, as they happen or afterwards. An animal's own page has its
ancestors, and is where you record a parentage test or correct its details. **Pastures** draws the
ranch on any day, **Sires** sets every bull against every pasture of cows, and **Daybook** is where
you strike out a wrong record. The gear menu has backups, and clears out old animals.

## The rules

### From the brief

1. **Every animal is in exactly one pasture on any day,** from its birth or arrival through the day
   of its sale or death. All of a day's moves are kept in order, and the last one gives its pasture.
   Each can be struck out alone. Moves after a sale or death count only if that's struck out.
2. **A bull remains a possible father if he shared the mother's pasture during the conception
   window, unless a test settles it.** The window is 265 to 300 days before the birth, with both
   ends. For this rule alone, each pasture that an animal arrived in or was moved into counts for
   that day, but the one that it woke up in and left doesn't. The father may also be an unknown bull
   if no bull is left, or if the mother wasn't on record for the whole window. Only a test makes a
   father certain, and it may confirm a bull who was never recorded with her.
3. **Unknown parentage is never presented as proof of being unrelated.** The most that the page says
   is "no recorded tie", and it says why that isn't proof.
4. **A bull is kept from his likely daughters.** Move lists the certain and possible close relatives
   that a move would bring together, and asks before recording a related pair. It suggests only
   bulls with no recorded tie, however distant, to any female of any age who'd be there during their
   stay.

### Bulls and relatives

5. **A bull is a male from 240 days old** through any day of castration. He isn't suggested on the
   day that he's castrated, is sold or dies.
6. **A close relative is a first cousin or nearer,** which is four steps through a shared ancestor.
   Half relations count, and go by the same names. A *related pair* is a close male and female who
   can each breed within 60 days, so warnings about a calf start at 180 days.
7. **A past move is checked on every day that each of the group would stay,** until it's next moved
   out or leaves the ranch, or else through today. Ages count as on each day, and a calf that would
   be born there counts as one of the group. Each pair is listed once, with its first day if that's
   after the move's. Relatives who couldn't breed are listed for the move's day alone.

### What the book refuses

8. **A confirmed father can't be castrated before his calf's window.** He may have been sold or have
   died by then, since he may be next door or his semen stored.
9. **No two of a cow's calves that were born here are 4 to 264 days apart.** A saved book that
   already breaks this rule or the last one still opens, and takes any change that adds no new case.
10. **A correction never undoes one that the foreman hasn't seen.** If the animal's details have
    changed since the form opened, it says so and saves nothing. No other change stops it, not even
    a new tag or name for the mother.

### A calf and its mother

A move is *shared* if the calf and its mother were both put in that pasture on that day. The book
can't tell whether the calf really made it, so the foreman decides whenever one comes into doubt.
The mother always keeps her own moves.

11. **A calf is born where its mother is, and goes with her through its first 180 days.** A birth
    that's recorded late is given her moves from those days, and Move offers to bring the calf
    along. A spreadsheet takes it along whenever it's in her pasture, even after a time apart,
    unless it has its own row that day. A calf that's born in the file follows her moves in the book
    too, but a skipped row takes along no calf that the book already has.
12. **Correcting a calf's mother or birthday works those moves out again,** up to the day that it
    first left her. Being moved with her on its birthday isn't leaving her. So a calf that had just
    her moves ends up as if its birth had been entered rightly, apart from any that the foreman
    keeps.
13. **A correction asks about the shared moves that an earlier birthday puts past the 180th day,**
    if the mother stays the same. They include a bought calf's, and those after it left her, was
    sold or died. The form saves once the foreman keeps or drops them all, and asks again if the
    list changes.
14. **A spreadsheet's preview lists the shared moves that its new rows put in doubt.** Those are the
    ones in a calf's first 180 days that it wouldn't have been given if the new rows had come first,
    as when its weaning is added late. They stand, and recording the file asks first, unless the
    foreman strikes them all out. That's a step of its own to undo, which stays if he then cancels.
    - A move is listed only if the file changes something between the two on or before its day, and
      doesn't give it to the calf in a row of its own.
    - A move after the mother's sale or death in a new row is listed, but one after the calf's
      isn't.
    - If the book already has the calf's own rows for a day, that day's moves are listed only if
      they leave it somewhere else, and then at every load.

### Spreadsheets

The page explains the columns, and has an example to download.

15. **A file is recorded whole or not at all,** as one step to undo. It never removes or rewrites a
    record, and can't record what would be refused by hand. Its preview follows the book, and a yes
    to an outdated one records nothing.
16. **Rows count as if they were entered by hand in date order,** and may name an animal from any
    other row. A test can't name a bull who was under 240 days old throughout the window, but it may
    exclude a steer who was castrated before it. A cell that a record has no use for is ignored. A
    row is bad if it has more cells than the first, or is a birth whose `born` and `date` differ.
17. **A row that the book has, or that repeats another, is skipped,** so loading a file again
    changes nothing. A known tag with other details is a bad row, but a blank name or mother
    contradicts nothing.
18. **One animal's moves on one day keep the file's order,** and the book's keep theirs. A new one
    goes after the book's, unless the file puts it before one of them. Of two in a row to the same
    pasture, the second is a repeat. A move to where the animal already is gets recorded, since an
    earlier move may be added later, though Move leaves such an animal out of its group.
19. **Each reason for a bad row is given once,** in the order of its first row, with a count and the
    first ten row numbers. The rest can be opened. Names that differ only in case make one reason.
20. **The preview lists each related pair that Pastures would newly point out** after the load, on
    any day from 300 days ago through today. If moves in doubt are struck out, it's worked out
    again, and also lists the pairs that Pastures didn't point out before that.

### Clearing out

21. **The animals that were sold or died before the chosen day go, with their records,** and no
    others do. They're then on no screen and in no later backup, and their tags are free. The day
    starts at 730 days ago, and can't be after today. The dialog first says how many would go, and
    offers a backup. Clearing out is one step to undo, and doing it again with the same day removes
    nothing, since a cow and her calf can go at once.
22. **Every animal that stays keeps its records, its possible fathers and its family tree.** So
    these stay too, however far back that leads, and each is listed with one reason:
    - The mother and the confirmed or possible fathers of an animal that stays are kept, and so is
      any bull whom its tests name. A bull may go if another is confirmed for each calf that he
      could have had.
    - A bull is kept if, in the 300 days before the chosen day, he shared a pasture with a female
      who hadn't left before that day. So a birth on or after it still finds all of its fathers.

## The limits

### Warnings

- **A bull who's put in with his daughters and taken out on one day isn't pointed out** by Pastures
  or by a preview, though that day can make him a possible father. Enter such moves in Move, which
  warns of the first one.
- **Move judges kinship by the book as it stands.** If a past move would itself make a bull a
  heifer's possible father, Move doesn't warn of it, and may suggest him. After recording a past
  move, look at Pastures on the days of that stay.
- **A preview doesn't check for pairs more than 300 days ago.** Use the slider in Pastures for
  those.

### Moves and corrections

- **A weaning that the book already has, and that a shared move overruled, isn't pointed out.** Nor
  is a move in doubt that was left standing. Otherwise, every load would ask about each calf that
  was ever brought back to its mother. Strike the calf out of that move in the Daybook.
- **A row that puts a calf back with its mother doesn't give it her later moves that the book
  already has,** though loading all the rows at once would, and the preview doesn't say so. Give the
  calf its own rows for those moves.
- **A calf doesn't follow its corrected mother after the day that the wrong one moved without it.**
  Check the Whereabouts on its page, and record the moves that it lacks.
- **Striking out a move misses an animal that had been sold or had died by then,** which makes the
  move after all if its sale or death is struck out. Strike out the sale or death first, or strike
  out the move again afterwards.
- **Striking one animal out of a large move takes a click for each of the others.** It may be
  quicker to strike out the whole move, and record it again without that animal.
- **Renaming a pasture or the ranch isn't checked against another tab,** so the last name that's
  saved stands. If it's the wrong one, rename it again.

### Old spreadsheets and cleared animals

- **A sheet that has an animal's old tag makes a second animal.** When you correct a tag, change it
  throughout the sheet too. If the sheet has just been recorded, undo that.
- **Some bad rows hide others.** A row can't be fully checked while the arrival or birth that it
  relies on is bad, and nothing after an unclosed quote can be read. Mend what's listed, and choose
  the file again.
- **A sheet that still has a cleared animal's rows brings it back,** and it comes back alive if its
  sale or death was entered by hand. The sheet is refused instead if it has that animal's sale or
  death and a later move, or if another animal now has the tag. Take those rows out of the sheet.
  Nothing lists the animals that go, so first note the old sales and deaths in the Daybook.
- **Later records are judged without the cleared animals,** and no page says that a father may be
  missing. The wrong bull can be called the only possible father if you then strike out a test, or
  record a birth or a move from before the chosen day. So bring the records up to date first, choose
  a day that's well in the past, and keep the backup.
- **A long message in the corner runs off the screen while the dialog for clearing out is open.**
  Cancel the dialog to read it.

### Storage and speed

- **The book is kept only in this browser, which allows about 5 MB.** Download a backup now and
  then. If there's no room for a change, the page says that it isn't saved, keeps it in the tab, and
  has the browser ask before a reload. Download the backup that it offers, and clear out old
  animals.
- **Only the last 30 changes can be undone,** and only until the page is reloaded or another tab
  saves. After that, strike out or correct the record, or open a backup.
- **A saved book that can't be read is set aside,** and can be downloaded from the gear menu. Open a
  backup in its place. If it fills over half of the storage, nothing more is saved until you've
  downloaded it and cleared the site's data.
- **A large book is slow.** The times below are from Chromium on a shared machine. Clearing out with
  the usual day cuts the larger book to 2.6 MB, where a change takes about 8 seconds.

  | The book | Its size | Opening it, or a change | A preview of its whole sheet |
  |-|-|-|-|
  | Eight years of 300 cows | 0.7 MB | about a second or less | 1 to 2 seconds |
  | Ten years of 1,500 cows | 4.4 MB | 10 to 25 seconds | 20 to 35 seconds |

- **Calves that are never weaned, castrated or sold make it much slower.** With ten years of 500
  such cows, Pastures takes 20 seconds, and planning a whole pasture's move takes 80. Both take
  under a second once the weanings, castrations and sales are recorded, so record those.

## What's proved, checked and tested

`stet prove` runs the proofs, and `stet test --scripts` runs the tests, some of which need Chromium.

### Proved

The proofs stop at the answers that the rules give to the screens. None says that an answer comes
quickly, or at all, and the limits on warnings above apply to them too.

- **No likely daughter is missed.** Say that a bull shared the pasture of a heifer's mother in the
  window, no test has excluded him or confirmed another, he's still a bull, and she's at least 180
  days old. Then a move that brings them together lists them, whichever is walking and whenever in
  that one's stay they meet. If they're together already, their pasture lists them. However young
  she is, he's never suggested for a pasture that she'd be in during his stay.
- **Each animal on the ranch is listed in one pasture, and never in two.** It begins in its first
  pasture, and stays where it is until it's moved.
- **The possible fathers are exactly those of rule 2,** and so are the cases in which the father may
  be unknown. Kinship is worked out from just those fathers and the book's mothers.
- **Two animals have "no recorded tie" exactly when their trees never meet.** They're close exactly
  when the trees meet within four steps, and certainly so when that takes only mothers and confirmed
  fathers. The closest tie is always given, no tie is made up, and the trees are never said to be
  known past an unknown parent.
- **Pastures, Move and a preview list exactly the related pairs that they should.** Pastures has
  those in each pasture. Move has those who'd be together with at least one there because of the
  move, and a preview has those that Pastures would newly point out. Both give each pair's first
  day. The length of each stay, the other close relatives and the suggested bulls are exact too.
- **A change does only what it says to the animals.** An accepted move puts all of its group in the
  destination, and striking one out removes only that one. A castration, sale or death stays until
  it's struck out. Apart from a calf's birthplace, only a correction alters an animal's details, and
  only if it gives the old ones as the book has them. Only adding puts an animal in, and only
  removing or clearing takes one out.
- **Correcting a birth alters only moves from the calf's first 180 days.** It gains only moves that
  the corrected mother made, and loses only moves that it shared with the former one. It's accepted
  only with an answer about exactly the outgrown moves. A calf that was born here and had just its
  mother's moves is left with the corrected mother's, and those that were kept.
- **A spreadsheet keeps every pasture, animal and record that the book has,** though a calf's
  birthplace may change. Striking out the moves in doubt removes just those moves from just those
  calves, and alters nothing else but birthplaces.
- **An accepted clearing leaves the pastures and exactly the animals that have to stay,** each with
  its records, its fathers and its ties. A calf that's born here on or after the day, to a cow in
  the book, gets the fathers that it would have had. A second clearing with that day removes
  nothing. All of this is about the book as the clearing leaves it.

### Checked at run time

Rules 8 and 9 are checked on every change and load. Those checks are proved to refuse every new
case, and nothing else.

An audit runs on every change, load and clearing, and on every saved book or backup that's opened.
It refuses records that contradict each other, such as a repeated tag or a calf that wasn't born
where its mother was. The audit itself is only tested. The proofs rely on it for there being no
second confirmed father, no castrated female, no move before an animal's arrival, and no date after
2199.

### Only tested

- All that the page draws, says and asks is only tested, including the family tree, the details and
  moves that a correction's form hands in, and never offering "no recorded tie" as proof. So are
  saving, undo and backups, with two tabs, full storage and an unreadable book.
- Tests show that valid changes and clearings are accepted. They also cover what's recorded for a
  new or corrected animal, the moves that a late calf is given, a corrected calf with moves of its
  own, that striking out a record restores the book, and changes to the pastures and the ranch's
  name.
- In Move, finding the calves that would be born there or left behind is only tested. So are each
  list's order, that no pair is listed twice, the line of descent that's given as a reason, and that
  "no recorded tie" doesn't say that less is known than is.
- For a spreadsheet, rules 11 and 14 to 19 are only tested, apart from what's listed as proved. So
  are the preview's counts, and its adding the pairs that are new since moves were struck out.
- For a clearing, the count and the list of reasons are only tested.

Fathers, kinship, warnings, suggestions and clearing out are also compared with a slow model on
randomly drawn books. Drawn spreadsheets are compared with entering their records by hand, and
sheets that are added to are compared with loading them at once.

## For a programmer

The rules and their claims are in site/src/rules, and the views are in the folders beside it. Start
at `apply` in rules/changes.stet, or at `load` in rules/loading.stet. A calf's going with its mother
is in rules/at_foot, which ages.stet introduces. The tests share the steps in helpers.tests and the
ranches in rules/fixture.tests, and test/large_sheet.py times a ranch of any size.

Of Stet's parts, the page uses the look, data_table, tree_view, undo, uploads, icons, dialog,
toasts, menus, tooltips and combobox. It leaves out tabs, since each screen has its own address, and
sortable, since a move is a group that's checked first and not one dragged row. It also leaves out
zoomable and panes, since the pastures reflow to fit, and shortcuts, since there are few commands.
