# Herd and Sire Book

A cattle register for a ranch where several bulls run with the cows. It counts back from each birth
to find the calf's possible fathers, carries them down the generations, and warns before a move puts
a bull with his likely daughters. It's a web page with no server, written in Stet, whose pages are
experimental.

    stet run --watch    # serves it at http://127.0.0.1:8080
    stet test           # some of the tests need Chromium, and --scripts times large ranches
    stet prove
    stet release        # writes the site to site/dist

## Using it

It opens on a sample ranch. Choose **Start your own book**, add pastures and animals, and record
moves and births as they happen, or afterwards.

- **Pastures** draws the ranch on any day, and points out bulls who are with close relatives.
- **An animal's page** shows who was with its mother in the conception window. Record tests there.
  Its Ancestors open a branch at a time, as far back as the records go.
- **Move** lists the certain and possible relatives that a group would meet, with the reason for
  each, and suggests bulls with no recorded tie.
- **Sires** sets every bull against every pasture of cows.
- **Herd** is the register, and **Daybook** is where a wrong record is struck out.
- **Load a spreadsheet**, in Herd and the gear menu, adds the records in a CSV file after a preview.
- **Clear out old animals**, in the gear menu, removes those that were sold or died long ago.

The book is kept only in the browser, which allows about 5 MB. The gear menu downloads and opens
backups. The last 30 changes can be undone, until the page is reloaded or another tab saves. If
the browser has no room for a change, the page says that it isn't saved, keeps it in the tab, offers
a backup, and has the browser ask before a reload. A saved book that can't be read is set aside, and
can be downloaded from the gear menu. If it fills over half of the storage, it can't be set aside, so
nothing more is saved until it's been downloaded and the site's data has been cleared.

With a move each month, eight years of a 500-cow herd take 1.2 MB, and a change takes half a second
in Chromium. Ten years of 1,500 cows take 4.5 MB, and a change takes four seconds. At that size,
planning a move that's months in the past can take a second.

The preview of 23,000 rows, which is eight years of 300 cows, takes half a second. It takes five if
no calf is ever weaned, castrated or sold, and about twelve for ten years of 1,500 cows. At that
size, striking out the moves in doubt and previewing again takes twenty, and the dialog for clearing
out takes under a second for each day that's tried. Its usual day clears some 6,000 of the 12,500
animals, and takes the book from 4.4 MB to 2.5 MB.

With eight years of 800 cows whose calves have 95 possible fathers each, any animal's page opens in
about a fifth of a second, and so does a branch of its Ancestors. Opening that book takes two seconds.

## Open questions

The ticket on calves' records leaves these open, and the foreman should check the answers.

- **A weaning that the book already has, and that a shared move overruled, isn't pointed out.** A
  preview lists only the moves that its own new rows put in doubt. Otherwise, every load would ask
  about each calf that was ever brought back to its mother.
- **Renaming a pasture or the ranch isn't taken as a correction,** so the last name that's saved
  stands, whichever tab it's from. Those forms have only the one field.

## The rules

1. **Every animal is in exactly one pasture on any day,** from its birth or arrival to the day of its
   sale or death. A calf is born where its mother is. If its birth is recorded late, it's given her
   moves from its first 180 days. If its mother or birthday is corrected, those are worked out
   again, up to the day that it first left her. Being moved with her on its birthday isn't leaving
   her. Moves after a sale or death count for nothing, unless that's struck out. All of an animal's
   moves on one day are kept, in the order recorded, and each can be struck out alone. It's in the
   last one's pasture for that day.
2. **A bull remains a possible father if he shared the mother's pasture during the window, unless a
   test settles it.** If no bull is left, or the mother wasn't on record for the whole window, the
   father may also be an unknown bull. For this rule alone, each pasture that a bull or a cow
   arrived in or was moved into counts for that day. One that it had been in since the day before,
   and left that morning, doesn't.
3. **Unknown parentage is never presented as proof of being unrelated.** The most that the page says
   is "no recorded tie", and it says beside that why this isn't proof.
4. **A bull is kept from his likely daughters.** Before a move, the page lists the certain and
   possible close relatives that it would bring together, and suggests only bulls with no recorded
   tie to the females who'd be there.
   - A past move is checked on every day that each of the group would stay there: until it's next
     moved out or leaves the ranch, or else through today. Ages count as on each day. Each pair is
     listed once, with its first day if that's after the move's.
   - A calf that would be born there because of its mother's move is checked as one of the group.
   - A bull is suggested only if he has no recorded tie to any female who'd be there during his own
     stay. The other close relatives are those of the move's day.
   - **Kinship is judged by the book as it stands before the move.** So if a past move would itself
     make a bull a calf's possible father, that tie shows only once the move is recorded.
5. **The conception window** is 265 to 300 days before the birth, with both ends included.
6. **A bull** is a male from 240 days old, up to and including any day of castration. He's suggested
   from that age, but not on the day that he's castrated, is sold or dies.
7. **Warnings about a calf** of either sex start at 180 days. A younger daughter stops a suggestion,
   but raises no warning.
8. **A close relative** is a first cousin or nearer: four steps through a shared ancestor. Half
   relations count, and go by the same names. Any tie, however distant, stops a suggestion.
9. **Only a test makes a father certain,** even if he was the only bull there. A test may confirm a
   bull who was never recorded in the mother's pasture.
10. **A confirmed father can't be castrated before his calf's window.** A castration, a test or a
    corrected birthday that would newly make it so is refused. A saved book that already has this
    still opens and takes other changes. His sale or death before the window is accepted, since he
    may be next door or his semen stored.
11. **No two of a cow's calves, born here, are 4 to 264 days apart.** A change that would newly make
    it so is refused. A saved book that already has this still opens and takes other changes.

## Correcting a record

1. **A correction never undoes one that the foreman hasn't seen.** If the animal's details aren't
   those that its form opened with, nothing is saved, and the form says that the record has changed.
   No other change to the book stops it, not even a new tag or name for the mother.
2. **If a calf's moves are exactly its mother's from its first 180 days, correcting its birth leaves
   it where entering the right birth would have,** apart from moves that the foreman keeps.
3. **The foreman decides on the moves that a calf has outgrown.** A move is shared if the calf and
   its mother were both put in that pasture on that day, and the book can't tell whether the calf
   really made it. If the mother is kept, and an earlier birthday puts shared moves of the calf's
   first 180 days past its 180th, the form lists them. It saves only once he's chosen to keep them
   all or drop them all, and asks again if the list changes. The mother keeps hers.
   - That includes those made after the calf first left her, and those of a bought calf.
   - It includes one after the calf's sale or death, which would count if that were struck out.

## Loading a spreadsheet

The page explains the columns, and has an example to download.

1. **A file is recorded whole or not at all,** as one step to undo. It never removes or rewrites a
   record, and can't record what would be refused by hand. Loading it again changes nothing. If
   the book changes, the preview is worked out again, and a yes to the old one records nothing.
2. **Rows count as if entered by hand in date order,** and may name an animal from any other row. A
   test can't name a bull who was under 240 days old throughout the window, whom its form doesn't
   offer. It may exclude a steer who was castrated before the window, though the form doesn't offer
   him either. A cell that a record has no use for is ignored, but a birth's `born` can't differ from
   its `date`. A row with more cells than the first is bad, since a comma may have split one.
3. **A row that the book already has is skipped,** and so is one that repeats another. A known tag
   with other details is a bad row. A blank name or mother contradicts nothing.
4. **One animal's moves on one day keep the file's order,** and those in the book keep theirs. A new
   one goes after the book's, unless the file puts it before one of them. Of two in a row to the
   same pasture, the second is a repeat. A row that moves an animal to where it already is gets
   recorded, though Move leaves such an animal out of its group. Dropping the row would put the
   animal in the wrong pasture once an earlier move was added.
5. **Through its first 180 days, a calf that's in its mother's pasture goes wherever the file moves
   her,** unless it has a row of its own that day. One born in the file follows her moves in the
   book too. One that's back in her pasture follows her again. A skipped row takes along no calf
   that's already in the book.
6. **Each reason for a bad row is given once,** in the order of its first row, with how many rows have
   it and their first ten numbers in the spreadsheet. The rest can be opened. Names that differ only
   in case make one reason. A row that names an animal whose own row is bad can't be fully checked
   until that's mended. A quote that's never closed is listed alone, since the rest of the file
   can't be read.
7. **The preview lists each related pair that Pastures would newly point out,** on any day from 300
   days ago through today, by the book as it would be after loading. A pair is new on a day if
   Pastures doesn't point it out on that day now. **Earlier days aren't checked,** and unknown
   parents could hide a pair.
8. **The preview lists each move that a calf shared with its mother in its first 180 days, and
   wouldn't have been given if the new rows had come first,** as when its weaning is added late. It
   leaves out one that the file gives the calf in a row of its own. These moves still stand, and
   could hide a pair. **Such a move may be a true one, which is why the foreman decides.**
   - He can strike them all out, for those calves alone, as its own step to undo, and the preview is
     then worked out again. Recording the file with some still listed asks first.
   - Striking them out may itself show a pair. So that preview also lists those that Pastures didn't
     point out before they were struck out.
   - A move is listed only if the file changes something between the two before it, or on its day.
     So a calf that was brought back to its mother isn't asked about at every load, and nor is a
     move that still stood when the file was recorded. That can be struck out in the Daybook.
   - If the book already has a calf's own rows for a day, none of that day's moves is listed unless
     it ends the day somewhere else, as when its mother was driven on from where it was weaned. Then
     they're listed at every load.
   - A move after a new row for the mother's sale or death is listed. One after the calf's isn't.

## Clearing out old animals

1. **The animals that were sold or died before the chosen day go, with their records,** unless they
   have to stay. The day starts at 730 days ago, and can't be after today.
2. **An animal that's still on the ranch, or left on or after that day, is never cleared.** Every
   animal that stays keeps all of its own records, its possible fathers and its family tree.
3. **So these have to stay,** however far back that leads, and each is listed with one reason:
   - the mother, the confirmed father or a possible father of an animal that stays;
   - a bull whom a test of an animal that stays has excluded;
   - a bull who, in the 300 days before the chosen day, shared a pasture with a female who hadn't left
     before that day. So a birth on or after it, whenever it's recorded, still finds all its fathers.
     The 300 days count back from the chosen day and not from today, so that the same day clears no
     more as time passes.
4. **A bull may go if a test has confirmed another father for each calf that he could have had,**
   unless a test names him too. If that test is struck out afterwards, he doesn't come back.
5. **Clearing out again with the same day removes nothing more.** A cow and her calf go together.
6. **It's one step to undo,** and the dialog first says how many would go, and offers a backup.
   Cleared animals are on no screen and in no later backup, and their tags are free. A record that's
   added, corrected or struck out later is judged without them, so a birth from before the chosen
   day that's recorded late may miss a possible father.
7. **A spreadsheet that still has their rows brings them back.** Take those rows out of it first. If
   one of their tags has been given to another animal, its old arrival or birth is a bad row.

## What's proved

The proofs are in site/src/rules, and stop at the answers that it gives to the screens. How the
screens ask for those answers and draw them is only tested. No proof says that an answer comes
quickly, or at all.

Every warning and suggestion below has two limits:

- It counts an animal only in the pasture where it ends the day. So a bull who's put in with his
  daughters and taken out on one day isn't pointed out by Pastures or by a spreadsheet's preview,
  though that day can make him a possible father.
- A move is judged by the book as it stands. If a past move would itself make a bull a heifer's
  possible father, Move doesn't warn of it, and may suggest him.

These are proved:

- **From the book to the warning** (safeguards.stet). Say that a bull shared the pasture of a
  heifer's mother in the window, no test has excluded him or confirmed another, he's still a bull,
  and she's at least 180 days old. Then a move that brings the two together lists them, whichever is
  walking, and on whichever day of that one's stay they meet. If they're together already, that
  pasture lists them. However young she is, he's never suggested for a pasture that she'd be in
  during his stay. Nor is a bull who's gone or castrated by the move's day.
- **Pastures.** A book lists each animal that's on the ranch in one of its pastures, and never in
  two. An animal begins in its first pasture, and stays where it is until it's moved.
- **Fathers.** Until a test confirms a father, the possible ones are exactly the bulls who shared the
  mother's pasture in the window, if only by arriving in it or being moved through it, and haven't
  been excluded. The father may also be unknown exactly when there's no such bull, or she was away
  for a day of the window.
- **Family trees.** Kinship is worked out from exactly the book's mothers and its confirmed and
  possible fathers, and every unknown parent is marked. The tree that's drawn on an animal's page is
  only tested.
- **Kinship.** Two animals have "no recorded tie" exactly when their trees never meet, however far
  back. They're close exactly when the trees meet within four steps, and certainly so exactly when
  that takes only mothers and confirmed fathers. The closest tie is always given, beside the certain
  one if it's closer, and no tie is made up. "No recorded tie" never claims that the trees are known
  past an unknown parent.
- **Warnings.** A related pair is a male and a female who are close, and can each breed within 60
  days. Pastures points out exactly the related pairs in each pasture. Move lists exactly those who'd
  be together in the destination, with at least one there because of the move, and gives their first
  day. "Other close relatives there" has the group's close relatives who couldn't breed with them on
  the move's day. How long each of the group would stay is proved. Finding the calves who'd be born
  there is only tested.
- **Suggestions** are exactly the ranch's bulls with no recorded tie to any female who'd be there
  during their own stay, apart from any who leave or are castrated on the move's day.
- **Changes.** A move that's accepted puts all of its group in the destination on that day, and
  changes no other move of anyone's, even on that day. Striking one out removes only that one. No
  change alters an animal's moves, tests, castration or exit except as it says, and a castration or
  an exit stays until it's struck out. Only a correction alters an animal's details, apart from a
  calf's birthplace, and only if it gives each of them as the book has it. That the form gives those
  that it opened with is only tested. Apart from clearing out, only a removal takes an animal out,
  and only adding puts one in.
- **Correcting a calf's mother or birthday** is the one other change that alters its moves, and only
  those of its first 180 days. It gains only moves that the corrected mother made, and loses only
  moves that it shared with the former one. It's accepted only with an answer about exactly the moves
  that the calf has outgrown. If a calf that was born here had just its mother's moves, it's left
  with just the corrected mother's from the corrected 180 days, and those that were kept. That the
  form shows the moves that it answers for is only tested.
- **Castrations.** No change that's accepted newly puts a confirmed father's castration before the
  calf's window. That's checked on every change, and the check is proved to refuse nothing else.
- **Twins.** No change that's accepted newly puts two of a cow's calves, born here, 4 to 264 days
  apart. That's checked in the same way.
- **Spreadsheets.** A load keeps every animal that the book has, with its details, tests, castration,
  exit and each of its moves, and keeps the pastures. Only a calf's birthplace may change, with its
  mother's moves. It goes through the same checks on castrations and twins as a change. What it
  adds, and the order of a day's moves, are only tested.
- **Striking out the moves in doubt,** when it's accepted, removes just those moves, from just those
  calves, and alters no other record but a birthplace. Finding them is only tested.
- **A preview's pairs** are exactly those that Pastures would point out after the load, and doesn't
  now, on some day from 300 days ago through today. Each has its first such day, that day's pasture
  and its kinship after the load. So a bull who'd be with his possible daughter in that time is
  listed if she's at least 180 days old, unless Pastures already points them out on that day.
  Adding those that are new since before moves were struck out is only tested.
- **Clearing out** (clearing_safeguards.stet), when it's accepted, leaves the pastures and exactly the
  animals that have to stay, each with all of its records. Those include every one that's still on
  the ranch, or left on or after the day. Each has the fathers that it had, and two of them are tied,
  close or certainly close just when they were. A calf that's born here on or after the day, to a cow
  in the book, gets the fathers that it would have had. A second clearing with the same day removes
  nothing. **All of this is about the book as the clearing leaves it.** If an earlier move is then
  recorded, or a test is struck out, a calf may miss a father who was cleared. That a sound day is
  accepted, the count, and the list of reasons are only tested.

## What's checked at run time

An audit runs on every change, load and clearing, and on every saved book or backup that's opened.
It refuses records that contradict each other, such as a repeated tag, two confirmed fathers, a
castrated female, or a calf that wasn't born where its mother was. The audit itself is only tested.
The proofs rely on it for there being no second confirmed father, no castrated female, no move
before an animal's arrival, and no date after 2199.

## What's only tested

- That valid changes are accepted, what's recorded for a new or corrected animal, the moves that a
  late calf is given, that a corrected one with moves of its own gets all that it should, that
  striking out a record restores the book, and the changes to pastures and the ranch's name.
- That "no recorded tie" doesn't say that less is known than is, the order of each list, that no
  pair is listed twice, the line of descent that's given as a reason, and which calves a move would
  leave behind.
- Reading a spreadsheet, which rows are bad or skipped, what the rest record, which calves go along,
  the preview's counts, that a file is recorded whole or not at all, that a second load changes
  nothing, that it records nothing that would be refused by hand, how bad rows are gathered by
  reason, which moves it puts in doubt, and that it brings back cleared animals.
- All that the page draws and says, including that it asks before a risky move, and that it never
  offers "no recorded tie" as proof.
- Saving, undo and backups, including with two tabs, with the browser's storage full, and with a
  saved book that can't be read.

Fathers, kinship, warnings, suggestions and clearing out are also compared with a slow model
(model.tests) on randomly drawn books (drawn.tests), and the planner's lists are read back from the
screen. Drawn spreadsheets are compared with entering their records by hand, a day at a time
(by_hand.tests), and sheets that are added to with the same sheets loaded at once (doubts.tests).

## Stet's parts

It uses the look, data_table, tree_view, undo, uploads, icons, dialog, toasts, menus, tooltips and
combobox. It leaves out tabs, since each screen has its own address; sortable, which drags one row
at a time, where a move is a group that's checked first; zoomable and panes, since the pastures
reflow to fit the screen; and shortcuts, since there are few commands.
