# Herd and Sire Book

A cattle register for a ranch where several bulls run with the cows. It counts back from each birth
to find the calf's possible fathers, carries them down the generations, and warns before a move puts
a bull with his likely daughters. It's a web page with no server, written in Stet, whose pages are
experimental.

    stet run --watch    # serves it at http://127.0.0.1:8080
    stet test           # some of the tests need Chromium
    stet prove
    stet release        # writes the site to site/dist

## Using it

It opens on a sample ranch. Choose **Start your own book**, add pastures and animals, and record
moves and births as they happen, or afterwards.

- **Pastures** draws the ranch on any day, and points out bulls who are with close relatives.
- **An animal's page** shows who was with its mother in the conception window. Record tests there.
- **Move** lists the certain and possible relatives that a group would meet, with the reason for
  each, and suggests bulls with no recorded tie.
- **Sires** sets every bull against every pasture of cows.
- **Herd** is the register, and **Daybook** is where a wrong record is struck out.

The book is kept only in the browser, which allows about 5 MB. The gear menu downloads and opens
backups. The last 30 changes can be undone, until the page is reloaded or another tab saves. If
the browser has no room for a change, the page says that it isn't saved, keeps it in the tab, offers
a backup, and has the browser ask before a reload.

## Open questions

The brief leaves these open, and a vet or the foreman should check the answers.

- **The conception window** is 265 to 300 days before the birth, with both ends included.
- **A bull** is a male from 240 days old, up to and including any day of castration. Warnings about
  a calf of either sex start 60 days before that age.
- **A close relative** is a first cousin or nearer: four steps through a shared ancestor. Half
  relations count, and go by the same names. Any tie, however distant, stops a suggestion.
- **Only a test makes a father certain,** even if he was the only bull there. A test may confirm a
  bull who was never recorded in the mother's pasture.
- **The day of a move** counts for the new pasture, so a second move that day replaces the first. A
  move in the past is checked only against who was there on that day.

## The rules

1. **Every animal is in exactly one pasture on any day,** from its birth or arrival to the day of its
   sale or death. A calf is born where its mother is. If its birth is recorded late, it's given her
   moves from its first 180 days.
2. **A bull remains a possible father if he shared the mother's pasture during the window, unless a
   test settles it.** If no bull is left, or the mother wasn't on record for the whole window, the
   father may also be an unknown bull.
3. **Unknown parentage is never presented as proof of being unrelated.** The most that the page says
   is "no recorded tie", and it says beside that why this isn't proof.

## What's proved

The rules are in site/src/rules, which has no vars or views.

- A book lists each animal that's on the ranch in one of its pastures, and never in two. An animal
  stays where it is until it's moved.
- Until a test confirms a father, the possible ones are exactly the bulls who shared the mother's
  pasture in the window and haven't been excluded. The list isn't taken as complete if it's empty or
  she was away for a day of it. Which males count as bulls is only tested.
- If two animals' family trees meet, however far back, the answer is never "no recorded tie", and if
  they meet within four steps, it's that they're close. No tie is made up, and a certain one uses
  only certain links. "No recorded tie" never claims that the trees are known past a gap that's
  marked in them. Gathering the whole book's parents and gaps into those trees is only tested.

## What's only tested

- Choosing whom to compare for a move or a pasture, and so the warnings and the suggestions.
- What each change does to the book. An audit refuses records that contradict each other, such as a
  repeated tag or two confirmed fathers, and it runs on every change and every backup that's opened.
- All that the page draws and says, and saving, undo and backups.

## Stet's parts

It uses the look, data_table, tree_view, undo, uploads, icons, dialog, toasts, menus, tooltips and
combobox. It leaves out tabs, since each screen has its own address; sortable, which drags one row
at a time, where a move is a group that's checked first; zoomable and panes, since the pastures
reflow to fit the screen; and shortcuts, since there are few commands.
