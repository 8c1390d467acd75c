# Reviews

## 9 January 2027, at e65e965

One bug, and six gaps for the owner to decide on. Everything was seen in the built page, in Chromium.

### What was tried

- 82 drawn ranches, loaded as spreadsheets, against a model written for this review: fathers, the
  planner's pairs, that no suggested bull has a tie, and who's cleared or has to stay. Each was
  also loaded twice, loaded in two stages, cleared twice, undone, and brought back by its sheet.
  Nothing differed.
- The edges of the day for clearing out, a double click on it, a reused tag, clearing out with the
  storage full, and Back to a page after another tab had saved. Nothing was lost.
- Odd tags, names, separators, quotes, line endings and addresses, and another time zone.
- Ten years of 1,500 cows, and ranches whose bull calves stay with the cows past 240 days.

### Bug: a calf's page freezes the tab for a minute, and then crashes it

**Input.** One herd, with the bulls in all year, whose calves are sold uncastrated at nine to eleven
months. Start a book, add the pasture North, and load what this prints. Then open the first
animal in Herd, which is a newborn calf.

```python
import datetime
cows, sold_at = 800, 270
end = 8 * 365
day = lambda n: datetime.date.today() + datetime.timedelta(n - end)
print("record,date,tag,sex,born,mother,pasture")
for n in range(cows): print(f"arrival,{day(0)},C{n},F,{day(-1000)},,North")
for n in range(cows // 25): print(f"arrival,{day(0)},T{n},M,{day(-1000)},,North")
births = sorted((d, n) for n in range(cows) for d in range(300 + n * 420 // cows, end + 1, 420))
for i, (d, n) in enumerate(births):
    print(f"birth,{day(d)},K{i},{'FM'[i % 2]},,C{n},")
    if d + sold_at <= end: print(f"sale,{day(d + sold_at)},K{i},,,,")
```

**The right answer** is the calf's page, in a second or two. The book takes 1.2 MB, about a quarter
of the largest that README.md describes. That page is the only place to record the calf's test by
hand, or to correct it.

**What it did.**

| Cows | Sold at | Book | Opening a newborn calf |
|-|-|-|-|
| 500 | 235 days | 0.8 MB | 0.1 s |
| 300 | 270 days | 0.5 MB | 1 s |
| 500 | 270 days | 0.8 MB | 10 s |
| 500 | 300 days | 0.8 MB | 32 to 42 s |
| 500 | 330 days | 0.8 MB | the tab crashed after 65 s |
| 800 | 270 days | 1.2 MB | the tab crashed after 44 to 52 s, in all three tries |

It also crashed, after 58 s, on the ranch that test/large_sheet.py makes for `500 10 untidy`. Other
screens are slow on that ranch too, though they finish: Pastures took 20 s, Sires 49 s, and planning
a move of all of Potrero 1 to Potrero 3 took 88 s. Two other browsers were busy during that run.

### For the owner to decide

README.md allows each of these, but each could hurt. "The small ranch" is the tests' one.

1. **A sheet can bring a cleared bull back alive.** Load the small ranch from a sheet, record Nuevo's
   sale on 1 June 2024 by hand, clear him out, and load the same sheet. The preview says only
   "1 arrival". He's then in the Pen today, and Move suggests him. The dialog says that a sheet
   brings animals back, but not that they lose their sale. README.md says to take their rows out
   first, but nothing lists the animals that go.
2. **A preview says nothing of a bull who's with his daughters for part of a day.** In the small
   ranch, load two rows that move Moro to South and then to the Pen on 1 December 2026. It says "The
   records show no new related pair", though Brisa is his confirmed daughter, and Move warns of the
   first row. Such a day counts for fathers: with the rows on 20 March 2026, he's the only possible
   father of a calf that Brisa has on 1 January 2027.
3. **A past move gets the all-clear, though it puts a bull with the daughter that it gives him.** Cow
   C, in North, had heifer K on 1 October 2025, and bull B is in the Pen. Plan B's move to North on
   1 December 2024. Move says that he meets no close relative "on any day of this stay", suggests
   him, and records it without asking. Pastures then warns of B and K at once.
4. **After a clearing, the wrong bull can be called "the only possible father on record".** Nothing on
   the calf's page says that another was cleared.
   - In the small ranch, confirm Moro as Alba's father, sell Tango on 1 June 2024, and clear out.
     Strike out the test. Moro, who was there for 9 days, is the only one. Tango was there for 36.
   - Cow C and bull B are in North, and bull A is in South until he's sold on 1 December 2024. Clear
     out, and then record C's move to South on 1 June 2024, and her calf on 10 March 2025. B is the
     only one. Without the clearing it's "A or B", and that birth is after the chosen day.
   - Clear out through today, and then record yesterday's birth. A bull who was with the mother
     until his sale 301 days ago is missed.
5. **A sheet that loaded cleanly can be refused after a clearing.** Load the small ranch with a move
   of Nuevo on 1 July 2024. Add a row for his death on 1 June 2024, and load that. Clear him out.
   The same sheet now has a bad row, "Nuevo wasn't on the ranch that day", and can't be recorded.
6. **A large book was much slower than README.md says.** On the ranch that test/large_sheet.py makes
   for `1500 10`, adding a pasture took 22 s, where README.md gives four for a change. Part of that
   is the machine, on which the script's own figures were two to three times README.md's.

Also, while the dialog for clearing out is open, a long toast runs off the edge of the screen.

## 9 January 2027, second review, at 96eba43

Three bugs, all in **Correct the record**, and five gaps for the owner to decide on. Everything was
seen in the built page, in Chromium. The first review's bug and gaps weren't tried again.

### What was tried

The first review worked mostly through spreadsheets and clearing out. This one went by the forms.

- Births that were entered wrongly and corrected, against the same births entered rightly. Records
  that came late or were struck out, and a sheet that's loaded again after a change by hand.
- Some 11,000 random clicks and entries in two tabs, with undo, Back and clearing out. Nothing panicked.
- Dates and mothers typed at the keyboard, and Herd's selection across pages, searches and sales.
- Backups that were cut short, empty or reformatted, an unreadable saved book, a new book and its
  undo, and killing the browser just after a save. Nothing was lost.
- A clock that's wrong by days or by centuries, and a phone's width. Every screen tried was drawn.
- Sires, Herd, Daybook and Move on the ranches that test/large_sheet.py makes for `500 8` and
  `1500 10`, with a group of 866 and its other close relatives. Each took a second or less. Opening
  the larger book took 12 s.

Each case below starts from a new book with North, South, Pen and Heifers, and this sheet:

    record,date,tag,sex,born,mother,pasture
    arrival,2020-01-01,Luna,F,2017-10-01,,North
    arrival,2020-01-01,Sol,F,2017-10-01,,North
    arrival,2020-01-01,Tango,M,2017-10-01,,North
    move,2024-03-01,Tango,,,,Pen

### Bug 1: a corrected birthday leaves a move that nobody recorded, and her father is then suggested

**Input.** Add the row `move,2025-12-01,Luna,,,,South` to the sheet. Record the birth of Luna's heifer
Nena with the wrong year, on 1 October 2025. Correct it to 1 October 2024. Plan Tango's move to North.

**The right answer** is that Nena is in North, and Move warns that she's Tango's possible daughter.
That's what it does if the right year is entered at first. She was 14 months old when Luna moved,
and was never recorded as going. Rule 1 says that the moves that a late calf was given are worked
out again, and the form says so too.

**What it did.** Nena keeps the move of 1 December 2025, and is in South today. Move gives the
all-clear, lists Tango under "Bulls with no recorded tie", and records the move without asking.
Pastures doesn't warn either, though Nena's page calls him her only possible father on record.

### Bug 2: a calf that was moved on its birthday goes on following the wrong cow

**Input.** Record Nena's birth to Luna on 1 December 2025. Move both to South on that day, and both
to the Pen on 1 January 2026. Correct Nena's mother to Sol, who has never left North.

**The right answer** is that Nena is in North with Sol. By rule 1 her moves are worked out again up
to the day that she first left Luna, and she never did. A calf that's born a day before the move to
South does lose that move.

**What it did.** It accepts the correction, keeps both moves, and has Nena in the Pen with Luna and
Tango. Correcting her birthday to 2 December instead is refused: "Nena would have a record from a
day off the ranch."

### Bug 3: a correction silently undoes one that another tab has saved

**Input.** Record Nena's birth to Luna on 1 October 2024, and open her Correct the record. In a second
tab, correct her mother to Sol, and save. In the first, type only the name Estrella, and save.

**The right answer** is that Sol is still her mother, or that the first tab says that the record has
changed, as a spreadsheet's preview does.

**What it did.** It says "Saved in the book", and her mother is Luna again. A corrected birthday is
lost in the same way.

### For the owner to decide

README.md allows each of these, or doesn't say, but each could hurt.

1. **A weaning that's added to a sheet late is overruled, and the preview then misses a pair.** Add
   Nena's birth to Luna on 1 October 2024, and Luna's move to South on 20 March 2025, and load it.
   Then add Nena's move to Heifers on 1 March 2025, and Tango's on 1 December 2026, and load it again.
   Nena is in South, by the move that she was given with Luna, and the preview says "no new related
   pair". The same sheet, loaded once, has her in Heifers and warns of Tango. The page invites adding
   to one sheet, and its preview has nothing like Move's "Later moves still stand".
2. **A new ear tag lets the old sheet make a second animal.** In the tests' small ranch, loaded from a
   sheet, correct Tango's tag to T2, and load the sheet again. The preview says only "1 arrival and 2
   moves". Alba's father may then be "T2, Moro or Tango".
3. **A calf doesn't follow its corrected mother if the wrong one had moved without it.** Record Nena's
   birth to Luna on 1 November 2025. Move Luna alone to South on 1 December, and Sol to the Pen on
   1 January. Correct the mother to Sol, and Nena stays in North with neither. Rule 1 says so, but
   the form says only that her moves "are worked out again".
4. **A move that was struck out can come back for one animal.** Move Luna and Sol to another pasture
   on 1 June 2026, and then record Sol's death on 1 May. Strike out the move, which now lists only
   Luna, and then the death. Sol has made the move.
5. **Striking one animal out of a large move takes a click for each of the others.** The dialog opens
   with all of them ticked, 188 on the ranch of 500 cows, and has no way to untick them all.
