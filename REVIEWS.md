# Reviews

## 9 January 2027, at e65e965

One bug, and six gaps for the owner to decide on. Everything was seen in the built page, in Chromium.

### What was tried

- 82 drawn ranches, loaded as spreadsheets, against a model written for this review: fathers, the
  planner's pairs, that no suggested bull has a tie, and who's cleared or has to stay. Each was
  also loaded twice, loaded in two stages, cleared twice, undone, and brought back by its sheet.
  Nothing differed.
- The edges of the day for clearing out, a double click on it, a reused tag, clearing out with the
  storage full, and Back to a page after another tab had saved. Nothing was lost.
- Odd tags, names, separators, quotes, line endings and addresses, and another time zone.
- Ten years of 1,500 cows, and ranches whose bull calves stay with the cows past 240 days.

### Bug: a calf's page freezes the tab for a minute, and then crashes it

**Input.** One herd, with the bulls in all year, whose calves are sold uncastrated at nine to eleven
months. Start a book, add the pasture North, and load what this prints. Then open the first
animal in Herd, which is a newborn calf.

```python
import datetime
cows, sold_at = 800, 270
end = 8 * 365
day = lambda n: datetime.date.today() + datetime.timedelta(n - end)
print("record,date,tag,sex,born,mother,pasture")
for n in range(cows): print(f"arrival,{day(0)},C{n},F,{day(-1000)},,North")
for n in range(cows // 25): print(f"arrival,{day(0)},T{n},M,{day(-1000)},,North")
births = sorted((d, n) for n in range(cows) for d in range(300 + n * 420 // cows, end + 1, 420))
for i, (d, n) in enumerate(births):
    print(f"birth,{day(d)},K{i},{'FM'[i % 2]},,C{n},")
    if d + sold_at <= end: print(f"sale,{day(d + sold_at)},K{i},,,,")
```

**The right answer** is the calf's page, in a second or two. The book takes 1.2 MB, about a quarter
of the largest that README.md describes. That page is the only place to record the calf's test by
hand, or to correct it.

**What it did.**

| Cows | Sold at | Book | Opening a newborn calf |
|-|-|-|-|
| 500 | 235 days | 0.8 MB | 0.1 s |
| 300 | 270 days | 0.5 MB | 1 s |
| 500 | 270 days | 0.8 MB | 10 s |
| 500 | 300 days | 0.8 MB | 32 to 42 s |
| 500 | 330 days | 0.8 MB | the tab crashed after 65 s |
| 800 | 270 days | 1.2 MB | the tab crashed after 44 to 52 s, in all three tries |

It also crashed, after 58 s, on the ranch that test/large_sheet.py makes for `500 10 untidy`. Other
screens are slow on that ranch too, though they finish: Pastures took 20 s, Sires 49 s, and planning
a move of all of Potrero 1 to Potrero 3 took 88 s. Two other browsers were busy during that run.

### For the owner to decide

README.md allows each of these, but each could hurt. "The small ranch" is the tests' one.

1. **A sheet can bring a cleared bull back alive.** Load the small ranch from a sheet, record Nuevo's
   sale on 1 June 2024 by hand, clear him out, and load the same sheet. The preview says only
   "1 arrival". He's then in the Pen today, and Move suggests him. The dialog says that a sheet
   brings animals back, but not that they lose their sale. README.md says to take their rows out
   first, but nothing lists the animals that go.
2. **A preview says nothing of a bull who's with his daughters for part of a day.** In the small
   ranch, load two rows that move Moro to South and then to the Pen on 1 December 2026. It says "The
   records show no new related pair", though Brisa is his confirmed daughter, and Move warns of the
   first row. Such a day counts for fathers: with the rows on 20 March 2026, he's the only possible
   father of a calf that Brisa has on 1 January 2027.
3. **A past move gets the all-clear, though it puts a bull with the daughter that it gives him.** Cow
   C, in North, had heifer K on 1 October 2025, and bull B is in the Pen. Plan B's move to North on
   1 December 2024. Move says that he meets no close relative "on any day of this stay", suggests
   him, and records it without asking. Pastures then warns of B and K at once.
4. **After a clearing, the wrong bull can be called "the only possible father on record".** Nothing on
   the calf's page says that another was cleared.
   - In the small ranch, confirm Moro as Alba's father, sell Tango on 1 June 2024, and clear out.
     Strike out the test. Moro, who was there for 9 days, is the only one. Tango was there for 36.
   - Cow C and bull B are in North, and bull A is in South until he's sold on 1 December 2024. Clear
     out, and then record C's move to South on 1 June 2024, and her calf on 10 March 2025. B is the
     only one. Without the clearing it's "A or B", and that birth is after the chosen day.
   - Clear out through today, and then record yesterday's birth. A bull who was with the mother
     until his sale 301 days ago is missed.
5. **A sheet that loaded cleanly can be refused after a clearing.** Load the small ranch with a move
   of Nuevo on 1 July 2024. Add a row for his death on 1 June 2024, and load that. Clear him out.
   The same sheet now has a bad row, "Nuevo wasn't on the ranch that day", and can't be recorded.
6. **A large book was much slower than README.md says.** On the ranch that test/large_sheet.py makes
   for `1500 10`, adding a pasture took 22 s, where README.md gives four for a change. Part of that
   is the machine, on which the script's own figures were two to three times README.md's.

Also, while the dialog for clearing out is open, a long toast runs off the edge of the screen.
