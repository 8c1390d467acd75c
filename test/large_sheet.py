#!/usr/bin/env python3
"""Loads eight years of 300 cows into the built page, in Chromium, and times the preview.
Then it times adding a pasture, and clearing out the old animals.

For another ranch, run `stet build` and then: SITE=site/tmp/site test/large_sheet.py COWS YEARS [untidy]
"""
import datetime, random, sys, time

sys.dont_write_bytecode = True
from browser import Tab, new_book

MOST_SECONDS = 10
PASTURES = ["Pen", "Steers", "Heifers"] + [f"Potrero {n}" for n in range(1, 7)]


def rows_for(head, years, is_tidy):
    """Three mobs, moved seven times a year. An untidy ranch weans, castrates and sells nothing."""
    rng, rows = random.Random(1), []
    start = datetime.date.today() - datetime.timedelta(365 * years)

    def add(record, day, tag, sex="", born=None, mother="", pasture="", bull=""):
        date = lambda days: str(start + datetime.timedelta(days))
        if day <= 365 * years:
            rows.append([record, date(day), tag, sex, date(born) if born else "", mother, pasture, bull])

    mobs = [[f"C{n}" for n in range(mob, head, 3)] for mob in range(3)]
    bulls = [f"T{n}" for n in range(head // 25)]
    for mob, cows in enumerate(mobs):
        for cow in cows:
            add("arrival", 0, cow, "F", -1500, pasture=PASTURES[3 + 2 * mob])
    for bull in bulls:
        add("arrival", 0, bull, "M", -1200, pasture="Pen")

    heifers = {}
    for year in range(years):
        first = 365 * year
        # A bull who never meets a cow is the slowest to clear out, since each day has to be checked.
        add("arrival", first, f"Spare {year}", "M", first - 1200, pasture="Pen")
        add("sale", first + 364, f"Spare {year}")
        for mob, cows in enumerate(mobs):
            fields = PASTURES[3 + 2 * mob:5 + 2 * mob]
            for at, heifer in enumerate(heifers.pop((year, mob), [])):
                place = (year * 17 + at) % len(cows)
                add("sale", first + 5, cows[place])
                cows[place] = heifer
            for turn in range(7):
                field = fields[(7 * year + turn + 1) % 2]
                for cow in cows:
                    add("move", first + 10 + 50 * turn, cow, pasture=field)
                for bull in bulls[(mob + year) % 3::3]:
                    if turn < 3:
                        add("move", first + 10 + 50 * turn, bull, pasture=field if turn < 2 else "Pen")
            for cow in rng.sample(cows, len(cows) * 11 // 15):
                calf, sex, born = f"{year}-{len(rows)}", rng.choice("FM"), first + rng.randrange(300, 360)
                add("birth", born, calf, sex, mother=cow)
                if rng.randrange(20) == 0:
                    add("confirmed", born + 30, calf, bull=rng.choice(bulls))
                if not is_tidy:
                    continue
                add("move", first + 540, calf, pasture="Steers" if sex == "M" else "Heifers")
                kept = heifers.setdefault((year + 3, mob), [])
                if sex == "M":
                    add("castration", first + 540, calf)
                if sex == "F" and len(kept) < len(cows) // 6:
                    kept.append(calf)
                else:
                    add("sale", first + 800, calf)

    rng.shuffle(rows)
    return rows


class SheetTab(Tab):
    def preview(self, sheet):
        self.click('a[href="/herd"]')
        self.click('a[href="/load"]')
        began = time.monotonic()
        self.choose("herd.csv", sheet)
        shown, seconds = self.text("#preview"), time.monotonic() - began
        print(f"{seconds:.1f} s:", " ".join(shown.split())[:300], flush=True)
        assert seconds < MOST_SECONDS or len(sys.argv) > 1, "the preview is too slow"
        return shown

    def saved_size(self):
        return self.run("JSON.stringify(localStorage).length")

    def add_pasture(self):
        self.click('nav a[href="/"]')
        self.click(".fields + p button")
        self.text("dialog input")
        self.run("document.querySelector('dialog input').focus()")
        self.call("Input.insertText", text="Monte")
        began = time.monotonic()
        self.click("dialog .primary")
        self.text("[aria-label=Monte]")
        print(f"{time.monotonic() - began:.1f} s to add a pasture", flush=True)

    def open_clearing(self):
        self.click('[aria-label="The book"]')
        began = time.monotonic()
        self.click("[role=menuitem]:nth-of-type(5)")
        shown, seconds = self.text("#going"), time.monotonic() - began
        print(f"{seconds:.1f} s:", shown, flush=True)
        assert seconds < MOST_SECONDS or len(sys.argv) > 1, "the dialog is too slow"
        return shown


def check(tab):
    head, years = map(int, sys.argv[1:3] or (300, 8))
    rows = rows_for(head, years, "untidy" not in sys.argv)
    assert len(rows) >= 20_000 or len(sys.argv) > 1
    sheet = "record,date,tag,sex,born,mother,pasture,bull\n" + "\n".join(map(",".join, rows))

    moves = sum(row[0] == "move" for row in rows)
    assert f"{moves:,} moves" in tab.preview(sheet)
    tab.click("#preview .primary")
    tab.text("dialog.confirm")
    began = time.monotonic()
    tab.click("dialog.confirm .danger")
    tab.text('a[href="/load"]')
    print(f"{time.monotonic() - began:.1f} s to record it")
    again = tab.preview(sheet)
    assert "To record: nothing" in again and f"{len(rows):,} rows" in again
    tab.click("#preview > .row > button")

    misspelt = sum(row[6] == "Steers" for row in rows)
    if misspelt:
        refused = tab.preview(sheet.replace("Steers", "Stears"))
        assert refused.count("Stears") == 1 and f"Show {misspelt - 10:,} more" in refused
        tab.click("#preview > .row > button")

    tab.add_pasture()
    size, going = tab.saved_size(), int(tab.open_clearing().split()[0].replace(",", ""))
    began = time.monotonic()
    tab.click("dialog footer .danger")
    tab.text("body:not(:has(#going))")
    assert tab.open_clearing() == "No animals would go." and tab.saved_size() < size
    print(f"{time.monotonic() - began:.1f} s in all, from {size:,} bytes to {tab.saved_size():,}")
    tab.click("dialog footer button")
    assert f"{going:,} sales" in tab.preview(sheet)


with new_book(PASTURES, SheetTab) as tab:
    check(tab)
