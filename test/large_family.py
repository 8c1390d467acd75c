#!/usr/bin/env python3
"""Times animals' pages in Chromium, in herds where each calf has some 80 or 90 possible fathers.

The bulls run all year in one pasture, and the calves are sold uncastrated at nine or ten months.
"""
import datetime, random, sys, time

sys.dont_write_bytecode = True
from browser import new_book

# The aim is three seconds. This leaves room for a slower machine, and for other scripts beside it.
MOST_SECONDS = 10
DAYS = 8 * 365


def rows_for(cows, sold_at):
    day = lambda n: datetime.date.today() + datetime.timedelta(n - DAYS)
    rows = [f"arrival,{day(0)},C{n},F,{day(-1000)},,North" for n in range(cows)]
    rows += [f"arrival,{day(0)},T{n},M,{day(-1000)},,North" for n in range(cows // 25)]
    births = [(d, n) for n in range(cows) for d in range(300 + n * 420 // cows, DAYS + 1, 420)]
    for i, (born, cow) in enumerate(sorted(births)):
        rows.append(f"birth,{day(born)},K{i},{'FM'[i % 2]},,C{cow},")
        if born + sold_at <= DAYS:
            rows.append(f"sale,{day(born + sold_at)},K{i},,,,")
    return rows


def timed(what, step):
    began = time.monotonic()
    step()
    seconds = time.monotonic() - began
    print(f"{seconds:.1f} s: {what}", flush=True)
    assert seconds < MOST_SECONDS, "that's too slow"


def drawn(tab, selector):
    tab.text(selector)
    tab.call("Runtime.evaluate", expression="new Promise(requestAnimationFrame)", awaitPromise=True)


def open_animal(tab, number):
    tab.click('a[href="/herd"]')
    tab.text('a[href="/load"]')
    tab.run(f"history.pushState(null, '', '/herd/{number}'); dispatchEvent(new Event('popstate'))")
    drawn(tab, "[role=treeitem]")


def press(tab, key):
    for kind in ["keyDown", "keyUp"]:
        tab.call("Input.dispatchKeyEvent", type=kind, key=key)


def open_last_branch(tab, level):
    press(tab, "End")
    drawn(tab, f'[role=treeitem][aria-level="{level}"][aria-expanded="false"]')
    press(tab, "ArrowRight")
    press(tab, "End")
    drawn(tab, f'[role=treeitem][aria-level="{level + 1}"]')


def check(tab, cows, sold_at, births, fathers):
    rows = rows_for(cows, sold_at)
    tab.click('a[href="/herd"]')
    tab.click('a[href="/load"]')
    tab.choose("herd.csv", "\n".join(["record,date,tag,sex,born,mother,pasture"] + rows))
    assert f"{births:,} births" in tab.text("#counts")
    tab.click("#preview .primary")
    tab.click("dialog.confirm .danger")
    tab.text('a[href="/load"]')

    # Animals are numbered from the oldest.
    last = cows + cows // 25 + births
    timed(f"the last calf of {cows} cows", lambda: open_animal(tab, last))
    assert tab.text("h1") == f"K{births - 1}"
    assert tab.run("document.querySelectorAll('.suitor .warning').length") == fathers
    mother = int(tab.run("document.querySelector('.window a').pathname").split("/")[-1])

    # Each step opens the youngest father of the last. The records end six generations back.
    tab.run("document.querySelector('[role=tree]').focus()")
    for generation in range(2, 6):
        timed(f"a branch {generation} generations back", lambda: open_last_branch(tab, generation))

    rng, arrivals = random.Random(cows), last - births
    others = {"its mother": mother, "an old bull": arrivals, "the calf before it": last - 1}
    for age in [250, 400, 1500]:
        number = last - births * age // (DAYS - 300) - rng.randrange(20)
        others |= {f"a calf born {age} days ago": number, f"another of {age} days": number + 1}
    for what, number in others.items():
        timed(what, lambda: open_animal(tab, number))


for herd in [(500, 300, 3121, 78), (800, 270, 4993, 95)]:
    with new_book(["North"]) as tab:
        check(tab, *herd)
