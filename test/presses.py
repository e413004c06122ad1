#!/usr/bin/env python3
"""Times every kind of press on the built site, in Chromium, since a page test has no real clock."""
import json
import sys
import time

from chromium import Tab, new_browser, take_turn

LIMIT_MS = 500
TRIES = 3  # A busy machine can hold up any press, but it won't hold up the same one every time.

# Of 120,000 tables of the top level, these took the longest to find a smallest firm repair for.
HARDEST = [
    """44 0 0 30 41 44 44  4 28 0 6 27 24 24  31 0 35 26 28 28 4  4 0 70 8 64 59 50
       46 48 63 32 1 1 47  46 52 0 38 49 0 44  55 65 66 36 2 53 6  23 1 8 20 23 26 28""",
    """2 3 33 43 38 36 29  0 38 18 0 34 26 33  41 39 6 38 36 0 26  74 54 35 0 7 42 3
       0 0 8 29 25 26 27  35 21 16 28 18 2 22  0 30 29 35 0 22 6  5 53 29 4 38 0 38""",
    """61 1 0 48 62 37 54  55 32 2 38 57 37 2  7 31 41 4 50 34 43  48 0 44 40 0 6 40
       0 7 8 21 29 29 25  55 28 0 38 6 4 49  0 34 66 56 79 53 7  41 23 37 0 38 25 33""",
]
VAST = "400000000 300000000 20  200000000 100000000 5  11 12 6"


def table_of(text, columns, is_blank=lambda count: count < 10):
    counts = [int(word) for word in text.split()]
    shape = {"rows": len(counts) // columns, "columns": columns}
    return {"shape": shape, "counts": counts, "is_blank": [is_blank(count) for count in counts]}


TABLES = {f"hard table {at + 1}": table_of(text, 7) for at, text in enumerate(HARDEST)}
TABLES["vast table"] = table_of(VAST, 3, lambda count: not 10 <= count <= 20)


def play(tab, name, table):
    """Plays a round of the table. Returns the longest that each press took, up to its drawing."""
    times = {}

    def press(label, selector=None):
        start = time.monotonic()
        if selector:
            tab.press_first(selector)
        else:
            tab.press(label)
        times[label] = max(times.get(label, 0), 1000 * (time.monotonic() - start))

    def protect():
        press("Protect this table")
        shown = tab.texts(".cell")  # Protect shows every count, even those of the blanks.
        assert shown == [str(count) for count in table["counts"]], f"{name} isn't on the sheet: {shown}"

    press("a blank", "[data-ink=blank]")
    press("Check my marks")
    press("a safe blank", "dd[data-outcome=rightly_left] button")
    press("Greatest", ".ends button:last-child")
    protect()
    while tab.run(f"{tab.button('Hint')}.ariaDisabled") != "true":
        press("Hint")
    for _ in tab.texts(".hinted"):
        press("a count", ".hinted[data-ink=published]")
    press("Check my repair")
    assert tab.texts("[data-grade=firm]"), f"{name}: the hints didn't make a firm repair"

    press("2. Review")
    press("3. Protect")
    for _ in tab.texts("[data-ink=published]"):
        press("a count", "[data-ink=published]")
    press("Check my repair")
    press("Next table")
    press("Last table")
    press("Check my marks")
    protect()
    press("Last table")
    return times


def time_presses():
    times = {}
    with new_browser() as browser:
        # The page ignores plain localStorage once it has saved, so each table has a site of its own.
        for site, (name, table) in enumerate(TABLES.items()):
            save = {"progress": {"level": 6}, "round": {"seed": 1, "level": 6, "table": table}}
            tab = Tab(browser, {"drill": json.dumps(save)}, site)
            times[name] = play(tab, name, table)
            tab.call("Page.close")
    return times


def main():
    take_turn(alone=True)
    best = {name: {} for name in TABLES}
    for _ in range(TRIES):
        for name, times in time_presses().items():
            best[name] = {press: min(ms, best[name].get(press, ms)) for press, ms in times.items()}
            slowest = max(best[name], key=best[name].get)
            print(f"{name}: the slowest press took {best[name][slowest]:.0f} ms ({slowest}).")
        if all(ms <= LIMIT_MS for times in best.values() for ms in times.values()):
            return
    sys.exit(f"That's over {LIMIT_MS} ms.")


main()
