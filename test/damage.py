#!/usr/bin/env python3
"""Damages the save in ways that a page test can't, whose texts are valid and whose storage is endless."""
import itertools

from chromium import Tab, check

TABLE_LOST = "Your saved table couldn’t be read, so here’s a new one. Your record is safe."
KEY = 'Object.keys(localStorage).find(key => key.endsWith("drill"))'
HALF_A_PAIR = r'text.replace("[38", "[\ud80038")'


def damage(tab, script):
    """Replaces the save by what the script makes of its `text`."""
    tab.run(f"""{{
        const key = {KEY}, text = localStorage[key];
        localStorage[key] = {script};
        if (localStorage[key] == text) throw "that did no damage";
    }}""")


def reviewed(tab):
    return [text.split(" reviewed")[0] for text in tab.texts(".overall")]


def after_one_table(browser):
    tab = Tab(browser)
    tab.press("B2", "Check my marks")
    return tab


def an_open_page_saves_over_half_a_pair(browser):
    tab = after_one_table(browser)
    damage(tab, HALF_A_PAIR)
    tab.press("Next table")
    tab.mark_a_blank()
    tab.press("Check my marks")
    assert tab.messages() == [], tab.messages()
    tab.reload()
    assert reviewed(tab) == ["2 tables"] and tab.messages() == []


def a_page_that_opens_on_half_a_pair_saves_again(browser):
    tab = after_one_table(browser)
    damage(tab, HALF_A_PAIR)
    tab.reload()
    assert reviewed(tab) == ["1 table"] and tab.messages() == [TABLE_LOST]
    mark = tab.mark_a_blank()
    assert tab.messages() == [TABLE_LOST], tab.messages()
    tab.reload()
    assert tab.texts(".cell[aria-pressed=true]") == [mark]
    tab.press("Start over", "Erase my record")
    tab.reload()
    assert reviewed(tab) == [] and tab.messages() == []


# Each is a script. `room()` is how many more characters the browser would store.
SCRAPS = [
    r'"\ud800"',
    r'"\udfff"',
    r'"\0\ufeff\uffff\ufffd\ud83d\ude00"',
    '"x".repeat(room() - 1200)',  # One more small save would fit beside this, but not a large one.
    '"é".repeat(room())',
    '" ".repeat(room())',
]

# A scrap goes in the table, in the record, or in a field that the page doesn't know or miss.
PLACES = [
    'text.replace("[38", `[${scrap}38`)',
    "scrap + text",
    """text.replace('"returns"', `"returns${scrap}"`)""",
]

ROOM = """const room = () => 5 * 2 ** 20 - Object.entries(localStorage).flat().join("").length"""


def she_saves_again_whatever_the_damage(browser):
    """Whatever the page makes of the damage, what it shows after her next presses is saved."""
    first = after_one_table(browser)
    plain_save = {"drill": first.run(f"localStorage[{KEY}]")}
    failures = []
    for site, (scrap, place, is_plain) in enumerate(itertools.product(SCRAPS, PLACES, [False, True]), 1):
        tab = Tab(browser, plain_save, site)
        if not is_plain:
            tab.press("Protect this table")
        damage(tab, f"(() => {{ {ROOM}; const scrap = {scrap}; return {place} }})()")

        # The timings and the ways on take turns, so that each scrap meets all of them.
        if site % 3 != 0:
            tab.reload()
        if site % 4 < 2 and reviewed(tab):
            tab.press("Start over", "Erase my record")
        tab.press(next(text for text in tab.texts("button") if text.startswith(("Skip", "Next table"))))
        tab.mark_a_blank()
        shown, messages = tab.texts(".page"), tab.messages()
        tab.reload()
        if messages or tab.texts(".page") != shown:
            failures.append(f"{scrap} as {place}{' in plain localStorage' * is_plain}: {messages}")
        tab.call("Page.close")
    assert not failures, "\n".join(["", *failures])


check(
    an_open_page_saves_over_half_a_pair,
    a_page_that_opens_on_half_a_pair_saves_again,
    she_saves_again_whatever_the_damage,
)
