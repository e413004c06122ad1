#!/usr/bin/env python3
"""Kills the browser five seconds after a change, or clears localStorage, and opens the page again."""
import json
import shutil
import time

from chromium import Tab, check, expect

# An earlier page wrote this to plain localStorage. It's at level 4, with one clean table, A1 hidden
# and a last table.
PLAIN_SAVE = (
    '{"progress":{"level":4,"tables":1,"clean_run":1,"flawed_run":0,"false_alarms":0,'
    '"repairs":{"firm":0,"thin":0,"refused":0},'
    '"lone":{"overall":{"caught":4,"missed":0},"recent":[{"caught":4,"missed":0}]},'
    '"chain":{"overall":{"caught":2,"missed":0},"recent":[{"caught":2,"missed":0}]},'
    '"zero":{"overall":{"caught":0,"missed":0},"recent":[]}},'
    '"round":{"seed":2138814077,"level":4,"table":{"shape":{"rows":6,"columns":6},"counts":['
    "43,1,27,45,40,48,41,25,26,1,5,2,41,8,6,49,39,48,52,7,35,55,41,50,58,4,35,65,2,7,8,20,23,8,7,8],"
    '"is_blank":[false,true,false,false,false,false,false,false,false,true,true,true,'
    "false,true,true,false,false,false,false,true,false,false,false,false,"
    "false,true,false,false,true,true,true,false,false,true,true,true]},"
    '"stage":"protect","marks":[13,14,19,25,30,1],"extras":[0],'
    '"is_repair_counted":false,"returns":0,"was_scored_earlier":false},'
    '"last":{"seed":959684069,"level":4,"table":{"shape":{"rows":6,"columns":6},"counts":['
    "2,39,4,6,35,28,44,3,20,29,44,3,37,43,17,25,34,2,34,48,25,2,44,35,41,7,21,7,7,33,26,30,14,14,0,5],"
    '"is_blank":[true,false,true,true,false,false,false,true,false,false,false,true,'
    "false,false,false,false,false,true,false,false,false,true,false,false,"
    "false,true,false,true,true,false,false,false,false,false,true,true]},"
    '"stage":"spot","marks":[],"extras":[],'
    '"is_repair_counted":false,"returns":0,"was_scored_earlier":false}}'
)


def crash(browser):
    time.sleep(5)
    browser.kill()
    browser.start()


def three_tables_and_a_mark_outlast_a_crash(browser):
    tab = Tab(browser)
    for _ in range(3):
        third = tab.texts(".cell")
        tab.mark_a_blank()
        tab.press("Check my marks", "Next table")
        time.sleep(3)  # Chromium writes the first five seconds promptly, and then waits a minute.
    mark = tab.mark_a_blank()
    before = tab.texts(".page")
    crash(browser)

    tab = Tab(browser)
    expect(lambda: tab.texts(".page"), before)
    assert tab.texts(".overall")[0].startswith("3 tables reviewed")
    assert tab.texts(".cell[aria-pressed=true]") == [mark] and tab.messages() == []
    tab.press("Last table")
    assert tab.texts(".cell") == third and "has been scored already" in tab.texts(".panel")[0]


def a_plain_save_opens_and_start_over_outlasts_a_crash(browser):
    Tab(browser, {"drill": PLAIN_SAVE})
    browser.close()
    browser.start()

    tab = Tab(browser)
    assert tab.texts(".ladder p") == ["Level 4: chains of 5 steps\n1 more clean table to move up"]
    assert tab.texts(".tally") == ["Also hidden: A1"] and "Last table" in tab.texts("button")
    assert tab.texts(".cell")[:6] == ["43", "1", "27", "45", "40", "48"] and tab.messages() == []
    tab.press("Start over", "Erase my record")
    crash(browser)

    tab = Tab(browser)
    expect(lambda: tab.texts(".ladder strong"), ["Level 1: chains of 2 steps"])
    assert tab.texts(".overall") == [] and "Last table" not in tab.texts("button")
    assert tab.messages() == []


def a_moved_save_outlasts_an_earlier_page_and_cleared_storage(browser):
    def plain_save(tables, which):
        save = json.loads(PLAIN_SAVE)
        return json.dumps({"progress": save["progress"] | {"tables": tables}, "round": save[which]})

    tab = Tab(browser, {"drill": plain_save(7, "last")})
    mark = tab.mark_a_blank()
    before = tab.texts(".page")
    assert tab.texts(".overall")[0].startswith("7 tables reviewed")
    assert tab.texts(".cell[aria-pressed=true]") == [mark] and tab.messages() == []

    tab.run(f"localStorage.drill = {json.dumps(plain_save(9, 'round'))}")
    tab.reload()
    assert tab.texts(".page") == before

    tab.run("localStorage.clear()")
    tab.reload()
    expect(lambda: tab.texts(".page"), before)


# From PLAIN_SAVE, these make every kind of change that there is.
CHANGES = [
    ["A2"],
    ["Check my repair"],
    ["2. Review"],
    ["Last table"],
    ["A1"],
    ["Check my marks"],
    ["Protect this table"],
    ["Skip"],
    ["Level 2"],
    ["Start over", "Erase my record"],
]


def every_change_outlasts_the_worst_crash(browser):
    """Each site stops after one more of the changes. The crash takes all that's new in localStorage."""
    sites = range(len(CHANGES))
    for site in sites:
        Tab(browser, {"drill": PLAIN_SAVE}, site)
    browser.close()
    local_storage, as_it_was = f"{browser.profile}/Default/Local Storage", f"{browser.profile}/copy"
    shutil.copytree(local_storage, as_it_was)
    browser.start()

    tabs = [Tab(browser, site=site) for site in sites]
    for at, labels in enumerate(CHANGES):
        for tab in tabs[at:]:
            before = tab.texts(".page")
            tab.press(*labels)
            assert tab.texts(".page") != before, f"{labels} changed nothing"
    pages = [tab.texts(".page") for tab in tabs]

    time.sleep(5)
    browser.kill()
    shutil.rmtree(local_storage)
    shutil.move(as_it_was, local_storage)
    browser.start()
    for site, page in enumerate(pages):
        tab = Tab(browser, site=site)
        expect(lambda: tab.texts(".page"), page, f"after {CHANGES[site]}")


check(
    three_tables_and_a_mark_outlast_a_crash,
    a_plain_save_opens_and_start_over_outlasts_a_crash,
    a_moved_save_outlasts_an_earlier_page_and_cleared_storage,
    every_change_outlasts_the_worst_crash,
)
