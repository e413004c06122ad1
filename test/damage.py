#!/usr/bin/env python3
"""Damages the save in ways that a page test can't, since its texts are all valid Unicode."""
from chromium import Tab, check

TABLE_LOST = "Your saved table couldn’t be read, so here’s a new one. Your record is safe."
HALF_A_PAIR = r'text.replace("[38", "[\ud80038")'


def damage(tab, script):
    """Replaces the save by what the script makes of its `text`."""
    tab.run(f"""{{
        const key = Object.keys(localStorage).find(key => key.endsWith("drill")), text = localStorage[key];
        localStorage[key] = {script};
        if (localStorage[key] == text) throw "that did no damage";
    }}""")


def reviewed(tab):
    return [text.split(" reviewed")[0] for text in tab.texts(".overall")]


def after_one_table(browser):
    tab = Tab(browser)
    tab.press("B2", "Check my marks")
    return tab


def an_open_page_saves_over_half_a_pair(browser):
    tab = after_one_table(browser)
    damage(tab, HALF_A_PAIR)
    tab.press("Next table")
    tab.mark_a_blank()
    tab.press("Check my marks")
    assert tab.messages() == [], tab.messages()
    tab.reload()
    assert reviewed(tab) == ["2 tables"] and tab.messages() == []


def a_page_that_opens_on_half_a_pair_saves_again(browser):
    tab = after_one_table(browser)
    damage(tab, HALF_A_PAIR)
    tab.reload()
    assert reviewed(tab) == ["1 table"] and tab.messages() == [TABLE_LOST]
    mark = tab.mark_a_blank()
    assert tab.messages() == [TABLE_LOST], tab.messages()
    tab.reload()
    assert tab.texts(".cell[aria-pressed=true]") == [mark]
    tab.press("Start over", "Erase my record")
    tab.reload()
    assert reviewed(tab) == [] and tab.messages() == []


check(an_open_page_saves_over_half_a_pair, a_page_that_opens_on_half_a_pair_saves_again)
