// What the page does with a sound save: one of its own, one that lacks the newer fields, or one
// that an earlier page left in plain localStorage. Damaged saves are in damage.tests.
import json
import test_tabs { css, open_tab }
import ./drill { Drill }
import ./pages { cells, hand_in, message, open_with, press, repairs }
import ./samples
import ./stored {
  open_plain_save, plain_area, put_save, save_area, save_before_repairs, save_key, saved_progress,
  saved_text,
}

with test_tabs

test "a first visit has no message" { expect message(open_tab("/")) == "" }

test "the drill goes on when the browser can't save" {
  tab = open_with(samples.chain())
  tab.set_storage_full(true)
  hand_in(tab, "C2 C3")
  expect tab.is_visible("A clean table. You caught every leak.")
}

// This is written out, so that it doesn't follow a change to the saved types.
const sound_save: Text = `{"progress":{"level":2,"tables":9,"clean_run":1,"flawed_run":0,`
  + `"false_alarms":4,"lone":{"overall":{"caught":7,"missed":1},"recent":[{"caught":1,"missed":0}]},`
  + `"chain":{"overall":{"caught":0,"missed":0},"recent":[]},`
  + `"zero":{"overall":{"caught":0,"missed":0},"recent":[]}},`
  + `"round":{"seed":1,"level":2,"table":{"shape":{"rows":2,"columns":2},"counts":[1,10,11,12],`
  + `"is_blank":[true,false,false,false]},"stage":"protect","marks":[0],"extras":[2]}}`

test "a sound save opens as it was, with no message" {
  area = each(plain_area, save_area)
  tab = open_tab("/")
  put_save(tab, sound_save, area: area)
  tab.reload()
  expect message(tab) == "" and cells(tab) == "1 10 11 12"
  expect tab.texts(css(".tally")) == ["Also hidden: A2"]
  expect tab.texts(css(".overall")) == ["9 tables reviewed, with 4 false alarms."]
  expect tab.is_visible("1 more clean table to move up")
  expect saved_text(tab, area: area) == sound_save
  expect tab.stored_keys(plain_area) + tab.stored_keys(save_area) == [save_key]
}

test "a save from before repairs were counted opens as it was, and its repair is then counted" {
  tab = open_plain_save(save_before_repairs)
  expect message(tab) == "" and repairs(tab) == "0 firm, 0 thin, 0 refused"
  expect cells(tab)
    == "8 45 25 7 25 1 4 38 23 32 0 38 0 57 28 35 8 59 17 44 36 2 25 56 25 34 24 7 19 45 6 6 18 26 6 29"
  expect tab.texts(css(".tally")) == ["Also hidden: B1"]
  expect tab.is_visible("Level 4: chains of 5 steps")
    and tab.is_visible("1 more clean table to move up")
  expect tab.texts(css(".overall")) == ["1 table reviewed, with 0 false alarms."]
  tab.click("2. Review")
  expect tab.is_visible("A clean table. You caught every leak.")

  tab.click("3. Protect")
  tab.click("Check my repair")
  expect repairs(tab) == "0 firm, 0 thin, 1 refused"
}

test "a repair from before they were counted isn't added, and the next check is the first" {
  tab = open_plain_save(save_before_repairs.replace(`"protect"`, `"repair_checked"`))
  expect repairs(tab) == "0 firm, 0 thin, 0 refused"
  tab.click("Go on repairing")
  tab.click("Check my repair")
  expect repairs(tab) == "0 firm, 0 thin, 1 refused"
}

test "a save from before there was a last table opens as it was, and has none until she skips" {
  saved = save_before_repairs
    .replace(`"lone":`, `"repairs":{"firm":2,"thin":1,"refused":0},"lone":`)
    .replace(`"extras":[1]`, `"extras":[1],"is_repair_counted":false`)
  tab = open_plain_save(saved)
  expect cells(tab)
    == "8 45 25 7 25 1 4 38 23 32 0 38 0 57 28 35 8 59 17 44 36 2 25 56 25 34 24 7 19 45 6 6 18 26 6 29"
  expect message(tab) == "" and not tab.is_visible("Last table")
  expect saved_text(tab, area: plain_area) == saved
  expect tab.texts(css(".tally")) == ["Also hidden: B1"]
  expect tab.is_visible("Level 4: chains of 5 steps")
    and tab.is_visible("1 more clean table to move up")
    and repairs(tab) == "2 firm, 1 thin, 0 refused"

  // That page had scored the table, though its save doesn't say so in as many words.
  record = json.decode<Drill>(saved).progress
  tab.click("Skip")
  tab.click("Last table")
  expect tab.texts(css(".tally")) == ["Marked as leaks: A1, D1, F1, D4, D5, B6"]
  tab.click("Check my marks")
  expect saved_progress(tab) == record

  tab.click("Start over")
  tab.click("Erase my record")
  expect not tab.is_visible("Last table")
}

test "a save in plain localStorage goes once her first change is saved, and not before" {
  (first, second) = (open_plain_save(save_before_repairs), open_tab("/"))
  first.set_storage_full(true)
  press(first, "C1")
  expect saved_text(first, area: plain_area) == save_before_repairs
  first.set_storage_full(false)
  press(first, "E1")
  expect first.stored_keys(plain_area) == [] and first.stored_keys(save_area) == [save_key]
  expect second.texts(css(".tally")) == ["Also hidden: B1, C1 and E1"]
}

test "her first change builds on what an earlier page has just put in plain localStorage" {
  tab = open_plain_save(save_before_repairs)
  put_save(
    tab,
    save_before_repairs.replace("[1]", "[1,2]"),
    area: plain_area,
    is_heard: each(true, false),
  )
  press(tab, "E1")
  expect tab.texts(css(".tally")) == ["Also hidden: B1, C1 and E1"]
}
