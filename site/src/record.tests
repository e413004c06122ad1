import json
import test_tabs { BrowserTab, css, open_tab, wait }
import ./pages { check_repair, first_blank, hand_in, open_with, press, repairs, start_repairing }
import ./progress { Progress, Repairs }
import ./samples
import ./stored { put_save, saved_progress, saved_text }

with test_tabs

fn figures(tab: BrowserTab) -> List<Text> { tab.texts(css(".figures")) }

fn in_focus(tab: BrowserTab) -> Text? {
  if tab.count(css(".is-focus")) == 0 { none } else { tab.attribute(css(".is-focus"), "data-kind") }
}

test "a table's leaks go on the record by kind, and only once" {
  tab = open_with(samples.chain())
  expect figures(tab) == ["None met yet", "None met yet", "None met yet"] and in_focus(tab) is none
  hand_in(tab, "C3 A1 B1")
  tab.reload()
  tab.click("3. Protect")
  tab.click("2. Review")
  expect figures(tab)
    == ["Caught 1 of 1 Lately 1 of 1", "Caught 0 of 1 Lately 0 of 1", "None met yet"]
  expect tab.texts(css(".overall")) == ["1 table reviewed, with 2 false alarms."]
  expect in_focus(tab) == some("chain")
    and tab.texts(css(".focus strong")) == ["chained subtractions"]
}

test "the overall and recent figures are kept apart" {
  zero = json.decode<progress.Record>(`{"overall":{"caught":9,"missed":5},"recent":[{"caught":2}]}`)
  tab = open_with(samples.zeros(), progress: Progress { zero })
  hand_in(tab, "A1")
  expect figures(tab)[2] == "Caught 10 of 18 Lately 3 of 6"
  wait(1s)
  caught = tab.bounding_box(css("[data-kind=zero] .caught")).width
  missed = tab.bounding_box(css("[data-kind=zero] .missed")).width
  expect (caught / missed - 10.0 / 8.0).abs() < 0.02
}

test "after she misses a zero, the next table is built around zeros" {
  tab = open_with(samples.zeros())
  hand_in(tab, "A1")
  tab.click("Protect this table")
  tab.click("Skip")
  hand_in(tab, first_blank(tab))
  expect figures(tab)[2] != "Caught 1 of 4 Lately 1 of 4"
}

test "starting over asks first" {
  tab = open_with(samples.chain(), progress: Progress { level: 3, tables: 5 })
  tab.click("Start over")
  tab.click("Cancel")
  expect tab.is_visible("5 tables reviewed, with 0 false alarms.")
  tab.click("Start over")
  tab.click("Erase my record")
  expect tab.count(css(".overall")) == 0 and tab.is_visible("Level 1: chains of 2 steps")
}

test "after she erases her record, the focus is on the new table's instructions" {
  tab = open_with(samples.chain())
  hand_in(tab, "C3")
  tab.press_in("Start over", "enter")
  tab.press_in("Erase my record", "enter")
  expect tab.is_focused(css(".panel-body"))
  expect tab.texts(css(".panel-body h2")) == ["Which blanks can still be worked out?"]
}

// These are her marks on `two_to_widen`, in the tests of repairs.
const marked = "A1 B1 A2"

test "a thin repair stays thin on the record, though she goes on to make it firm" {
  tab = start_repairing(samples.two_to_widen(), marks: marked)
  expect repairs(tab) == "0 firm, 0 thin, 0 refused"
  check_repair(tab, "B2")
  expect repairs(tab) == "0 firm, 1 thin, 0 refused"
  tab.click("Make it firm")
  check_repair(tab, "D1")
  expect tab.is_visible("It’s firm.") and repairs(tab) == "0 firm, 1 thin, 0 refused"
}

test "a refused repair is the one that counts, even after a reload, and a skipped one doesn't" {
  tab = start_repairing(samples.two_to_widen(), marks: marked)
  after_spot = saved_progress(tab)
  check_repair(tab, "D1")
  tab.reload()
  check_repair(tab, "B2")
  expect tab.is_visible("It’s firm.")
  expect saved_progress(tab) == Progress { ..after_spot, repairs: Repairs { refused: 1 } }

  tab.click("Next table")
  hand_in(tab, first_blank(tab))
  tab.click("Next table")
  expect repairs(tab) == "0 firm, 0 thin, 1 refused"
}

test "a repair that follows the hints counts, and so does the next table's" {
  tab = start_repairing(samples.two_to_widen(), marks: marked)
  for count in 1..=2 {
    while not tab.is_disabled("Hint") { tab.click("Hint") }
    hint = copy tab.texts(css(".hint"))[0]
    cells = hint.cut_text(" hides ").1 else panic("no hint")
    check_repair(tab, cells.replace(" and", "").replace(",", "").replace(".", ""))
    expect repairs(tab) == "{count} firm, 0 thin, 0 refused"
    tab.click("Next table")
    hand_in(tab, first_blank(tab))
    tab.click("Protect this table")
  }
}

test "two tabs count a table's repair once" {
  first = start_repairing(samples.two_to_widen(), marks: marked)
  second = open_tab("/")
  check_repair(first, "D1")
  check_repair(second, "B2")
  expect first.is_visible("It’s firm.")
  for tab in [first, second] { expect repairs(tab) == "0 firm, 0 thin, 1 refused" }
}

test "a tab that hasn't heard of another's check doesn't count its own" {
  tab = start_repairing(samples.two_to_widen(), marks: marked)
  press(tab, "B2")
  unchecked = saved_text(tab)
  tab.click("Check my repair")
  if each(true, false) { tab.click("Make it firm") }
  checked = saved_text(tab)

  put_save(tab, unchecked)
  put_save(tab, checked, is_heard: false)
  expect repairs(tab) == "0 firm, 0 thin, 0 refused"
  tab.click("Check my repair")
  expect repairs(tab) == "0 firm, 1 thin, 0 refused"
}
