import test_tabs { css, open_blank_tab, open_tab, wait }
import ./pages { cells, check_repair, hand_in, marks, open_with, press }
import ./samples

with test_tabs

test "the table shows its published counts and totals, and none of its blanks" {
  tab = open_with(samples.chain())
  expect cells(tab) == "A1 B1 20 A2 B2 C2 11 12 C3"
  expect tab.texts(css(".total")) == ["25", "10", "29", "17", "16", "31"]
  expect tab.texts(css(".grand")) == ["64"]
}

test "marks can be made and taken back, and outlast a reload" {
  tab = open_with(samples.chain())
  expect tab.is_disabled("Check my marks")
  press(tab, "C3 A1 C2 A1")
  tab.reload()
  expect tab.texts(css(".tally")) == ["Marked as leaks: C2, C3"]
  expect marks(tab) == "C2 C3"
}

test "a first visit gets a table, and skipping it gets another" {
  tab = open_tab("/")
  first = cells(tab)
  tab.click("Skip this table")
  expect cells(tab) != first and tab.count(css(".sheet .cell")) == 16
}

test "the first table plays as README.md shows it" {
  tab = open_tab("/")
  expect cells(tab) == "38 B1 39 D1 37 B2 C2 18 A3 B3 66 D3 41 32 42 19"
  expect tab.texts(css(".total, .grand")).join(" ") == "90 61 75 134 118 47 151 44 360"
  hand_in(tab, "C2 B2 A3")
  expect tab.is_visible("A clean table. You caught every leak.")
  press(tab, "B2")
  expect tab.texts(css(".sum")) == ["C2 = 151 − 39 − 66 − 42 = 4"]
  press(tab, "B1")
  expect tab.texts(css(".range strong")) == ["6 to 13"]
  tab.click("Protect this table")
  check_repair(tab, "C1 A2")
  expect tab.is_visible("Repair accepted") and tab.is_visible("It’s firm.")
}

test "nothing on the page gives the answers away before the marks are in" {
  tab = open_with(samples.table_of(["[7] [8] 20", "[9] [5] 21", "22 23 [6]"]))
  expect tab.count(css(".sheet .seal, .evidence, .links line, [data-band]")) == 0
  expect tab.count(css(".cell[aria-label$=', blank']")) == 5
  expect tab.is_disabled("2. Review") and tab.is_disabled("3. Protect")
}

test "two tabs work on the same table, and it's scored once" {
  first = open_with(samples.chain())
  second = open_tab("/")
  press(first, "C3")
  hand_in(second, "A1")
  expect first.is_visible("You caught 1 of 2 leaks, with 1 false alarm.")
  expect first.texts(css(".overall")) == ["1 table reviewed, with 1 false alarm."]

  first.click("Next step")
  second.click("Level 3")
  expect cells(first) == cells(second) and first.count(css(".evidence")) == 0
}

test "the focus stays in the panel when its button goes" {
  tab = open_with(samples.chain())
  hand_in(tab, "C3")
  expect tab.is_focused(css(".panel-body"))
}

test "the largest table fits a phone, and a new one is scrolled into view" {
  tab = open_blank_tab()
  tab.resize(360, 640)
  tab.visit("/")
  tab.click("Level 6")
  tab.click("Pencil in what’s left")
  expect not tab.overflows_horizontally(css("html"))
    and not tab.overflows_horizontally(css(".sheet"))
  tab.scroll_by(css("html"), 0.0, 600.0)
  tab.click("Skip this table")
  wait(1s)
  expect tab.bounding_box(css(".sheet")).y >= -1.0
}

test "pressing things at random breaks nothing" {
  set_time_limit(120s)
  tab = open_with(samples.bridge())
  hand_in(tab, "A1")
  tab.run_random_steps(150)
}
