import test_tabs { css, open_tab }
import ./pages { cells, open_with, press }
import ./samples

with test_tabs

test "the table shows its published counts and totals, and none of its blanks" {
  tab = open_with(samples.chain())
  expect cells(tab) == "A1 B1 20 A2 B2 C2 11 12 C3"
  expect tab.texts(css(".total")) == ["25", "10", "29", "17", "16", "31"]
  expect tab.texts(css(".grand")) == ["64"]
}

test "marks can be made and taken back, and outlast a reload" {
  tab = open_with(samples.chain())
  expect tab.is_disabled("Check my marks")
  press(tab, "C3 A1 C2 A1")
  tab.reload()
  expect tab.texts(css(".tally")) == ["Marked as leaks: C2, C3"]
  expect tab.texts(css(".cell[aria-pressed=true]")) == ["C2", "C3"]
}

test "a first visit gets a table, and skipping it gets another" {
  tab = open_tab("/")
  first = cells(tab)
  tab.click("Skip this table")
  expect cells(tab) != first and tab.count(css(".sheet .cell")) == 16
}
