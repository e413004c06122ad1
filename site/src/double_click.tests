// A double click on a button that changes the table counts as one press.
import test_tabs { BrowserTab, css, open_tab, wait }
import ./pages { cells, press }

with test_tabs

fn marks(tab: BrowserTab) -> Text { tab.texts(css(".cell[aria-pressed=true]")).join(" ") }

test "a double click skips one table, and another brings it back" {
  tab = open_tab("/")
  tab.resize(1280, 900)
  first = cells(tab)
  press(tab, "B2 C2")
  tab.double_click("Skip this table")
  wait(1s)
  tab.double_click("Last table")
  expect cells(tab) == first and marks(tab) == "B2 C2"
}

test "presses that are a second apart both count, and so do both halves of one on a blank" {
  tab = open_tab("/")
  tab.click("Skip this table")
  second = cells(tab)
  wait(1s)
  tab.click("Skip this table")
  expect cells(tab) != second
  wait(1s)
  tab.click("Last table")
  expect cells(tab) == second

  blank = copy tab.texts(css("[data-ink=blank]"))[0]
  tab.double_click("{blank}, blank")
  expect marks(tab) == ""
  press(tab, blank)
  expect marks(tab) == blank
}
