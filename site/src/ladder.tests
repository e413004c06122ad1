import test_tabs { css }
import ./pages { cells, hand_in, open_with, press, saved_progress }
import ./progress { Progress }
import ./samples

with test_tabs

test "a second clean table in a row brings longer chains and a larger table" {
  tab = open_with(samples.chain(), progress: Progress { clean_run: 1 })
  expect tab.is_visible("1 more clean table to move up")
  hand_in(tab, "C2 C3")
  expect tab.texts(css(".news")) == ["You’re up to level 2. The next table has a chain of 3 steps."]
  expect tab.is_visible("Level 2: chains of 3 steps")
    and tab.is_visible("2 clean tables in a row to move up")
  tab.click("Protect this table")
  tab.click("Skip")
  expect tab.count(css(".cell")) == 20
}

test "a third flawed table in a row eases off" {
  tab = open_with(samples.chain(), progress: Progress { level: 4, flawed_run: 2 })
  hand_in(tab, "C3")
  expect tab.texts(css(".news")) == ["Let’s ease off to level 3, with chains of 4 steps."]
}

test "she can jump to another level, and pressing her own keeps her table" {
  tab = open_with(samples.chain())
  tab.click("Level 1")
  expect cells(tab) == "A1 B1 20 A2 B2 C2 11 12 C3"
  tab.click("Level 6")
  expect tab.count(css(".cell")) == 56 and tab.is_visible("This is the top level")
}

test "a jump starts both runs afresh" {
  tab = open_with(
    samples.chain(),
    progress: each(Progress { clean_run: 1 }, Progress { flawed_run: 2 }),
  )
  tab.click("Level 3")
  expect saved_progress(tab) == Progress { level: 3 }
  expect tab.is_visible("2 clean tables in a row to move up")
}

test "a table that's skipped before checking isn't scored, even if it has marks" {
  before = each(Progress { level: 2, clean_run: 1 }, Progress { level: 2, flawed_run: 2 })
  tab = open_with(samples.chain(), progress: before)
  press(tab, "C3 A1")
  tab.click("Skip this table")
  expect saved_progress(tab) == before and tab.count(css(".cell[aria-pressed=true]")) == 0
}

test "a repair isn't scored, whether it's skipped, refused or accepted" {
  tab = open_with(samples.chain())
  hand_in(tab, "C2 C3")
  before = saved_progress(tab)
  tab.click("Protect this table")
  (extras, way_out) = each(("", "Skip"), ("C1", "Skip"), ("A3", "Next table"))
  press(tab, extras)
  if not extras.is_empty() { tab.click("Check my repair") }
  tab.click(way_out)
  expect saved_progress(tab) == before and tab.is_visible("1 more clean table to move up")
}
