import json
import test_tabs { BrowserTab, css, open_tab }
import ./pages {
  cells, check_repair, first_blank, hand_in, marks, open_with, press, start_repairing,
}
import ./progress { Progress, Repairs }
import ./samples
import ./stored { put_save, saved_progress, saved_text }

with test_tabs

const yes = "Yes, jump"

test "a second clean table in a row brings longer chains and a larger table" {
  tab = open_with(samples.chain(), progress: Progress { clean_run: 1 })
  expect tab.is_visible("1 more clean table to move up")
  hand_in(tab, "C2 C3")
  expect tab.texts(css(".news")) == ["You’re up to level 2. The next table has a chain of 3 steps."]
  expect tab.is_visible("Level 2: chains of 3 steps")
    and tab.is_visible("2 clean tables in a row to move up")
  tab.click("Protect this table")
  tab.click("Skip")
  expect tab.count(css(".cell")) == 20
}

test "a third flawed table in a row eases off" {
  tab = open_with(samples.chain(), progress: Progress { level: 4, flawed_run: 2 })
  hand_in(tab, "C3")
  expect tab.texts(css(".news")) == ["Let’s ease off to level 3, with chains of 4 steps."]
}

test "she can jump to another level, and pressing her own keeps her table" {
  tab = open_with(samples.chain())
  tab.click("Level 1")
  expect cells(tab) == "A1 B1 20 A2 B2 C2 11 12 C3"
  tab.click("Level 6")
  expect tab.count(css(".cell")) == 56 and tab.is_visible("This is the top level")
}

test "a jump starts both runs afresh" {
  before = each(Progress { clean_run: 1 }, Progress { flawed_run: 2 })
  tab = open_with(samples.chain(), progress: before)
  tab.click("Level 3")
  if before.clean_run > 0 { tab.click(yes) }
  expect saved_progress(tab) == Progress { level: 3 }
  expect tab.is_visible("2 clean tables in a row to move up")
}

test "a table that's skipped before checking isn't scored, even if it has marks" {
  before = each(Progress { level: 2, clean_run: 1 }, Progress { level: 2, flawed_run: 2 })
  tab = open_with(samples.chain(), progress: before)
  press(tab, "C3 A1")
  tab.click("Skip this table")
  expect saved_progress(tab) == before and marks(tab) == ""
}

test "a repair changes only the count of its own grade, and a skipped one changes nothing" {
  tab = open_with(samples.chain())
  hand_in(tab, "C2 C3")
  before = saved_progress(tab)
  tab.click("Protect this table")
  (extras, way_out, repairs) = each(
    ("", "Skip", Repairs {}),
    ("C1", "Skip", Repairs { refused: 1 }),
    ("A3", "Next table", Repairs { firm: 1 }),
  )
  press(tab, extras)
  if not extras.is_empty() { tab.click("Check my repair") }
  tab.click(way_out)
  expect saved_progress(tab) == Progress { ..before, repairs }
    and tab.is_visible("1 more clean table to move up")
}

// What the page says that she'd lose, which is empty if it isn't asking.
fn warning(tab: BrowserTab) -> Text { tab.texts(css("dialog p")).join(" ") }

fn jumps_at_once(tab: BrowserTab, rank: Int) -> Bool {
  tab.click("Level {rank}")
  tab.count(css("dialog")) == 0 and saved_progress(tab).level == rank
}

test "a jump asks about unchecked marks, which Cancel keeps and Yes drops" {
  tab = open_with(samples.chain(), progress: Progress { level: 3, tables: 4, lone: practiced() })
  press(tab, "A1 C3")
  saved = saved_text(tab)
  tab.click("Level 5")
  expect tab.is_visible("Jump to level 5?") and warning(tab) == "You’ll lose your unchecked marks."
  tab.click("Cancel")
  expect tab.is_focused("Level 5") and tab.texts(css(".tally")) == ["Marked as leaks: A1, C3"]
  tab.reload()
  expect saved_text(tab) == saved
  expect tab.texts(css(".tally")) == ["Marked as leaks: A1, C3"]

  tab.click("Level 5")
  tab.click(yes)
  expect tab.count(css(".cell")) == 49 and marks(tab) == ""
  expect saved_progress(tab) == Progress { level: 5, tables: 4, lone: practiced() }
}

fn practiced() -> progress.Record {
  json.decode<progress.Record>(`{"overall":{"caught":9,"missed":5},"recent":[{"caught":2}]}`)
}

fn after_a_clean_table(rank: Level) -> BrowserTab {
  tab = open_with(samples.chain(), progress: Progress { level: rank })
  hand_in(tab, "C2 C3")
  tab.click("Protect this table")
  tab.click("Skip")
  tab
}

test "a jump asks about a clean table, and Escape keeps it and returns to the button" {
  tab = after_a_clean_table(2)

  // The second way leaves the button without the focus, as a click does in Safari.
  if each(true, false) { tab.click("Level 1") } else { tab.fire_event("Level 1", "click") }
  expect warning(tab) == "You’ll lose your clean table toward the next level."
  tab.press("escape")
  expect tab.is_visible("1 more clean table to move up") and tab.is_focused("Level 1")
}

test "a clean table at the top level leads nowhere, so a jump doesn't ask" {
  expect jumps_at_once(after_a_clean_table(6), 1)
}

test "a jump asks about a repair, unless the page is showing it as accepted" {
  tab = open_with(samples.chain(), progress: Progress { level: 3 })
  hand_in(tab, "C3")
  tab.click("Protect this table")
  press(tab, "C1")
  for button in ["2. Review", "3. Protect", "Check my repair"] {
    tab.click(button)
    tab.click("Level 4")
    expect warning(tab) == "You’ll lose your unfinished repair."
    tab.click("Cancel")
  }

  press(tab, "A3")
  tab.click("Check my repair")
  expect tab.is_visible("Repair accepted")
  tab.click(each("2. Review", "Try with fewer"))
  tab.click("Level 4")
  expect warning(tab) == "You’ll lose your unfinished repair."
  for button in ["Cancel", "3. Protect", "Check my repair"] { tab.click(button) }
  expect jumps_at_once(tab, 4)
}

test "a thin repair counts as accepted, so a jump doesn't ask about it" {
  tab = start_repairing(samples.two_to_widen())
  check_repair(tab, "B2")
  expect tab.is_visible("Make it firm") and jumps_at_once(tab, 2)
}

test "a mark that's been taken back or checked is nothing to lose" {
  tab = open_with(samples.chain())
  if each(true, false) { press(tab, "C3 C3") } else { hand_in(tab, "C3") }
  expect jumps_at_once(tab, 2)
}

test "a jump names both things that she has, and her own level asks nothing" {
  tab = start_repairing(samples.chain(), marks: "C2 C3")
  press(tab, "A3")
  tab.click("Level 1")
  expect tab.count(css("dialog")) == 0 and tab.texts(css(".tally")) == ["Also hidden: A3"]
  tab.click("Level 2")
  expect warning(tab)
    == "You’ll lose your unfinished repair and your clean table toward the next level."
}

test "she's asked again if another tab adds to her work while she decides" {
  first = open_with(samples.chain(), progress: Progress { clean_run: 1 })
  second = open_tab("/")
  first.click("Level 3")
  press(second, "C3")
  first.click(yes)
  expect warning(first)
    == "You’ll lose your unchecked marks and your clean table toward the next level."
  expect second.texts(css(".tally")) == ["Marked as leaks: C3"]
  first.click(yes)
  expect second.is_visible("Level 3: chains of 4 steps")
}

test "a jump asks about marks that this tab hasn't heard of" {
  tab = open_with(samples.chain())
  saved = saved_text(tab)
  put_save(tab, saved.replace(`"marks":[]`, `"marks":[8]`), is_heard: false)
  tab.click("Level 3")
  expect warning(tab) == "You’ll lose your unchecked marks."
  tab.click("Cancel")
  expect tab.texts(css(".tally")) == ["Marked as leaks: C3"]
}

test "a jump drops the last table, so it asks about unchecked marks that she left there" {
  tab = open_with(samples.chain())
  tab.click("Skip this table")
  tab.click("Last table")
  press(tab, "A1 C3")
  tab.click(each("Skip this table", "Last table"))
  tab.click("Level 3")
  expect warning(tab) == "You’ll lose your last table’s unchecked marks."
  tab.click("Cancel")
  press(tab, first_blank(tab))
  tab.click("Last table")
  expect tab.texts(css(".tally")) == ["Marked as leaks: A1, C3"]

  tab.click("Level 3")
  expect warning(tab) == "You’ll lose your unchecked marks and your last table’s unchecked marks."
  tab.click(yes)
  expect saved_progress(tab).level == 3 and not tab.is_visible("Last table")
}

test "a last table whose marks were checked is nothing to ask about, and nor are its extra cells" {
  tab = start_repairing(samples.chain(), marks: "C3")
  press(tab, "C1")
  tab.click("Skip")
  expect jumps_at_once(tab, 2) and not tab.is_visible("Last table")
}
