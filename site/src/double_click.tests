// A double click on a button that changes the table counts as one press.
import test_tabs { BrowserTab, css, open_tab, wait }
import ./audit
import ./names
import ./pages { cells, hand_in, open_with, press }
import ./progress { Progress }
import ./samples
import ./spares { spare }

with test_tabs

fn marks(tab: BrowserTab) -> Text { tab.texts(css(".cell[aria-pressed=true]")).join(" ") }

test "a double click skips one table, and another brings it back" {
  tab = open_tab("/")
  tab.resize(1280, 900)
  first = cells(tab)
  press(tab, "B2 C2")
  tab.double_click("Skip this table")
  wait(1s)
  tab.double_click("Last table")
  expect cells(tab) == first and marks(tab) == "B2 C2"
}

test "presses that are a second apart both count, and so do both halves of one on a blank" {
  tab = open_tab("/")
  tab.click("Skip this table")
  second = cells(tab)
  wait(1s)
  tab.click("Skip this table")
  expect cells(tab) != second
  wait(1s)
  tab.click("Last table")
  expect cells(tab) == second

  blank = copy tab.texts(css("[data-ink=blank]"))[0]
  tab.double_click("{blank}, blank")
  expect marks(tab) == ""
  press(tab, blank)
  expect marks(tab) == blank
}

type Screen = spot | review | protect | refused | thin | firm

// She has a record and a last table, and has taken the one on the sheet this far.
fn open_at(screen: Screen) -> BrowserTab {
  tab = open_with(samples.two_to_widen(), progress: Progress { tables: 1 })
  for button in ["Skip this table", "Last table"] {
    tab.click(button)
    wait(1s)
  }

  if screen == :spot { return tab }
  hand_in(tab, "A1")
  if screen == :review { return tab }

  tab.click("Protect this table")
  press(tab, match screen {
    :refused => "D1"
    :firm => "B2 D1"
    else => "B2"
  })

  if screen != :protect { tab.click("Check my repair") }
  tab
}

fn click_in_place(tab: BrowserTab) {
  tab.pointer_down()
  tab.pointer_up()
}

test "if a press changes the table, the rest of its double click does nothing" {
  set_time_limit(120s)
  tab = open_at(Screen.all[each(0..6)])
  (width, height, gap) = each((1280, 900, 450ms), (390, 664, 100ms))
  tab.resize(width, height)
  saved = tab.stored(:unsent, "drill")
  var changes = 0

  footer = List.filled_by(tab.count(css(".panel footer button")), at => {
    css(".panel footer button:nth-of-type({at + 1})")
  })

  for button in footer + ["Level 2", "Start over"] {
    tab.store(:unsent, "drill", saved)
    wait(1s)
    sheet = tab.texts(css(".sheet th, .total"))
    tab.hover(button)
    click_in_place(tab)
    if tab.count(css("dialog")) > 0 {
      wait(1s)
      tab.hover(css(".confirm-buttons .danger"))
      click_in_place(tab)
    }

    if tab.texts(css(".sheet th, .total")) == sheet { continue }
    changes += 1
    after_one = tab.screen()
    wait(gap)
    click_in_place(tab)
    expect tab.screen() == after_one
  }

  // Each screen can deal a table, go back, jump and start over.
  expect changes == 4
}

test "a double tap that strays onto the next level's button jumps once" {
  tab = open_tab("/")
  tab.resize(390, 664)
  tab.tap("Level 3")
  wait(300ms)
  tab.tap("Level 4")
  expect tab.is_visible("Level 3: chains of 4 steps")
  wait(250ms)
  tab.tap("Level 4")
  expect tab.is_visible("Level 4: chains of 5 steps")
}

test "a key, or a press somewhere else, counts straight after a double click" {
  tab = open_with(samples.chain())
  tab.double_click("Skip this table")
  if each(true, false) { tab.press_in("Last table", "enter") } else { tab.click("Last table") }
  press(tab, "C3")
  expect cells(tab) == "A1 B1 20 A2 B2 C2 11 12 C3" and marks(tab) == "C3"
}

test "both halves of a double click count on a total, and on Next step" {
  tab = open_with(spare(2, :chain))
  tab.double_click(css("tbody tr:first-child .total"))
  expect tab.count(css(".leftover")) == 0

  deepest =
    audit.audit(spare(2, :chain)).max_by(finding => finding.step_count()) else panic("no blanks")
  name = names.of_cell(spare(2, :chain).shape, deepest.cell)
  hand_in(tab, name)
  press(tab, name)
  tab.double_click("Next step")
  expect tab.is_visible("Step 3 of 3")
}
