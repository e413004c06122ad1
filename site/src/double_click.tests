// A double click on a button that changes the table counts as one press.
import test_tabs { BrowserTab, css, open_tab, wait }
import ./pages {
  Route, Screen, cells, deepest_leak, first_blank, hand_in, marks, open_at, open_with, press,
}
import ./progress { Progress }
import ./samples
import ./spares { spare }
import ./stored { put_save, saved_text }

with test_tabs

test "a double click skips one table, and another brings it back" {
  tab = open_tab("/")
  tab.resize(1280, 900)
  first = cells(tab)
  press(tab, "B2 C2")
  tab.double_click("Skip this table")
  wait(1s)
  tab.double_click("Last table")
  expect cells(tab) == first and marks(tab) == "B2 C2"
}

test "presses that are a second apart both count, and so do both halves of one on a blank" {
  tab = open_tab("/")
  tab.click("Skip this table")
  second = cells(tab)
  wait(1s)
  tab.click("Skip this table")
  expect cells(tab) != second
  wait(1s)
  tab.click("Last table")
  expect cells(tab) == second

  blank = first_blank(tab)
  tab.double_click("{blank}, blank")
  expect marks(tab) == ""
  press(tab, blank)
  expect marks(tab) == blank
}

fn click_in_place(tab: BrowserTab) {
  tab.pointer_down()
  tab.pointer_up()
}

test "if a press changes the table, the rest of its double click does nothing" {
  set_time_limit(120s)
  route = Route(Screen.all[each(0..6)])
  tab = open_at(Route { ..route, progress: Progress { tables: 1 }, has_last_table: true })
  (width, height, gap) = each((1280, 900, 450ms), (390, 664, 100ms))
  tab.resize(width, height)
  saved = saved_text(tab)
  var changes = 0

  footer = List.filled_by(tab.count(css(".panel footer button")), at => {
    css(".panel footer button:nth-of-type({at + 1})")
  })

  for button in footer + ["Level 2", "Start over"] {
    put_save(tab, saved)
    wait(1s)
    sheet = tab.texts(css(".sheet th, .total"))
    tab.hover(button)
    click_in_place(tab)
    if tab.count(css("dialog")) > 0 {
      wait(1s)
      tab.hover(css(".confirm-buttons .danger"))
      click_in_place(tab)
    }

    if tab.texts(css(".sheet th, .total")) == sheet { continue }
    changes += 1
    after_one = tab.screen()
    wait(gap)
    click_in_place(tab)
    expect tab.screen() == after_one
  }

  // Each screen can deal a table, go back, jump and start over.
  expect changes == 4
}

test "a double tap that strays onto the next level's button jumps once" {
  tab = open_tab("/")
  tab.resize(390, 664)
  tab.tap("Level 3")
  wait(300ms)
  tab.tap("Level 4")
  expect tab.is_visible("Level 3: chains of 4 steps")
  wait(250ms)
  tab.tap("Level 4")
  expect tab.is_visible("Level 4: chains of 5 steps")
}

test "a key, or a press somewhere else, counts straight after a double click" {
  tab = open_with(samples.chain())
  tab.double_click("Skip this table")
  if each(true, false) { tab.press_in("Last table", "enter") } else { tab.click("Last table") }
  press(tab, "C3")
  expect cells(tab) == "A1 B1 20 A2 B2 C2 11 12 C3" and marks(tab) == "C3"
}

test "both halves of a double click count on a total, and on Next step" {
  tab = open_with(spare(2, :chain))
  tab.double_click(css("tbody tr:first-child .total"))
  expect tab.count(css(".leftover")) == 0

  name = deepest_leak(spare(2, :chain))
  hand_in(tab, name)
  press(tab, name)
  tab.double_click("Next step")
  expect tab.is_visible("Step 3 of 3")
}
