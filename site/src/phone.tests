// On a phone, a step has to be in view together with the figures that it uses.
import test_tabs { BoundingBox, BrowserTab, css, wait }
import ./audit { Kind }
import ./names
import ./pages { check_repair, deepest_leak, hand_in, open_with, press }
import ./progress { Progress }
import ./repair
import ./samples
import ./spares { spare }

with test_tabs

const width = 390
const height = 664

fn is_in_window(box: BoundingBox) -> Bool {
  box.x > -0.5
    and box.x + box.width < F64(width) + 0.5
    and box.y > -0.5
    and box.y + box.height < F64(height) + 0.5
}

// A band covers a line's counts and its total.
fn expect_step_in_view(tab: BrowserTab) {
  words = tab.bounding_boxes(css(".reason, .sum, .stepper button"))
  lines = tab.bounding_boxes(css("[data-band]"))
  expect (words + lines).filter(box => not is_in_window(box)) == []
  expect not lines.any(line => line.overlaps(tab.bounding_box(css(".panel"))))

  // The bands have to lie on the rows, though those are shorter than in Spot.
  (bands, rows) = (tab.bounding_box(css(".overlay")), tab.bounding_boxes(css("tbody, tfoot")))
  expect (bands.y - rows[0].y).abs() < 1.0
    and (bands.height - rows[0].height - rows[1].height).abs() < 1.0
}

fn seven_steps() -> BrowserTab {
  rows = "61 [6] 52 60 [6] 75 [6] / 29 39 35 [4] 38 43 [3] / 62 67 63 [1] 74 81 [6] / "
    + "[7] 49 47 48 53 55 32 / 47 [3] 44 45 [1] 56 29 / 46 54 [0] 45 46 [2] 26 / "
    + "40 44 39 37 46 [6] [4] / [0] 52 [8] 45 46 60 27"
  open_with(samples.table_of(rows.split('/').list()), progress: Progress { level: 6 })
}

test "she goes through G7's seven steps at level 6 without scrolling" {
  tab = seven_steps()
  tab.resize(width, height)
  hand_in(tab, "B1")
  tab.click("G7")
  for cell in ["A4", "A8", "C8", "C6", "F6", "F7", "G7"] {
    expect tab.texts(css(".sum"))[0].starts_with("{cell} = ")
    expect_step_in_view(tab)
    if cell == "A8" {
      expect tab.texts(css(".sum")) == ["A8 = 292 − 61 − 29 − 62 − 7 − 47 − 46 − 40 = 0"]
      expect tab.count(css("[data-band][x='0']")) == 1
    }

    if cell != "G7" { tab.click("Next step") }
  }
}

// Her thumb stays where "Next step" first was, so nothing here scrolls for her.
fn expect_every_step_in_view(tab: BrowserTab) {
  expect_step_in_view(tab)
  if not tab.is_visible("Next step") { return }

  tab.hover("Next step")
  while not tab.is_disabled("Next step") {
    before = tab.texts(css(".position"))
    tab.pointer_down()
    tab.pointer_up()
    expect tab.texts(css(".position")) != before
    expect_step_in_view(tab)
  }
}

test "at any level, a demonstration opens in view and stays there, however she comes to it" {
  set_time_limit(120s)
  rank = each(1..=6)
  table = spare(rank, Kind.all[each(0..3)])

  // She's about to drop a level, which adds a line of news to the panel.
  tab = open_with(table, progress: Progress { level: rank, flawed_run: 2 })
  tab.resize(width, height)
  hand_in(tab, deepest_leak(table))
  expect_every_step_in_view(tab)
  tab.click(css("dd[data-outcome=caught] button"))
  expect_every_step_in_view(tab)

  // The blank is on show already, but she has scrolled away from it.
  tab.scroll_by(css("html"), 0.0, -2000.0)
  wait(1s)
  press(tab, deepest_leak(table))
  expect_step_in_view(tab)

  extra = table.shape.cells().first_where(cell => {
    not table.hides(cell) and not repair.closes_all_leaks(table, [cell])
  }) else panic("any repair would do")

  tab.click("Protect this table")
  check_repair(tab, names.of_cell(table.shape, extra))
  expect_every_step_in_view(tab)
  tab.click(css(".chips button:last-child"))
  expect_every_step_in_view(tab)
}

test "a wide window isn't scrolled to a demonstration" {
  tab = seven_steps()
  tab.resize(1280, 500)
  hand_in(tab, "B1")
  tab.scroll_by(css("html"), 0.0, -2000.0)
  wait(1s)
  before = tab.bounding_box(css(".sheet"))
  press(tab, "A4")
  expect tab.is_visible("How A4 leaks") and tab.bounding_box(css(".sheet")) == before
}

test "the scroll to a step stops at the same width as the phone's layout" {
  (wide, is_phone) = each((576, true), (577, false))
  tab = seven_steps()
  tab.resize(wide, 500)
  hand_in(tab, "B1")
  is_footnote_first = tab.bounding_box(css(".sheet footer")).y < tab.bounding_box(css("#figures")).y
  expect is_footnote_first == is_phone

  tab.scroll_by(css("html"), 0.0, -2000.0)
  wait(1s)
  before = tab.bounding_box(css(".sheet"))
  press(tab, "A4")
  expect tab.is_visible("How A4 leaks")
  expect (tab.bounding_box(css(".sheet")) != before) == is_phone
}
