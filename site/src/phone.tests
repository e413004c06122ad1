// On a phone, a step has to be in view together with the figures that it uses.
import test_tabs { BoundingBox, BrowserTab, css }
import ./pages { hand_in, open_with }
import ./progress { Progress }
import ./samples

with test_tabs

const width = 390
const height = 664

fn is_in_window(box: BoundingBox) -> Bool {
  box.x > -0.5
    and box.x + box.width < F64(width) + 0.5
    and box.y > -0.5
    and box.y + box.height < F64(height) + 0.5
}

// A band covers a line's counts and its total.
fn expect_step_in_view(tab: BrowserTab) {
  words = tab.bounding_boxes(css(".reason, .sum, .stepper button"))
  lines = tab.bounding_boxes(css("[data-band]"))
  expect (words + lines).filter(box => not is_in_window(box)) == []
  expect not lines.any(line => line.overlaps(tab.bounding_box(css(".panel"))))
}

fn seven_steps() -> BrowserTab {
  rows = "61 [6] 52 60 [6] 75 [6] / 29 39 35 [4] 38 43 [3] / 62 67 63 [1] 74 81 [6] / "
    + "[7] 49 47 48 53 55 32 / 47 [3] 44 45 [1] 56 29 / 46 54 [0] 45 46 [2] 26 / "
    + "40 44 39 37 46 [6] [4] / [0] 52 [8] 45 46 60 27"
  open_with(samples.table_of(rows.split('/').list()), progress: Progress { level: 6 })
}

test "she goes through G7's seven steps at level 6 without scrolling" {
  tab = seven_steps()
  tab.resize(width, height)
  hand_in(tab, "B1")
  tab.click("G7")
  for cell in ["A4", "A8", "C8", "C6", "F6", "F7", "G7"] {
    expect tab.texts(css(".sum"))[0].starts_with("{cell} = ")
    expect_step_in_view(tab)
    if cell == "A8" {
      expect tab.texts(css(".sum")) == ["A8 = 292 − 61 − 29 − 62 − 7 − 47 − 46 − 40 = 0"]
      expect tab.count(css("[data-band][x='0']")) == 1
    }

    if cell != "G7" { tab.click("Next step") }
  }
}
