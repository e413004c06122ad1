import test_tabs { css, open_tab, wait }
import ./names { Names }
import ./pages { cell_named, hand_in, open_with, press }
import ./samples
import ./spares { spare }

with test_tabs

test "pressing a total pencils in what it leaves, and pressing it again rubs that out" {
  tab = open_with(samples.chain())
  tab.click("Hops column total, 31")
  expect tab.texts(css(".leftover")) == ["11 left"]
  tab.click("Hops column total, 31, 11 left")
  expect tab.count(css(".leftover")) == 0
}

test "one button pencils in every total, and rubs them out once they all have their pencil" {
  (pencil_in, rub_out) = ("Pencil in what’s left", "Rub out the pencil")
  but_row_1 = "6 left, 9 left, 0 left, 2 left, 15 left, 4 left, 7 left"
  tab = open_tab("/")
  tab.click(pencil_in)
  expect tab.texts(css(".leftover")).join(", ") == "13 left, {but_row_1}"
  expect tab.is_visible(rub_out) and not tab.is_visible(pencil_in)

  tab.click(css("tbody tr:first-child .total"))
  expect tab.texts(css(".leftover")).join(", ") == but_row_1
  tab.click(pencil_in)
  tab.click(rub_out)
  expect tab.count(css(".leftover")) == 0
}

test "the pencil follows a demonstration and a repair, and is gone on the next table" {
  tab = open_with(samples.chain())
  tab.click("Pencil in what’s left")
  expect tab.texts(css(".leftover")).join(", ")
    == "5 left, 10 left, 6 left, 6 left, 4 left, 11 left"
  hand_in(tab, "C3")
  tab.click("Next step")
  expect tab.texts(css(".leftover")).join(", ") == "5 left, 10 left, 0 left, 6 left, 4 left, 5 left"
  tab.click("Protect this table")
  press(tab, "A3")
  expect tab.texts(css(".leftover")).join(", ")
    == "5 left, 10 left, 17 left, 17 left, 4 left, 11 left"
  tab.click("Skip")
  expect tab.count(css(".leftover")) == 0
}

test "the arrow keys move among the counts and totals, and stop at the edges" {
  tab = open_with(samples.chain())
  tab.focus("A1, blank")
  for key in ["up", "left", "down", "right", "right", "space"] { tab.press(key) }
  expect tab.texts(css(".tally")) == ["Marked as leaks: C2"]
  for key in ["down", "down", "down", "right"] { tab.press(key) }
  expect tab.is_focused("Hops column total, 31")
  for key in ["up", "right", "right", "down"] { tab.press(key) }
  expect tab.is_focused("Rookhope row total, 29")
  tab.press("tab")
  expect tab.is_focused("Pencil in what’s left")
}

test "End and Home go to the ends of a row, and Page Down and Page Up to those of a column" {
  tab = open_tab("/")
  tab.focus(cell_named("B2"))
  for (key, target) in [
    ("end", css("tbody tr:nth-child(2) .total")),
    ("home", cell_named("A2")),
    ("pagedown", css("tfoot td:first-of-type .total")),
    ("pageup", cell_named("A1")),
  ] {
    tab.press(key)
    expect tab.is_focused(target)
  }
}

test "the top level's totals have room on a small phone" {
  tab = open_with(spare(6, :chain))
  tab.resize(320, 640)
  expect not tab.overflows_horizontally(css(".sheet tfoot td"))
}

// The sheet is narrowest for its print just past each width at which the page's layout changes.
const widths = [320, 360, 414, 576, 577, 768, 992, 993, 1024, 1280]

// The grand total has four digits, so where it fits there's a gap between the others' three.
test "every heading and figure stays in its own column, for any subject and window" {
  set_time_limit(120s)
  seed_by_subject =
    Map.of(List.filled_by(100, seed => u32(seed)), seed => (Names(seed).title, seed))
  expect seed_by_subject.size == 7

  // The top level has the most columns.
  tab = open_with(spare(6, :chain), seed: seed_by_subject.values()[each(0..7)])
  tab.click("Pencil in what’s left")
  crowded = widths.filter(width => {
    tab.resize(width, 800)
    tab.overflows_horizontally(css(".sheet th, .sheet td, .sheet button"))
  })

  expect crowded == []
}

test "Left moves from C1 to B1, but not with Alt, Ctrl or Meta" {
  tab = open_with(samples.chain())
  tab.press_in("C1, 20", each("alt+left", "ctrl+left", "meta+left"))
  expect tab.is_focused("C1, 20")
  tab.press("left")
  expect tab.is_focused("B1, blank")
}

// Ctrl+End is a key whose effect a test can see, where Back belongs to the browser's own window.
test "the browser still acts on Ctrl+End, and scrolls to the foot of the page" {
  tab = open_with(samples.chain())
  tab.resize(800, 400)
  tab.press_in("A1, blank", "ctrl+end")
  wait(1s)
  expect tab.bounding_box(css(".record h2")).y < 400.0
}
