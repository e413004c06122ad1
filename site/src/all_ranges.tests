import test_tabs { css, open_tab }
import ./pages { check_repair, first_blank, hand_in, open_with, press, ranges, start_repairing }
import ./samples
import ./spares { spare }

with test_tabs

test "the first table's ranges are given in Review and after a check, and at no other time" {
  as_dealt: List<Text> = [
    "B1 6 to 13", "D1 0 to 7", "B2 2", "C2 4", "A3 2", "B3 0 to 7", "D3 0 to 7",
  ]
  tab = open_tab("/")
  press(tab, "B2 C2 A3")
  expect ranges(tab) == [] and not tab.has_text(css(".desk"), "6 to 13")
  tab.click("Check my marks")
  expect ranges(tab) == as_dealt

  tab.click("Protect this table")
  press(tab, "C1 A2")
  expect ranges(tab) == [] and not tab.has_text(css(".desk"), "6 to 13")
  tab.click("Check my repair")
  expect ranges(tab).size == 9
  for item in ["B1 2 to 15", "C1 30 to 43", "A2 30 to 39", "B2 0 to 13"] {
    expect ranges(tab).has(item)
  }

  tab.click("2. Review")
  expect ranges(tab) == as_dealt
}

test "a refused repair has ranges too, which go when she chooses another cell" {
  tab = start_repairing(samples.two_to_widen())
  check_repair(tab, "D1")
  expect tab.is_visible("1 blank still leaks.")
  expect ranges(tab)[..3] == ["A1 4 to 7", "B1 6", "D1 12 to 15"]
  press(tab, "B2")
  expect ranges(tab) == []
}

test "a range may have hundreds of millions of numbers" {
  tab = open_with(samples.vast())
  hand_in(tab, "C3")
  expect ranges(tab)[0] == "A1 300000000 to 600000000"
}

test "every range can be read in a window that's 320 pixels wide" {
  table = each(spare(6, :zero), samples.vast())
  tab = open_with(table)
  tab.resize(320, 640)
  hand_in(tab, first_blank(tab))
  expect ranges(tab).size == table.blanks().size
  expect not tab.overflows_horizontally(css(".panel, .ranges dl, .ranges dl div, .ranges dd"))
  expect tab.bounding_box(css(".ranges dl div:first-child dd")).height >= 14.0
}
