import test_tabs { css }
import ./pages { check_repair, flagged, hand_in, open_with, press, ranges, start_repairing }
import ./samples

with test_tabs

test "Review lists and flags the blanks that two or three numbers fit, and Spot doesn't" {
  tab = open_with(samples.narrow_square())
  expect flagged(tab) == ""
  hand_in(tab, "C2")
  expect tab.is_visible("A clean table. You caught every leak.")
  expect tab.texts(css(".narrow-blanks button")) == ["A1", "B1", "A2", "B2"]
  expect flagged(tab) == "A1 B1 A2 B2"
  expect ranges(tab)[..5] == ["A1 0 to 2", "B1 1 to 3", "A2 0 to 2", "B2 0 to 2", "C2 5"]
  expect ranges(tab).has("C4 0 to 3")

  tab.click(css(".narrow-blanks button", text: "B1"))
  expect tab.is_visible("Why B1 is safe") and tab.is_visible("Narrow: 3 values fit")
}

test "marking a narrow blank is a false alarm" {
  tab = open_with(samples.narrow_square())
  hand_in(tab, "C2 A1")
  expect tab.is_visible("You caught 1 of 1 leak, with 1 false alarm.")
}

test "a table with no narrow blank has no list of them" {
  tab = open_with(samples.chain())
  hand_in(tab, "C2")
  expect flagged(tab) == "" and not tab.has_text(css(".panel"), "Narrow")
}

test "the flags stay as they were while she chooses, and follow her repair once it's checked" {
  tab = start_repairing(samples.narrow_square(), marks: "C2")
  press(tab, "B3")
  expect flagged(tab) == "A1 B1 A2 B2"
  expect tab.texts(css(".narrow-blanks")) == ["Narrow in the original table: A1, B1, A2 and B2"]
  check_repair(tab, "")
  expect flagged(tab) == "A1 B1 A2"
}
