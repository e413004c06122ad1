import test_tabs { BrowserTab, css, open_tab }
import ./pages { cells, hand_in, links, open_with, press, spoken }
import ./samples
import ./stored { saved_progress }

with test_tabs

fn step(tab: BrowserTab) -> List<Text> { tab.texts(css(".step p")) }

fn listed(tab: BrowserTab, outcome: Str) -> List<Text> {
  tab.texts(css("dd[data-outcome={outcome}] button"))
}

test "every blank is listed under its outcome" {
  tab = open_with(samples.chain())
  hand_in(tab, "C3 A1")
  expect tab.is_visible("You caught 1 of 2 leaks, with 1 false alarm.")
  expect listed(tab, "missed") == ["C2"] and listed(tab, "caught") == ["C3"]
  expect listed(tab, "false_alarm") == ["A1"] and listed(tab, "rightly_left") == ["B1", "A2", "B2"]
  expect tab.texts(css(".cell:has([data-outcome=missed])")) == ["C2"]
}

test "a missed leak is demonstrated a step at a time" {
  tab = open_with(samples.chain())
  hand_in(tab, "C3")
  expect tab.is_visible("How C2 leaks") and tab.is_visible("Chained subtraction")
  expect step(tab) == [
    "C3 is the only blank in the Rookhope row, so the total gives it away.",
    "C3 = 29 − 11 − 12 = 6",
  ]
  expect cells(tab) == "A1 B1 20 A2 B2 C2 11 12 6" and links(tab) == []
  expect tab.attribute(css("[data-band=added]"), "y") == some("2")

  tab.click("Next step")
  expect step(tab) == [
    "We now know C3. That makes C2 the last unknown in the Hops column, so the total gives it away.",
    "C2 = 31 − 20 − 6 = 5",
  ]
  expect cells(tab) == "A1 B1 20 A2 B2 5 11 12 6" and links(tab) == ["C3-C2"]
  expect tab.attribute(css("[data-band=added]"), "x") == some("2")
  expect tab.texts(css(".deduced")) == ["6"] and tab.is_visible("Step 2 of 2")

  tab.click("Back")
  expect tab.is_visible("Step 1 of 2") and cells(tab) == "A1 B1 20 A2 B2 C2 11 12 6"
}

test "a demonstration stops at its ends, and a screen reader is told what each cell shows" {
  tab = open_tab("/")
  hand_in(tab, "A3 C2")
  expect tab.is_visible("How B2 leaks") and tab.is_visible("Step 1 of 2")
  tab.press_in("Back", "enter")
  expect tab.is_visible("Step 1 of 2")
  expect spoken(tab, "C2") == "C2, worked out as 4, Caught"
  expect spoken(tab, "B2") == "B2, blank, Missed" and spoken(tab, "B1") == "B1, blank, Safe"

  for _ in 0..2 { tab.press_in("Next step", "enter") }
  expect tab.is_visible("Step 2 of 2") and step(tab)[1] == "B2 = 61 − 37 − 4 − 18 = 2"
}

test "another blank's demonstration starts from its first step" {
  tab = open_with(samples.zeros())
  hand_in(tab, "A1 B1")
  tab.click("Next step")
  press(tab, "B2")
  expect tab.is_visible("How B2 leaks") and tab.is_visible("Forced by zero")
  expect step(tab) == [
    "The Nethercot row’s total is used up, which leaves nothing for A1 and B1. No count can be negative, so both are 0.",
    "A1 + B1 = 20 − 20 = 0",
  ]
}

test "a leak that no single line shows is demonstrated with several" {
  tab = open_with(samples.bridge())
  hand_in(tab, "A1")
  expect step(tab) == [
    "The unknowns in columns C and D add up to 21. Those in rows 3 and 4 are all among them, and add up to 16. Only C2 is left.",
    "C2 = 21 − 16 = 5",
  ]
  expect tab.texts(css(".leftover")) == ["13 left", "3 left", "12 left", "9 left"]
  expect tab.count(css("[data-band=added][x]")) == 2 and tab.count(css("[data-band=taken][y]")) == 2
}

test "a clean table shows no evidence until she asks, and her marks stay as they were" {
  tab = open_with(samples.chain())
  hand_in(tab, "C2 C3")
  expect tab.is_visible("A clean table. You caught every leak.") and step(tab) == []
  press(tab, "C3")
  expect tab.is_visible("Lone blank") and listed(tab, "caught") == ["C2", "C3"]
}

test "a false alarm is answered with two tables that have the same totals" {
  tab = open_with(samples.chain())
  hand_in(tab, "C2 C3 B1")
  expect tab.is_visible("Why B1 is safe")
  expect tab.has_text(css(".reason"), "Add 1 to B1 and A2, and take 1 from A1 and B2.")
  expect cells(tab) == "2 3 20 4 1 5 11 12 6"
  expect links(tab) == ["A1-B1", "A2-B2", "A1-A2", "B1-B2"]

  tab.click("Its twin B1 = 4")
  expect cells(tab) == "1 4 20 5 0 5 11 12 6"
  expect tab.texts(css(".shift")) == ["−1", "+1", "+1", "−1"]
  expect tab.texts(css(".total")) == ["25", "10", "29", "17", "16", "31"]

  tab.click("Real table B1 = 3")
  expect cells(tab) == "2 3 20 4 1 5 11 12 6" and tab.count(css(".shift")) == 0
}

test "a safe blank's evidence gives its range, and a whole table for each end" {
  tab = open_tab("/")
  hand_in(tab, "B2 C2 A3 B1")
  expect tab.is_visible("8 values fit")
  expect tab.texts(css(".range"))
    == ["B1 can be 6 to 13. No other number fits the published figures."]
  expect tab.count(css(".real-end")) == 0
  totals = tab.texts(css(".total"))

  tab.click("Least B1 = 6")
  expect cells(tab) == "38 6 39 7 37 2 4 18 2 7 66 0 41 32 42 19"
  expect tab.texts(css(".shift")) == ["−2", "+2", "+2", "−2"]
  tab.click("Greatest B1 = 13")
  expect cells(tab) == "38 13 39 0 37 2 4 18 2 0 66 7 41 32 42 19"
  expect tab.texts(css(".shift")) == ["+5", "−5", "−5", "+5"]
  expect tab.texts(css(".filling[aria-pressed=true]")) == ["Greatest B1 = 13"]
  expect tab.texts(css(".total")) == totals and links(tab) == []

  press(tab, "D1")
  expect tab.texts(css(".filling[aria-pressed=true]")) == ["Real table D1 = 5"]
}

test "an end that's the blank's real count is said to be the real table, and the other isn't" {
  (name, span, end, button) =
    each(("B1", "0 to 1", "least", "Least B1 = 0"), ("A1", "0 to 1", "greatest", "Greatest A1 = 1"))
  tab = open_with(samples.small_row())
  hand_in(tab, "C1")
  press(tab, name)
  tab.click(button)
  expect tab.texts(css(".range strong")) == [span] and cells(tab) == "1 0 1 4 3 15 11 12 16"
  expect tab.texts(css(".real-end"))
    == ["Its {end} is its real count, so that end is the real table."]
}

test "a twin never takes from a zero" {
  tab = open_with(samples.table_of(["[0] [3] 20", "[4] [0] 15", "11 12 [6]"]))
  hand_in(tab, "C3 B1")
  tab.click("Its twin B1 = 2")
  expect cells(tab) == "1 2 20 3 1 15 11 12 6"
}

test "the review opens on the missed leak with the fewest steps" {
  tab = open_with(samples.chain())
  hand_in(tab, "A1")
  expect tab.is_visible("How C3 leaks")
}

test "a lone blank is explained before a single step that takes several lines" {
  tab = open_with(samples.table_of([
    "[1] [2] 20 21",
    "[3] [4] [5] 22",
    "23 24 [6] [7]",
    "25 26 [1] [2]",
    "27 28 29 [3]",
  ]))
  hand_in(tab, "A1")
  expect tab.is_visible("How D5 leaks")
}

test "three zeros in a line are found together" {
  tab = open_with(samples.table_of(["[0] [0] [0]", "[1] [2] [3]"]))
  hand_in(tab, "A2")
  expect tab.has_text(css(".reason"), "for A1, B1 and C1. No count can be negative, so all are 0.")
}

test "zeros that no single line shows are demonstrated with several" {
  tab = open_with(samples.zero_bridge())
  hand_in(tab, "A1")
  expect tab.has_text(css(".reason"), "Nothing is left for D1 and C2. No count can be negative")
  expect tab.texts(css(".sum")) == ["D1 + C2 = 16 − 16 = 0"]
}

test "she can go straight on to the next table, which changes nothing in her record" {
  tab = open_with(samples.chain())
  hand_in(tab, "C2 C3")
  before = saved_progress(tab)
  tab.click("Next table")
  expect tab.is_visible("Nothing is marked yet. At least one blank leaks.")
  expect tab.count(css(".cell")) == 16 and saved_progress(tab) == before
}
