import test_tabs { BrowserTab, css, open_tab }
import ./firmness
import ./generator
import ./model
import ./names
import ./pages {
  cells, check_repair, first_blank, flagged, hand_in, marks, press, ranges, spoken, start_repairing,
}
import ./samples
import ./table { Table }

with test_tabs

const accepted = "Repair accepted"

fn fewest_cells(tab: BrowserTab) -> Text {
  opening = "Any repair that closes the leaks is accepted. That takes at least "
  tab.texts(css(".fewest"))[0].strip_prefix(opening) else panic("the fewest cells aren't given")
}

test "she sees the real counts, and which of them leak, while she repairs" {
  tab = start_repairing(samples.chain())
  expect cells(tab) == "2 3 20 4 1 5 11 12 6"
  expect tab.texts(css("[data-ink=leaking]")) == ["5", "6"]
  expect fewest_cells(tab) == "1 extra cell, and a firm repair takes at least 1."
  expect tab.is_disabled("Check my repair")
  press(tab, "B3 C1 A3 C1")
  expect tab.texts(css(".tally")) == ["Also hidden: A3 and B3"]
  expect tab.texts(css("[data-ink=extra]")) == ["11", "12"]
}

test "either of the smallest repairs is accepted" {
  tab = start_repairing(samples.chain())
  check_repair(tab, each("A3", "B3"))
  expect tab.is_visible(accepted) and tab.count(css(".stamp")) == 1
  expect tab.is_disabled("C1, 20")
  expect tab.texts(css(".cost")) == [
    "Every original blank is now safe. You hid 1 extra cell, and a firm repair can’t be done with fewer.",
  ]
}

test "a larger repair is accepted too, and she may try again with fewer" {
  tab = start_repairing(samples.chain())
  check_repair(tab, "A3 B3 C1")
  expect tab.is_visible(accepted)
  expect tab.texts(css(".cost")) == [
    "Every original blank is now safe. You hid 3 extra cells. A firm repair can be done with 1.",
  ]
  tab.click("Try with fewer")
  expect tab.count(css(".stamp")) == 0
    and tab.texts(css(".tally")) == ["Also hidden: C1, A3 and B3"]
}

test "one cell too many is still too many" {
  tab = start_repairing(samples.chain())
  check_repair(tab, "A3 B3")
  expect tab.has_text(css(".cost"), "You hid 2 extra cells. A firm repair can be done with 1.")
  expect tab.is_visible("Try with fewer")
}

// Each of the two lone blanks is the other's far corner, so hiding B1 and A2 closes both.
fn two_lone_blanks() -> Table { samples.table_of(["[1] 10 13", "11 [2] 14", "15 16 17"]) }

// One blank needs three more to make a square.
fn one_lone_blank() -> Table { samples.table_of(["[1] 10 13", "11 12 14", "15 16 17"]) }

test "both panels give the fewest cells for a table that needs several" {
  (table, needed, fewest) = each((two_lone_blanks(), "B1 A2", 2), (one_lone_blank(), "B1 A2 B2", 3))
  tab = start_repairing(table)
  expect fewest_cells(tab) == "{fewest} extra cells, and a firm repair takes at least {fewest}."
  check_repair(tab, "{needed} C1 C2")
  expect tab.texts(css(".cost")) == [
    "Every original blank is now safe. You hid {fewest + 2} extra cells. A firm repair can be done with {fewest}.",
  ]

  tab.click("Try with fewer")
  check_repair(tab, "C1 C2")
  expect tab.texts(css(".cost")) == [
    "Every original blank is now safe. You hid {fewest} extra cells, and a firm repair can’t be done with fewer.",
  ]
  expect not tab.is_visible("Try with fewer")
}

test "the hints for a table of the top level make a repair of the size that's asked for" {
  table = generator.generate(6, :lone, 0)
  best = firmness.smallest_firm(table) else panic("no repair")
  fewest = best.size
  expect fewest > 2

  tab = start_repairing(table, marks: names.of_cell(table.shape, table.blanks()[0]))
  expect fewest_cells(tab) == "{fewest} extra cells, and a firm repair takes at least {fewest}."
  for _ in 0..fewest { tab.click("Hint") }
  expect tab.is_disabled("Hint")
    and tab.texts(css(".hinted")) == best.sorted().map(cell => "{table.counts[cell]}")
  check_repair(tab, best.map(cell => names.of_cell(table.shape, cell)).join(" "))
  expect tab.has_text(
    css(".cost"),
    "You hid {fewest} extra cells, and a firm repair can’t be done with fewer.",
  )
}

test "the page accepts just those repairs in which trying every number finds no leak" {
  table = samples.table_of(["[0] [0] 3", "[4] 1 0", "2 2 [1]"])
  hidden = [2, 4, 5, 6, 7].filter(_ => each(true, false))
  if hidden.is_empty() { return }
  open = model.leaks(table.hiding(hidden)).filter(cell => table.hides(cell))

  tab = start_repairing(table)
  check_repair(tab, hidden.map(cell => names.of_cell(table.shape, cell)).join(" "))
  expect tab.is_visible(accepted) == open.is_empty()
  expect tab.texts(css(".chips button")) == open.map(cell => names.of_cell(table.shape, cell))
}

test "a repaired blank is shown with two values, and an extra cell at the end of its range" {
  tab = start_repairing(samples.chain())
  check_repair(tab, "A3")
  press(tab, "C3")
  tab.click("Its twin C3 = 7")
  expect cells(tab) == "2 3 20 5 1 4 10 12 7"
  press(tab, "A3")
  tab.click("Greatest A3 = 16")
  expect cells(tab) == "1 4 20 0 0 10 16 12 1"
}

test "a repair that leaves a leak is refused, with a demonstration on the repaired table" {
  tab = start_repairing(samples.chain())
  check_repair(tab, "C1")
  expect tab.is_visible("1 blank still leaks.") and tab.texts(css(".chips button")) == ["C3"]
  expect tab.is_visible("How C3 leaks") and tab.count(css(".stamp")) == 0
  expect cells(tab) == "A1 B1 C1 A2 B2 C2 11 12 6"

  check_repair(tab, "B3")
  expect tab.is_visible(accepted)
}

test "an extra cell that can be worked out isn't called safe" {
  tab = start_repairing(one_lone_blank())
  check_repair(tab, "B1 A2 B2 C3")
  expect tab.is_visible(accepted)
  expect tab.texts(css(".cost")) == [
    "Every original blank is now safe. You hid 4 extra cells. A firm repair can be done with 3. "
      + "Hiding C3 protects nothing, since a reader can work that out.",
  ]
  press(tab, "C3")
  expect tab.is_visible("How C3 leaks") and tab.is_visible(accepted)
}

test "the hints add up to a repair, and don't carry over to the next table" {
  tab = start_repairing(samples.table_of(["[1] 10", "11 12"]))
  tab.click("Hint")
  expect tab.texts(css(".hint")) == ["One of the smallest firm repairs hides B1, and 2 more."]
  expect tab.texts(css(".hinted")) == ["10"]
  tab.click("Hint")
  tab.click("Hint")
  expect tab.texts(css(".hinted")) == ["10", "11", "12"] and tab.is_disabled("Hint")
  check_repair(tab, "B1 A2 B2")
  tab.click("Next table")
  hand_in(tab, first_blank(tab))
  tab.click("Protect this table")
  expect tab.count(css(".hinted")) == 0
}

test "going back to the review shows the original table, and keeps her repair" {
  tab = start_repairing(samples.chain())
  press(tab, "A3")
  tab.click("2. Review")
  expect cells(tab) == "A1 B1 20 A2 B2 C2 11 12 6" and tab.is_disabled("1. Spot")
  tab.reload()
  tab.click("3. Protect")
  expect tab.texts(css(".tally")) == ["Also hidden: A3"]
}

test "her hint and her pencil outlast a look at Review, and only her repair outlasts a reload" {
  hint: List<Text> = ["One of the smallest firm repairs hides A1, and 1 more."]
  tab = open_tab("/")
  hand_in(tab, "A3 C2")
  for button in ["Next step", "Protect this table", "Pencil in what’s left", "Hint"] {
    tab.click(button)
  }

  press(tab, "C1")
  expect tab.texts(css(".hint")) == hint
  expect spoken(tab, "B1") == "B1, blank, 8" and spoken(tab, "C1") == "C1, extra blank, 39"
  expect spoken(tab, "B2") == "B2, blank that leaks, 2"

  tab.click("2. Review")
  expect tab.count(css(".hinted")) == 0
  tab.click("3. Protect")
  expect tab.texts(css(".hint")) == hint and tab.texts(css(".hinted")) == ["38"]
  expect tab.count(css(".leftover")) == 8

  tab.reload()
  expect tab.count(css(".hint, .hinted, .leftover")) == 0
  expect tab.texts(css(".tally")) == ["Also hidden: C1"]
}

test "a refusal counts only the original blanks, though her extra cell leaks too" {
  tab = start_repairing(one_lone_blank())
  press(tab, "C3")
  expect marks(tab) == "17"
  tab.click("Check my repair")
  expect tab.is_visible("1 blank still leaks.") and tab.texts(css(".chips button")) == ["A1"]
}

fn verdict(tab: BrowserTab) -> List<Text> { tab.texts(css(".grade, .cost")) }

fn ways_on(tab: BrowserTab) -> List<Text> { tab.texts(css(".panel footer button")) }

const firm: Text = "It’s firm. No original blank is narrow."
const thin: Text = "It’s thin. It leaves only two or three numbers for "
const all_safe: Text = "Every original blank is now safe. You hid "

test "the first table has a firm repair of two cells" {
  tab = open_tab("/")
  hand_in(tab, "B2 C2 A3")
  expect flagged(tab) == ""
  tab.click("Protect this table")
  expect tab.has_text(css(".aim"), "Aim for a firm repair") and tab.count(css(".beyond-help")) == 0
  check_repair(tab, "C1 A2")
  expect verdict(tab)
    == [firm, "{all_safe}2 extra cells, and a firm repair can’t be done with fewer."]
  expect ways_on(tab) == ["Next table"]
}

test "one cell may make a thin repair where another makes a firm one" {
  tab = start_repairing(samples.narrow_square())
  expect fewest_cells(tab) == "1 extra cell, and a firm repair takes at least 1."
  tab.click("Hint")
  expect tab.texts(css(".hinted")) is ["23"] | ["25"] and tab.is_disabled("Hint")

  check_repair(tab, "B3")
  expect tab.is_visible(accepted) and ranges(tab).has("B2 0 to 7")
  expect verdict(tab) == [
    "{thin}A1 (0 to 2), B1 (1 to 3) and A2 (0 to 2).",
    "{all_safe}1 extra cell. The leaks can’t be closed with fewer, and a firm repair takes at least 1.",
  ]

  tab.click("Make it firm")
  check_repair(tab, "A3")
  expect verdict(tab) == [firm, "{all_safe}2 extra cells. A firm repair can be done with 1."]
  expect ways_on(tab) == ["Next table", "Try with fewer"]

  tab.click("Try with fewer")
  check_repair(tab, "B3")
  expect verdict(tab)[0] == firm and ranges(tab)[0] == "A1 0 to 3"
}

test "a thin repair can be made firm, and is then compared with the fewest for a firm one" {
  tab = start_repairing(samples.two_to_widen())
  expect fewest_cells(tab) == "1 extra cell, and a firm repair takes at least 2."
  tab.click("Hint")
  tab.click("Hint")
  expect tab.texts(css(".hinted")) is ["13", "15"] | ["13", "19"] and tab.is_disabled("Hint")

  check_repair(tab, "B2")
  expect tab.is_visible(accepted) and ways_on(tab) == ["Make it firm", "Next table"]
  expect verdict(tab)[0] == "{thin}C2 (0 to 2), D2 (0 to 2), C3 (1 to 3) and D3 (0 to 2)."

  tab.click("Make it firm")
  expect tab.texts(css(".tally")) == ["Also hidden: B2"]
  expect ranges(tab) == [] and not tab.has_text(css(".desk"), "0 to 2")
  check_repair(tab, "D1")
  expect verdict(tab)
    == [firm, "{all_safe}2 extra cells, and a firm repair can’t be done with fewer."]
  expect ranges(tab).has("C2 0 to 3") and ways_on(tab) == ["Next table"]
}

test "a thin repair is compared with the fewest that close the leaks" {
  tab = start_repairing(samples.two_to_widen())
  check_repair(tab, "B2 A3 B3")
  expect tab.texts(css(".cost")) == [
    "{all_safe}3 extra cells. The leaks can be closed with 1 cell, and a firm repair takes at least 2.",
  ]
  expect ways_on(tab) == ["Make it firm", "Next table", "Try with fewer"]
}

test "a thin verdict says that its number is for closing the leaks, and gives a firm repair's too" {
  tab = start_repairing(samples.two_to_widen())
  check_repair(tab, "B2 B3")
  expect verdict(tab) == [
    "{thin}D2 (0 to 2) and D3 (0 to 2).",
    "{all_safe}2 extra cells. The leaks can be closed with 1 cell, and a firm repair takes at least 2.",
  ]

  tab.click("Try with fewer")
  check_repair(tab, "B3")
  expect verdict(tab)[1]
    == "{all_safe}1 extra cell. The leaks can’t be closed with fewer, and a firm repair takes at least 2."
}

test "blanks that no repair can widen are named, and don't make a repair thin" {
  named: List<Text> = [
    "A1, B1 and C1 would be narrow even with every count hidden. "
      + "No repair can widen them enough, and that doesn’t count against yours.",
  ]

  tab = start_repairing(samples.small_row())
  expect tab.texts(css(".beyond-help")) == named
  expect fewest_cells(tab) == "1 extra cell, and a firm repair takes at least 3."
  check_repair(tab, "C2")
  expect verdict(tab)[0] == "{thin}A2 (3 to 5) and B2 (1 to 3)."
  expect tab.texts(css(".beyond-help")) == named

  tab.click("Make it firm")
  check_repair(tab, "A3 B3")
  expect verdict(tab)[0] == "It’s firm. No original blank is narrow, apart from A1, B1 and C1."
  expect tab.texts(css(".beyond-help")) == named
  for item in ["A1 0 to 2", "B1 0 to 2", "C1 0 to 2", "C2 14 to 16"] {
    expect ranges(tab).has(item)
  }
}

test "a refusal names a blank that no repair can widen too" {
  named: List<Text> = [
    "A1 would be narrow even with every count hidden. "
      + "No repair can widen it enough, and that doesn’t count against yours.",
  ]

  tab = start_repairing(samples.table_of(["[1] 0 1", "[4] [3] 15", "11 12 16"]))
  expect tab.texts(css(".beyond-help")) == named
  check_repair(tab, "C3")
  expect tab.is_visible("3 blanks still leak.") and tab.texts(css(".beyond-help")) == named
  expect tab.texts(css(".chips button")) == ["A1", "A2", "B2"]
}
