import test_tabs { BrowserTab, css, open_blank_tab, open_tab, wait }
import ./pages {
  Route, Screen, cells, check_repair, first_blank, hand_in, marks, open_at, open_with,
  pencil_in_a_total, press, repairs,
}
import ./progress { Progress }
import ./samples
import ./stored { put_save, saved_progress, saved_text }

with test_tabs

const go_back = "Last table"
const skip = "Skip this table"

// All that's written on the sheet: its title, names, figures and pencil.
fn sheet(tab: BrowserTab) -> Text { tab.texts(css(".sheet"))[0] }

test "a skipped table comes back with her marks, and she can take it through all three parts" {
  tab = open_tab("/")
  first = sheet(tab)
  expect cells(tab) == "38 B1 39 D1 37 B2 C2 18 A3 B3 66 D3 41 32 42 19"
  expect not tab.is_visible(go_back)
  press(tab, "B2 C2")
  pencil_in_a_total(tab)
  tab.click(skip)
  expect sheet(tab) != first

  tab.click(go_back)
  expect sheet(tab) == first and marks(tab) == "B2 C2" and tab.count(css(".leftover")) == 0
  expect tab.count(css(".overall")) == 0 and saved_progress(tab) == Progress {}

  hand_in(tab, "A3")
  expect tab.is_visible("A clean table. You caught every leak.")
  expect tab.texts(css(".overall")) == ["1 table reviewed, with 0 false alarms."]
  expect tab.is_visible("1 more clean table to move up")
  tab.click("Protect this table")
  check_repair(tab, "C1 A2")
  expect tab.is_visible("It’s firm.") and repairs(tab) == "1 firm, 0 thin, 0 refused"
}

test "a second press brings back the table that the first replaced, and neither asks" {
  tab = open_tab("/")
  first = sheet(tab)
  tab.click(skip)
  (second, blank) = (sheet(tab), first_blank(tab))
  press(tab, blank)
  tab.click(go_back)
  expect tab.count(css("dialog")) == 0 and sheet(tab) == first and marks(tab) == ""
  wait(1s)
  tab.click(go_back)
  expect sheet(tab) == second and marks(tab) == blank
}

test "only one table is kept" {
  tab = open_tab("/")
  var dealt: List<Text> = [sheet(tab)]
  for _ in 0..3 {
    tab.click(skip)
    wait(1s)
    dealt.push(sheet(tab))
  }

  expect Set.of(dealt).size == 4
  for at in [2, 3, 2] {
    tab.click(go_back)
    wait(1s)
    expect sheet(tab) == dealt[at]
  }

  tab.click(skip)
  expect not dealt.has(sheet(tab))
  tab.click(go_back)
  expect sheet(tab) == dealt[2]
}

test "the last table outlasts a reload, and is the same in every tab" {
  tab = open_tab("/")
  first = sheet(tab)
  tab.click(skip)
  tab.reload()
  tab.click(go_back)
  expect sheet(tab) == first

  // The pencil is this tab's own, and has to go though it's the other that brings the table back.
  pencil_in_a_total(tab)
  tab.click(skip)
  other = open_tab("/")
  other.click(go_back)
  expect sheet(other) == first and sheet(tab) == first
}

test "there's no last table after a jump, even for a tab that hasn't heard of it" {
  tab = open_tab("/")
  tab.click(skip)
  before = saved_text(tab)
  tab.click("Level 3")
  expect tab.is_visible("Level 3: chains of 4 steps") and not tab.is_visible(go_back)

  (jumped, dealt) = (saved_text(tab), sheet(tab))
  put_save(tab, before)
  put_save(tab, jumped, is_heard: false)
  tab.click(go_back)
  expect sheet(tab) == dealt and not tab.is_visible(go_back)
}

// She has a last table, and takes all the help there is with the one on the sheet.
fn route_to(screen: Screen) -> Route {
  Route { ..Route(screen), marks: "A1 C2", has_last_table: true, takes_help: true }
}

test "however she leaves a table, it comes back in Spot with her marks and nothing else" {
  screen = Screen.all[each(0..6)]
  way_on = match screen {
    :spot => skip
    :protect | :refused => "Skip"
    :review | :thin | :firm => "Next table"
  }

  tab = open_at(route_to(screen))
  record = saved_progress(tab)
  for button in [each(way_on, go_back), go_back] {
    tab.press_in(button, "enter")
    expect saved_progress(tab) == record and tab.count(css(":focus")) == 1
  }

  expect cells(tab) == "A1 B1 12 13 A2 15 C2 D2 18 19 C3 D3" and marks(tab) == "A1 C2"
  expect tab.count(css(".leftover, .seal, .stamp, .narrow-flag, .ranges, .evidence")) == 0
  expect tab.is_disabled("2. Review") and tab.is_disabled("3. Protect")

  hand_in(tab, "C2 B1 A2")
  expect tab.is_visible("A clean table. You caught every leak.")
  tab.click("Protect this table")
  expect tab.is_visible("No extra cells are hidden yet.") and tab.count(css(".hint, .hinted")) == 0
}

test "a table that comes back goes on the record only for what it hasn't added yet" {
  (screen, counts) = each(
    (Screen.protect, "1 firm, 0 thin, 0 refused"),
    (Screen.refused, "0 firm, 0 thin, 1 refused"),
  )
  tab = open_at(route_to(screen))
  record = saved_progress(tab)
  for _ in 0..2 {
    tab.click(go_back)
    tab.reload()
    tab.click(go_back)
    hand_in(tab, "C2 B1 A2")
    tab.click("Protect this table")
    check_repair(tab, "B2 D1")
    expect tab.is_visible("It’s firm.") and repairs(tab) == counts
    expect Progress { ..saved_progress(tab), repairs: record.repairs } == record
  }
}

test "Spot and Review say so if an earlier go at the table was scored, and not otherwise" {
  notice = "This table has been scored already, so your marks on this go don’t change your record."
  tab = open_at(route_to(:spot))
  for was_scored in [false, true] {
    expect tab.is_visible(notice) == was_scored
    tab.click("Check my marks")
    expect tab.is_visible(notice) == was_scored
    tab.click("Next table")
    expect not tab.is_visible(notice)
    tab.click(go_back)
  }
}

test "a table from her old level doesn't bring news of the new one again" {
  tab = open_with(samples.chain(), progress: Progress { clean_run: 1 })
  hand_in(tab, "C2 C3")
  expect tab.count(css(".news")) == 1
  tab.click("Next table")
  tab.click(go_back)
  tab.click("Check my marks")
  expect tab.count(css(".news")) == 0 and tab.is_visible("Level 2: chains of 3 steps")
  expect tab.is_visible("2 clean tables in a row to move up")
}

test "a table that was skipped at another level is scored, and a clean one isn't told to ease off" {
  tab = open_with(samples.chain(), progress: Progress { level: 3, flawed_run: 2 })
  tab.click(skip)
  hand_in(tab, first_blank(tab))
  expect tab.has_text(css(".news"), "Let’s ease off to level 2")
  tab.click(go_back)
  hand_in(tab, "C2 C3")
  expect tab.count(css(".news")) == 0 and tab.is_visible("Level 2: chains of 3 steps")
  expect tab.is_visible("1 more clean table to move up")
}

test "on a phone, the button fits and the table that comes back is scrolled into view" {
  tab = open_blank_tab()
  tab.resize(320, 640)
  tab.visit("/")
  tab.click(skip)
  hand_in(tab, first_blank(tab))
  tab.click("Protect this table")
  expect not tab.overflows_horizontally(css("html"))
  tab.scroll_by(css("html"), 0.0, 600.0)
  tab.click(go_back)
  wait(1s)
  expect tab.bounding_box(css(".sheet")).y >= -1.0
}
