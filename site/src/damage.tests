// What the page does with a save that it can't read. Sound saves are in save.tests.
import json
import test_tabs { BrowserTab, css, open_tab }
import ./audit
import ./drill { Drill }
import ./names
import ./pages { cells, first_blank, hand_in, marks, message, open_with, press, repairs }
import ./progress { Progress }
import ./round { Round }
import ./samples
import ./stored {
  open_plain_save, plain_area, put_save, save_before_repairs, saved_progress, saved_text,
  unread_text,
}

with test_tabs

const table_lost: Text =
  "Your saved table couldn’t be read, so here’s a new one. Your record is safe."

const record_lost: Text = "Your saved record couldn’t be read, so you’re starting afresh."

fn after_a_clean_table_at_level_4() -> BrowserTab {
  tab = open_tab("/")
  tab.click("Level 4")
  table = json.decode<Drill>(saved_text(tab)).round.table
  leaks = audit.audit(table).filter(finding => finding.is_leak())
  hand_in(tab, leaks.map(finding => names.of_cell(table.shape, finding.cell)).join(" "))
  tab
}

fn without_last_count(saved: Str) -> Text {
  (counts, some(rest)) = saved.cut_text(`],"is_blank"`) else panic("no counts")
  counts.cut_last(',').0 + `],"is_blank"` + rest
}

fn without_table(saved: Str) -> Text { saved.cut_text(`,"round"`).0 + "}" }

fn with_published_mark(saved: Str) -> Text {
  table = json.decode<Drill>(saved).round.table
  published = table.is_blank.find(false) else panic("all blank")
  saved.replace(`"marks":[`, `"marks":[` + "{published},")
}

test "a damaged table is replaced, and her record is kept" {
  tab = after_a_clean_table_at_level_4()
  figures = tab.texts(css(".figures"))
  saved = saved_text(tab)
  damaged = each(without_last_count(saved), without_table(saved), with_published_mark(saved))
  put_save(tab, damaged)
  tab.reload()
  expect tab.is_visible("Level 4: chains of 5 steps")
  expect tab.is_visible("1 more clean table to move up")
  expect tab.texts(css(".overall")) == ["1 table reviewed, with 0 false alarms."]
  expect tab.texts(css(".figures")) == figures
  expect tab.count(css(".cell")) == 36
  expect tab.is_visible("Nothing is marked yet. At least one blank leaks.")
  expect message(tab) == table_lost

  dealt = cells(tab)
  press(tab, first_blank(tab))
  marked = marks(tab)
  expect marked.words().list().size == 1 and message(tab) == table_lost
  tab.reload()
  expect cells(tab) == dealt and marks(tab) == marked
  expect tab.texts(css(".figures")) == figures and unread_text(tab) == damaged
}

test "a record that can't be read gives way to a fresh one, and the page says so" {
  tab = after_a_clean_table_at_level_4()
  put_save(tab, "\{oops")
  tab.reload()
  expect tab.is_visible("Level 1: chains of 2 steps") and tab.count(css(".overall")) == 0
  expect message(tab) == record_lost
  tab.click("Skip this table")
  expect message(tab) == "" and unread_text(tab) == "\{oops"
}

test "a record with more recent leaks than there could be gives way to a fresh one" {
  tab = open_with(samples.chain())
  hand_in(tab, "C3")
  saved = saved_text(tab)
  huge = `{"caught":4000000000,"missed":4000000000},`
  put_save(tab, saved.replace(`"recent":[{`, `"recent":[` + huge + `{`))
  tab.reload()
  expect tab.texts(css(".figures")) == ["None met yet", "None met yet", "None met yet"]
}

// She finds the damage when she opens the page, or it's done while the page is open. The page hears
// of another tab's writes, but not of its own console's, nor of any while it's frozen.
type Timing = before_opening | heard | unheard

fn damage(tab: BrowserTab, text: Str, timing: Timing) {
  put_save(tab, text, is_heard: timing == :heard)
  if timing == :before_opening { tab.reload() }
}

const scraps: List<Text> = [
  "",
  "-",
  "0",
  ",",
  ":",
  "\"",
  "[",
  "]",
  "\{",
  "}",
  "null",
  `"progress":{},`,
]

test "whatever happens to the text after the record, and whenever, the record stays" (
  record: Progress,
  place: u16,
  cut: u8,
  scrap: u8,
  timing: Timing,
  is_behind: Bool,
) {
  set_time_limit(120s)
  tab = open_with(samples.chain(), progress: if is_behind { Progress {} } else { record })
  saved = json.encode(Drill { progress: record, round: Round(1, record.level, samples.chain()) })
  record_end = saved.cut_text(`,"round"`).0.size
  from = record_end + Int(place) % (saved.size - record_end)
  to = min(from + cut, saved.size)
  damage(tab, saved[..from] + scraps[Int(scrap) % scraps.size] + saved[to..], timing)

  press(tab, first_blank(tab))
  tab.click("Skip this table")
  expect saved_progress(tab) == record
}

test "a table with a count that's missing, negative or too large gives way to a new one" {
  tab = open_with(samples.chain())
  counts = each("[3,", "[-2,3,", "[{Int.max_value()},3,")
  damage(tab, saved_text(tab).replace("[2,3,", counts), :before_opening)
  expect tab.count(css(".cell")) == 16 and message(tab) == table_lost
}

test "of a damaged save that's two million bytes long, just the first million are kept" {
  tab = open_with(samples.chain(), progress: Progress { tables: 7 })
  damaged = saved_text(tab).replace(`"counts":[`, `"counts":[` + "x".repeat(2_000_000))
  damage(tab, damaged, :before_opening)
  expect tab.has_text(css(".overall"), "7 tables reviewed") and message(tab) == table_lost
  press(tab, first_blank(tab))
  expect unread_text(tab) == damaged[..1_000_000]
}

test "an open page that has the whole drill goes on with it, and saves over the damage" {
  tab = open_with(samples.chain(), progress: Progress { tables: 7 })
  press(tab, "C2 C3")
  damaged = each(without_last_count(saved_text(tab)), "\{oops")
  damage(tab, damaged, each(Timing.heard, Timing.unheard))
  tab.click("Check my marks")
  tab.reload()
  expect tab.is_visible("A clean table. You caught every leak.") and message(tab) == ""
  expect saved_progress(tab).tables == 8 and unread_text(tab) == damaged
}

test "an open page that's behind the damaged save takes its record, and scores nothing" {
  tab = open_with(samples.chain(), progress: Progress { level: 2, tables: 7 })
  press(tab, "C3")
  damaged = without_last_count(saved_text(tab)).replace(`"tables":7`, `"tables":9`)
  damage(tab, damaged, each(Timing.heard, Timing.unheard))
  tab.click("Check my marks")
  expect message(tab) == table_lost and tab.is_disabled("Check my marks")
  expect saved_progress(tab) == Progress { level: 2, tables: 9 }
  expect unread_text(tab) == damaged
}

test "the record comes from the latest damaged save, and not from an earlier one" {
  tab = open_with(samples.chain(), progress: Progress { level: 2, tables: 7 })
  latest = without_table(saved_text(tab))
  damage(tab, each("\{oops", latest.replace(`"tables":7`, `"tables":6`)), :before_opening)
  damage(tab, latest, each(Timing.heard, Timing.unheard))
  tab.click("Skip this table")
  expect saved_progress(tab) == Progress { level: 2, tables: 7 }
}

test "two tabs are dealt the same new table, and each is told" {
  first = open_with(samples.chain(), progress: Progress { level: 2, tables: 7 })
  damage(first, without_table(saved_text(first)), :before_opening)
  second = open_tab("/")
  expect message(first) == table_lost and message(second) == table_lost
  expect cells(first) == cells(second)
  press(first, first_blank(first))
  second.click("Check my marks")
  expect first.has_text(css(".overall"), "8 tables reviewed")
}

test "the drill goes on from a damaged table when the browser can't save" {
  tab = open_with(samples.chain(), progress: Progress { level: 2, tables: 7 })
  damage(tab, without_table(saved_text(tab)), :before_opening)
  tab.set_storage_full(true)
  press(tab, first_blank(tab))
  tab.click("Check my marks")
  expect tab.has_text(css(".overall"), "8 tables reviewed")
  tab.reload()
  expect tab.has_text(css(".overall"), "7 tables reviewed")
}

test "she's told if a record that she has missed can't be saved" {
  tab = open_tab("/")
  saved =
    json.encode(Drill { progress: Progress { tables: 7 }, round: Round(1, 1, samples.chain()) })
  damage(tab, without_table(saved), :unheard)
  tab.set_storage_full(true)
  press(tab, "B2")
  expect tab.has_text(css(".overall"), "7 tables reviewed")
  expect message(tab).starts_with(table_lost) and message(tab).contains("couldn't be saved")
}

test "either message lasts through its table, and goes with it" {
  tab = open_with(samples.chain(), progress: Progress { tables: 7 })
  (text, expected) = each(("\{oops", record_lost), (without_table(saved_text(tab)), table_lost))
  damage(tab, text, :before_opening)
  press(tab, first_blank(tab))
  tab.click("Check my marks")
  tab.click("Protect this table")
  expect message(tab) == expected
  for button in each("Skip", "Level 3", "Start over|Erase my record").split('|') {
    tab.click(button)
  }

  expect message(tab) == ""
}

test "a save that's been cleared away is a first visit" {
  tab = open_with(samples.chain(), progress: Progress { tables: 7 })
  damage(tab, without_table(saved_text(tab)), :before_opening)
  put_save(tab, none)
  expect message(tab) == "" and cells(tab) == cells(open_tab("/", browser: "fresh"))
}

test "the count of repairs outlasts a damaged table, and Start over erases it" {
  tab = open_plain_save(save_before_repairs)
  for button in ["2. Review", "3. Protect", "Check my repair"] { tab.click(button) }
  damage(tab, without_last_count(saved_text(tab)), :before_opening)
  expect message(tab) == table_lost and repairs(tab) == "0 firm, 0 thin, 1 refused"

  tab.click("Start over")
  tab.click("Erase my record")
  expect repairs(tab) == "0 firm, 0 thin, 0 refused"
}

test "a record from before repairs were counted is found in text that's no longer JSON" {
  tab = open_plain_save(save_before_repairs[..save_before_repairs.size - 9])
  expect message(tab) == table_lost and tab.is_visible("Level 4: chains of 5 steps")
  expect tab.texts(css(".overall")) == ["1 table reviewed, with 0 false alarms."]
}

test "a damaged save in plain localStorage is set aside like any other, and its record is kept" {
  (damaged, timing) = (without_last_count(save_before_repairs), Timing.all[each(0..3)])
  tab = open_plain_save(save_before_repairs)
  put_save(tab, damaged, area: plain_area, is_heard: timing == :heard)
  if timing == :before_opening {
    tab.reload()
    press(tab, first_blank(tab))
    expect message(tab) == table_lost
  } else {
    press(tab, "C1")
    expect message(tab) == "" and tab.texts(css(".tally")) == ["Also hidden: B1 and C1"]
  }

  expect saved_progress(tab) == json.decode<Drill>(save_before_repairs).progress
  expect tab.stored_keys(plain_area) == [] and unread_text(tab) == damaged
}

test "whichever of her two tables is damaged, she keeps her record and gets a new one" {
  tab = open_with(samples.chain(), progress: Progress { level: 2, tables: 7 })
  tab.click("Skip this table")
  if each(true, false) { tab.click("Last table") }
  damage(tab, saved_text(tab).replace("[2,3,20,", "[3,20,"), :before_opening)
  expect message(tab) == table_lost and not tab.is_visible("Last table")
  press(tab, first_blank(tab))
  expect saved_progress(tab) == Progress { level: 2, tables: 7 }
}

test "the message doesn't come back with its table" {
  tab = open_with(samples.chain(), progress: Progress { tables: 7 })
  damage(tab, each("\{oops", without_table(saved_text(tab))), :before_opening)
  dealt = cells(tab)
  tab.click("Skip this table")
  tab.click("Last table")
  expect cells(tab) == dealt and message(tab) == ""
}
