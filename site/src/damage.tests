// What the page does with a save that it can't read.
import json
import test_tabs { BrowserTab, css, open_tab, role }
import ./audit
import ./drill { Drill }
import ./names
import ./pages { cells, hand_in, open_with, press, saved_progress }
import ./progress { Progress }
import ./samples

with test_tabs

const table_lost: Text =
  "Your saved table couldn’t be read, so here’s a new one. Your record is safe."

const record_lost: Text = "Your saved record couldn’t be read, so you’re starting afresh."

fn message(tab: BrowserTab) -> Text { tab.texts(role(:alert)).join("") }

fn saved_text(tab: BrowserTab) -> Text {
  tab.stored(:local, "drill") else panic("nothing was saved")
}

fn mark_a_blank(tab: BrowserTab) { press(tab, tab.texts(css("[data-ink=blank]"))[0]) }

fn after_a_clean_table_at_level_4() -> BrowserTab {
  tab = open_tab("/")
  tab.click("Level 4")
  table = json.decode<Drill>(saved_text(tab)).round.table
  leaks = audit.audit(table).filter(finding => finding.is_leak())
  hand_in(tab, leaks.map(finding => names.of_cell(table.shape, finding.cell)).join(" "))
  tab
}

fn without_last_count(saved: Str) -> Text {
  (counts, some(rest)) = saved.cut_text(`],"is_blank"`) else panic("no counts")
  counts.cut_last(',').0 + `],"is_blank"` + rest
}

fn without_table(saved: Str) -> Text { saved.cut_text(`,"round"`).0 + "}" }

fn with_published_mark(saved: Str) -> Text {
  table = json.decode<Drill>(saved).round.table
  published = table.is_blank.find(false) else panic("all blank")
  saved.replace(`"marks":[`, `"marks":[` + "{published},")
}

test "a damaged table is replaced, and her record is kept" {
  tab = after_a_clean_table_at_level_4()
  figures = tab.texts(css(".figures"))
  saved = saved_text(tab)
  damaged = each(without_last_count(saved), without_table(saved), with_published_mark(saved))
  tab.store(:local, "drill", damaged)
  tab.reload()
  expect tab.is_visible("Level 4: chains of 5 steps")
  expect tab.is_visible("1 more clean table to move up")
  expect tab.texts(css(".overall")) == ["1 table reviewed, with 0 false alarms."]
  expect tab.texts(css(".figures")) == figures
  expect tab.count(css(".cell")) == 36
  expect tab.is_visible("Nothing is marked yet. At least one blank leaks.")
  expect message(tab) == table_lost

  dealt = cells(tab)
  mark_a_blank(tab)
  marks = tab.texts(css(".cell[aria-pressed=true]"))
  expect marks.size == 1 and message(tab) == table_lost
  tab.reload()
  expect cells(tab) == dealt and tab.texts(css(".cell[aria-pressed=true]")) == marks
  expect tab.texts(css(".figures")) == figures and tab.stored(:local, "drill.unread") == damaged
}

test "a record that can't be read gives way to a fresh one, and the page says so" {
  tab = after_a_clean_table_at_level_4()
  tab.store(:local, "drill", "\{oops")
  tab.reload()
  expect tab.is_visible("Level 1: chains of 2 steps") and tab.count(css(".overall")) == 0
  expect message(tab) == record_lost
  tab.click("Skip this table")
  expect message(tab) == "" and tab.stored(:local, "drill.unread") == "\{oops"
}

test "a first visit has no message" { expect message(open_tab("/")) == "" }

// She finds the damage when she opens the page, or it's done while the page is open. The page hears
// of another tab's writes, but not of its own console's, nor of any while it's frozen.
type Timing = before_opening | heard | unheard

fn damage(tab: BrowserTab, text: Str, timing: Timing) {
  tab.store(:local, "drill", text, is_heard: timing == :heard)
  if timing == :before_opening { tab.reload() }
}

const scraps: List<Text> = [
  "",
  "-",
  "0",
  ",",
  ":",
  "\"",
  "[",
  "]",
  "\{",
  "}",
  "null",
  `"progress":{},`,
]

test "whatever happens to the text after the record, and whenever, the record stays" (
  record: Progress,
  place: u16,
  cut: u8,
  scrap: u8,
  timing: Timing,
) {
  set_time_limit(120s)
  tab = open_with(samples.chain(), progress: record)
  saved = saved_text(tab)
  record_end = saved.cut_text(`,"round"`).0.size
  from = record_end + Int(place) % (saved.size - record_end)
  to = min(from + cut, saved.size)
  damage(tab, saved[..from] + scraps[Int(scrap) % scraps.size] + saved[to..], timing)

  mark_a_blank(tab)
  tab.click("Skip this table")
  expect saved_progress(tab) == record
}
