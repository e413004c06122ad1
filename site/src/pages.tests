// Helpers for the page tests.
import json
import test_tabs { BrowserTab, css, open_tab }
import ./drill { Drill }
import ./progress { Progress }
import ./round { Round }
import ./table { Table }

// Opens the page with this table on the desk. The seed chooses its names.
pub fn open_with(table: Table, progress: Progress = Progress {}, seed: u32 = 1) -> BrowserTab {
  tab = open_tab("/")
  tab.store(:unsent, "drill", json.encode(Drill {
    progress,
    round: Round(seed, progress.level, table),
  }))

  tab
}

pub fn saved_progress(tab: BrowserTab) -> Progress {
  json.decode<Drill>(tab.stored(:unsent, "drill") else panic("nothing was saved")).progress
}

// What each cell shows, in reading order.
pub fn cells(tab: BrowserTab) -> Text { tab.texts(css(".sheet .cell")).join(" ") }

// Presses each of some cells, such as "C2 C3".
pub fn press(tab: BrowserTab, names: Str) {
  for name in names.words() { tab.click(css(".cell[aria-label^='{name},']")) }
}

pub fn hand_in(tab: BrowserTab, marks: Str) {
  press(tab, marks)
  tab.click("Check my marks")
}

pub fn check_repair(tab: BrowserTab, extras: Str) {
  press(tab, extras)
  tab.click("Check my repair")
}

// Each item in the list of ranges, such as "B1 6 to 13".
pub fn ranges(tab: BrowserTab) -> List<Text> { tab.texts(css(".ranges dl div")) }

// The record's counts, such as "1 firm, 0 thin, 2 refused".
pub fn repairs(tab: BrowserTab) -> Text {
  counts = tab.texts(css(".repairs"))[0].strip_prefix("Your first repair of each table: ")
  counts?.strip_suffix(".") else panic("the repairs aren't given")
}

// The cells that have a narrow blank's flag, which a screen reader has to be told of too.
pub fn flagged(tab: BrowserTab) -> Text {
  ids = List.filled_by(64, at => "#place-{at / 8}-{at % 8}")
  labels = ids
    .filter(id => tab.count(css("{id}:has(.narrow-flag svg)")) == 1)
    .map(id => tab.attribute(css(id), "aria-label") else panic("no label"))
  expect labels.all(label => label.ends_with(", narrow"))
  expect tab.count(css(".cell[aria-label$=narrow]")) == labels.size
  labels.map(label => "{label.cut(',').0}").join(" ")
}

// The lines that are drawn over the sheet, such as "C3-C2".
pub fn links(tab: BrowserTab) -> List<Text> {
  List.filled_by(tab.count(css(".links line")), at => {
    link = css(".links line:nth-of-type({at + 1})")
    "{end_of(tab, link, "1")}-{end_of(tab, link, "2")}"
  })
}

fn end_of(tab: BrowserTab, link: Str, end: Str) -> Text {
  column = (tab.attribute(link, "x{end}") else "").to_int() else panic("no x")
  row = (tab.attribute(link, "y{end}") else "").to_int() else panic("no y")
  "{Char(u8(65 + column))}{row + 1}"
}
