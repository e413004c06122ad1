// Helpers for the page tests.
import json
import test_tabs { BrowserTab, css, open_tab, role, wait }
import ./audit
import ./drill { Drill }
import ./names
import ./progress { Progress }
import ./round { Round }
import ./samples
import ./stored { put_save }
import ./table { Table }

// Opens the page with this table on the desk. The seed chooses its names.
pub fn open_with(table: Table, progress: Progress = Progress {}, seed: u32 = 1) -> BrowserTab {
  tab = open_tab("/")
  put_save(tab, json.encode(Drill { progress, round: Round(seed, progress.level, table) }))
  tab
}

// Each thing that the panel can show. A repair that's been checked is refused, thin or firm.
pub type Screen = spot | review | protect | refused | thin | firm

// What she has, and what she presses, on the way to a screen. With `takes_help`, she pencils in a
// total in Spot, and asks for a hint in Protect.
pub data Route {
  screen: Screen,
  table: Table,
  marks: Text,
  extras: Text,
  progress: Progress = Progress {},
  has_last_table: Bool = false,
  takes_help: Bool = false,
}

// A plain way to each screen, for a test to vary.
pub fn Route.new(screen: Screen) -> Route {
  Route {
    screen,
    table: samples.two_to_widen(),
    marks: if screen == :spot { "" } else { "A1" },
    extras: match screen {
      :refused => "D1"
      :firm => "B2 D1"
      else => "B2"
    },
  }
}

pub fn open_at(route: Route) -> BrowserTab {
  tab = open_with(route.table, progress: route.progress)
  if route.has_last_table {
    for button in ["Skip this table", "Last table"] {
      tab.click(button)
      wait(1s)  // The next press mustn't pass for the rest of a double click.
    }
  }

  press(tab, route.marks)
  if route.takes_help { pencil_in_a_total(tab) }
  if route.screen == :spot { return tab }

  tab.click("Check my marks")
  if route.screen == :review { return tab }

  tab.click("Protect this table")
  if route.takes_help { tab.click("Hint") }
  press(tab, route.extras)
  if route.screen == :protect { return tab }

  tab.click("Check my repair")
  expect (tab.texts(css(".grade strong")).first() else "It’s refused.")
    == "It’s {route.screen.name}."
  tab
}

// Opens Protect, with no extra cells yet.
pub fn start_repairing(table: Table, marks: Str = "A1") -> BrowserTab {
  open_at(Route { screen: :protect, table, marks, extras: "" })
}

// What the page says of a damaged save, which is empty if it says nothing.
pub fn message(tab: BrowserTab) -> Text { tab.texts(role(:alert)).join("") }

pub fn cell_named(name: Str) -> Text { css(".cell[aria-label^='{name},']") }

// What each cell shows, in reading order.
pub fn cells(tab: BrowserTab) -> Text { tab.texts(css(".sheet .cell")).join(" ") }

// The cells that are pressed in, such as "B2 C2". In Spot, those are her marks.
pub fn marks(tab: BrowserTab) -> Text { tab.texts(css(".cell[aria-pressed=true]")).join(" ") }

// What a screen reader is given for a cell, such as "B2, blank, Missed".
pub fn spoken(tab: BrowserTab, name: Str) -> Text { tab.name_of(cell_named(name)) }

// The name of the first blank that isn't marked.
pub fn first_blank(tab: BrowserTab) -> Text { tab.texts(css("[data-ink=blank]"))[0] }

// The name of the leak that has the longest demonstration.
pub fn deepest_leak(table: Table) -> Text {
  deepest = audit.audit(table).max_by(finding => finding.step_count()) else panic("no blanks")
  names.of_cell(table.shape, deepest.cell)
}

// Presses each of some cells, such as "C2 C3".
pub fn press(tab: BrowserTab, cell_names: Str) {
  for name in cell_names.words() { tab.click(cell_named(name)) }
}

pub fn pencil_in_a_total(tab: BrowserTab) {
  tab.click(css("tbody tr:first-child .total"))
  expect tab.count(css(".leftover")) == 1
}

pub fn hand_in(tab: BrowserTab, marks: Str) {
  press(tab, marks)
  tab.click("Check my marks")
}

pub fn check_repair(tab: BrowserTab, extras: Str) {
  press(tab, extras)
  tab.click("Check my repair")
}

// Each item in the list of ranges, such as "B1 6 to 13".
pub fn ranges(tab: BrowserTab) -> List<Text> { tab.texts(css(".ranges dl div")) }

// The record's counts, such as "1 firm, 0 thin, 2 refused".
pub fn repairs(tab: BrowserTab) -> Text {
  counts = tab.texts(css(".repairs"))[0].strip_prefix("Your first repair of each table: ")
  counts?.strip_suffix(".") else panic("the repairs aren't given")
}

// The cells that have a narrow blank's flag, which a screen reader has to be told of too.
pub fn flagged(tab: BrowserTab) -> Text {
  ids = List.filled_by(64, at => "#place-{at / 8}-{at % 8}")
  labels = ids
    .filter(id => tab.count(css("{id}:has(.narrow-flag svg)")) == 1)
    .map(id => tab.attribute(css(id), "aria-label") else panic("no label"))
  expect labels.all(label => label.ends_with(", narrow"))
  expect tab.count(css(".cell[aria-label$=narrow]")) == labels.size
  labels.map(label => "{label.cut(',').0}").join(" ")
}

// The lines that are drawn over the sheet, such as "C3-C2".
pub fn links(tab: BrowserTab) -> List<Text> {
  List.filled_by(tab.count(css(".links line")), at => {
    link = css(".links line:nth-of-type({at + 1})")
    "{end_of(tab, link, "1")}-{end_of(tab, link, "2")}"
  })
}

fn end_of(tab: BrowserTab, link: Str, end: Str) -> Text {
  column = (tab.attribute(link, "x{end}") else "").to_int() else panic("no x")
  row = (tab.attribute(link, "y{end}") else "").to_int() else panic("no y")
  "{Char(u8(65 + column))}{row + 1}"
}
