// Reads the evidence for every blank of some generated tables off the screen, and checks it.
import test_tabs { BrowserTab, css }
import ./audit { Kind }
import ./generator
import ./model
import ./names
import ./pages { hand_in, open_with, press }
import ./table { Table }

with test_tabs

fn number(text: Str) -> Int { text.to_int() else panic("{text} isn't a number") }

// A sum such as "A1 + B1 = 20 − 20 = 0" has to be right, and to give each cell's real count.
fn check_sum(tab: BrowserTab, table: Table) -> List<Text> {
  [unknowns, working, answer] = tab.texts(css(".sum"))[0].split_text(" = ").list() else {
    panic("not a sum")
  }

  terms = working.split_text(" − ").list().map(term => number(term))
  expect terms[0] - terms[1..].sum() == number(answer)
  found = table.blanks().filter(cell => unknowns.contains(names.of_cell(table.shape, cell)))
  expect found.all(cell => table.counts[cell] == number(answer))
  expect tab.texts(css("[data-ink=just_found]")) == found.map(_ => "{answer}")
  found.map(cell => names.of_cell(table.shape, cell))
}

fn check_demonstration(tab: BrowserTab, table: Table, name: Str) {
  var found = check_sum(tab, table)
  while tab.is_visible("Next step") and not tab.is_disabled("Next step") {
    tab.click("Next step")
    found = check_sum(tab, table)
  }

  expect found.has(name)
}

fn check_two_tables(tab: BrowserTab, table: Table, cell: Cell) {
  expect tab.texts(css(".cell")).map(text => number(text)) == table.counts
  tab.click(css(".two-tables [aria-pressed=false]"))
  twin = tab.texts(css(".cell")).map(text => number(text))
  expect model.looks_the_same(table, twin) and twin[cell] != table.counts[cell]
  expect tab.count(css(".links line")) == tab.count(css("[data-ink=on_loop]"))
}

test "every blank's evidence holds up" {
  set_time_limit(120s)
  table = generator.generate(each(2, 6), each(Kind.lone, Kind.chain, Kind.zero), 11)
  tab = open_with(table)
  hand_in(tab, names.of_cell(table.shape, table.blanks()[0]))
  for cell in table.blanks() {
    name = names.of_cell(table.shape, cell)
    press(tab, name)
    if tab.is_visible("How {name} leaks") {
      check_demonstration(tab, table, name)
    } else {
      check_two_tables(tab, table, cell)
    }
  }
}
