// Reads the evidence for every blank of some generated tables off the screen, and checks it.
import test_tabs { BrowserTab, css }
import ./audit { Kind }
import ./generator
import ./model
import ./names
import ./pages { hand_in, open_with, press }
import ./range
import ./samples
import ./shape { Cell, Line }
import ./table { Table }

with test_tabs

fn number(text: Str) -> Int { text.to_int() else panic("{text} isn't a number") }

// The lines that are highlighted as "added" or "taken".
fn banded(tab: BrowserTab, table: Table, band: Str) -> List<Line> {
  table.shape.lines().filter(line => {
    place = match line {
      :row(row) => "y='{row}'"
      :column(column) => "x='{column}'"
    }

    tab.count(css("[data-band={band}][{place}]")) == 1
  })
}

// A line's total and then its counts, as far as a reader has them once she knows `known`.
fn figures(table: Table, line: Line, known: [Cell]) -> List<Int> {
  cells = table.shape.cells_on(line)
  seen = cells.filter(cell => not table.is_blank[cell] or known.has(cell))
  [cells.sum(cell => table.counts[cell])] + seen.map(cell => table.counts[cell])
}

fn first_less_rest(terms: [Int]) -> Int { terms[0] - terms[1..].sum() }

// The items of a list such as "1, 2 and 4", which comes between `before` and `after`.
fn listed(text: Str, before: Str, after: Str) -> List<Text> {
  (_, some(rest)) = text.cut_text(before) else return []
  rest.cut_text(after).0.replace(" and ", " ").replace(",", "").words().list().map(word => "{word}")
}

fn line_words(lines: [Line]) -> List<Text> {
  noun = if lines[0].is_row() { "row" } else { "column" }
  [if lines.size == 1 { "{noun}" } else { "{noun}s" }] + lines.map(line => names.of_line(line))
}

// The sentence has to name the highlighted lines, and each blank on them that's been found.
fn check_sentence(tab: BrowserTab, table: Table, known: [Cell], added: [Line], taken: [Line]) {
  sentence = copy tab.texts(css(".reason"))[0]
  used = known.filter(cell => (added + taken).any(line => table.shape.is_on(cell, line))).sorted()
  expect listed(sentence, "We now know ", ".") == used.map(cell => names.of_cell(table.shape, cell))
  if taken.is_empty() {
    expect sentence.contains(names.Names(1).of(added[0]))
    expect tab.texts(css(".deduced")) == used.map(cell => "{table.counts[cell]}")
  } else {
    expect listed(sentence, "The unknowns in ", " add up") == line_words(added)
    expect listed(sentence, "Those in ", " are all") == line_words(taken)
  }
}

// A sum such as "A1 + B1 = 20 − 20 = 0" has to be right, and to give each cell's real count. Its
// figures have to come from the highlighted lines, and the blanks that earlier steps found.
fn check_sum(tab: BrowserTab, table: Table, known: [Cell]) -> List<Cell> {
  [unknowns, working, answer] = tab.texts(css(".sum"))[0].split_text(" = ").list() else {
    panic("not a sum")
  }

  terms = working.split_text(" − ").list().map(term => number(term))
  expect first_less_rest(terms) == number(answer)
  found = table.blanks().filter(cell => unknowns.contains(names.of_cell(table.shape, cell)))
  expect found.all(cell => table.counts[cell] == number(answer))
  expect tab.texts(css("[data-ink=just_found]")) == found.map(_ => "{answer}")

  (added, taken) = (banded(tab, table, "added"), banded(tab, table, "taken"))
  if added is [line] and taken.is_empty() {
    expect terms == figures(table, line, known)
  } else {
    expect terms == [
      added.sum(line => first_less_rest(figures(table, line, known))),
      taken.sum(line => first_less_rest(figures(table, line, known))),
    ]
  }

  check_sentence(tab, table, known, added, taken)
  shown = tab.texts(css(".cell"))
  expect table.blanks().filter(cell => shown[cell].to_int() is not none) == (known + found).sorted()
  found
}

fn check_demonstration(tab: BrowserTab, table: Table, cell: Cell) {
  var known = List<Cell>(), found = check_sum(tab, table, [])
  while tab.is_visible("Next step") and not tab.is_disabled("Next step") {
    tab.click("Next step")
    known.extend(found)
    found = check_sum(tab, table, known)
  }

  expect found.has(cell)
}

fn check_two_tables(tab: BrowserTab, table: Table, cell: Cell) {
  expect tab.texts(css(".cell")).map(text => number(text)) == table.counts
  tab.click(css(".two-tables [aria-pressed=false]"))
  twin = tab.texts(css(".cell")).map(text => number(text))
  expect model.looks_the_same(table, twin) and twin[cell] != table.counts[cell]
  expect tab.count(css(".links line")) == tab.count(css("[data-ink=on_loop]"))
}

fn check_ends(tab: BrowserTab, table: Table, cell: Cell) {
  name = names.of_cell(table.shape, cell)
  found = range.of_blanks(table).first_where(it => it.cell == cell) else panic("no range")
  expect tab.texts(css(".range strong")) == ["{found.least()} to {found.greatest()}"]
  for (label, count) in [("Least", found.least()), ("Greatest", found.greatest())] {
    tab.click("{label} {name} = {count}")
    shown = tab.texts(css(".cell")).map(text => number(text))
    expect model.looks_the_same(table, shown) and shown[cell] == count
    is_called_real = tab.texts(css(".real-end")).any(text => text.contains(label.lower_ascii()))
    expect is_called_real == (shown == table.counts)
  }
}

test "every blank's evidence holds up" {
  set_time_limit(120s)
  table = generator.generate(each(2, 6), each(Kind.lone, Kind.chain, Kind.zero), 11)
  tab = open_with(table)
  hand_in(tab, names.of_cell(table.shape, table.blanks()[0]))
  for cell in table.blanks() {
    name = names.of_cell(table.shape, cell)
    press(tab, name)
    if tab.is_visible("How {name} leaks") {
      check_demonstration(tab, table, cell)
    } else {
      check_two_tables(tab, table, cell)
      check_ends(tab, table, cell)
    }
  }
}

test "a step that sets three rows against three columns names them all" {
  table = samples.table_of([
    "[1] [2]  10  11  12  13",
    " 14 [3] [4]  15  16  17",
    "[5]  18 [6] [7]  19  20",
    " 21  22  23 [8] [1]  24",
    " 25  26  27  28 [2] [3]",
    " 29  30  31 [4]  32 [5]",
  ])

  tab = open_with(table)
  hand_in(tab, "A1")
  expect tab.count(css("[data-band=added]")) == 3 and tab.count(css("[data-band=taken]")) == 3
  check_demonstration(tab, table, 15)
}

test "a long sum wraps only before a minus sign, which stays with its number" {
  tab = open_with(samples.table_of(["[1] 101 102 103 104 105 106 107", "[2] 2 3 4 5 6 7 8"]))
  hand_in(tab, "A2")
  expect tab.texts(css(".term"))[1..] == List.filled_by(7, at => "− {101 + at}")
  for width in 320..=380 by 10 {
    tab.resize(width, 800)
    terms = List.filled_by(8, at => tab.bounding_box(css(".term:nth-of-type({at + 1})")))
    expect terms[7].y > terms[0].y and terms.all(term => term.height == terms[0].height)
    expect not tab.overflows_horizontally(css(".sum"))
  }
}
