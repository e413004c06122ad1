// Protecting a table's blanks, by hiding more of its cells.
import ./deduction { Group }
import ./planner
import ./shape { Cell }
import ./table { Table }
import ./twin

// A repair is judged by this alone, and never compared with one that the page has in mind.
pub fn closes_all_leaks(table: Table, extras: [Cell]) -> Bool {
  claim result == protects(table, table.hiding(extras))

  twin.leaks_among(table.hiding(extras), table.blanks()).is_empty()
}

// None of the blanks of `table` leaks in `repaired`.
pub spec fn protects(table: Table, repaired: Table) -> Bool {
  every cell in 0..table.counts.size { not (table.is_blank[cell] and repaired.leaks(cell)) }
}

// Returns a repair with as few cells as there can be, or none if even hiding them all won't do.
pub fn smallest(table: Table) -> List<Cell>? {
  claim if result is some(extras) { protects(table, table.hiding(extras)) }

  if not closes_all_leaks(table, table.shape.cells()) { return none }
  for budget in 0..=table.counts.size {
    extras = repair_within(table, budget) else continue
    if closes_all_leaks(table, extras) { return extras }
  }

  panic("the search missed a repair")
}

// A deduction goes on working until another cell that it bears on is hidden, so only those are
// worth trying.
fn repair_within(table: Table, budget: Int) -> List<Cell>? {
  var weak =
    table.shape.lines().map(line => Group([line])).filter(group => gives_away(table, group))

  // One more blank can mend only one row and one column.
  weak_rows = weak.count(group => group.lines[0].is_row())
  if max(weak_rows, weak.size - weak_rows) > budget { return none }

  if weak.is_empty() {
    weak = planner.pinning_groups(table).filter(group => gives_away(table, group))
  }

  choices =
    weak.map(group => published_cells(table, group)).min_by(cells => cells.size) else return []
  if budget == 0 { return none }

  for cell in choices {
    if repair_within(table.hiding([cell]), budget - 1) is some(rest) { return [cell] + rest }
  }

  none
}

fn gives_away(table: Table, group: Group) -> Bool { deduction.deduce(table, group) is not none }

fn published_cells(table: Table, group: Group) -> List<Cell> {
  table.shape.cells().filter(cell => not table.is_blank[cell] and group.bears_on(table.shape, cell))
}
