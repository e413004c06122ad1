// Protecting a table's blanks, by hiding more of its cells.
import ./balance { has_no_repeats }
import ./deduction { Group }
import ./planner { gives_any_away, has_leak }
import ./shape { Cell, Line }
import ./table { Table }
import ./twin

part proofs/repair

// A repair is judged by this alone, and never compared with one that the page has in mind.
pub fn closes_all_leaks(table: Table, extras: [Cell]) -> Bool {
  claim never panics
  claim terminates
  claim result == protects(table, table.hiding(extras))

  twin.leaks_among(table.hiding(extras), table.blanks()).is_empty()
}

// None of the blanks of `table` leaks in `repaired`.
pub spec fn protects(table: Table, repaired: Table) -> Bool {
  every cell in 0..table.counts.size { not (table.is_blank[cell] and repaired.leaks(cell)) }
}

// `repaired` is `table` with any other cells hidden, and closes all its leaks.
pub spec fn is_repair(table: Table, repaired: Table) -> Bool {
  repaired.shape == table.shape
    and repaired.counts == table.counts
    and protects(table, repaired)
    and every cell in 0..table.counts.size { repaired.is_blank[cell] or not table.is_blank[cell] }
}

// How many more cells `repaired` hides.
pub spec fn cost(table: Table, repaired: Table) -> Int {
  range_list(0, table.counts.size).count(cell => is_extra(table, repaired, cell))
}

spec fn is_extra(table: Table, repaired: Table, cell: Cell) -> Bool {
  repaired.hides(cell) and not table.hides(cell)
}

// No way to close the leaks hides fewer cells than this.
pub spec fn needs_at_least(table: Table, size: Int) -> Bool {
  every repaired: Table {
    if is_repair(table, repaired) { cost(table, repaired) >= size }
  }
}

pub spec fn are_published(table: Table, cells: [Cell]) -> Bool {
  every cell in cells { table.shape.has(cell) and not table.is_blank[cell] }
}

pub fn is_possible(table: Table) -> Bool {
  claim result == any repaired: Table { is_repair(table, repaired) }

  cells = table.shape.cells()
  spec hidden = table.hiding(cells)
  proof hiding_all_is_best(table, hidden)
  closes_all_leaks(table, cells)
}

// Returns a repair with as few cells as there can be, or none if even hiding them all won't do.
pub fn smallest(table: Table) -> List<Cell>? {
  claim never panics except ["deep recursion"]
  claim terminates
  claim if result is some(extras) { protects(table, table.hiding(extras)) }
  claim if result is some(extras) {
    needs_at_least(table, extras.size) and are_published(table, extras)
  } else {
    every repaired: Table { not is_repair(table, repaired) }
  }

  // The search would come to the same answer, but only after trying every budget.
  if not is_possible(table) { return none }

  for budget in 0..table.counts.size + 1 {
    // Every smaller budget has been tried in full.
    invariant needs_at_least(table, budget)

    if repair_within(table, budget) is some(extras) { return extras }
  }

  none
}

// She's never told that a table needs more cells than a repair that the page would accept.
pub proof fn is_never_beaten(table: Table, extras: [Cell]) {
  require closes_all_leaks(table, extras)
  claim if smallest(table) returns found { found is some(best) and best.size <= extras.size }

  repaired = table.hiding(extras)
  hides_no_more(table.counts.size, extras)
  prove is_repair(table, repaired) and cost(table, repaired) <= extras.size
}

// A deduction goes on working until another cell that it bears on is hidden, so only those are
// worth trying.
fn repair_within(table: Table, budget: Size) -> List<Cell>? {
  claim if result is some(extras) {
    extras.size <= budget and are_published(table, extras) and seals(table, extras)
  } else {
    needs_at_least(table, budget + 1)
  }

  weak_lines = table.shape.lines().filter(line => gives_away(table, Group([line])))
  if fewest_to_mend(table, weak_lines) > budget { return none }

  choices = fewest_choices(table, weak_groups(table, weak_lines)) else return []
  proof takes_a_cell(table, choices)
  if budget == 0 { return none }

  for at, cell in choices {
    invariant every tried in choices[..at] { is_no_help(table, tried, budget) }

    wider = table.hiding([cell])
    if repair_within(wider, budget - 1) is some(rest) { return [cell] + rest }
    proof costs_one_more(table, wider, cell, budget)
  }

  none
}

// One more blank can mend only one row and one column.
fn fewest_to_mend(table: Table, weak_lines: [Line]) -> Int {
  proved require has_no_repeats(weak_lines) and every line in weak_lines { is_weak(table, line) }
  claim needs_at_least(table, result)

  proof one_for_each_line(table, weak_lines)
  max(weak_lines.count(line => line.is_row()), weak_lines.count(line => not line.is_row()))
}

// Some groups that give a blank away, with single lines for choice.
fn weak_groups(table: Table, weak_lines: [Line]) -> List<Group> {
  proved require every line in weak_lines { is_weak(table, line) }
  claim every group in result { gives_any_away(table, group) }
  claim if result.is_empty() { not has_leak(table) }

  if not weak_lines.is_empty() { return weak_lines.map(line => Group([line])) }
  planner.pinning_groups(table).filter(group => gives_away(table, group))
}

// A short list of cells, one of which every repair has to hide.
fn fewest_choices(table: Table, weak: [Group]) -> List<Cell>? {
  proved require every group in weak { gives_any_away(table, group) }
  claim (result is none) == weak.is_empty()
  claim if result is some(cells) { are_published(table, cells) and needs_one_of(table, cells) }

  weak.map(group => published_cells(table, group)).min_by(cells => cells.size)
}

fn gives_away(table: Table, group: Group) -> Bool {
  claim result == gives_any_away(table, group)

  deduction.deduce(table, group) is not none
}

fn published_cells(table: Table, group: Group) -> List<Cell> {
  proved require gives_any_away(table, group)
  claim are_published(table, result) and needs_one_of(table, result)

  cells = table.shape.cells()
    .filter(cell => not table.is_blank[cell] and group.bears_on(table.shape, cell))
  prove needs_one_of(table, cells) by { needs_partners(table, group) }
  cells
}
