// Protecting a table's blanks, by hiding more of its cells.
import ./balance { has_no_repeats }
import ./deduction { Group }
import ./planner { gives_any_away, has_leak }
import ./range { narrow_width }
import ./shape { Cell, Line }
import ./table { Table }
import ./twin

part proofs/repair

// A repair is judged by this alone, and never compared with one that the page has in mind.
pub fn closes_all_leaks(table: Table, extras: [Cell]) -> Bool {
  claim never panics
  claim terminates
  claim result == protects(table, table.hiding(extras))

  twin.leaks_among(table.hiding(extras), table.blanks()).is_empty()
}

// None of the blanks of `table` leaks in `repaired`.
pub spec fn protects(table: Table, repaired: Table) -> Bool {
  every cell in 0..table.counts.size { not (table.is_blank[cell] and repaired.leaks(cell)) }
}

// `repaired` is `table` with any other cells hidden, and closes all its leaks.
pub spec fn is_repair(table: Table, repaired: Table) -> Bool {
  repaired.shape == table.shape
    and repaired.counts == table.counts
    and protects(table, repaired)
    and every cell in 0..table.counts.size { repaired.is_blank[cell] or not table.is_blank[cell] }
}

// How many more cells `repaired` hides.
pub spec fn cost(table: Table, repaired: Table) -> Int {
  range_list(0, table.counts.size).count(cell => is_extra(table, repaired, cell))
}

spec fn is_extra(table: Table, repaired: Table, cell: Cell) -> Bool {
  repaired.hides(cell) and not table.hides(cell)
}

// `repaired` is a repair in which more than three numbers fit each of the `cramped` blanks.
pub spec fn is_answer(table: Table, cramped: [Cell], repaired: Table) -> Bool {
  is_repair(table, repaired) and every cell in cramped { not repaired.is_tight(cell) }
}

// No way to close the leaks and widen the `cramped` blanks hides fewer cells than this.
pub spec fn needs_at_least(table: Table, cramped: [Cell], size: Int) -> Bool {
  every repaired: Table {
    if is_answer(table, cramped, repaired) { cost(table, repaired) >= size }
  }
}

pub spec fn are_published(table: Table, cells: [Cell]) -> Bool {
  every cell in cells { table.shape.has(cell) and not table.is_blank[cell] }
}

pub fn is_possible(table: Table) -> Bool {
  claim result == any repaired: Table { is_repair(table, repaired) }

  cells = table.shape.cells()
  spec hidden = table.hiding(cells)
  proof hiding_all_is_best(table, hidden)
  closes_all_leaks(table, cells)
}

// Returns a repair with as few cells as there can be, or none if even hiding them all won't do.
pub fn smallest(table: Table) -> List<Cell>? {
  claim never panics except ["deep recursion"]
  claim terminates
  claim if result is some(extras) { protects(table, table.hiding(extras)) }
  claim if result is some(extras) {
    needs_at_least(table, [], extras.size) and are_published(table, extras)
  } else {
    every repaired: Table { not is_repair(table, repaired) }
  }

  smallest_widening(table, [])
}

// The same, for a repair that also has to widen the `cramped` blanks.
pub fn smallest_widening(table: Table, cramped: [Cell]) -> List<Cell>? {
  require cramped.all(cell => table.hides(cell))
  claim if result is some(extras) { is_answer(table, cramped, table.hiding(extras)) }
  claim if result is some(extras) {
    needs_at_least(table, cramped, extras.size) and are_published(table, extras)
  } else {
    every repaired: Table { not is_answer(table, cramped, repaired) }
  }

  // The search would come to the same answer, but only after trying every budget.
  if not is_possible(table) { return none }

  for budget in 0..table.counts.size + 1 {
    // Every smaller budget has been tried in full.
    invariant needs_at_least(table, cramped, budget)

    if repair_within(table, cramped, budget) is some(extras) { return extras }
  }

  none
}

// She's never told that a table needs more cells than a repair that the page would accept.
pub proof fn is_never_beaten(table: Table, extras: [Cell]) {
  require closes_all_leaks(table, extras)
  claim if smallest(table) returns found { found is some(best) and best.size <= extras.size }

  repaired = table.hiding(extras)
  hides_no_more(table.counts.size, extras)
  prove is_repair(table, repaired) and cost(table, repaired) <= extras.size
}

// A deduction goes on working until another cell that it bears on is hidden, and a blank stays
// narrow until one of its openings is. So only those cells are worth trying.
fn repair_within(table: Table, cramped: [Cell], budget: Size) -> List<Cell>? {
  proved require every cell in cramped { table.hides(cell) }
  claim if result is some(extras) {
    extras.size <= budget and are_published(table, extras) and seals(table, cramped, extras)
  } else {
    needs_at_least(table, cramped, budget + 1)
  }

  weak_lines = weak_lines_of(table, cramped)
  if fewest_to_mend(table, cramped, weak_lines) > budget { return none }

  // Most tries end here, where one fault is enough, and listing every need would be wasted.
  if budget == 0 {
    if is_sealed(table, cramped) { return [] }
    proof takes_a_cell(table, cramped)
    return none
  }

  needs = needs_of(table, cramped, weak_lines)
  choices = needs.min_by(cells => cells.size) else return []

  for at, cell in choices {
    invariant every tried in choices[..at] { is_no_help(table, cramped, tried, budget) }

    // The last cell has to meet every need by itself.
    if budget == 1 and needs.first_where(cells => not cells.has(cell)) is some(unmet) {
      proof takes_another(table, cramped, unmet, cell)
      continue
    }

    wider = table.hiding([cell])
    if repair_within(wider, cramped, budget - 1) is some(rest) { return [cell] + rest }
    proof costs_one_more(table, cramped, wider, cell, budget)
  }

  none
}

// Nothing leaks, and the `cramped` blanks are wide.
fn is_sealed(table: Table, cramped: [Cell]) -> Bool {
  proved require every cell in cramped { table.hides(cell) }
  claim result == (not has_leak(table) and every cell in cramped { not table.is_tight(cell) })

  cramped.all(cell => range.openings(table, cell) is none)
    and table.blanks().all(cell => twin.find(table, cell) is not none)
}

// The lines whose totals give a blank away by themselves, or leave too little for a cramped one.
fn weak_lines_of(table: Table, cramped: [Cell]) -> List<Line> {
  proved require every cell in cramped { table.hides(cell) }
  claim has_no_repeats(result) and every line in result { has_to_mend(table, cramped, line) }

  weak = table.shape.lines()
    .filter(line => gives_away(table, Group([line])) or starves(table, cramped, line))
  prove every line in weak { has_to_mend(table, cramped, line) } by {
    weak_lines_need_mending(table, cramped, line)
  }

  weak
}

fn starves(table: Table, cramped: [Cell], line: Line) -> Bool {
  cramped.any(cell => table.shape.is_on(cell, line)) and table.leftover(line) <= narrow_width
}

// One more blank can mend only one row and one column.
fn fewest_to_mend(table: Table, cramped: [Cell], weak_lines: [Line]) -> Int {
  proved require has_no_repeats(weak_lines)
  proved require every line in weak_lines { has_to_mend(table, cramped, line) }
  claim needs_at_least(table, cramped, result)

  proof one_for_each_line(table, cramped, weak_lines)
  max(weak_lines.count(line => line.is_row()), weak_lines.count(line => not line.is_row()))
}

// Some lists of cells, from each of which every answer has to hide one.
fn needs_of(table: Table, cramped: [Cell], weak_lines: [Line]) -> List<List<Cell>> {
  proved require every cell in cramped { table.hides(cell) }
  proved require every line in weak_lines { has_to_mend(table, cramped, line) }
  claim every cells in result {
    are_published(table, cells) and needs_one_of(table, cramped, cells)
  }

  claim if result.is_empty() {
    not has_leak(table) and every cell in cramped { not table.is_tight(cell) }
  }

  openings = cramped.filter_map(cell => openings_for(table, cramped, cell))
  if not weak_lines.is_empty() {
    return weak_lines.map(line => ways_to_mend(table, cramped, line)) + openings
  }

  // Groups of several lines are slow to find and have many cells, so they're the last resort.
  groups = planner.pinning_groups(table).filter(group => gives_away(table, group))
  groups.map(group => published_cells(table, group)) + openings
}

fn openings_for(table: Table, cramped: [Cell], cell: Cell) -> List<Cell>? {
  proved require table.hides(cell) and cramped.has(cell)
  claim (result is none) == not table.is_tight(cell)
  claim if result is some(cells) {
    are_published(table, cells) and needs_one_of(table, cramped, cells)
  }

  range.openings(table, cell)
}

fn ways_to_mend(table: Table, cramped: [Cell], line: Line) -> List<Cell> {
  proved require has_to_mend(table, cramped, line)
  claim are_published(table, result) and needs_one_of(table, cramped, result)

  table.published_on(line)
}

fn gives_away(table: Table, group: Group) -> Bool {
  claim result == gives_any_away(table, group)

  deduction.deduce(table, group) is not none
}

fn published_cells(table: Table, group: Group) -> List<Cell> {
  proved require gives_any_away(table, group)
  claim are_published(table, result) and needs_one_of(table, [], result)

  cells = table.shape.cells()
    .filter(cell => not table.is_blank[cell] and group.bears_on(table.shape, cell))
  prove needs_one_of(table, [], cells) by { needs_partners(table, group) }
  cells
}
