// Protecting a table's blanks, by hiding more of its cells.
//
// One search finds both of the smallest repairs. Besides closing the leaks, it has to widen the
// blanks in `to_widen`, until more than three numbers fit each. That list is empty for the fewest
// cells that close the leaks. For a firm repair, firmness.stet fills it with the blanks that leak
// or are narrow, apart from any that no repair could widen.
//
// A *fault* is a hidden cell that leaks, or a blank that's still to be widened. Its *shortlist* has
// the published cells that could mend it, one of which has to be hidden. The search tries a budget
// of one cell, then of two, and so on, and spends each on cells from a shortlist.
import ./balance { has_no_repeats }
import ./deduction { Group }
import ./planner { gives_any_away, has_leak }
import ./range { narrow_width }
import ./shape { Cell, Line }
import ./table { Table }
import ./twin

part proofs/repair

// A repair is judged by this alone, and never compared with one that the page has in mind.
pub fn closes_all_leaks(table: Table, extras: [Cell]) -> Bool {
  claim never panics
  claim terminates
  claim result == protects(table, table.hiding(extras))

  twin.leaks_among(table.hiding(extras), table.blanks()).is_empty()
}

// None of the blanks of `table` leaks in `repaired`.
pub spec fn protects(table: Table, repaired: Table) -> Bool {
  every cell in 0..table.counts.size { not (table.is_blank[cell] and repaired.leaks(cell)) }
}

// `repaired` is `table` with any other cells hidden, and closes all its leaks.
pub spec fn is_repair(table: Table, repaired: Table) -> Bool {
  repaired.shape == table.shape
    and repaired.counts == table.counts
    and protects(table, repaired)
    and every cell in 0..table.counts.size { repaired.is_blank[cell] or not table.is_blank[cell] }
}

// How many more cells `repaired` hides.
pub spec fn cost(table: Table, repaired: Table) -> Int {
  range_list(0, table.counts.size).count(cell => is_extra(table, repaired, cell))
}

spec fn is_extra(table: Table, repaired: Table, cell: Cell) -> Bool {
  repaired.hides(cell) and not table.hides(cell)
}

// This is what the search is asked for: a repair in which more than three numbers fit each of the
// blanks to widen. Like any repair, it may have an extra cell that leaks.
pub spec fn is_widening_repair(table: Table, to_widen: [Cell], repaired: Table) -> Bool {
  is_repair(table, repaired) and every cell in to_widen { not repaired.is_tight(cell) }
}

// This is where the search stops: no hidden cell leaks, not even an extra one, and more than three
// numbers fit each of the blanks to widen. That asks more than `is_widening_repair` does, but never
// takes more cells, since an extra cell that leaks could as well be left published. `has_fault` is
// the code that tests this, and `leaves_no_fault` says it of a table with some more cells hidden.
spec fn is_faultless(table: Table, to_widen: [Cell]) -> Bool {
  not has_leak(table) and every cell in to_widen { not table.is_tight(cell) }
}

// No repair that widens these blanks hides fewer cells than this.
pub spec fn needs_at_least(table: Table, to_widen: [Cell], size: Int) -> Bool {
  every repaired: Table {
    if is_widening_repair(table, to_widen, repaired) { cost(table, repaired) >= size }
  }
}

pub spec fn are_published(table: Table, cells: [Cell]) -> Bool {
  every cell in cells { table.shape.has(cell) and not table.is_blank[cell] }
}

pub fn is_possible(table: Table) -> Bool {
  claim result == any repaired: Table { is_repair(table, repaired) }

  cells = table.shape.cells()
  spec hidden = table.hiding(cells)
  proof hiding_all_is_best(table, hidden)
  closes_all_leaks(table, cells)
}

// Returns a repair with as few cells as there can be, or none if even hiding them all won't do.
pub fn smallest(table: Table) -> List<Cell>? {
  claim never panics except ["deep recursion"]
  claim terminates
  claim if result is some(extras) { protects(table, table.hiding(extras)) }
  claim if result is some(extras) {
    needs_at_least(table, [], extras.size) and are_published(table, extras)
  } else {
    every repaired: Table { not is_repair(table, repaired) }
  }

  smallest_widening(table, [])
}

// The same, for a repair that also has to widen some blanks.
pub fn smallest_widening(table: Table, to_widen: [Cell]) -> List<Cell>? {
  require to_widen.all(cell => table.hides(cell))
  claim if result is some(extras) { is_widening_repair(table, to_widen, table.hiding(extras)) }
  claim if result is some(extras) {
    needs_at_least(table, to_widen, extras.size) and are_published(table, extras)
  } else {
    every repaired: Table { not is_widening_repair(table, to_widen, repaired) }
  }

  // The search would come to the same answer, but only after trying every budget.
  if not is_possible(table) { return none }

  if not has_fault(table, to_widen) { return [] }
  proof takes_a_cell(table, to_widen)

  for budget in 1..table.counts.size + 1 {
    // Every smaller budget has been tried in full.
    invariant needs_at_least(table, to_widen, budget)

    if repair_within(table, to_widen, budget) is some(extras) { return extras }
  }

  none
}

// She's never told that a table needs more cells than a repair that the page would accept.
pub proof fn is_never_beaten(table: Table, extras: [Cell]) {
  require closes_all_leaks(table, extras)
  claim if smallest(table) returns found { found is some(best) and best.size <= extras.size }

  repaired = table.hiding(extras)
  hides_no_more(table.counts.size, extras)
  prove is_repair(table, repaired) and cost(table, repaired) <= extras.size
}

// Hides at most `budget` more cells, so as to leave no fault. Every repair has a cell from each
// shortlist, so it's enough to try those of the shortest. The hints come from the first repair
// that's found, so they depend on the order of the tries.
fn repair_within(table: Table, to_widen: [Cell], budget: Size) -> List<Cell>? {
  proved require budget >= 1
  proved require every cell in to_widen { table.hides(cell) }
  claim if result is some(extras) {
    extras.size <= budget
      and are_published(table, extras)
      and leaves_no_fault(table, to_widen, extras)
  } else {
    needs_at_least(table, to_widen, budget + 1)
  }

  weak_lines = weak_lines_of(table, to_widen)
  if fewest_to_mend(table, to_widen, weak_lines) > budget { return none }

  shortlists = shortlists_for(table, to_widen, weak_lines)
  choices = shortlists.min_by(cells => cells.size) else return []
  if budget == 1 { return [try last_cell(table, to_widen, choices, shortlists)] }

  for at, cell in choices {
    invariant every tried in choices[..at] { is_no_help(table, to_widen, tried, budget) }

    wider = table.hiding([cell])
    if repair_within(wider, to_widen, budget - 1) is some(rest) { return [cell] + rest }
    proof costs_one_more(table, to_widen, wider, cell, budget)
  }

  none
}

// The first of `choices` that leaves no fault by itself, for which it has to be on every shortlist.
// Most of the search's tries are made here, so each ends at its first fault, and lists nothing.
fn last_cell(table: Table, to_widen: [Cell], choices: [Cell], shortlists: [List<Cell>]) -> Cell? {
  proved require every cell in to_widen { table.hides(cell) }
  proved require is_shortlist(table, to_widen, choices)
  proved require every cells in shortlists { is_shortlist(table, to_widen, cells) }
  claim if result is some(cell) {
    are_published(table, [cell]) and leaves_no_fault(table, to_widen, [cell])
  } else {
    needs_at_least(table, to_widen, 2)
  }

  for at, cell in choices {
    invariant every tried in choices[..at] { is_no_help(table, to_widen, tried, 1) }

    if shortlists.first_where(cells => not cells.has(cell)) is some(unmet) {
      proof takes_another(table, to_widen, unmet, cell)
      continue
    }

    wider = table.hiding([cell])
    if not has_fault(wider, to_widen) { return cell }
    proof takes_a_cell(wider, to_widen)
    proof costs_one_more(table, to_widen, wider, cell, 1)
  }

  none
}

fn has_fault(table: Table, to_widen: [Cell]) -> Bool {
  proved require every cell in to_widen { table.hides(cell) }
  claim result == not is_faultless(table, to_widen)

  to_widen.any(cell => range.openings(table, cell) is not none)
    or table.blanks().any(cell => twin.find(table, cell) is none)
}

// The lines whose totals give a blank away by themselves, or leave too little for one to widen.
fn weak_lines_of(table: Table, to_widen: [Cell]) -> List<Line> {
  proved require every cell in to_widen { table.hides(cell) }
  claim has_no_repeats(result) and every line in result { has_to_mend(table, to_widen, line) }

  weak = table.shape.lines()
    .filter(line => gives_away(table, Group([line])) or starves(table, to_widen, line))
  prove every line in weak { has_to_mend(table, to_widen, line) } by {
    weak_lines_need_mending(table, to_widen, line)
  }

  weak
}

fn starves(table: Table, to_widen: [Cell], line: Line) -> Bool {
  to_widen.any(cell => table.shape.is_on(cell, line)) and table.leftover(line) <= narrow_width
}

// One more blank can mend only one row and one column.
fn fewest_to_mend(table: Table, to_widen: [Cell], weak_lines: [Line]) -> Int {
  proved require has_no_repeats(weak_lines)
  proved require every line in weak_lines { has_to_mend(table, to_widen, line) }
  claim needs_at_least(table, to_widen, result)

  proof one_for_each_line(table, to_widen, weak_lines)
  max(weak_lines.count(line => line.is_row()), weak_lines.count(line => not line.is_row()))
}

// The shortlists of some of the faults, and of at least one if there are any. A deduction goes on
// working until another cell that it bears on is hidden, and a blank stays narrow until one of its
// openings is.
fn shortlists_for(table: Table, to_widen: [Cell], weak_lines: [Line]) -> List<List<Cell>> {
  proved require every cell in to_widen { table.hides(cell) }
  proved require every line in weak_lines { has_to_mend(table, to_widen, line) }
  claim every cells in result { is_shortlist(table, to_widen, cells) }
  claim if result.is_empty() { is_faultless(table, to_widen) }

  openings = to_widen.filter_map(cell => range.openings(table, cell))
  prove every cells in openings { is_shortlist(table, to_widen, cells) }

  if not weak_lines.is_empty() {
    return weak_lines.map(line => ways_to_mend(table, to_widen, line)) + openings
  }

  // Groups of several lines are slow to find and have many cells, so they're the last resort.
  groups = planner.pinning_groups(table).filter(group => gives_away(table, group))
  groups.map(group => published_cells(table, group)) + openings
}

// This is a function only for the sake of its claim, which the prover can't reach from inside
// `shortlists_for`.
fn ways_to_mend(table: Table, to_widen: [Cell], line: Line) -> List<Cell> {
  proved require has_to_mend(table, to_widen, line)
  claim is_shortlist(table, to_widen, result)

  table.published_on(line)
}

fn gives_away(table: Table, group: Group) -> Bool {
  claim result == gives_any_away(table, group)

  deduction.deduce(table, group) is not none
}

fn published_cells(table: Table, group: Group) -> List<Cell> {
  proved require gives_any_away(table, group)
  claim are_published(table, result) and needs_one_of(table, [], result)

  cells = table.shape.cells()
    .filter(cell => not table.is_blank[cell] and group.bears_on(table.shape, cell))
  prove needs_one_of(table, [], cells) by { needs_partners(table, group) }
  cells
}
