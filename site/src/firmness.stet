// Whether a repair only closes the leaks, or leaves each blank well hidden too.
import ./range
import ./repair { are_published, cost, is_repair, protects }
import ./shape { Cell }
import ./table { Table }

// Firm and thin repairs are both accepted.
pub type Grade = firm | thin | refused

pub fn grade(table: Table, extras: [Cell]) -> Grade {
  claim never panics
  claim terminates
  claim (result == :refused) == not protects(table, table.hiding(extras))
  claim (result == :firm) == is_firm(table, table.hiding(extras))

  if not repair.closes_all_leaks(table, extras) { return :refused }
  if thin_blanks(table, extras).is_empty() { :firm } else { :thin }
}

// `repaired` closes the leaks of `table`, and none of the original blanks makes it thin.
pub spec fn is_firm(table: Table, repaired: Table) -> Bool {
  protects(table, repaired)
    and every cell in 0..table.counts.size { not makes_thin(table, repaired, cell) }
}

spec fn makes_thin(table: Table, repaired: Table, cell: Cell) -> Bool {
  table.hides(cell) and repaired.is_narrow(cell) and not is_beyond_help(table, cell)
}

// The blank would be narrow even with every count hidden.
spec fn is_beyond_help(table: Table, cell: Cell) -> Bool {
  table.hides(cell) and table.hiding(table.shape.cells()).is_narrow(cell)
}

pub fn thin_blanks(table: Table, extras: [Cell]) -> List<Cell> {
  claim every cell: Cell {
    result.has(cell) == makes_thin(table, table.hiding(extras), cell)
  }

  excused = beyond_help(table)
  range.narrow_among(table.hiding(extras), table.blanks()).filter(cell => not excused.has(cell))
}

pub fn beyond_help(table: Table) -> List<Cell> {
  claim every cell: Cell { result.has(cell) == is_beyond_help(table, cell) }

  range.narrow_among(table.hiding(table.shape.cells()), table.blanks())
}

// Returns a firm repair with as few cells as there can be, or none if the leaks can't be closed.
pub fn smallest_firm(table: Table) -> List<Cell>? {
  claim never panics except ["deep recursion"]
  claim terminates
  claim if result is some(extras) { is_firm(table, table.hiding(extras)) }
  claim if result is some(extras) {
    are_published(table, extras) and every repaired: Table {
      if is_repair(table, repaired) and is_firm(table, repaired) {
        cost(table, repaired) >= extras.size
      }
    }
  } else {
    every repaired: Table { not is_repair(table, repaired) }
  }

  to_widen = blanks_to_widen(table)
  found = repair.smallest_widening(table, to_widen)
  proof firm_when_widened(table, to_widen)

  // If any repair closes the leaks, then hiding every count is a firm one.
  spec hidden = table.hiding(table.shape.cells())
  proof repair.hiding_all_is_best(table, hidden)
  prove if protects(table, hidden) { is_repair(table, hidden) and is_firm(table, hidden) }
  found
}

// She's never told that a firm repair needs more cells than one that the page would call firm.
pub proof fn is_never_beaten(table: Table, extras: [Cell]) {
  require grade(table, extras) == :firm
  claim if smallest_firm(table) returns found { found is some(best) and best.size <= extras.size }

  repaired = table.hiding(extras)
  repair.hides_no_more(table.counts.size, extras)
  prove is_repair(table, repaired) and cost(table, repaired) <= extras.size
}

// The blanks that a firm repair has to widen.
fn blanks_to_widen(table: Table) -> List<Cell> {
  claim every cell: Cell { result.has(cell) == needs_widening(table, cell) }

  excused = beyond_help(table)
  table.blanks().filter(cell => not excused.has(cell) and range.openings(table, cell) is not none)
}

spec fn needs_widening(table: Table, cell: Cell) -> Bool {
  table.hides(cell) and table.is_tight(cell) and not is_beyond_help(table, cell)
}

// Hiding more never narrows a blank, so one that's wide already can be left alone.
proof fn firm_when_widened(table: Table, to_widen: [Cell]) {
  require every cell: Cell { to_widen.has(cell) == needs_widening(table, cell) }
  claim every repaired: Table {
    if is_repair(table, repaired) {
      is_firm(table, repaired) == repair.is_widening_repair(table, to_widen, repaired)
    }
  } by {
    prove every counts: List<Int> {
      if table.fits(counts) { repaired.fits(counts) }
    }
  }
}
