// Whether a repair only closes the leaks, or leaves each blank well hidden too.
import ./range
import ./repair { protects }
import ./shape { Cell }
import ./table { Table }

// Firm and thin repairs are both accepted.
pub type Grade = firm | thin | refused

pub fn grade(table: Table, extras: [Cell]) -> Grade {
  claim never panics
  claim terminates
  claim (result == :refused) == not protects(table, table.hiding(extras))
  claim (result == :firm) == is_firm(table, table.hiding(extras))

  if not repair.closes_all_leaks(table, extras) { return :refused }
  if thin_blanks(table, extras).is_empty() { :firm } else { :thin }
}

// `repaired` closes the leaks of `table`, and none of the original blanks makes it thin.
pub spec fn is_firm(table: Table, repaired: Table) -> Bool {
  protects(table, repaired)
    and every cell in 0..table.counts.size { not makes_thin(table, repaired, cell) }
}

spec fn makes_thin(table: Table, repaired: Table, cell: Cell) -> Bool {
  table.hides(cell) and repaired.is_narrow(cell) and not is_beyond_help(table, cell)
}

// The blank would be narrow even with every count hidden.
spec fn is_beyond_help(table: Table, cell: Cell) -> Bool {
  table.hides(cell) and table.hiding(table.shape.cells()).is_narrow(cell)
}

pub fn thin_blanks(table: Table, extras: [Cell]) -> List<Cell> {
  claim every cell: Cell {
    result.has(cell) == makes_thin(table, table.hiding(extras), cell)
  }

  excused = beyond_help(table)
  range.narrow_among(table.hiding(extras), table.blanks()).filter(cell => not excused.has(cell))
}

pub fn beyond_help(table: Table) -> List<Cell> {
  claim every cell: Cell { result.has(cell) == is_beyond_help(table, cell) }

  range.narrow_among(table.hiding(table.shape.cells()), table.blanks())
}
