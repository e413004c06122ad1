// The fact behind every deduction. Add up some columns and take away some rows, and a cell that's
// in both cancels out. The totals then speak only of the cells that are in just one of those lines.
import ./shape { Cell, Line, Shape }
import ./table { Table }

pub spec fn has_no_repeats(lines: [Line]) -> Bool {
  every later in 0..lines.size {
    every earlier in 0..later { lines[earlier] != lines[later] }
  }
}

// What a cell that holds `amount` adds to the columns among `lines`, less what it adds to the rows.
pub spec fn share(shape: Shape, lines: [Line], cell: Cell, amount: Int) -> Int {
  added = if lines.has(shape.column_of(cell)) { amount } else { 0 }
  taken = if lines.has(shape.row_of(cell)) { amount } else { 0 }
  added - taken
}

pub spec fn sum_of_shares(shape: Shape, lines: [Line], counts: [Int]) -> Int {
  range_list(0, shape.size()).sum(cell => share(shape, lines, cell, counts.get(cell) else 0))
}

pub spec fn signed(line: Line, amount: Int) -> Int {
  if line.is_row() { -amount } else { amount }
}

// Adding up line by line gives the same answer as adding up cell by cell.
pub proof fn by_lines_or_cells(shape: Shape, lines: [Line], counts: [Int]) {
  require has_no_repeats(lines)
  claim lines.sum(line => signed(line, shape.sum_along(line, counts)))
    == sum_of_shares(shape, lines, counts)

  if lines.last() is some(last) {
    rest = lines[..lines.size - 1]
    by_lines_or_cells(shape, rest, counts)
    prove not rest.has(last)
    prove every line: Line { lines.has(line) == (rest.has(line) or line == last) }
    prove sum_of_shares(shape, lines, counts)
      == sum_of_shares(shape, rest, counts) + signed(last, shape.sum_along(last, counts))
  }
}

// How far a cell's share moves when `counts` stands in for the table's own.
pub spec fn shift(table: Table, lines: [Line], counts: [Int], cell: Cell) -> Int {
  share(table.shape, lines, cell, (counts.get(cell) else 0) - (table.counts.get(cell) else 0))
}

// Counts that keep these lines' totals can shift the cells' shares, but not their sum.
pub proof fn shifts_cancel(table: Table, lines: [Line], counts: [Int]) {
  require has_no_repeats(lines) and table.agrees_on(lines, counts)
  claim range_list(0, table.shape.size()).sum(cell => shift(table, lines, counts, cell)) == 0

  // Either set of counts can be added up line by line, and the lines' totals are the same.
  by_lines_or_cells(table.shape, lines, counts)
  by_lines_or_cells(table.shape, lines, table.counts)  // The same again, for the real counts.
  sum_same(
    lines,
    line => signed(line, table.shape.sum_along(line, counts)),
    line => signed(line, table.shape.sum_along(line, table.counts)),
  )
  prove sum_of_shares(table.shape, lines, counts) == sum_of_shares(table.shape, lines, table.counts)
}

// So if no other cell can shift down, this one can't shift up.
pub proof fn cannot_shift_up(table: Table, lines: [Line], counts: [Int], cell: Cell) {
  require has_no_repeats(lines) and table.fits(counts) and table.shape.has(cell)
  require every other in 0..table.shape.size() {
    other == cell or shift(table, lines, counts, other) >= 0
  }

  claim shift(table, lines, counts, cell) <= 0

  shifts_cancel(table, lines, counts)
  cells = range_list(0, table.shape.size())
  alone = shift(table, lines, counts, cell)
  sum_differs_at(cells, cell, other => if other == cell { alone } else { 0 }, _ => 0)
  sum_le(
    cells,
    other => if other == cell { alone } else { 0 },
    other => shift(table, lines, counts, other),
  )
}

// The same goes for a shift from any other counts that keep these lines' totals.
pub proof fn cannot_shift_past(
  table: Table,
  lines: [Line],
  counts: [Int],
  base: [Int],
  cell: Cell,
) {
  require has_no_repeats(lines) and table.shape.has(cell)
  require table.agrees_on(lines, counts) and table.agrees_on(lines, base)
  require every other in 0..table.shape.size() {
    other == cell or shift(table, lines, counts, other) >= shift(table, lines, base, other)
  }

  claim shift(table, lines, counts, cell) <= shift(table, lines, base, cell)

  shifts_cancel(table, lines, counts)
  shifts_cancel(table, lines, base)  // So both sets of shifts have the same sum.
  cells = range_list(0, table.shape.size())
  alone = shift(table, lines, counts, cell)
  sum_differs_at(
    cells,
    cell,
    other => if other == cell { alone } else { shift(table, lines, base, other) },
    other => shift(table, lines, base, other),
  )
  sum_le(
    cells,
    other => if other == cell { alone } else { shift(table, lines, base, other) },
    other => shift(table, lines, counts, other),
  )
}

// And if all the cells can only shift the same way, none can shift at all.
pub proof fn cannot_shift_together(table: Table, lines: [Line], counts: [Int], cell: Cell) {
  require has_no_repeats(lines) and table.fits(counts) and table.shape.has(cell)
  require (every other in 0..table.shape.size() { shift(table, lines, counts, other) >= 0 })
    or (every other in 0..table.shape.size() { shift(table, lines, counts, other) <= 0 })
  claim shift(table, lines, counts, cell) == 0

  shifts_cancel(table, lines, counts)
  cells = range_list(0, table.shape.size())
  alone = shift(table, lines, counts, cell)
  if alone > 0 {
    cannot_shift_up(table, lines, counts, cell)
  } else if alone < 0 {
    sum_differs_at(cells, cell, other => if other == cell { alone } else { 0 }, _ => 0)
    sum_le(
      cells,
      other => shift(table, lines, counts, other),
      other => if other == cell { alone } else { 0 },
    )
  }
}
