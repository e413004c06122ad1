// Why a deduction holds, and why `deduce` misses none.
part of deduction

// The sum of `counts` over `cells`.
spec fn sum_in(table: Table, cells: [Cell], counts: [Int]) -> Int {
  range_list(0, table.shape.size())
    .sum(cell => if cells.has(cell) { counts.get(cell) else 0 } else { 0 })
}

spec fn are_all_that_remain(table: Table, lines: [Line], cells: [Cell], adds_rows: Bool) -> Bool {
  every cell in 0..table.shape.size() {
    in_row = lines.has(table.shape.row_of(cell))
    in_column = lines.has(table.shape.column_of(cell))
    cells.has(cell) == (table.is_blank[cell] and in_row != in_column)
      and (not cells.has(cell) or in_row == adds_rows)
  }
}

proof fn gives_all_or_none(table: Table, group: Group, cells: [Cell]) {
  require every cell in cells { table.hides(cell) }
  require every cell: Cell {
    cells.has(cell) == (table.hides(cell) and group.bears_on(table.shape, cell))
  }

  claim every cell: Cell {
    group.gives_away(table, cell) == (cells.has(cell) and group.isolates(table, cells))
  }
}

// Several counts add up to 0 exactly when they're all 0.
proof fn isolated_by_sum(table: Table, group: Group, cells: [Cell], adds_rows: Bool, value: Int) {
  require every cell in cells {
    table.hides(cell)
      and group.bears_on(table.shape, cell)
      and group.lines.has(table.shape.row_of(cell)) == adds_rows
  }

  require cells.size == 1 or (cells.size > 1 and cells[0] != cells[1])
  require sum_in(table, cells, table.counts) == value
  claim group.isolates(table, cells) == (cells.size == 1 or value == 0)

  if cells.size > 1 and value == 0 {
    prove every cell in cells { table.counts[cell] == 0 } by {
      shares_out(table, cells, table.counts, cell, 0)
    }
  }
}

proof fn holds_up(table: Table, lines: [Line], adds_rows: Bool, deduction: Deduction) {
  spec (added, taken) = (deduction.added, deduction.taken)
  spec (cells, value) = (deduction.cells, deduction.value)

  require has_no_repeats(lines) and are_all_that_remain(table, lines, cells, adds_rows)
  require every cell in cells { table.hides(cell) }
  require sum_in(table, cells, table.counts) == value and (cells.size == 1 or value == 0)
  require every line: Line {
    added.has(line) == (lines.has(line) and line.is_row() == adds_rows)
  }

  require every line: Line {
    taken.has(line) == (lines.has(line) and line.is_row() != adds_rows)
  }

  require value == left_by(table, added) - left_by(table, taken)

  claim is_sound(table, deduction) and follows(table, deduction)
  claim is_subtraction(table, deduction)

  prove every line in lines { (added + taken).has(line) }
  is_forced(table, lines, cells, adds_rows, value)
}

proof fn splits_by_side(table: Table, lines: [Line], adds_rows: Bool) {
  spec net = lines.sum(line => signed(line, table.shape.sum_along(line, table.hidden_counts())))
  claim left_by(table, lines.filter(line => line.is_row() == adds_rows))
      - left_by(table, lines.filter(line => line.is_row() != adds_rows))
    == if adds_rows { -net } else { net }
}

proof fn is_their_sum(table: Table, lines: [Line], cells: [Cell], adds_rows: Bool, value: Int) {
  require has_no_repeats(lines) and are_all_that_remain(table, lines, cells, adds_rows)
  require lines.sum(line => signed(line, table.shape.sum_along(line, table.hidden_counts())))
    == if adds_rows { -value } else { value }
  claim sum_in(table, cells, table.counts) == value by { cases adds_rows }

  balance.by_lines_or_cells(table.shape, lines, table.hidden_counts())
}

proof fn is_forced(table: Table, lines: [Line], cells: [Cell], adds_rows: Bool, value: Int) {
  require has_no_repeats(lines) and are_all_that_remain(table, lines, cells, adds_rows)
  require every cell in cells { table.hides(cell) }
  require sum_in(table, cells, table.counts) == value and (cells.size == 1 or value == 0)
  claim every counts: List<Int> {
    if table.agrees_on(lines, counts)
        and (cells.size == 1 or every count in counts { count >= 0 }) {
      every cell in cells { counts[cell] == value }
    }
  } by {
    keeps_sum(table, lines, cells, adds_rows, counts)
    prove every cell in cells { counts[cell] == value } by {
      shares_out(table, cells, counts, cell, value)
    }
  }
}

proof fn keeps_sum(table: Table, lines: [Line], cells: [Cell], adds_rows: Bool, counts: [Int]) {
  require has_no_repeats(lines) and are_all_that_remain(table, lines, cells, adds_rows)
  require table.agrees_on(lines, counts)
  claim sum_in(table, cells, counts) == sum_in(table, cells, table.counts)

  balance.shifts_cancel(table, lines, counts)
  sums_differ_by(
    range_list(0, table.shape.size()),
    cell => if cells.has(cell) { counts.get(cell) else 0 } else { 0 },
    cell => if cells.has(cell) { table.counts.get(cell) else 0 } else { 0 },
    cell => balance.shift(table, lines, counts, cell),
    adds_rows,
  )
}

proof fn sums_differ_by(
  cells: [Cell],
  after: fn(Cell) -> Int,
  before: fn(Cell) -> Int,
  shift: fn(Cell) -> Int,
  is_negated: Bool,
) {
  require every cell in cells {
    after(cell) - before(cell) == if is_negated { -shift(cell) } else { shift(cell) }
  }

  claim cells.sum(after) - cells.sum(before)
    == if is_negated { -cells.sum(shift) } else { cells.sum(shift) }
}

// A sum goes wholly to its only term, and a sum of 0 leaves nothing for any term.
proof fn shares_out(table: Table, cells: [Cell], counts: [Int], cell: Cell, value: Int) {
  require counts.size == table.counts.size and table.shape.has(cell) and cells.has(cell)
  require sum_in(table, cells, counts) == value
  require cells.size == 1 or (value == 0 and every count in counts { count >= 0 })
  claim counts[cell] == value

  all = range_list(0, table.shape.size())
  sum_differs_at(all, cell, other => if other == cell { counts[cell] } else { 0 }, _ => 0)
  sum_le(
    all,
    other => if other == cell { counts[cell] } else { 0 },
    other => if cells.has(other) { counts.get(other) else 0 } else { 0 },
  )
}
