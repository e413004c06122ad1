// One step of the reasoning that gives a blank away, as a reader could do it with a pencil.
import ./balance { has_no_repeats, share, signed }
import ./shape { Cell, Line, Shape }
import ./table { Table, largest_total }

part proofs/deduction

// The lines whose totals a step uses. That's usually one, but may be some rows against some
// columns.
pub type Group { pub readonly lines: List<Line> }
  claim has_no_repeats(@lines) and @lines.size <= shape.most_lines

pub fn Group.new(take lines: List<Line>) -> Group {
  proved require has_no_repeats(lines) and lines.size <= shape.most_lines

  Group { lines }
}

// Whether the group's totals say anything of this cell. One that's in two of its lines cancels out.
pub fn Group.bears_on(self, shape: Shape, cell: Cell) -> Bool {
  @lines.has(shape.row_of(cell)) != @lines.has(shape.column_of(cell))
}

// Whether `cells` could be read off the group's totals, if they were the only blanks that it bears
// on. That takes a single blank, or zeros that are all on one side of the subtraction.
pub spec fn Group.isolates(self, table: Table, cells: [Cell]) -> Bool {
  every cell in cells {
    table.hides(cell)
      and @bears_on(table.shape, cell)
      and every other in cells { @can_pair(table, cell, other) }
  }
}

// Whether the group's totals give this blank away, as the table stands.
pub spec fn Group.gives_away(self, table: Table, cell: Cell) -> Bool {
  table.hides(cell) and @bears_on(table.shape, cell) and every other in 0..table.counts.size {
    if table.is_blank[other] and @bears_on(table.shape, other) { @can_pair(table, cell, other) }
  }
}

pub spec fn Group.can_pair(self, table: Table, cell: Cell, other: Cell) -> Bool {
  cell == other
    or (table.counts.get(cell) == 0
      and table.counts.get(other) == 0
      and @lines.has(table.shape.row_of(cell)) == @lines.has(table.shape.row_of(other)))
}

// What the `added` lines leave for their blanks, less what the `taken` ones leave, is `value`. Each
// of `cells` holds that value, since there's only one of them, or else the value is 0.
pub data Deduction { added: List<Line>, taken: List<Line>, cells: List<Cell>, value: Int }

pub fn Deduction.is_forced_by_zero(self) -> Bool { @cells.size > 1 }

// Works out what it can from one group's totals.
pub fn deduce(table: Table, group: Group) -> Deduction? {
  claim if result is some(found) { is_sound(table, found) and follows(table, found) }
  claim if result is some(found) { is_subtraction(table, found) and not found.cells.is_empty() }

  // It misses nothing that the group gives away.
  claim every cell: Cell {
    group.gives_away(table, cell) == (result is some(found) and found.cells.has(cell))
  }

  cells = table.blanks().filter(cell => group.bears_on(table.shape, cell))
  proof gives_all_or_none(table, group, cells)
  adds_rows = group.lines.has(table.shape.row_of(try cells.first()))

  // With blanks on both sides of the subtraction, they could all rise together.
  if cells.any(cell => group.lines.has(table.shape.row_of(cell)) != adds_rows) { return none }

  net = net_leftover(table, group.lines)
  value = if adds_rows { -net } else { net }
  proof is_their_sum(table, group.lines, cells, adds_rows, value)
  proof isolated_by_sum(table, group, cells, adds_rows, value)
  if cells.size > 1 and value != 0 { return none }

  added = group.lines.filter(line => line.is_row() == adds_rows)
  taken = group.lines.filter(line => line.is_row() != adds_rows)
  deduction = Deduction { added, taken, cells, value }
  proof splits_by_side(table, group.lines, adds_rows)
  proof holds_up(table, group.lines, adds_rows, deduction)
  deduction
}

// Each cell that the deduction names does leak, and does hold the value that it says.
pub spec fn is_sound(table: Table, deduction: Deduction) -> Bool {
  every cell in deduction.cells {
    table.hides(cell) and table.leaks(cell) and table.counts[cell] == deduction.value
  }
}

// A reader needs only the published counts, and the totals of the lines that the deduction names.
// Unless it's forced by zero, she doesn't even need to know that no count is negative.
pub spec fn follows(table: Table, deduction: Deduction) -> Bool {
  every counts: List<Int> {
    if table.agrees_on(deduction.added + deduction.taken, counts)
        and (not deduction.is_forced_by_zero() or every count in counts { count >= 0 }) {
      every cell in deduction.cells { counts.get(cell) == deduction.value }
    }
  }
}

// It's a sum that she can do. The blanks in the `taken` lines are all in the `added` ones, `cells`
// are the others there, and `value` is the difference between what those lines leave.
pub spec fn is_subtraction(table: Table, deduction: Deduction) -> Bool {
  deduction.value == left_by(table, deduction.added) - left_by(table, deduction.taken)
    and every cell in 0..table.counts.size {
      is_added = table.is_blank[cell] and is_on_any(table.shape, cell, deduction.added)
      is_taken = table.is_blank[cell] and is_on_any(table.shape, cell, deduction.taken)
      (is_added or not is_taken) and deduction.cells.has(cell) == (is_added and not is_taken)
    }
}

spec fn is_on_any(shape: Shape, cell: Cell, lines: [Line]) -> Bool {
  lines.has(shape.row_of(cell)) or lines.has(shape.column_of(cell))
}

// What these lines leave for their blanks.
pub spec fn left_by(table: Table, lines: [Line]) -> Int {
  lines.sum(line => table.shape.sum_along(line, table.hidden_counts()))
}

// What the columns leave for their blanks, less what the rows leave.
fn net_leftover(table: Table, lines: [Line]) -> Int {
  proved require lines.size <= shape.most_lines
  claim result.abs() <= lines.size * largest_total
  claim result
    == lines.sum(line => signed(line, table.shape.sum_along(line, table.hidden_counts())))

  var net = 0
  for at, line in lines {
    invariant net.abs() <= at * largest_total

    net += if line.is_row() { -table.leftover(line) } else { table.leftover(line) }
  }

  net
}
