// A slow, plain reading of the rule, to compare the real code with. It fills in the blanks in
// every way that the totals allow, and shares no reasoning with the search or the deductions.
import random
import ./shape { Cell, Line, Shape }
import ./table { Table }

// Random cells for a table of up to 4 by 4, with many zeros and about half of them blank.
pub data Sketch { is_tall: Bool, is_wide: Bool, seed: u32 }

pub fn Sketch.table(self) -> Table {
  shape = Shape { rows: if @is_tall { 4 } else { 3 }, columns: if @is_wide { 4 } else { 3 } }
  var rng = random.new(@seed)
  counts = List.filled_by(shape.size(), _ => rng.below(3))
  Table(shape, counts, List.filled_by(shape.size(), _ => rng.chance(0.55)))
}

// A 3 by 3 table, which is small enough to try every number in even when every count is hidden. Its
// published counts are mostly large enough to widen a blank.
pub fn small_table(seed: u32) -> Table {
  var rng = random.new(seed)
  is_blank = List.filled_by(9, _ => rng.chance(0.5))
  counts = is_blank.map(is_small => rng.below(if is_small { 3 } else { 7 }))
  Table(Shape { rows: 3, columns: 3 }, counts, is_blank)
}

// The totals of the rows, and then of the columns.
fn totals(shape: Shape, counts: [Int]) -> List<Int> {
  var sums = List.filled(shape.rows + shape.columns, 0)
  for cell, count in counts {
    sums[cell / shape.columns] += count
    sums[shape.rows + cell % shape.columns] += count
  }

  sums
}

pub fn looks_the_same(table: Table, counts: [Int]) -> Bool {
  for cell, count in counts {
    if count < 0 or (not table.is_blank[cell] and count != table.counts[cell]) { return false }
  }

  totals(table.shape, counts) == totals(table.shape, table.counts)
}

// Tries each number in `cell` and the cells after it, and notes those that fit. `left` is what each
// line still has to get from its blanks.
fn fill(
  table: Table,
  cell: Cell,
  edit counts: List<Int>,
  edit left: List<Int>,
  edit fitting: List<Set<Int>>,
) {
  if cell == counts.size {
    if left.any(amount => amount != 0) { return }
    for at, count in counts { _ = fitting[at].add(count) }

    return
  }

  row = cell / table.shape.columns
  column = table.shape.rows + cell % table.shape.columns
  if row > 0 and left[row - 1] != 0 { return }
  if not table.is_blank[cell] {
    return fill(table, cell + 1, edit counts, edit left, edit fitting)
  }

  for count in 0..=min(left[row], left[column]) {
    counts[cell] = count
    left[row] -= count
    left[column] -= count
    fill(table, cell + 1, edit counts, edit left, edit fitting)
    left[row] += count
    left[column] += count
  }
}

// For each cell, all the numbers that fit it, from the least.
pub fn numbers_that_fit(table: Table) -> List<List<Int>> {
  var counts = copy table.counts, fitting = List.filled(table.counts.size, Set<Int>())
  hidden = List.filled_by(counts.size, cell => if table.is_blank[cell] { counts[cell] } else { 0 })
  var left = totals(table.shape, hidden)
  fill(table, 0, edit counts, edit left, edit fitting)
  fitting.map(numbers => numbers.keys().sorted())
}

pub fn leaks(table: Table) -> List<Cell> {
  numbers = numbers_that_fit(table)
  table.blanks().filter(cell => numbers[cell].size == 1)
}

pub fn narrow_blanks(table: Table) -> List<Cell> {
  numbers = numbers_that_fit(table)
  table.blanks().filter(cell => numbers[cell].size is 2 | 3)
}

// The original blanks that are narrow after a repair, and wouldn't be with every count hidden.
pub fn thin_blanks(table: Table, extras: [Cell]) -> List<Cell> {
  always_narrow = narrow_blanks(table.hiding(table.shape.cells()))
  narrow_blanks(table.hiding(extras))
    .filter(cell => table.hides(cell) and not always_narrow.has(cell))
}

// The blanks that a reader has once she's tried each subtraction in turn. One tells her nothing
// unless it leaves a single blank, or only zeros.
pub fn worked_out(table: Table, subtractions: [(List<Line>, List<Line>)]) -> List<Cell> {
  var known = List<Cell>()
  for (added, taken) in subtractions {
    unknown = table.blanks().filter(cell => not known.has(cell))
    in_added = unknown.filter(cell => added.any(line => table.shape.is_on(cell, line)))
    in_taken = unknown.filter(cell => taken.any(line => table.shape.is_on(cell, line)))
    if not in_taken.all(cell => in_added.has(cell)) { continue }

    left = in_added.filter(cell => not in_taken.has(cell))
    if left.size == 1 or left.all(cell => table.counts[cell] == 0) { known.extend(left) }
  }

  known
}
