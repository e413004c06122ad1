// Decides whether a blank leaks, by looking for a twin: a second table with the same published
// figures, and another number in that blank.
//
// The search nudges the blank by one, which puts its row and its column out. It mends one of those
// lines by changing another blank on it, which puts out the line across that blank, and so on. If
// the trouble can be passed round to the other line, the two cancel. If it can't, the lines that
// were reached pin the blank.
import ./balance { has_no_repeats }
import ./shape { Cell, Line, Shape }
import ./table { Table }

pub type Nudge = up | down

pub type Outcome = twin(counts: List<Int>) | pinned_by(lines: List<Line>)

// Returns none exactly when the blank leaks.
pub fn find(table: Table, cell: Cell) -> List<Int>? {
  require table.hides(cell)
  claim (result is none) == table.leaks(cell)
  claim if result is some(counts) { table.fits(counts) and counts[cell] != table.counts[cell] }
  claim if result is some(counts) { is_near(table, counts) }

  if search(table, cell, :up) is :twin(counts) { return counts }
  if table.counts[cell] > 0 and search(table, cell, :down) is :twin(counts) { return counts }
  none
}

// Returns just those of `blanks` that leak, in the same order.
pub fn leaks_among(table: Table, blanks: [Cell]) -> List<Cell> {
  require blanks.all(cell => table.hides(cell))
  claim every cell: Cell { result.has(cell) == (blanks.has(cell) and table.leaks(cell)) }

  blanks.filter(cell => find(table, cell) is none)
}

// Looks for a twin in one direction. If there's none, the blank can't move that way by any amount.
pub fn search(table: Table, cell: Cell, nudge: Nudge) -> Outcome {
  require table.hides(cell) and (nudge == :up or table.counts[cell] > 0)
  claim never panics
  claim terminates
  claim match result {
    :twin(counts) => table.fits(counts)
      and is_near(table, counts)
      and counts[cell] == table.counts[cell] + (if nudge == :up { 1 } else { -1 })
    :pinned_by(lines) => lines.size <= shape.most_lines
      and pins(table, cell, nudge, lines)
      and cannot_move(table, cell, nudge)
  }

  start = if nudge == :up { table.shape.column_of(cell) } else { table.shape.row_of(cell) }
  goal = table.shape.across(cell, start)

  // For each line that's been reached, there's a draft in which only it and the goal are out.
  var lines: List<Line> = [start]
  var drafts: List<List<Int>> = [changed(table.counts, cell, excess(start))]
  var done = 0
  while done < lines.size {
    decreases table.shape.rows + table.shape.columns - done
    invariant has_no_repeats(lines) and lines.has(start) and not lines.has(goal)
    invariant are_drafts(table, cell, goal, lines, drafts)

    // The lines that are done lead nowhere new, which is what pins the blank in the end.
    invariant are_explored(table, cell, lines, done)

    proof has_few_lines(table.shape, lines)
    line = lines[done]
    for other in 0..table.counts.size {
      invariant done < lines.size and lines[done] == line
      invariant has_no_repeats(lines) and lines.has(start) and not lines.has(goal)
      invariant are_drafts(table, cell, goal, lines, drafts)
      invariant are_explored(table, cell, lines, done)
      invariant is_explored(table, cell, line, lines, other)

      if other == cell or not can_mend(table, line, other) { continue }
      next = table.shape.across(other, line)
      if lines.has(next) { continue }

      draft = changed(drafts[done], other, excess(next))
      proof sums_after_change(table.shape, drafts[done], other, excess(next))
      if next == goal { return :twin(draft) }
      lines.push(next)
      drafts.push(draft)
    }

    done += 1
  }

  prove cannot_move(table, cell, nudge) by { is_pinned(table, cell, nudge, lines) }
  :pinned_by(lines)
}

// A column that's out is always one over, and a row one short.
fn excess(line: Line) -> Int {
  if line.is_row() { -1 } else { 1 }
}

// Any blank can go up to mend a row, but a zero can't go down to mend a column.
fn can_mend(table: Table, line: Line, cell: Cell) -> Bool {
  table.hides(cell) and table.shape.is_on(cell, line) and (line.is_row() or table.counts[cell] > 0)
}

fn changed(take counts: List<Int>, cell: Cell, change: Int) -> List<Int> {
  counts[cell] += change
  counts
}

// The lines have one end of the nudged blank and not the other, and no other way leads out of them.
pub spec fn pins(table: Table, cell: Cell, nudge: Nudge, lines: [Line]) -> Bool {
  has_no_repeats(lines)
    and lines.has(table.shape.column_of(cell)) == (nudge == :up)
    and lines.has(table.shape.row_of(cell)) == (nudge == :down)
    and every line in lines { is_explored(table, cell, line, lines, table.counts.size) }
}

// No count is more than 1 from the real one, as the page says of a twin.
pub spec fn is_near(table: Table, counts: [Int]) -> Bool {
  counts.size == table.counts.size
    and every cell, count in counts { -1 <= count - table.counts[cell] <= 1 }
}

pub spec fn cannot_move(table: Table, cell: Cell, nudge: Nudge) -> Bool {
  every counts: List<Int> {
    if table.fits(counts) {
      match nudge {
        :up => counts[cell] <= table.counts[cell]
        :down => counts[cell] >= table.counts[cell]
      }
    }
  }
}

spec fn are_drafts(
  table: Table,
  cell: Cell,
  goal: Line,
  lines: [Line],
  drafts: [List<Int>],
) -> Bool {
  drafts.size == lines.size and every at in 0..lines.size {
    is_draft(table, cell, goal, lines[at], drafts[at])
      and is_near(table, drafts[at])
      and is_untouched_beyond(table, cell, lines, drafts[at])
  }
}

// These counts move the nudged blank, and would fit if `out` and `goal` weren't each out by one.
spec fn is_draft(table: Table, cell: Cell, goal: Line, out: Line, counts: [Int]) -> Bool {
  table.shape.has(cell)
    and table.keeps_cells(counts)
    and counts[cell] == table.counts[cell] - excess(goal)
    and every line: Line {
      table.shape.sum_along(line, counts) - table.shape.sum_along(line, table.counts)
        == (if line == out { excess(line) } else { 0 })
          - (if line == goal { excess(line) } else { 0 })
    }
}

// A draft has changed only the nudged blank, and cells between lines that have been reached.
spec fn is_untouched_beyond(table: Table, cell: Cell, lines: [Line], counts: [Int]) -> Bool {
  every other in 0..table.counts.size {
    other == cell
      or counts.get(other) == table.counts.get(other)
      or (lines.has(table.shape.row_of(other)) and lines.has(table.shape.column_of(other)))
  }
}

spec fn are_explored(table: Table, cell: Cell, lines: [Line], done: Int) -> Bool {
  every at, line in lines {
    at >= done or is_explored(table, cell, line, lines, table.counts.size)
  }
}

// Every way to mend `line`, among the cells before `end`, leads to one of `lines`.
spec fn is_explored(table: Table, cell: Cell, line: Line, lines: [Line], end: Int) -> Bool {
  every other in 0..end {
    other == cell or not can_mend(table, line, other) or lines.has(table.shape.across(other, line))
  }
}

proof fn has_few_lines(shape: Shape, lines: [Line]) {
  require has_no_repeats(lines) and every line in lines { shape.has_line(line) }
  claim lines.size <= shape.rows + shape.columns

  pigeonhole_in_range(
    lines,
    line => match line {
      :row(row) => row
      :column(column) => shape.rows + column
    },
    0,
    shape.rows + shape.columns,
  )
}

proof fn sums_after_change(shape: Shape, counts: [Int], cell: Cell, change: Int) {
  require shape.has(cell) and counts.size == shape.size()
  claim every line: Line {
    shape.sum_along(line, counts.with_item_at(cell, counts[cell] + change))
      == shape.sum_along(line, counts) + (if shape.is_on(cell, line) { change } else { 0 })
  }
}

proof fn is_pinned(table: Table, cell: Cell, nudge: Nudge, lines: [Line]) {
  require table.hides(cell) and pins(table, cell, nudge, lines)
  claim cannot_move(table, cell, nudge)

  prove every counts: List<Int> {
    if table.fits(counts) { balance.shift(table, lines, counts, cell) <= 0 }
  } by {
    balance.cannot_shift_up(table, lines, counts, cell)
  }
}
