// Why a stretched table still fits, and why nothing gets past its wall.
part of range

// How far the blank has moved, in the way that it was nudged.
spec fn distance(table: Table, cell: Cell, nudge: Nudge, counts: [Int]) -> Int {
  risen = (counts.get(cell) else 0) - (table.counts.get(cell) else 0)
  if nudge == :up { risen } else { -risen }
}

// Each blank changes by 1 at most, and no published count or total does.
spec fn is_loop(table: Table, changes: [Int]) -> Bool {
  changes.size == table.counts.size
    and every at, change in changes { -1 <= change <= 1 and (table.is_blank[at] or change == 0) }
    and every line: Line { table.shape.sum_along(line, changes) == 0 }
}

// The blank is down to 0, or else the wall has just one of its lines, and no other blank leads out.
spec fn is_walled(table: Table, cell: Cell, nudge: Nudge, counts: [Int], wall: [Line]) -> Bool {
  (nudge == :down and counts.get(cell) == 0)
    or (has_no_repeats(wall)
      and wall.has(table.shape.column_of(cell)) == (nudge == :up)
      and wall.has(table.shape.row_of(cell)) == (nudge == :down)
      and every other in 0..table.counts.size {
        has_row = wall.has(table.shape.row_of(other))
        has_column = wall.has(table.shape.column_of(other))
        other == cell
          or not table.is_blank[other]
          or has_row == has_column
          or (has_column and counts.get(other) == 0)
      })
}

proof fn sums_add(shape: Shape, counts: [Int], changes: [Int], times: Int, next: [Int]) {
  require counts.size == shape.size() and changes.size == shape.size() and next.size == shape.size()
  require every at in 0..shape.size() { next[at] == counts[at] + times * changes[at] }
  claim every line: Line {
    shape.sum_along(line, next)
      == shape.sum_along(line, counts) + times * shape.sum_along(line, changes)
  } by {
    sum_scaled(
      range_list(0, shape.size()),
      times,
      cell => if shape.is_on(cell, line) { changes.get(cell) else 0 } else { 0 },
      cell => if shape.is_on(cell, line) {
        (next.get(cell) else 0) - (counts.get(cell) else 0)
      } else {
        0
      },
    )
  }
}

// No count is more than its row's total.
proof fn are_bounded(table: Table, counts: [Int]) {
  require table.fits(counts)
  claim every cell in 0..counts.size { counts[cell] <= largest_total } by {
    line = table.shape.row_of(cell)
    cells = range_list(0, table.shape.size())
    sum_bounds(
      cells,
      other => if table.shape.is_on(other, line) { table.counts.get(other) else 0 } else { 0 },
      0,
      largest_count,
    )
    prove counts[cell] <= table.shape.sum_along(line, counts)
  }
}

// While a reader knows the published counts that the wall opens at, it holds whatever else is
// hidden.
proof fn walls_hold(table: Table, repaired: Table, cell: Cell, nudge: Nudge, reach: Reach) {
  require table.hides(cell) and table.fits(reach.counts)
  require is_walled(table, cell, nudge, reach.counts, reach.wall)
  require repaired.shape == table.shape and repaired.counts == table.counts
  require every other in 0..table.counts.size {
    table.is_blank[other] or not reach.opens_at(table.shape, other) or repaired.leaks(other)
  }

  claim every counts: List<Int> {
    if repaired.fits(counts) {
      distance(table, cell, nudge, counts) <= distance(table, cell, nudge, reach.counts)
    }
  } by {
    if nudge == :up or reach.counts[cell] > 0 {
      balance.cannot_shift_past(
        table.hiding(table.shape.cells()),
        reach.wall,
        counts,
        reach.counts,
        cell,
      )
    }
  }
}

proof fn is_the_end(table: Table, cell: Cell, nudge: Nudge, reach: Reach) {
  require table.hides(cell) and table.fits(reach.counts)
  require distance(table, cell, nudge, reach.counts) == largest_total
    or is_walled(table, cell, nudge, reach.counts, reach.wall)
  claim every counts: List<Int> {
    if table.fits(counts) {
      distance(table, cell, nudge, counts) <= distance(table, cell, nudge, reach.counts)
    }
  } by {
    are_bounded(table, counts)
    if is_walled(table, cell, nudge, reach.counts, reach.wall) {
      walls_hold(table, table, cell, nudge, reach)
    }
  }
}

proof fn tight_until_opened(table: Table, cell: Cell, up: Reach, down: Reach, cells: [Cell]) {
  require table.hides(cell) and table.fits(up.counts) and table.fits(down.counts)
  require is_walled(table, cell, :up, up.counts, up.wall)
  require is_walled(table, cell, :down, down.counts, down.wall)
  require up.counts[cell] - down.counts[cell] <= 2
  require every other in 0..table.counts.size {
    cells.has(other)
      == (not table.is_blank[other]
        and (up.opens_at(table.shape, other) or down.opens_at(table.shape, other)))
  }

  claim table.is_tight(cell) and stays_tight(table, cell, cells)

  prove every repaired: Table {
    if repaired.shape == table.shape
        and repaired.counts == table.counts
        and every other in cells { repaired.leaks(other) } {
      repaired.is_tight(cell)
    }
  } by {
    walls_hold(table, repaired, cell, :up, up)
    walls_hold(table, repaired, cell, :down, down)
  }
}
