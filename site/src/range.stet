// How closely a reader can pin a blank: the least and the greatest numbers that fit.
//
// A twin moves a blank by one, round a loop of blanks. The same loop can be followed again and
// again, until one of its counts is used up. Then another loop is looked for, and when there's
// none, the blank is at one end of its range. The loops are the shortest, so few are needed at any
// size.
import ./balance { has_no_repeats }
import ./shape { Cell, Line, Shape }
import ./table { Table, largest_count, largest_total }
import ./twin { Nudge }

part proofs/range

// The ends of a narrow blank's range are at most this far apart.
pub const narrow_width = 2

// Each end comes with a whole table in which the blank has that number.
pub data Range { key cell: Cell, lowest: List<Int>, highest: List<Int> }

pub fn Range.least(self) -> Int { @lowest[@cell] }

pub fn Range.greatest(self) -> Int { @highest[@cell] }

pub fn Range.is_narrow(self) -> Bool { 1 <= @greatest() - @least() <= narrow_width }

// Each end is shown in a valid table, and no valid table puts the blank outside them.
pub spec fn is_exact(table: Table, range: Range) -> Bool {
  table.hides(range.cell)
    and table.fits(range.lowest)
    and table.fits(range.highest)
    and every counts: List<Int> {
      if table.fits(counts) {
        range.lowest[range.cell] <= counts[range.cell] <= range.highest[range.cell]
      }
    }
}

// An end that's the blank's real count is shown in the real table.
spec fn is_real_at_real_ends(table: Table, range: Range) -> Bool {
  every end in [range.lowest, range.highest] {
    end.get(range.cell) != table.counts.get(range.cell) or end == table.counts
  }
}

pub fn of_blanks(table: Table) -> List<Range> {
  claim never panics
  claim terminates
  claim result.map(range => range.cell) == table.blanks()
  claim every range in result { is_exact(table, range) }
  claim every range in result { range.is_narrow() == table.is_narrow(range.cell) }
  claim every range in result { is_real_at_real_ends(table, range) }

  table.blanks().map(cell => of(table, cell))
}

// Returns just those of `blanks` that are narrow, in the same order.
pub fn narrow_among(table: Table, blanks: [Cell]) -> List<Cell> {
  require blanks.all(cell => table.hides(cell))
  claim every cell: Cell {
    result.has(cell) == (blanks.has(cell) and table.is_narrow(cell))
  }

  blanks.filter(cell => of(table, cell).is_narrow())
}

fn of(table: Table, cell: Cell) -> Range {
  require table.hides(cell)
  claim result.cell == cell and is_exact(table, result)
  claim result.is_narrow() == table.is_narrow(cell)
  claim is_real_at_real_ends(table, result)

  down = stretch(table, cell, :down, largest_total)
  up = stretch(table, cell, :up, largest_total)
  proof is_the_end(table, cell, :down, down)
  proof is_the_end(table, cell, :up, up)
  Range { cell, lowest: down.counts, highest: up.counts }
}

// Every number between the ends fits too. So ends that are 1 or 2 apart mean that just two or three
// do.
pub proof fn has_no_gaps(table: Table, range: Range, number: Int) {
  require is_exact(table, range) and range.lowest[range.cell] <= number <= range.highest[range.cell]

  spec real = table.counts[range.cell]
  spec nudge = if number < real { Nudge.down } else { Nudge.up }
  claim if stretch(table, range.cell, nudge, (number - real).abs()) returns reach {
    table.fits(reach.counts) and reach.counts[range.cell] == number
  }

  are_bounded(table, range.highest)
  if stretch(table, range.cell, nudge, (number - real).abs()) returns reach
      and is_walled(table, range.cell, nudge, reach.counts, reach.wall) {
    walls_hold(table, table, range.cell, nudge, reach)
  }
}

// Returns none if more than three numbers fit the blank. Otherwise it returns some published cells,
// and no more than three will fit until one of those is in doubt.
pub fn openings(table: Table, cell: Cell) -> List<Cell>? {
  require table.hides(cell)
  claim (result is none) == not table.is_tight(cell)
  claim if result is some(cells) {
    every other in cells { table.shape.has(other) and not table.is_blank[other] }
  }

  claim if result is some(cells) { stays_tight(table, cell, cells) }

  up = stretch(table, cell, :up, narrow_width + 1)
  risen = up.counts[cell] - table.counts[cell]
  down = stretch(table, cell, :down, narrow_width + 1 - risen)
  if up.counts[cell] - down.counts[cell] > narrow_width { return none }

  cells = table.shape.cells().filter(other => {
    not table.is_blank[other]
      and (up.opens_at(table.shape, other) or down.opens_at(table.shape, other))
  })

  proof tight_until_opened(table, cell, up, down, cells)
  cells
}

// Whatever else is hidden, at most three numbers fit `cell` while a reader can work out `known`.
pub spec fn stays_tight(table: Table, cell: Cell, known: [Cell]) -> Bool {
  every repaired: Table {
    if repaired.shape == table.shape
        and repaired.counts == table.counts
        and every other in known { repaired.leaks(other) } {
      repaired.is_tight(cell)
    }
  }
}

// A valid table, and the lines that keep the blank from going further, if any do.
data Reach { counts: List<Int>, wall: List<Line> = [] }

// Hiding a cell with just one of its lines in the wall would make a way through.
fn Reach.opens_at(self, shape: Shape, cell: Cell) -> Bool {
  @wall.has(shape.row_of(cell)) != @wall.has(shape.column_of(cell))
}

// Moves the blank by `limit`, or else as far as it can go.
fn stretch(table: Table, cell: Cell, nudge: Nudge, limit: Int) -> Reach {
  require table.hides(cell) and 0 <= limit <= largest_total
  claim never panics
  claim terminates
  claim table.fits(result.counts) and 0 <= distance(table, cell, nudge, result.counts) <= limit
  claim distance(table, cell, nudge, result.counts) == limit
    or is_walled(table, cell, nudge, result.counts, result.wall)
  claim distance(table, cell, nudge, result.counts) > 0 or result.counts == table.counts

  var counts = copy table.counts, left = limit
  while left > 0 and (nudge == :up or counts[cell] > 0) {
    decreases left

    // Each turn starts from a valid table, and ends with one.
    invariant table.fits(counts) and 0 <= left <= limit
    invariant distance(table, cell, nudge, counts) == limit - left
    invariant left < limit or counts == table.counts

    outline = outline_of(table, counts)
    match twin.search(outline, cell, nudge) {
      :pinned_by(wall) => return Reach { counts, wall }
      :twin(moved) => {
        changes = changes_from(outline, moved)
        times = room_for(counts, changes, left)
        counts = repeated(table, counts, changes, times)
        left -= times
      }
    }
  }

  Reach { counts }
}

// The search cares only which counts are 0, and these may be larger than a Table can hold.
fn outline_of(table: Table, counts: [Int]) -> Table {
  proved require table.keeps_cells(counts)
  claim result.shape == table.shape and result.is_blank == table.is_blank
  claim every at, count in counts { result.counts[at] == min(count, 1) }

  Table(table.shape, counts.map(count => min(count, 1)), table.is_blank)
}

fn changes_from(outline: Table, moved: [Int]) -> List<Int> {
  proved require outline.fits(moved) and twin.is_near(outline, moved)
  claim is_loop(outline, result)
  claim every at, change in result { change == moved[at] - outline.counts[at] }

  changes = List.filled_by(moved.size, at => moved[at] - outline.counts[at])
  proof sums_add(outline.shape, outline.counts, changes, 1, moved)
  changes
}

// How many times over these changes can be made before a count is used up, if that's under `limit`.
fn room_for(counts: [Int], changes: [Int], limit: Int) -> Int {
  proved require counts.size == changes.size and limit >= 1
  proved require every at, change in changes { change >= 0 or counts[at] >= 1 }
  claim 1 <= result <= limit and every at, change in changes { change >= 0 or counts[at] >= result }

  var times = limit
  for at, change in changes {
    if change < 0 { times = min(times, counts[at]) }
  }

  times
}

fn repeated(table: Table, counts: [Int], changes: [Int], times: Int) -> List<Int> {
  proved require table.fits(counts) and is_loop(table, changes) and 0 <= times <= largest_total
  proved require every at, change in changes { change >= 0 or counts[at] >= times }
  claim never panics
  claim table.fits(result)
  claim every at, change in changes { result[at] == counts[at] + times * change }

  proof are_bounded(table, counts)
  next = List.filled_by(counts.size, at => counts[at] + times * changes[at])
  proof sums_add(table.shape, counts, changes, times, next)
  next
}
