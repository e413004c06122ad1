// A census table with some of its counts blanked out, and what it means for a blank to leak.
import json { Json }
import ./shape { Cell, Line, Shape }

// That's more people than there are, and yet no sum over a table can overflow.
pub const largest_count = 1_000_000_000_000
pub const largest_total = shape.most_cells * largest_count

// A reader is shown every line's total, and each count that isn't blank.
pub type Table {
  pub readonly shape: Shape,
  pub readonly counts: List<Int>,
  pub readonly is_blank: List<Bool>,
}
  claim @counts.size == @shape.size() and @is_blank.size == @shape.size()
  claim every count in @counts { 0 <= count <= largest_count }

pub Table is Json

pub fn Table.new(shape: Shape, take counts: List<Int>, take is_blank: List<Bool>) -> Table {
  require counts.size == shape.size() and is_blank.size == shape.size()
  require counts.all(count => 0 <= count <= largest_count)

  Table { shape, counts, is_blank }
}

// Whether a reader who has only the published figures could take `counts` for the real ones.
pub spec fn Table.fits(self, counts: [Int]) -> Bool {
  @keeps_cells(counts) and every line: Line {
    @shape.sum_along(line, counts) == @shape.sum_along(line, @counts)
  }
}

// Whether `counts` has a whole number from 0 up in every cell, and repeats the published ones.
pub spec fn Table.keeps_cells(self, counts: [Int]) -> Bool {
  counts.size == @counts.size and every cell in 0..counts.size {
    counts[cell] >= 0 and (@is_blank[cell] or counts[cell] == @counts[cell])
  }
}

// Whether `counts` repeats the published counts, and the totals of just these lines. Its other
// numbers may be anything, even negative.
pub spec fn Table.agrees_on(self, lines: [Line], counts: [Int]) -> Bool {
  counts.size == @counts.size
    and every cell in 0..counts.size { @is_blank[cell] or counts[cell] == @counts[cell] }
    and every line in lines {
      @shape.sum_along(line, counts) == @shape.sum_along(line, @counts)
    }
}

// The rule that the drill is about: only one number in this cell fits the published figures.
pub spec fn Table.leaks(self, cell: Cell) -> Bool {
  every counts: List<Int> {
    if @fits(counts) { counts.get(cell) == @counts.get(cell) }
  }
}

// No two numbers that fit this cell are more than 2 apart, so at most three fit.
pub spec fn Table.is_tight(self, cell: Cell) -> Bool {
  every low: List<Int> {
    every high: List<Int> {
      if @fits(low) and @fits(high) { (high.get(cell) else 0) - (low.get(cell) else 0) <= 2 }
    }
  }
}

// Just two or three numbers fit this cell.
pub spec fn Table.is_narrow(self, cell: Cell) -> Bool { @is_tight(cell) and not @leaks(cell) }

pub fn Table.hides(self, cell: Cell) -> Bool { @shape.has(cell) and @is_blank[cell] }

pub fn Table.blanks(self) -> List<Cell> {
  claim every cell: Cell { result.has(cell) == @hides(cell) }
  claim result.size <= shape.most_cells
  claim every at in 1..result.size { result[at - 1] < result[at] }

  @shape.cells().filter(cell => @is_blank[cell])
}

pub fn Table.blanks_on(self, line: Line) -> List<Cell> {
  @blanks().filter(cell => @shape.is_on(cell, line))
}

pub fn Table.published_on(self, line: Line) -> List<Cell> {
  @shape.cells_on(line).filter(cell => not @is_blank[cell])
}

pub fn Table.total(self, line: Line) -> Int {
  claim result == @shape.sum_along(line, @counts)

  @add_up(line)
}

// What a line's total leaves for its blanks, once its published counts are taken away.
pub fn Table.leftover(self, line: Line) -> Int {
  claim result == @shape.sum_along(line, @hidden_counts()) and 0 <= result <= largest_total

  @add_up(line, only_blanks: true)
}

fn Table.add_up(self, line: Line, only_blanks: Bool = false) -> Int {
  spec terms = if only_blanks { @hidden_counts() } else { @counts[..] }
  claim result == @shape.sum_along(line, terms) and 0 <= result <= largest_total

  var sum = 0
  for cell in 0..@shape.size() {
    invariant 0 <= sum <= cell * largest_count

    if @shape.is_on(cell, line) and (@is_blank[cell] or not only_blanks) { sum += @counts[cell] }
  }

  sum
}

// The counts that are blanked out, with 0 in place of the others.
pub spec fn Table.hidden_counts(self) -> [Int] {
  range_list(0, @counts.size).map(cell => if @is_blank[cell] { @counts[cell] } else { 0 })
}

// The same table, with these cells blanked out too.
pub fn Table.hiding(self, cells: [Cell]) -> Table {
  claim result.shape == @shape and result.counts == @counts
  claim every cell in 0..@counts.size {
    result.is_blank[cell] == (@is_blank[cell] or cells.has(cell))
  }

  Table { ..self, is_blank: @shape.cells().map(cell => @is_blank[cell] or cells.has(cell)) }
}

// The same table, with these cells filled in.
pub fn Table.showing(self, cells: [Cell]) -> Table {
  claim result.shape == @shape and result.counts == @counts
  claim every cell in 0..@counts.size {
    result.is_blank[cell] == (@is_blank[cell] and not cells.has(cell))
  }

  Table { ..self, is_blank: @shape.cells().map(cell => @is_blank[cell] and not cells.has(cell)) }
}
