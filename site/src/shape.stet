// The layout of a table: which cells it has, and which row and column each one is in.
import json { Json }

// The page has room, and names, for this many rows or columns.
pub const longest_side = 8
pub const most_cells = longest_side * longest_side
pub const most_lines = 2 * longest_side

pub type Side = Int where 2 <= it <= longest_side

// A cell is known by its place in reading order, from 0.
pub type Cell = Int

// A line is a row or a column. Each has a total, and the rules treat them alike.
pub type Line = row(Int) | column(Int)

pub fn Line.is_row(self) -> Bool { self is :row(_) }

pub data Shape is Json { rows: Side, columns: Side }

pub fn Shape.size(self) -> Int { @rows * @columns }

pub fn Shape.has(self, cell: Cell) -> Bool { 0 <= cell < @size() }

pub spec fn Shape.has_line(self, line: Line) -> Bool {
  match line {
    :row(row) => 0 <= row < @rows
    :column(column) => 0 <= column < @columns
  }
}

pub fn Shape.cell_at(self, row: Int, column: Int) -> Cell { row * @columns + column }

pub fn Shape.row_index(self, cell: Cell) -> Int { cell / @columns }

pub fn Shape.column_index(self, cell: Cell) -> Int { cell % @columns }

pub fn Shape.row_of(self, cell: Cell) -> Line { :row(@row_index(cell)) }

pub fn Shape.column_of(self, cell: Cell) -> Line { :column(@column_index(cell)) }

pub fn Shape.is_on(self, cell: Cell, line: Line) -> Bool {
  line == @row_of(cell) or line == @column_of(cell)
}

// The claims about tables share `is_on` with the code, so it has to be right by itself.
pub proof fn lines_cross_at_their_cell(shape: Shape, row: Int, column: Int) {
  require 0 <= row < shape.rows and 0 <= column < shape.columns

  spec cell = row * shape.columns + column
  claim shape.cell_at(row, column) == cell and shape.has(cell)
  claim every line: Line {
    shape.is_on(cell, line) == (line == :row(row) or line == :column(column))
  }
}

// The line that crosses `line` at this cell.
pub fn Shape.across(self, cell: Cell, line: Line) -> Line {
  if line.is_row() { @column_of(cell) } else { @row_of(cell) }
}

pub fn Shape.cells(self) -> List<Cell> {
  claim result == range_list(0, @size())

  List.filled_by(@size(), cell => cell)
}

pub fn Shape.cells_on(self, line: Line) -> List<Cell> {
  @cells().filter(cell => @is_on(cell, line))
}

pub fn Shape.lines(self) -> List<Line> {
  claim result.size == @rows + @columns
  claim every at, line in result {
    line == if at < @rows { Line.row(at) } else { Line.column(at - @rows) }
  }

  List.filled_by(@rows, row => Line.row(row))
    + List.filled_by(@columns, column => Line.column(column))
}

// What `counts` adds up to along a line.
pub spec fn Shape.sum_along(self, line: Line, counts: [Int]) -> Int {
  range_list(0, @size()).sum(cell => if @is_on(cell, line) { counts.get(cell) else 0 } else { 0 })
}
