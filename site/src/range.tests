import random
import ./audit { Kind }
import ./generator
import ./model { Sketch }
import ./samples
import ./shape { Shape }
import ./table { largest_count }

fn ends(table: Table) -> List<(Int, Int)> {
  of_blanks(table).map(range => (range.least(), range.greatest()))
}

fn expect_as_modeled(table: Table) {
  numbers = model.numbers_that_fit(table)
  ranges = of_blanks(table)
  expect ranges.map(range => range.cell) == table.blanks()
  expect ranges.filter(range => range.is_narrow()).map(range => range.cell)
    == model.narrow_blanks(table)
  for range in ranges {
    expect numbers[range.cell]
      == List.filled_by(range.greatest() - range.least() + 1, at => range.least() + at)
    expect model.looks_the_same(table, range.lowest) and model.looks_the_same(table, range.highest)
  }
}

test "a range has just the numbers that trying every one finds" (sketch: Sketch) {
  expect_as_modeled(sketch.table())
}

test "so does a range in a table that the page deals" (focus: Kind, seed: u32) {
  expect_as_modeled(generator.generate(each(1, 3), focus, seed))
}

test "B2 can't be 3, though its row leaves 7 and its column leaves 3" {
  expect ends(samples.narrow_square())
    == [(0, 2), (1, 3), (0, 2), (0, 2), (5, 5), (4, 7), (6, 9), (0, 3), (0, 3)]
}

test "a vast range isn't walked a number at a time" {
  expect ends(samples.vast())[0] == (300_000_000, 600_000_000)
}

test "an end may be more than any count that a table can hold" {
  table =
    Table(Shape { rows: 8, columns: 8 }, List.filled(64, largest_count), List.filled(64, true))
  expect ends(table) == List.filled(64, (0, 8 * largest_count))
}

// With every count hidden, a blank can take all of its lesser line, and has to take whatever the
// other rows can't.
test "the largest table's ranges are quickly found, whatever its counts" (seed: u32) {
  var rng = random.new(seed)
  shape = Shape { rows: 8, columns: 8 }
  counts = List.filled_by(64, _ => rng.below(Int(10).pow(rng.below(13)) + 1))
  table = Table(shape, counts, List.filled(64, true))
  expect ends(table) == shape.cells().map(cell => {
    (row, column) = (table.total(shape.row_of(cell)), table.total(shape.column_of(cell)))
    (max(0, row + column - counts.sum()), min(row, column))
  })
}
