import random
import ./model { Sketch }
import ./samples
import ./shape { Shape }
import ./table { largest_count }

// Each leak's cell and kind, and the cells that each step of its demonstration finds.
fn leaks(table: Table) -> List<(Cell, Kind, List<List<Cell>>)> {
  audit(table).filter_map(finding => {
    :leak(steps) = finding.verdict else return none
    (finding.cell, try finding.kind(), steps.map(step => step.deduction.cells))
  })
}

expect leaks(samples.chain()) == [(5, :chain, [[8], [5]]), (8, :lone, [[8]])]
expect leaks(samples.bridge()) == [(6, :chain, [[6]])]
expect leaks(samples.zero_bridge()) == [(3, :zero, [[3, 6]]), (6, :zero, [[3, 6]])]
expect leaks(samples.safe_zeros()) == []

test "whatever rests on a zero is forced by zero too" {
  expect leaks(samples.zeros()) == [
    (0, :zero, [[0, 1]]),
    (1, :zero, [[0, 1]]),
    (3, :zero, [[0, 1], [3]]),
    (4, :zero, [[0, 1], [4]]),
  ]
}

test "a zero that's alone in its line is a lone blank" {
  table = samples.table_of(["[0] [0] [0]", "10 [1] [2]"])
  expect leaks(table)[0] == (0, :lone, [[0]])
  expect leaks(table)[1] == (1, :zero, [[0, 1, 2]])
}

test "a demonstration leaves out the steps that it doesn't need" {
  table = samples.table_of(["[1] 10 10 10", "10 [2] [3] 10", "10 10 [4] [5]"])
  expect leaks(table).map(leak => leak.2) == [[[0]], [[5]], [[5], [6]], [[11], [10]], [[11]]]
}

// Column D gives away D2 and D3. But C3 and F2 take rows 2 and 3 less column G, which gives all
// four.
test "a demonstration doesn't find zeros that a later step finds anyway" {
  table = samples.table_of([
    " 44  82 [1]  45  79 [3]  36",
    " 24  30  29 [0]  31 [0] [2]",
    " 25  38 [0] [0]  44  21 [3]",
    " 36  69  62  41 [0] [5]  30",
    "[0] [8] [0]  33  58  35  36",
    " 21  34 [2]  20 [0] [4]  22",
    "[3]  30  31  22 [1]  17  23",
  ])

  expect leaks(table).has((20, :zero, [[10, 12, 16, 17], [20]]))
}

test "the verdicts agree with trying every way to fill in the blanks" (sketch: Sketch) {
  table = sketch.table()
  expect leaks(table).map(leak => leak.0) == model.leaks(table)
}

test "a blank is called lone exactly when it has a row or a column to itself" (sketch: Sketch) {
  table = sketch.table()
  width = table.shape.columns
  for finding in audit(table) {
    in_row = table.blanks().count(other => other / width == finding.cell / width)
    in_column = table.blanks().count(other => other % width == finding.cell % width)
    expect (finding.kind() == some(:lone)) == (in_row == 1 or in_column == 1)
  }
}

test "every leak in a large table has a demonstration that ends at it" (seed: u32) {
  var rng = random.new(seed)
  counts = List.filled_by(56, _ => rng.below(3))
  table = Table(Shape { rows: 8, columns: 7 }, counts, List.filled_by(56, _ => rng.chance(0.33)))
  for (cell, _, steps) in leaks(table) { expect steps[steps.size - 1].has(cell) }
}

// Half of the counts are zeros, since it's the steps that find several zeros that can overlap.
test "every demonstration reaches its blank, and wouldn't without any one step" (seed: u32) {
  var rng = random.new(seed)
  for _ in 0..4 {
    counts = List.filled_by(56, _ => rng.below(2))
    table = Table(Shape { rows: 8, columns: 7 }, counts, List.filled_by(56, _ => rng.chance(0.33)))
    for finding in audit(table) {
      :leak(steps) = finding.verdict else continue
      sums = steps.map(step => (step.deduction.added, step.deduction.taken))
      expect model.worked_out(table, sums).has(finding.cell)
      for at in 0..sums.size {
        expect not model.worked_out(table, sums[..at] + sums[at + 1..]).has(finding.cell)
      }
    }
  }
}

test "the largest counts can be added up and worked out" {
  shape = Shape { rows: 8, columns: 8 }
  table = Table(shape, List.filled(64, largest_count), List.filled_by(64, cell => cell == 9))
  expect leaks(table) == [(9, :lone, [[9]])] and table.total(:row(1)) == 8_000_000_000_000
}
