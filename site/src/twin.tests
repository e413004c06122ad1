import ./model { Sketch }
import ./samples

fn leaks(table: Table) -> List<Cell> { leaks_among(table, table.blanks()) }

expect leaks(samples.chain()) == [5, 8]
expect leaks(samples.zeros()) == [0, 1, 3, 4]
expect leaks(samples.safe_zeros()) == []
expect leaks(samples.bridge()) == [6]
expect leaks(samples.zero_bridge()) == [3, 6]

test "a blank is nudged down when it can't go up" {
  expect find(samples.safe_zeros(), 1) == some([1, 2, 20, 3, 1, 15, 11, 12, 16])
}

test "the search agrees with trying every way to fill in the blanks" (sketch: Sketch) {
  table = sketch.table()
  expect leaks(table) == model.leaks(table)
  for cell in table.blanks() {
    twin = find(table, cell) else continue
    expect model.looks_the_same(table, twin) and twin[cell] != table.counts[cell]
  }
}
