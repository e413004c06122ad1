import ./samples

test "a line's total includes its blanks, and its leftover is theirs alone" {
  table = samples.chain()
  expect table.shape.lines().map(line => table.total(line)) == [25, 10, 29, 17, 16, 31]
  expect table.shape.lines().map(line => table.leftover(line)) == [5, 10, 6, 6, 4, 11]
}

test "rows and columns aren't mixed up in a table that isn't square" {
  table = samples.table_of(["[1] 20 [3]", "40 50 [6]"])
  expect table.blanks_on(:row(0)) == [0, 2] and table.blanks_on(:column(2)) == [2, 5]
  expect table.published_on(:row(1)) == [3, 4]
  expect table.shape.across(5, :row(1)) == :column(2)
}

test "hiding and showing change only the cells that are named" {
  table = samples.chain()
  expect table.hiding([2, 0]).blanks() == [0, 1, 2, 3, 4, 5, 8]
  expect table.showing([2, 0]).blanks() == [1, 3, 4, 5, 8]
}
