import ./samples

test "a lone blank gets all that its line leaves" {
  expect deduce(samples.chain(), Group([:row(2)]))
    == some(Deduction { added: [:row(2)], taken: [], cells: [8], value: 6 })
}

test "two blanks can share what's left, until one of them is known" {
  expect deduce(samples.chain(), Group([:column(2)])) is none
  expect deduce(samples.chain().showing([8]), Group([:column(2)]))?.value == some(5)
}

test "a line that leaves nothing makes all of its blanks 0" {
  found = deduce(samples.zeros(), Group([:row(0)])) else panic("nothing found")
  expect found.cells == [0, 1] and found.value == 0 and found.is_forced_by_zero()
}

test "a line with no blanks says nothing" {
  expect deduce(samples.zeros(), Group([:row(2)])) is none
}

test "rows less columns leave the blank that sticks out" {
  rows: List<Line> = [:row(0), :row(1)]
  columns: List<Line> = [:column(0), :column(1)]
  expect deduce(samples.bridge(), Group(columns + rows))
    == some(Deduction { added: rows, taken: columns, cells: [6], value: 5 })
}

test "a difference of 0 says nothing when there are blanks on both sides of it" {
  table = samples.table_of(["[1] [2]", "[2] [4]"])
  expect deduce(table, Group([:row(0), :column(0)])) is none
}
