import ./model
import ./samples

test "a repair is thin for the original blanks that it leaves narrow" {
  table = samples.narrow_square()
  expect grade(table, [9]) == :thin and thin_blanks(table, [9]) == [0, 1, 4]
  expect grade(table, [8]) == :firm and grade(table, [8, 9]) == :firm
  expect grade(table, []) == :refused
}

test "neither a blank that can't be widened nor an extra cell makes a repair thin" {
  table = samples.small_row()
  expect beyond_help(table) == [0, 1, 2]
  expect grade(table, [5]) == :thin and thin_blanks(table, [5]) == [3, 4]
  expect grade(table, [5, 6, 7]) == :firm
  expect range.narrow_among(table.hiding([5, 6, 7]), [0, 1, 2, 5]) == [0, 1, 2, 5]
}

test "a blank that can't be widened still mustn't leak" {
  expect grade(samples.small_row(), [6, 7]) == :refused
}

fn modeled_grade(table: Table, extras: [Cell]) -> Grade {
  if model.leaks(table.hiding(extras)).any(cell => table.hides(cell)) { return :refused }
  if model.thin_blanks(table, extras).is_empty() { :firm } else { :thin }
}

test "a repair's grade is the one that trying every number gives" (seed: u32, choice: u16) {
  table = model.small_table(seed)
  extras = table.shape.cells().filter(cell => ((Int(choice) >> cell) & 1) == 0)
  expect grade(table, extras) == modeled_grade(table, extras)
  expect thin_blanks(table, extras) == model.thin_blanks(table, extras)
}
