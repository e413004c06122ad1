import ./audit { Kind }
import ./generator
import ./model
import ./samples

test "a repair is thin for the original blanks that it leaves narrow" {
  table = samples.narrow_square()
  expect grade(table, [9]) == :thin and thin_blanks(table, [9]) == [0, 1, 4]
  expect grade(table, [8]) == :firm and grade(table, [8, 9]) == :firm
  expect grade(table, []) == :refused
}

test "neither a blank that can't be widened nor an extra cell makes a repair thin" {
  table = samples.small_row()
  expect beyond_help(table) == [0, 1, 2]
  expect grade(table, [5]) == :thin and thin_blanks(table, [5]) == [3, 4]
  expect grade(table, [5, 6, 7]) == :firm
  expect range.narrow_among(table.hiding([5, 6, 7]), [0, 1, 2, 5]) == [0, 1, 2, 5]
}

test "a blank that can't be widened still mustn't leak" {
  expect grade(samples.small_row(), [6, 7]) == :refused
}

fn modeled_grade(table: Table, extras: [Cell]) -> Grade {
  if model.leaks(table.hiding(extras)).any(cell => table.hides(cell)) { return :refused }
  if model.thin_blanks(table, extras).is_empty() { :firm } else { :thin }
}

test "a repair's grade is the one that trying every number gives" (seed: u32, choice: u16) {
  table = model.small_table(seed)
  extras = table.shape.cells().filter(cell => ((Int(choice) >> cell) & 1) == 0)
  expect grade(table, extras) == modeled_grade(table, extras)
  expect thin_blanks(table, extras) == model.thin_blanks(table, extras)
}

test "a firm repair may take more cells than closing the leaks does" {
  expect smallest_firm(samples.narrow_square()) is some([8] | [12])
  expect smallest_firm(samples.two_to_widen()).map(cells => cells.sorted()) is some([3, 5] | [3, 9])
  expect smallest_firm(samples.small_row())?.size == some(3)
}

expect smallest_firm(samples.safe_zeros()) == some([])
expect smallest_firm(samples.table_of(["[0] 0", "11 12"])) is none

// Tries every way to hide up to `budget` more cells, from `first` on.
fn can_hide(
  table: Table,
  extras: [Cell],
  first: Cell,
  budget: Int,
  is_enough: fn([Cell]) -> Bool,
) -> Bool {
  if is_enough(extras) { return true }
  if budget == 0 { return false }
  for cell in first..table.counts.size {
    if table.is_blank[cell] { continue }
    if can_hide(table, extras + [cell], cell + 1, budget - 1, is_enough) { return true }
  }

  false
}

test "trying every number finds no firm repair that's smaller than the smallest" (seed: u32) {
  table = model.small_table(seed)
  found = smallest_firm(table)
  expect (found is none) == (modeled_grade(table, table.shape.cells()) == :refused)
  best = found else return
  expect modeled_grade(table, best) == :firm
  expect best.is_empty()
    or not can_hide(table, [], 0, best.size - 1, extras => modeled_grade(table, extras) == :firm)
}

test "no firm repair of a table that the page deals is smaller than the smallest" {
  set_time_limit(120s)
  table = generator.generate(each(1..=6), each(Kind.lone, Kind.chain, Kind.zero), u32(each(0..3)))
  best = smallest_firm(table) else panic("no repair")
  expect grade(table, best) == :firm
  expect not can_hide(table, [], 0, best.size - 1, extras => grade(table, extras) == :firm)
}
