import ./audit { Kind }
import ./generator
import ./model { Sketch }
import ./samples

test "different repairs of the same table are all accepted" {
  for extras in [[6], [7], [6, 7], [2, 6, 7]] { expect closes_all_leaks(samples.chain(), extras) }
}

test "a repair that leaves one leak open is refused" {
  expect not closes_all_leaks(samples.chain(), [])
  expect not closes_all_leaks(samples.chain(), [2])
}

test "a blank's new partner is no help if it can be worked out itself" {
  table = samples.table_of(["[1] 10", "11 12"])
  expect not closes_all_leaks(table, [1, 2])
  expect smallest(table)?.size == some(3)
}

test "a needless extra cell doesn't spoil a repair" {
  table = samples.table_of(["[1] 10 13", "11 12 14", "15 16 17"])
  expect closes_all_leaks(table, [1, 3, 4, 8])
}

expect smallest(samples.safe_zeros()) == some([])
expect smallest(samples.bridge())?.size == some(1)
expect smallest(samples.table_of(["[0] 0", "11 12"])) is none

// Tries every way to hide up to `budget` more cells, from `first` on.
fn can_repair(table: Table, extras: [Cell], first: Cell, budget: Int) -> Bool {
  if closes_all_leaks(table, extras) { return true }
  if budget == 0 { return false }
  for cell in first..table.counts.size {
    if table.is_blank[cell] { continue }
    if can_repair(table, extras + [cell], cell + 1, budget - 1) { return true }
  }

  false
}

test "no repair is smaller than the smallest" (sketch: Sketch) {
  table = sketch.table()
  extras = smallest(table) else return
  expect not model.leaks(table.hiding(extras)).any(cell => table.hides(cell))
  expect extras.is_empty() or not can_repair(table, [], 0, extras.size - 1)
}

test "no repair of a table that the page deals is smaller than the smallest" {
  set_time_limit(120s)
  table = generator.generate(each(1..=6), each(Kind.lone, Kind.chain, Kind.zero), u32(each(0..5)))
  extras = smallest(table) else panic("no repair")
  expect closes_all_leaks(table, extras) and not can_repair(table, [], 0, extras.size - 1)
}
