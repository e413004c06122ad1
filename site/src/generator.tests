import ./model
import ./repair

fn expect_built_around(table: Table, rank: Level, focus: Kind) {
  findings = audit.audit(table)
  kinds = findings.filter_map(finding => finding.kind())
  expect kinds.has(focus)
    and Kind.all.all(kind => kinds.count(it => it == kind) <= kinds.count(it => it == focus))
  expect findings.map(finding => finding.step_count()).max() == some(rank + 1)
  expect findings.size - kinds.size >= 4
}

test "each table is built around its kind, at its level's depth" (
  rank: Level,
  focus: Kind,
  seed: u32,
) {
  expect_built_around(generate(rank, focus, seed), rank, focus)
}

test "when no attempt suits, she gets a spare that's as good" {
  (rank, focus) = (each(1..=6), each(Kind.lone, Kind.chain, Kind.zero))
  table = generate(rank, focus, 7, attempts: 0)
  expect table == spare(rank, focus) and table.shape == level.shape(rank)
  expect_built_around(table, rank, focus)
  expect repair.smallest(table) is not none
  for cell, count in table.counts { expect table.is_blank[cell] == (count < 10) }
}

// A spare would hide a pattern that had stopped working, by being dealt again and again.
test "a quarter of the attempts are enough, so a spare is all but never dealt" (
  rank: Level,
  focus: Kind,
  seed: u32,
) {
  expect invent(rank, focus, seed, max_attempts / 4) is not none
  expect generate(rank, focus, seed) == generate(rank, focus, seed, attempts: max_attempts / 4)
}

test "every small count is blank, and only those" (rank: Level, focus: Kind, seed: u32) {
  table = generate(rank, focus, seed)
  for cell, count in table.counts { expect table.is_blank[cell] == (count < 10) }
}

test "every table can be repaired" (rank: Level, focus: Kind, seed: u32) {
  extras = repair.smallest(generate(rank, focus, seed)) else panic("no repair")
  expect not extras.is_empty()
}

test "a real table's leaks are those that trying every number finds" (focus: Kind, seed: u32) {
  table = generate(each(1, 3), focus, seed)
  leaks = audit.audit(table).filter(finding => finding.is_leak())
  expect leaks.map(finding => finding.cell) == model.leaks(table)
}

test "the top levels have leaks that no single line shows" (seed: u32) {
  table = generate(each(5, 6), each(Kind.chain, Kind.zero), seed)
  expect audit.audit(table).any(finding => uses_groups(finding))
}

test "a seed gives the same table again, and another seed a different one" {
  expect generate(2, :zero, 7) == generate(2, :zero, 7)
  expect generate(2, :zero, 7) != generate(2, :zero, 8)
}
