// One table, and what the trainee has done with it so far.
import json { Json }
import ./level { Level }
import ./repair
import ./shape { Cell }
import ./table { Table }

// She marks the leaks, reviews her marks, and then hides extra cells and has her repair checked.
pub type Stage = spot | review | protect | repair_checked
pub Stage is Json

// The seed also chooses the table's names. `level` is hers when this go at the table began, and
// `returns` is how often the table has been brought back for another.
pub type Round {
  pub readonly seed: u32,
  pub readonly level: Level,
  pub readonly table: Table,
  pub readonly stage: Stage = :spot,
  pub readonly marks: List<Cell> = [],
  pub readonly extras: List<Cell> = [],
  pub readonly is_repair_counted: Bool = false,
  pub readonly returns: Size = 0,
  pub readonly was_scored_earlier: Bool = false,
}
  claim every cell in @marks { @table.hides(cell) }
  claim every cell in @extras { @table.shape.has(cell) and not @table.hides(cell) }

pub Round is Json

pub fn Round.new(seed: u32, rank: Level, take table: Table) -> Round {
  claim result == Round { seed, level: rank, table, stage: :spot, marks: [], extras: [] }

  Round { seed, level: rank, table }
}

// Tells one go at a table from every other, at that table or another.
pub data Go { seed: u32, returns: Size }

pub fn Round.go(self) -> Go { Go { seed: @seed, returns: @returns } }

// Her marks have been handed in, on this go or an earlier one.
pub fn Round.is_scored(self) -> Bool { @stage != :spot or @was_scored_earlier }

// Another go at the same table, which remembers what the table has already added to her record.
pub fn Round.reopened(self, rank: Level) -> Round {
  Round {
    ..self,
    level: rank,
    stage: :spot,
    extras: [],
    returns: @returns + 1,
    was_scored_earlier: @is_scored(),
  }
}

pub fn Round.has_unchecked_marks(self) -> Bool { @stage == :spot and not @marks.is_empty() }

pub fn Round.toggle_mark(edit self, cell: Cell) {
  // Once the answers have been shown, the marks are final for this go.
  claim if old @stage != :spot { identical(self, old self) }
  claim identical(self, Round { ..old self, marks: @marks })
  claim if @stage == :spot and @table.hides(cell) { is_toggled(old @marks, @marks, cell) }

  if @stage == :spot and @table.hides(cell) { @marks = toggled(@marks, cell) }
}

// Returns true only the first time that the table is handed in, which is when it's scored.
pub fn Round.hand_in(edit self) -> Bool {
  claim result == (old @stage == :spot and not old @was_scored_earlier)
  claim identical(self, Round {
    ..old self,
    stage: if old @stage == :spot { :review } else { old @stage },
  })

  if @stage != :spot { return false }
  @stage = :review
  not @was_scored_earlier
}

pub fn Round.review(edit self) {
  claim keeps_marks(old self, self) and @extras == old @extras

  if @stage != :spot { @stage = :review }
}

pub fn Round.protect(edit self) {
  claim keeps_marks(old self, self) and @extras == old @extras

  if @stage != :spot { @stage = :protect }
}

pub fn Round.is_repairing(self) -> Bool { @stage is :protect | :repair_checked }

// A repair that's been changed has to be checked again.
pub fn Round.toggle_extra(edit self, cell: Cell) {
  claim @extras == old @extras or @stage == :protect
  claim keeps_marks(old self, self)

  // No published count is out of her reach, so she can make any repair at all.
  claim if old @is_repairing() and @table.shape.has(cell) and not @table.hides(cell) {
    is_toggled(old @extras, @extras, cell)
  }

  if not @is_repairing() or not @table.shape.has(cell) or @table.hides(cell) { return }
  @extras = toggled(@extras, cell)
  @stage = :protect
}

// Returns true only for the table's first check, which is the one that goes on her record.
pub fn Round.check_repair(edit self) -> Bool {
  claim result == (old @stage == :protect and not old @is_repair_counted)
  claim identical(
    self,
    if old @stage == :protect {
      Round { ..old self, stage: :repair_checked, is_repair_counted: true }
    } else {
      old self
    },
  )

  if @stage != :protect { return false }
  @stage = :repair_checked
  not replace(edit @is_repair_counted, true)
}

// She has had the repair checked, and it passed.
pub fn Round.is_accepted(self) -> Bool {
  @stage == :repair_checked and repair.closes_all_leaks(@table, @extras)
}

// The table as it would be published now.
pub fn Round.published(self) -> Table {
  if @is_repairing() { @table.hiding(@extras) } else { @table }
}

fn toggled(cells: [Cell], cell: Cell) -> List<Cell> {
  claim is_toggled(cells, result, cell)

  if cells.has(cell) { cells.filter(other => other != cell) } else { cells + [cell] }
}

spec fn is_toggled(before: [Cell], after: [Cell], cell: Cell) -> Bool {
  every other: Cell { after.has(other) == (before.has(other) != (other == cell)) }
}

// Only the stage and the extra cells differ, and the marks have been neither handed in nor handed
// back.
spec fn keeps_marks(before: Round, after: Round) -> Bool {
  identical(after, Round { ..before, stage: after.stage, extras: after.extras })
    and (after.stage == :spot) == (before.stage == :spot)
}
