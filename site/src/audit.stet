// A verdict on each blank in a table, with the evidence for it.
import json { Json }
import ./deduction { Deduction, follows, is_sound, is_subtraction }
import ./planner { Move, is_workable, reaches }
import ./shape { Cell }
import ./table { Table }
import ./twin

// The ways in which a blank can leak, from the plainest.
pub type Kind = lone | chain | zero
pub Kind is Json

// `before` is the table as a reader has it by then, with the earlier steps' answers filled in.
pub data Step { before: Table, deduction: Deduction }

pub type Verdict = leak(steps: List<Step>) | safe(twin: List<Int>)

pub data Finding { key cell: Cell, verdict: Verdict }

pub fn Finding.is_leak(self) -> Bool { @verdict is :leak(_) }

// A leak's kind is that of its demonstration. A safe blank has none.
pub fn Finding.kind(self) -> Kind? {
  :leak(steps) = @verdict else return none
  if steps.any(step => step.deduction.is_forced_by_zero()) { return :zero }
  if steps is [only] and only.deduction.taken.is_empty() { :lone } else { :chain }
}

pub fn Finding.step_count(self) -> Int {
  if @verdict is :leak(steps) { steps.size } else { 0 }
}

pub fn audit(table: Table) -> List<Finding> {
  claim never panics
  claim terminates
  claim result.map(finding => finding.cell) == table.blanks()
  claim every finding in result { finding.is_leak() == table.leaks(finding.cell) }
  claim every finding in result { is_shown(table, finding) }

  plans = planner.plans(table)
  table.blanks().map(cell => judge(table, cell, plans.get(cell) else []))
}

// A safe blank comes with another table that fits, and a leak with true steps that reach it.
spec fn is_shown(table: Table, finding: Finding) -> Bool {
  match finding.verdict {
    :safe(counts) => table.fits(counts)
      and twin.is_near(table, counts)
      and counts.get(finding.cell) != table.counts.get(finding.cell)
    :leak(steps) => finds(steps, finding.cell) and is_demonstration(table, steps)
  }
}

// Each step is true, and follows from its own lines, the published counts and the steps before it.
spec fn is_demonstration(table: Table, steps: [Step]) -> Bool {
  every at, step in steps {
    is_sound(table, step.deduction)
      and is_filled_in(table, steps[..at], step.before)
      and follows(step.before, step.deduction)
      and is_subtraction(step.before, step.deduction)
  }
}

// `filled` is the table with the answers to these steps filled in, and no other blank.
spec fn is_filled_in(table: Table, steps: [Step], filled: Table) -> Bool {
  filled.shape == table.shape
    and filled.counts == table.counts
    and every cell in 0..table.counts.size {
      filled.is_blank[cell] == (table.is_blank[cell] and not finds(steps, cell))
    }
}

spec fn finds(steps: [Step], cell: Cell) -> Bool {
  steps.any(step => step.deduction.cells.has(cell))
}

fn judge(table: Table, cell: Cell, plan: [Move]) -> Finding {
  require table.hides(cell)
  proved require is_workable(table, plan) and (reaches(plan, cell) or not table.leaks(cell))
  claim result.cell == cell and result.is_leak() == table.leaks(cell) and is_shown(table, result)

  if twin.find(table, cell) is some(counts) { return Finding { cell, verdict: :safe(counts) } }

  Finding { cell, verdict: :leak(demonstrate(table, cell, plan)) }
}

// Leaves out each move that the others can do without. A move that finds several zeros may find
// those of an earlier one too. Knowing less never helps a reader, so one pass is enough.
fn demonstrate(table: Table, cell: Cell, plan: [Move]) -> List<Step> {
  proved require is_workable(table, plan) and reaches(plan, cell)
  claim is_demonstration(table, result) and finds(result, cell)

  var kept = plan.list(), steps = carry_out(table, plan)
  for at in reverse 0..plan.size {
    invariant is_demonstration(table, steps) and finds(steps, cell)

    fewer = kept[..at] + kept[at + 1..]
    shorter = carry_out(table, fewer)
    if shorter.any(step => step.deduction.cells.has(cell)) { (kept, steps) = (fewer, shorter) }
  }

  steps
}

// A move that gives nothing away is passed over.
fn carry_out(table: Table, plan: [Move]) -> List<Step> {
  claim is_demonstration(table, result)
  claim every cell: Cell {
    if is_workable(table, plan) and reaches(plan, cell) { finds(result, cell) }
  }

  var steps = List<Step>(), known = List<Cell>()
  for at, move in plan {
    invariant is_demonstration(table, steps)
    invariant every cell: Cell { known.has(cell) == finds(steps, cell) }
    invariant every cell: Cell {
      if is_workable(table, plan) and reaches(plan[..at], cell) { known.has(cell) }
    }

    before = table.showing(known)
    prove if is_workable(table, plan) {
      every cell in move.deduction.cells { known.has(cell) or move.group.gives_away(before, cell) }
    }

    found = deduction.deduce(before, move.group) else continue
    proof known_leaks_add_nothing(table, known, before)
    known.extend(found.cells)
    steps.push(Step { before, deduction: found })
  }

  steps
}

// Filling in blanks that leak tells a reader nothing new, so what leaks then had leaked already.
proof fn known_leaks_add_nothing(table: Table, known: [Cell], filled: Table) {
  require every cell in known { table.leaks(cell) }
  require filled.shape == table.shape and filled.counts == table.counts
  require every cell in 0..table.counts.size {
    filled.is_blank[cell] == (table.is_blank[cell] and not known.has(cell))
  }

  claim every cell: Cell {
    if filled.leaks(cell) { table.leaks(cell) }
  }
}
