// Invents a table around one kind of leak. It plants a pattern that should do, scatters more blanks
// to disguise it, and lets the audit decide whether each attempt is what was asked for.
import random
import ./audit { Finding, Kind }
import ./draft { Draft, blanks_small_counts, is_loop }
import ./level { Level }
import ./repair
import ./shape { Line }
import ./spares { spare }
import ./table { Table }

const max_attempts = 2000
const least_safe_blanks = 4

// If every attempt is unlucky, she gets a spare table.
pub fn generate(rank: Level, focus: Kind, seed: u32, attempts: Size = max_attempts) -> Table {
  claim never panics
  claim terminates
  claim is_built_for(result, rank, focus) or result == spare(rank, focus)

  found = invent(rank, focus, seed, attempts) else return spare(rank, focus)
  disguise(found, rank, focus).table()
}

// The longest chain has one step more than the level, and no kind of leak outnumbers the focus.
// There are safe blanks to tell the leaks from, and there's a way to close the leaks.
pub spec fn is_built_for(table: Table, rank: Level, focus: Kind) -> Bool {
  findings = audit.audit(table)
  in_focus = findings.count(finding => finding.kind() == some(focus))
  table.shape == level.shape(rank)
    and blanks_small_counts(table)
    and findings.any(finding => finding.step_count() == rank + 1)
    and findings.all(finding => finding.step_count() <= rank + 1)
    and in_focus >= 1
    and every kind: Kind {
      findings.count(finding => finding.kind() == some(kind)) <= in_focus
    }
    and findings.count(finding => finding.verdict is :safe(_)) >= 4
    and any repaired: Table { repair.is_repair(table, repaired) }
}

// Returns none if no attempt suits.
fn invent(rank: Level, focus: Kind, seed: u32, attempts: Size) -> Draft? {
  claim if result is some(found) { is_built_for(found.table(), rank, focus) }

  var seeds = random.new(seed)
  for _ in 0..attempts {
    var attempt = Draft(level.shape(rank), seeds.next())
    plant(edit attempt, rank, focus) catch draft.OutOfLines(_) { continue }
    if suits(attempt.table(), rank, focus) { return attempt }
  }

  none
}

fn plant(edit attempt: Draft, rank: Level, focus: Kind) {
  claim never panics
  claim attempt.shape == old attempt.shape

  steps = level.steps(rank)
  safe_loop = attempt.plant_loop()
  start = attempt.pick(safe_loop)
  match focus {
    :lone => plant_lone_blanks(edit attempt, safe_loop, steps)
    :chain => _ = attempt.plant_path(start, steps)
    :zero => plant_zeros(edit attempt, safe_loop, steps)
  }

  if wants_groups(rank, focus) { plant_island(edit attempt, safe_loop, focus) }
  if rank > 1 {
    plant_stray(edit attempt, safe_loop) catch draft.OutOfLines(_) {}
  }
}

fn wants_groups(rank: Level, focus: Kind) -> Bool { level.has_groups(rank) and focus != :lone }

// Half of the steps find lone blanks, which feed a short chain. One more stands apart.
fn plant_lone_blanks(edit attempt: Draft, safe_loop: [Line], steps: Int) {
  proved require is_loop(attempt.shape, safe_loop) and steps >= 2
  claim attempt.shape == old attempt.shape

  start = attempt.pick(safe_loop)
  spine = attempt.plant_path(start, steps / 2)[1..].list()
  _ = attempt.branch(spine[spine.size - 1])
  for _ in 1..steps - spine.size { _ = attempt.branch(attempt.pick(spine)) }

  _ = attempt.branch(attempt.pick(safe_loop))
}

// A path leaves the loop and comes back, so it looks safe, but one of its lines has only zeros. A
// side path may bury that line, which then leaves nothing only once the side path is worked out.
fn plant_zeros(edit attempt: Draft, safe_loop: [Line], steps: Int) {
  proved require is_loop(attempt.shape, safe_loop) and steps >= 1
  claim attempt.shape == old attempt.shape

  buried_by = attempt.rng.below((steps + 1) / 2)
  path = attempt.plant_path(attempt.pick(safe_loop), steps - buried_by - 1)
  empty_line = attempt.branch(path[path.size - 1], is_zero: true)
  others = safe_loop.filter(line => line != path[0])
  prove every at in 0..4 { safe_loop[at] == path[0] or others.has(safe_loop[at]) }
  attempt.join(empty_line, attempt.pick_across(empty_line, others), is_zero: true)
  _ = attempt.plant_path(empty_line, buried_by)
}

// A second loop is joined to the first by one blank, or by two zeros. No single line shows those.
fn plant_island(edit attempt: Draft, safe_loop: [Line], focus: Kind) {
  proved require is_loop(attempt.shape, safe_loop)
  claim attempt.shape == old attempt.shape

  rows = attempt.plant_loop().filter(line => line.is_row())
  columns = safe_loop.filter(line => not line.is_row())
  attempt.join(rows[0], columns[0], is_zero: focus == :zero)
  if focus == :zero { attempt.join(rows[1], columns[1], is_zero: true) }
}

// A small leak that may be of another kind, so that knowing the focus isn't enough.
fn plant_stray(edit attempt: Draft, safe_loop: [Line]) {
  proved require is_loop(attempt.shape, safe_loop)
  claim attempt.shape == old attempt.shape

  match attempt.rng.below(3) {
    0 => _ = attempt.branch(attempt.pick(safe_loop))
    1 => plant_zeros(edit attempt, safe_loop, 1)
    else => {}
  }
}

// Adds a blank or two to a few lines, and keeps each addition that doesn't spoil the table.
fn disguise(take attempt: Draft, rank: Level, focus: Kind) -> Draft {
  proved require is_built_for(attempt.table(), rank, focus)
  claim never panics
  claim is_built_for(result.table(), rank, focus)

  lines = attempt.shape.lines()
  var wanted = rank / 2 + attempt.rng.below(2)
  for _ in 0..4 * wanted {
    var trial = copy attempt
    line = trial.pick(lines)
    is_zero = trial.rng.chance(0.2)
    for _ in 0..trial.rng.between(1, 2) {
      trial.join(line, trial.pick_across(line, lines), is_zero: is_zero)
    }

    if suits(trial.table(), rank, focus) {
      attempt = trial
      wanted -= 1
      if wanted == 0 { break }
    } else {
      attempt.rng = trial.rng
    }
  }

  attempt
}

fn suits(table: Table, rank: Level, focus: Kind) -> Bool {
  claim if result and table.shape == level.shape(rank) and blanks_small_counts(table) {
    is_built_for(table, rank, focus)
  }

  // A line with no published count would leave her nothing to hide there.
  if table.shape.lines().any(line => table.published_on(line).is_empty()) { return false }

  findings = audit.audit(table)
  deepest = findings.max_by(finding => finding.step_count()) else return false
  in_focus = count_of_kind(findings, focus)
  deepest.step_count() == level.steps(rank)
    and (focus == :lone or deepest.kind() == some(focus))
    and Kind.all.all(kind => count_of_kind(findings, kind) <= in_focus)
    and findings.count(finding => not finding.is_leak()) >= least_safe_blanks
    and findings.any(finding => uses_groups(finding)) == wants_groups(rank, focus)
    and repair.is_possible(table)
}

fn count_of_kind(findings: [Finding], kind: Kind) -> Int {
  findings.count(finding => finding.kind() == some(kind))
}

fn uses_groups(finding: Finding) -> Bool {
  finding.verdict is :leak(steps) and steps.any(step => not step.deduction.taken.is_empty())
}
