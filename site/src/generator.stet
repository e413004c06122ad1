// Invents a table around one kind of leak. It plants a pattern that should do, scatters more blanks
// to disguise it, and lets the audit decide whether each attempt is what was asked for.
import random
import ./audit { Finding, Kind }
import ./draft { Draft, is_loop }
import ./level { Level }
import ./shape { Line }
import ./table { Table }

const max_attempts = 2000
const least_safe_blanks = 4

pub fn generate(rank: Level, focus: Kind, seed: u32) -> Table {
  var seeds = random.new(seed)
  for _ in 0..max_attempts {
    var attempt = Draft(level.shape(rank), seeds.next())
    plant(edit attempt, rank, focus) catch draft.OutOfLines(_) { continue }
    if not suits(attempt.table(), rank, focus) { continue }

    return disguise(attempt, rank, focus).table()
  }

  panic("no table suited the level")
}

fn plant(edit attempt: Draft, rank: Level, focus: Kind) {
  claim never panics
  claim attempt.shape == old attempt.shape

  steps = level.steps(rank)
  safe_loop = attempt.plant_loop()
  start = attempt.pick(safe_loop)
  match focus {
    :lone => plant_lone_blanks(edit attempt, safe_loop, steps)
    :chain => _ = attempt.plant_path(start, steps)
    :zero => plant_zeros(edit attempt, safe_loop, steps)
  }

  if wants_groups(rank, focus) { plant_island(edit attempt, safe_loop, focus) }
  if rank > 1 {
    plant_stray(edit attempt, safe_loop) catch draft.OutOfLines(_) {}
  }
}

fn wants_groups(rank: Level, focus: Kind) -> Bool { level.has_groups(rank) and focus != :lone }

// Half of the steps find lone blanks, which feed a short chain. One more stands apart.
fn plant_lone_blanks(edit attempt: Draft, safe_loop: [Line], steps: Int) {
  proved require is_loop(attempt.shape, safe_loop) and steps >= 2
  claim attempt.shape == old attempt.shape

  start = attempt.pick(safe_loop)
  spine = attempt.plant_path(start, steps / 2)[1..].list()
  _ = attempt.branch(spine[spine.size - 1])
  for _ in 1..steps - spine.size { _ = attempt.branch(attempt.pick(spine)) }

  _ = attempt.branch(attempt.pick(safe_loop))
}

// A path leaves the loop and comes back, so it looks safe, but one of its lines has only zeros. A
// side path may bury that line, which then leaves nothing only once the side path is worked out.
fn plant_zeros(edit attempt: Draft, safe_loop: [Line], steps: Int) {
  proved require is_loop(attempt.shape, safe_loop) and steps >= 1
  claim attempt.shape == old attempt.shape

  buried_by = attempt.rng.below((steps + 1) / 2)
  path = attempt.plant_path(attempt.pick(safe_loop), steps - buried_by - 1)
  empty_line = attempt.branch(path[path.size - 1], is_zero: true)
  others = safe_loop.filter(line => line != path[0])
  prove every at in 0..4 { safe_loop[at] == path[0] or others.has(safe_loop[at]) }
  attempt.join(empty_line, attempt.pick_across(empty_line, others), is_zero: true)
  _ = attempt.plant_path(empty_line, buried_by)
}

// A second loop is joined to the first by one blank, or by two zeros. No single line shows those.
fn plant_island(edit attempt: Draft, safe_loop: [Line], focus: Kind) {
  proved require is_loop(attempt.shape, safe_loop)
  claim attempt.shape == old attempt.shape

  rows = attempt.plant_loop().filter(line => line.is_row())
  columns = safe_loop.filter(line => not line.is_row())
  attempt.join(rows[0], columns[0], is_zero: focus == :zero)
  if focus == :zero { attempt.join(rows[1], columns[1], is_zero: true) }
}

// A small leak that may be of another kind, so that knowing the focus isn't enough.
fn plant_stray(edit attempt: Draft, safe_loop: [Line]) {
  proved require is_loop(attempt.shape, safe_loop)
  claim attempt.shape == old attempt.shape

  match attempt.rng.below(3) {
    0 => _ = attempt.branch(attempt.pick(safe_loop))
    1 => plant_zeros(edit attempt, safe_loop, 1)
    else => {}
  }
}

// Adds a blank or two to a few lines, and keeps each addition that doesn't spoil the table.
fn disguise(take attempt: Draft, rank: Level, focus: Kind) -> Draft {
  claim never panics

  lines = attempt.shape.lines()
  var wanted = rank / 2 + attempt.rng.below(2)
  for _ in 0..4 * wanted {
    var trial = copy attempt
    line = trial.pick(lines)
    is_zero = trial.rng.chance(0.2)
    for _ in 0..trial.rng.between(1, 2) {
      trial.join(line, trial.pick_across(line, lines), is_zero: is_zero)
    }

    if suits(trial.table(), rank, focus) {
      attempt = trial
      wanted -= 1
      if wanted == 0 { break }
    } else {
      attempt.rng = trial.rng
    }
  }

  attempt
}

fn suits(table: Table, rank: Level, focus: Kind) -> Bool {
  // With a published count on every line, hiding enough cells always repairs the table.
  if table.shape.lines().any(line => table.published_on(line).is_empty()) { return false }

  findings = audit.audit(table)
  deepest = findings.max_by(finding => finding.step_count()) else return false
  in_focus = count_of_kind(findings, focus)
  deepest.step_count() == level.steps(rank)
    and (focus == :lone or deepest.kind() == some(focus))
    and Kind.all.all(kind => count_of_kind(findings, kind) <= in_focus)
    and findings.count(finding => not finding.is_leak()) >= least_safe_blanks
    and findings.any(finding => uses_groups(finding)) == wants_groups(rank, focus)
}

fn count_of_kind(findings: [Finding], kind: Kind) -> Int {
  findings.count(finding => finding.kind() == some(kind))
}

fn uses_groups(finding: Finding) -> Bool {
  finding.verdict is :leak(steps) and steps.any(step => not step.deduction.taken.is_empty())
}
