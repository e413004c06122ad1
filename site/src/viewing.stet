// Which blank's evidence is on show, and the help that the trainee has asked for. None of this is
// saved.
import ./round { Go, Round }
import ./scene { Exhibit, Filling, Scene }
import ./shape { Cell, Line }
import ./trainee
import ./verdicts

// A choice lapses when the round changes, even if another tab changed it.
data Choice { round: Round, exhibit: Exhibit }

var choice: Choice? = none

// This goes up even if she chooses what's on show already.
pub var choices_made = 0

// Help lasts until she leaves the table that it was given for, and doesn't come back with it.
data Help { go: Go, hints: Int = 0, penciled: List<Line> = [] }

var given: Help? = none

live help = if @given is some(kept) and kept.go == trainee.round.go() {
  kept
} else {
  Help { go: trainee.round.go() }
}

live all_hints: List<Cell> = if trainee.round.stage == :protect {
  verdicts.smallest_firm else []
} else {
  []
}

pub live hints = @all_hints[..min(@help.hints, @all_hints.size)].list()
pub live hints_left = @all_hints.size - @hints.size

live opening: Exhibit? = match trainee.round.stage {
  :review =>
    scene.first_mistake(verdicts.findings, trainee.round.marks).map(finding => Exhibit { finding })
  :repair_checked => scene.plainest(verdicts.open_leaks).map(finding => Exhibit { finding })
  :spot | :protect => none
}

pub live exhibit: Exhibit? = if @choice is some(made) and made.round == trainee.round {
  made.exhibit
} else {
  @opening
}

pub live on_sheet = Scene {
  round: trainee.round,
  findings: verdicts.findings,
  ranges: verdicts.ranges,
  exhibit: @exhibit,
}

pub fn is_on_show(cell: Cell) -> Bool { @exhibit?.finding.cell == some(cell) }

pub fn look_at(cell: Cell) {
  finding = verdicts.findings.first_where(finding => finding.cell == cell) else return
  show(Exhibit { finding })
}

pub fn go_to_step(step: Int) {
  shown = @exhibit else return
  if 0 <= step < shown.finding.step_count() { show(Exhibit { ..shown, step }) }
}

pub fn show_table(filling: Filling) {
  if @exhibit is some(shown) { show(Exhibit { ..shown, filling }) }
}

pub fn give_hint() { @given = Help { ..@help, hints: @hints.size + 1 } }

pub fn is_penciled(line: Line) -> Bool { @help.penciled.has(line) }

pub fn toggle_pencil(line: Line) {
  others = @help.penciled.filter(other => other != line)
  @given = Help { ..@help, penciled: if is_penciled(line) { others } else { others + [line] } }
}

pub live is_all_penciled = trainee.round.table.shape.lines().all(line => is_penciled(line))

pub fn toggle_all_pencils() {
  @given = Help {
    ..@help,
    penciled: if @is_all_penciled { [] } else { trainee.round.table.shape.lines() },
  }
}

fn show(take next: Exhibit) {
  @choice = Choice { round: trainee.round, exhibit: next }
  @choices_made += 1
}
