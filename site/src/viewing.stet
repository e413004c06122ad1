// Which blank's evidence is on show. None of this is saved.
import ./round { Round }
import ./scene { Exhibit, Scene }
import ./shape { Cell }
import ./trainee

// A choice lapses when the round changes, even if another tab changed it.
data Choice { round: Round, exhibit: Exhibit }

var choice: Choice? = none

live opening: Exhibit? = if trainee.round.stage == :review {
  scene.first_mistake(trainee.findings, trainee.round.marks).map(finding => Exhibit { finding })
} else {
  none
}

pub live exhibit: Exhibit? = if @choice is some(made) and made.round == trainee.round {
  made.exhibit
} else {
  @opening
}

pub live on_sheet = Scene { round: trainee.round, findings: trainee.findings, exhibit: @exhibit }

pub fn is_on_show(cell: Cell) -> Bool { @exhibit?.finding.cell == some(cell) }

pub fn look_at(cell: Cell) {
  finding = trainee.findings.first_where(finding => finding.cell == cell) else return
  show(Exhibit { finding })
}

pub fn go_to_step(step: Int) {
  shown = @exhibit else return
  if 0 <= step < shown.finding.step_count() { show(Exhibit { ..shown, step }) }
}

pub fn show_twin(shows_twin: Bool) {
  if @exhibit is some(shown) { show(Exhibit { ..shown, shows_twin }) }
}

fn show(take next: Exhibit) { @choice = Choice { round: trainee.round, exhibit: next } }
