// Decides how each part of the sheet looks, from the round and the evidence that's on show.
import ./audit { Finding, Step }
import ./names
import ./round { Round }
import ./score { Outcome }
import ./shape { Cell, Line }

// One blank's evidence, and how far the trainee has stepped through it.
pub data Exhibit { finding: Finding, step: Int = 0 }

// `findings` are the verdicts on the table as it was dealt.
pub data Scene { round: Round, findings: List<Finding>, exhibit: Exhibit? }

// The style sheet has a look for each of these.
pub type Ink = published | blank | marked | known | just_found

pub data Face { text: Text, ink: Ink }

// Whether a step adds up a line, or takes it away.
pub type Band = added | taken

// A line that's drawn between two cells of a row or a column.
pub data Link { from: Cell, to: Cell }

// The blanks that these steps work out.
pub fn found_by(steps: [Step]) -> List<Cell> { steps.flat_map(step => step.deduction.cells) }

// The demonstration so far, which ends with the step that's on show.
pub fn Scene.steps(self) -> List<Step> {
  some(Exhibit { finding: Finding { verdict: :leak(steps), .. }, step, .. }) =
    @exhibit else return []
  steps[..step + 1].list()
}

pub fn Scene.face(self, cell: Cell) -> Face {
  table = @round.table
  count = "{table.counts[cell]}"
  steps = @steps()
  if steps.last() is some(step) and step.deduction.cells.has(cell) {
    return Face { text: count, ink: :just_found }
  }

  if found_by(steps).has(cell) { return Face { text: count, ink: :known } }
  if not table.hides(cell) { return Face { text: count, ink: :published } }

  is_marked = @round.stage == :spot and @round.marks.has(cell)
  Face { text: names.of_cell(table.shape, cell), ink: if is_marked { :marked } else { :blank } }
}

// How her mark on this blank turned out, while she's reviewing them.
pub fn Scene.outcome(self, cell: Cell) -> Outcome? {
  if @round.stage != :review { return none }
  score.outcome(try @findings.first_where(finding => finding.cell == cell), @round.marks)
}

pub fn Scene.band(self, line: Line) -> Band? {
  steps = @steps()
  deduction = (try steps.last()).deduction
  if deduction.added.has(line) { return :added }
  if deduction.taken.has(line) { :taken } else { none }
}

// Joins each blank that's been worked out to those that it went on to give away.
pub fn Scene.links(self) -> List<Link> {
  steps = @steps()
  var links = List<Link>()
  for at, step in steps {
    [line] = step.deduction.added else continue
    for from in found_by(steps[..at]) {
      if not step.before.shape.is_on(from, line) { continue }
      for to in step.deduction.cells {
        if step.before.shape.is_on(to, line) { links.push(Link { from, to }) }
      }
    }
  }

  links
}

// The review opens on her plainest mistake, since a longer chain often rests on it.
pub fn first_mistake(findings: [Finding], marks: [Cell]) -> Finding? {
  missed = findings.filter(finding => score.outcome(finding, marks) == :missed)
  missed.min_by(finding => finding.step_count())
    else findings.first_where(finding => score.outcome(finding, marks) == :false_alarm)
}
