// Decides how each part of the sheet looks, from the round and the evidence that's on show.
import ./audit { Finding, Step }
import ./names
import ./range { Range }
import ./round { Round }
import ./score { Outcome }
import ./shape { Cell, Line }

// The valid tables that a safe blank can be shown in. The last two are the ends of its range.
pub type Filling = real | twin | least | greatest

// One blank's evidence. A leak's is shown a step at a time, and a safe blank's a table at a time.
pub data Exhibit { finding: Finding, step: Int = 0, filling: Filling = :real }

pub data Scene { round: Round, findings: List<Finding>, ranges: List<Range>, exhibit: Exhibit? }

// The style sheet has a look for each of these.
pub type Ink = published | blank | marked | leaking | extra | known | just_found | peeked | on_loop

// The text is a count, or else the cell's name. `shift` is how far a count is from the real one.
pub data Face { text: Text, ink: Ink, is_name: Bool = false, shift: Int = 0 }

// Whether a step adds up a line, or takes it away.
pub type Band = added | taken

// A line that's drawn between two cells of a row or a column.
pub data Link { from: Cell, to: Cell }

// The blanks that these steps work out.
pub fn found_by(steps: [Step]) -> List<Cell> { steps.flat_map(step => step.deduction.cells) }

// The demonstration so far, which ends with the step that's on show.
pub fn Scene.steps(self) -> List<Step> {
  some(Exhibit { finding: Finding { verdict: :leak(steps), .. }, step, .. }) =
    @exhibit else return []
  steps[..step + 1].list()
}

fn Scene.twin(self) -> List<Int>? {
  :safe(counts) = try @exhibit?.finding.verdict else return none
  counts
}

pub fn Scene.range_of(self, cell: Cell) -> Range? {
  @ranges.first_where(range => range.cell == cell)
}

// The table that a safe blank's evidence sets against the real one.
fn Scene.other_table(self) -> List<Int>? {
  twin = try @twin()
  shown = try @exhibit
  match shown.filling {
    :real | :twin => twin
    :least => (try @range_of(shown.finding.cell)).lowest
    :greatest => (try @range_of(shown.finding.cell)).highest
  }
}

// The cells in which the twin differs from the real table.
pub fn Scene.loop_cells(self) -> List<Cell> {
  twin = @twin() else return []
  @round.table.shape.cells().filter(cell => twin[cell] != @round.table.counts[cell])
}

pub fn Scene.face(self, cell: Cell) -> Face {
  count = "{@round.table.counts[cell]}"
  is_extra = @round.is_repairing() and @round.extras.has(cell)
  if not @round.table.hides(cell) and not is_extra { return Face { text: count, ink: :published } }
  if @other_table() is some(other) { return @face_beside(cell, other[cell]) }

  steps = @steps()
  if steps.last() is some(step) and step.deduction.cells.has(cell) {
    return Face { text: count, ink: :just_found }
  }

  if found_by(steps).has(cell) { return Face { text: count, ink: :known } }

  // She may see the real counts while she repairs, but a demonstration shows what a reader sees.
  if @round.is_repairing() and steps.is_empty() {
    ink: Ink = if is_extra { :extra } else if @is_leak(cell) { :leaking } else { :peeked }
    return Face { text: count, ink }
  }

  is_marked = @round.stage == :spot and @round.marks.has(cell)
  ink: Ink = if is_extra { :extra } else if is_marked { :marked } else { :blank }
  Face { text: names.of_cell(@round.table.shape, cell), ink, is_name: true }
}

fn Scene.is_leak(self, cell: Cell) -> Bool {
  @findings.any(finding => finding.cell == cell and finding.is_leak())
}

pub type Action = mark | hide | look

// What pressing a cell does now, if anything.
pub fn Scene.action(self, cell: Cell) -> Action? {
  is_blank = @round.table.hides(cell)
  match @round.stage {
    :spot => if is_blank { :mark } else { none }
    :review => if is_blank { :look } else { none }
    :protect => if is_blank { none } else { :hide }
    :repair_checked if is_blank or @round.extras.has(cell) => :look
    // A stray press shouldn't undo a repair that's been accepted.
    :repair_checked => if @round.table.blanks().any(blank => @is_leak(blank)) {
      :hide
    } else {
      none
    }
  }
}

fn Scene.face_beside(self, cell: Cell, in_other: Int) -> Face {
  real = @round.table.counts[cell]
  shown = if @exhibit?.filling == some(:real) { real } else { in_other }
  Face {
    text: "{shown}",
    ink: if in_other == real { :peeked } else { :on_loop },
    shift: shown - real,
  }
}

// How her mark on this blank turned out, while she's reviewing them.
pub fn Scene.outcome(self, cell: Cell) -> Outcome? {
  if @round.stage != :review { return none }
  score.outcome(try @findings.first_where(finding => finding.cell == cell), @round.marks)
}

// What a line leaves for its unknown blanks, at the step that's on show if there is one.
pub fn Scene.leftover(self, line: Line) -> Int {
  steps = @steps()
  if steps.last() is some(step) {
    step.before.leftover(line)
  } else {
    @round.published().leftover(line)
  }
}

// A step with several lines starts from what each one leaves, so those figures have to be in view.
pub fn Scene.needs_leftover(self, line: Line) -> Bool {
  steps = @steps()
  step = steps.last() else return false
  not step.deduction.taken.is_empty() and @band(line) is not none
}

pub fn Scene.band(self, line: Line) -> Band? {
  steps = @steps()
  deduction = (try steps.last()).deduction
  if deduction.added.has(line) { return :added }
  if deduction.taken.has(line) { :taken } else { none }
}

pub fn Scene.links(self) -> List<Link> { @loop_links() + @chain_links() }

// Each line that the loop enters has two of its cells, one going up and one down.
fn Scene.loop_links(self) -> List<Link> {
  // It may take several loops to reach the end of a range, and they aren't drawn.
  if @exhibit?.filling is some(:least | :greatest) { return [] }

  layout = @round.table.shape
  cells = @loop_cells()
  layout.lines().filter_map(line => {
    [from, to] = cells.filter(cell => layout.is_on(cell, line)) else return none
    Link { from, to }
  })
}

// Joins each blank that's been worked out to those that it went on to give away.
fn Scene.chain_links(self) -> List<Link> {
  steps = @steps()
  var links = List<Link>()
  for at, step in steps {
    [line] = step.deduction.added else continue
    for from in found_by(steps[..at]) {
      if not step.before.shape.is_on(from, line) { continue }
      for to in step.deduction.cells {
        if step.before.shape.is_on(to, line) { links.push(Link { from, to }) }
      }
    }
  }

  links
}

// The review opens on a missed leak if there is one, and otherwise on a false alarm.
pub fn first_mistake(findings: [Finding], marks: [Cell]) -> Finding? {
  missed = findings.filter(finding => score.outcome(finding, marks) == :missed)
  plainest(missed)
    else findings.first_where(finding => score.outcome(finding, marks) == :false_alarm)
}

// The leak to explain first is the one with the fewest steps, since the others often rest on it.
pub fn plainest(leaks: [Finding]) -> Finding? {
  leaks.min_by(finding => (finding.step_count(), finding.kind() != some(:lone)))
}
