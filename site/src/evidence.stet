// The card that shows why a blank leaks, or why it's safe.
import icons { Icon }
import ./audit { Step }
import ./phone
import ./range { Range }
import ./scene { Exhibit, Filling }
import ./shape { Cell }
import ./trainee
import ./viewing
import ./wording

pub view Evidence(exhibit: Exhibit) {
  live name = trainee.cell_name(exhibit.finding.cell)

  <section
    id="evidence"
    class="evidence"
    class.is-safe={not exhibit.finding.is_leak()}
    aria-label="Evidence"
  >
    match exhibit.finding.verdict {
      :leak(steps) => {
        <header>
          <h3>"How {@name} leaks"</h3>
          if exhibit.finding.kind() is some(kind) {
            <span class="kind">{wording.kind_name(kind)}</span>
          }
        </header>
        <Demonstration steps={steps} at={exhibit.step}/>
      }
      :safe(twin) => {
        range = viewing.on_sheet.range_of(exhibit.finding.cell) else return
        <header>
          <h3>"Why {@name} is safe"</h3>
          <span class="kind">
            if range.is_narrow() { "Narrow: " }
            "{range.greatest() - range.least() + 1} values fit"
          </span>
        </header>
        <TwoTables cell={range.cell} twin={twin}/>
        <Ends range={range}/>
      }
    }
  </section>
}

view TwoTables(cell: Cell, twin: [Int]) {
  real = trainee.round.table.counts
  changed = viewing.on_sheet.loop_cells()
  rising = changed.filter(other => twin[other] > real[other])
  falling = changed.filter(other => twin[other] < real[other])

  <p class="reason">
    "Add 1 to {trainee.cell_names(rising)}, and take 1 from {trainee.cell_names(falling)}. "
    "No total changes, so a reader can’t tell these two tables apart."
  </p>
  <div class="two-tables" role="group" aria-label="The table to show">
    <TableButton filling={:real} label="Real table" cell={cell} count={real[cell]}/>
    <TableButton filling={:twin} label="Its twin" cell={cell} count={twin[cell]}/>
  </div>
}

view Ends(range: Range) {
  real = trainee.round.table.counts[range.cell]

  <p class="range">
    "{trainee.cell_name(range.cell)} can be " <strong>{wording.span(range)}</strong>
    ". No other number fits the published figures."
  </p>
  <div class="ends" role="group" aria-label="The end of the range to show">
    <TableButton filling={:least} label="Least" cell={range.cell} count={range.least()}/>
    <TableButton filling={:greatest} label="Greatest" cell={range.cell} count={range.greatest()}/>
  </div>
  if real == range.least() or real == range.greatest() {
    end = if real == range.least() { "least" } else { "greatest" }
    <p class="muted real-end">"Its {end} is its real count, so that end is the real table."</p>
  }
}

// Puts a whole table on the sheet, in which `cell` has this count.
view TableButton(filling: Filling, label: Str, cell: Cell, count: Int) {
  <button
    class="filling"
    aria-pressed={viewing.exhibit?.filling == some(filling)}
    on.click={viewing.show_table(filling)}
  >
    <small>{label}</small>" {trainee.cell_name(cell)} = {count}"
  </button>
}

view Demonstration(steps: [Step], at: Int) {
  task keep_in_view {
    restart on viewing.choices_made

    phone.show_step_with_its_figures()
  }

  step = steps.get(at) else return
  known = scene.found_by(steps[..at])

  <div class="step" aria-live="polite">
    <p class="reason">{wording.sentence(step, known, trainee.labels)}</p>
    <p class="sum">
      "{wording.unknowns(step)} = "
      for i, term in wording.terms(step, known) key i {
        if i > 0 { " " }
        <span class="term">
          if i > 0 { "− " }
          <span class.deduced={term.is_deduced}>{term.amount}</span>
        </span>
      }
      " = "
      <strong>{step.deduction.value}</strong>
    </p>
  </div>
  if steps.size > 1 { <Stepper count={steps.size} at={at}/> }
}

// The buttons stay enabled at the ends, so that they don't drop the keyboard's focus.
view Stepper(count: Int, at: Int) {
  <div class="stepper">
    <button class="small" aria-disabled={at == 0} on.click={viewing.go_to_step(at - 1)}>
      <Icon name={icons.arrow_left}/>"Back"
    </button>
    <span class="position">"Step {at + 1} of {count}"</span>
    <button
      class="small next"
      aria-disabled={at == count - 1}
      on.click={viewing.go_to_step(at + 1)}
    >
      "Next step"<Icon name={icons.arrow_right}/>
    </button>
  </div>
}
