// The card that shows why a blank leaks, or why it's safe.
import icons { Icon }
import ./audit { Step }
import ./scene { Exhibit }
import ./shape { Cell }
import ./trainee
import ./viewing
import ./wording

pub view Evidence(exhibit: Exhibit) {
  live name = trainee.cell_name(exhibit.finding.cell)

  <section class="evidence" class.is-safe={not exhibit.finding.is_leak()} aria-label="Evidence">
    match exhibit.finding.verdict {
      :leak(steps) => {
        <header>
          <h3>"How {@name} leaks"</h3>
          if exhibit.finding.kind() is some(kind) {
            <span class="kind">{wording.kind_name(kind)}</span>
          }
        </header>
        <Demonstration steps={steps} at={exhibit.step}/>
      }
      :safe(twin) => {
        <header><h3>"Why {@name} is safe"</h3><span class="kind">"Two values fit"</span></header>
        <TwoTables cell={exhibit.finding.cell} twin={twin} shows_twin={exhibit.shows_twin}/>
      }
    }
  </section>
}

view TwoTables(cell: Cell, twin: [Int], shows_twin: Bool) {
  name = trainee.cell_name(cell)
  real = trainee.round.table.counts
  changed = viewing.on_sheet.loop_cells()
  rising = changed.filter(other => twin[other] > real[other]).map(other => trainee.cell_name(other))
  falling =
    changed.filter(other => twin[other] < real[other]).map(other => trainee.cell_name(other))

  <p class="reason">
    "Add 1 to {wording.in_a_list(rising)}, and take 1 from {wording.in_a_list(falling)}. "
    "No total changes, so a reader can’t tell these two tables apart."
  </p>
  <div class="two-tables" role="group" aria-label="The table to show">
    <button aria-pressed={not shows_twin} on.click={viewing.show_twin(false)}>
      <small>"Real table"</small>" {name} = {real[cell]}"
    </button>
    <button aria-pressed={shows_twin} on.click={viewing.show_twin(true)}>
      <small>"Its twin"</small>" {name} = {twin[cell]}"
    </button>
  </div>
}

view Demonstration(steps: [Step], at: Int) {
  step = steps.get(at) else return
  known = scene.found_by(steps[..at])

  <div class="step" aria-live="polite">
    <p class="reason">{wording.sentence(step, known, trainee.labels)}</p>
    <p class="sum">
      "{wording.unknowns(step)} = "
      for i, term in wording.terms(step, known) key i {
        if i > 0 { " " }
        <span class="term">
          if i > 0 { "− " }
          <span class.deduced={term.is_deduced}>{term.amount}</span>
        </span>
      }
      " = "
      <strong>{step.deduction.value}</strong>
    </p>
  </div>
  if steps.size > 1 { <Stepper count={steps.size} at={at}/> }
}

// The buttons stay enabled at the ends, so that they don't drop the keyboard's focus.
view Stepper(count: Int, at: Int) {
  <div class="stepper">
    <button class="small" aria-disabled={at == 0} on.click={viewing.go_to_step(at - 1)}>
      <Icon name={icons.arrow_left}/>"Back"
    </button>
    <span class="position">"Step {at + 1} of {count}"</span>
    <button
      class="small next"
      aria-disabled={at == count - 1}
      on.click={viewing.go_to_step(at + 1)}
    >
      "Next step"<Icon name={icons.arrow_right}/>
    </button>
  </div>
}
