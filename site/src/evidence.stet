// The card that shows why a blank leaks, or why it's safe.
import icons { Icon }
import ./audit { Step }
import ./scene { Exhibit }
import ./trainee
import ./viewing
import ./wording

pub view Evidence(exhibit: Exhibit) {
  live name = trainee.cell_name(exhibit.finding.cell)

  <section class="evidence" class.is-safe={not exhibit.finding.is_leak()} aria-label="Evidence">
    match exhibit.finding.verdict {
      :leak(steps) => {
        <header>
          <h3>"How {@name} leaks"</h3>
          if exhibit.finding.kind() is some(kind) {
            <span class="kind">{wording.kind_name(kind)}</span>
          }
        </header>
        <Demonstration steps={steps} at={exhibit.step}/>
      }
      :safe(_) => <header><h3>"{@name} is safe"</h3></header>
    }
  </section>
}

view Demonstration(steps: [Step], at: Int) {
  step = steps.get(at) else return
  known = scene.found_by(steps[..at])

  <div class="step" aria-live="polite">
    <p class="reason">{wording.sentence(step, known, trainee.labels)}</p>
    <p class="sum">
      "{wording.unknowns(step)} = "
      for i, term in wording.terms(step, known) key i {
        if i > 0 { " − " }
        <span class.deduced={term.is_deduced}>{term.amount}</span>
      }
      " = "
      <strong>{step.deduction.value}</strong>
    </p>
  </div>
  if steps.size > 1 { <Stepper count={steps.size} at={at}/> }
}

// The buttons stay enabled at the ends, so that they don't drop the keyboard's focus.
view Stepper(count: Int, at: Int) {
  <div class="stepper">
    <button class="small" aria-disabled={at == 0} on.click={viewing.go_to_step(at - 1)}>
      <Icon name={icons.arrow_left}/>"Back"
    </button>
    <span class="position">"Step {at + 1} of {count}"</span>
    <button
      class="small next"
      aria-disabled={at == count - 1}
      on.click={viewing.go_to_step(at + 1)}
    >
      "Next step"<Icon name={icons.arrow_right}/>
    </button>
  </div>
}
