// What's beside the table while the trainee repairs it, and once her repair has been checked.
import icons { Icon }
import ./all_ranges { AllRanges }
import ./evidence { Evidence }
import ./review_panel { Chip }
import ./shape { Cell }
import ./trainee
import ./viewing
import ./wording

live extras = trainee.round.extras.sorted()

fn listed(cells: [Cell]) -> Text {
  wording.in_a_list(cells.map(cell => trainee.cell_name(cell)))
}

fn count_cells(cells: [Cell]) -> Text { cells.size.with_noun("extra cell", "extra cells") }

pub view ProtectPanel() {
  <h2>"Hide extra cells to close the leaks"</h2>
  <p>
    "The red blanks leak in the original table. Press published counts to hide them too, "
    "until each red blank could hold more than one number."
  </p>
  <p class="muted">
    "Any repair that works is accepted. "
    if trainee.smallest_repair is some(best) { "This table needs at least {count_cells(best)}." }
  </p>
  <p class="tally" role="status">
    if @extras.is_empty() {
      "No extra cells are hidden yet."
    } else {
      "Also hidden: {listed(@extras)}"
    }
  </p>
  <footer>
    <button class="primary" disabled={@extras.is_empty()} on.click={trainee.check_repair()}>
      "Check my repair"
    </button>
    <button class="ghost" aria-disabled={viewing.hints_left == 0} on.click={viewing.give_hint()}>
      <Icon name={icons.lightbulb}/>"Hint"
    </button>
    <button class="ghost" on.click={trainee.deal()}>"Skip"</button>
  </footer>
  if not viewing.hints.is_empty() {
    <p class="hint" role="status">
      "One of the smallest repairs hides {listed(viewing.hints)}{more_hints()}."
    </p>
  }
}

fn more_hints() -> Text {
  if viewing.hints_left == 0 { "" } else { ", and {viewing.hints_left} more" }
}

pub view RefusedPanel() {
  live open = trainee.open_leaks.map(finding => finding.cell)

  <h2>"{@open.size.with_noun("blank still leaks", "blanks still leak")}."</h2>
  if viewing.exhibit is some(exhibit) { <Evidence exhibit={exhibit}/> }
  <dl class="outcomes">
    <dt>"Still open"</dt>
    <dd class="chips">
      for cell in @open { <Chip cell={cell}/> }
    </dd>
  </dl>
  <footer>
    <button class="primary" on.click={trainee.protect()}>"Go on repairing"</button>
    <button class="ghost" on.click={trainee.deal()}>"Skip"</button>
  </footer>
  <AllRanges/>
}

pub view AcceptedPanel() {
  live fewest = trainee.smallest_repair?.size else @extras.size
  live needless = trainee.findings.filter(finding => finding.is_leak()).map(finding => finding.cell)

  <h2>"Repair accepted"</h2>
  <p class="cost">
    "Every original blank is now safe. You hid {count_cells(@extras)}"
    if @extras.size == @fewest {
      ", and it can’t be done with fewer."
    } else {
      ". It can be done with {@fewest}."
    }
    if not @needless.is_empty() {
      " Hiding {listed(@needless)} protects nothing, since a reader can work that out."
    }
  </p>
  if viewing.exhibit is some(exhibit) {
    <Evidence exhibit={exhibit}/>
  } else {
    <p>"Press any blank to see the evidence for it."</p>
  }
  <footer>
    <button class="primary" on.click={trainee.deal()}>"Next table"</button>
    if @extras.size > @fewest {
      <button class="ghost" on.click={trainee.protect()}>"Try with fewer"</button>
    }
  </footer>
  <AllRanges/>
}
