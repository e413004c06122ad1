// What's beside the table while the trainee repairs it, and once her repair has been checked.
import icons { Icon }
import ./all_ranges { AllRanges }
import ./chip { Chip }
import ./contrast
import ./evidence { Evidence }
import ./last_table { LastTableButton }
import ./narrow_flag { NarrowFlag }
import ./shape { Cell }
import ./trainee
import ./verdicts
import ./viewing
import ./wording

live extras = trainee.round.extras.sorted()

fn count_cells(cells: [Cell]) -> Text { cells.size.with_noun("extra cell", "extra cells") }

pub view ProtectPanel() {
  <h2>"Hide extra cells to close the leaks"</h2>
  <Instructions/>
  <p class="aim">
    "Aim for a " <strong>"firm"</strong> " repair, which leaves no original blank narrow. "
    "A blank is narrow if only two or three numbers fit."
  </p>
  if not verdicts.narrow.is_empty() {
    <p class="narrow-blanks">
      <NarrowFlag/> " Narrow in the original table: {trainee.cell_names(verdicts.narrow)}"
    </p>
  }
  <BeyondHelp/>
  <p class="muted fewest">
    "Any repair that closes the leaks is accepted."
    if verdicts.smallest_repair is some(best) and verdicts.smallest_firm is some(firm) {
      " That takes at least {count_cells(best)}, and a firm repair takes at least {firm.size}."
    }
  </p>
  <p class="tally" role="status">
    if @extras.is_empty() {
      "No extra cells are hidden yet."
    } else {
      "Also hidden: {trainee.cell_names(@extras)}"
    }
  </p>
  <footer>
    <button class="primary" disabled={@extras.is_empty()} on.click={trainee.check_repair()}>
      "Check my repair"
    </button>
    <button class="ghost" aria-disabled={viewing.hints_left == 0} on.click={viewing.give_hint()}>
      <Icon name={icons.lightbulb}/>"Hint"
    </button>
    <button class="ghost" on.click={trainee.deal()}>"Skip"</button>
    <LastTableButton/>
  </footer>
  if not viewing.hints.is_empty() { <p class="hint" role="status">{hint()}</p> }
}

// A contrast theme has no red.
view Instructions() {
  live theme = contrast.theme()

  <p>
    if @theme.is_on {
      "The solid blanks leak in the original table, and those with an unbroken outline are safe. "
      "Press published counts to hide them too, until each solid blank could hold more than one number."
    } else {
      "The red blanks leak in the original table. "
      "Press published counts to hide them too, until each red blank could hold more than one number."
    }
  </p>
}

fn hint() -> Text {
  cells = trainee.cell_names(viewing.hints)
  match viewing.hints_left {
    0 => "One of the smallest firm repairs hides {cells}."
    more => "One of the smallest firm repairs hides {cells}, and {more} more."
  }
}

view BeyondHelp() {
  if not verdicts.beyond_help.is_empty() {
    them = if verdicts.beyond_help.size == 1 { "it" } else { "them" }
    <p class="beyond-help">
      "{trainee.cell_names(verdicts.beyond_help)} would be narrow even with every count hidden. "
      "No repair can widen {them} enough, and that doesn’t count against yours."
    </p>
  }
}

pub view RefusedPanel() {
  live open = verdicts.open_leaks.map(finding => finding.cell)

  <h2>"{@open.size.with_noun("blank still leaks", "blanks still leak")}."</h2>
  if viewing.exhibit is some(exhibit) { <Evidence exhibit={exhibit}/> }
  <dl class="outcomes">
    <dt>"Still open"</dt>
    <dd class="chips">
      for cell in @open { <Chip cell={cell}/> }
    </dd>
  </dl>
  <BeyondHelp/>
  <footer>
    <button class="primary" on.click={trainee.protect()}>"Go on repairing"</button>
    <button class="ghost" on.click={trainee.deal()}>"Skip"</button>
    <LastTableButton/>
  </footer>
  <AllRanges/>
}

live is_firm = verdicts.grade == :firm

// A firm repair is compared with the smallest firm one, and a thin repair with the smallest of all.
live to_match = if @is_firm { verdicts.smallest_firm } else { verdicts.smallest_repair }
live has_cells_to_spare = @to_match is some(best) and @extras.size > best.size

pub view AcceptedPanel() {
  <h2>"Repair accepted"</h2>
  <FirmOrThin/>
  <BeyondHelp/>
  <Cost/>
  if viewing.exhibit is some(exhibit) {
    <Evidence exhibit={exhibit}/>
  } else {
    <p>"Press any blank to see the evidence for it."</p>
  }
  <footer>
    if not @is_firm {
      <button class="primary" on.click={trainee.protect()}>"Make it firm"</button>
    }
    <button class={if @is_firm { "primary" } else { "ghost" }} on.click={trainee.deal()}>
      "Next table"
    </button>
    if @has_cells_to_spare {
      <button class="ghost" on.click={trainee.protect()}>"Try with fewer"</button>
    }
    <LastTableButton/>
  </footer>
  <AllRanges/>
}

view FirmOrThin() {
  <p class="grade" data-grade={verdicts.grade}>
    if not @is_firm {
      <strong>"It’s thin."</strong> " It leaves only two or three numbers for {thin_ranges()}."
    } else if verdicts.beyond_help.is_empty() {
      <strong>"It’s firm."</strong> " No original blank is narrow."
    } else {
      <strong>"It’s firm."</strong>
      " No original blank is narrow, apart from {trainee.cell_names(verdicts.beyond_help)}."
    }
  </p>
}

// Such as "A1 (0 to 2) and B1 (1 to 3)".
fn thin_ranges() -> Text {
  thin = verdicts.ranges.filter(range => verdicts.thin_blanks.has(range.cell))
  wording.in_a_list(thin.map(range => "{trainee.cell_name(range.cell)} ({wording.span(range)})"))
}

view Cost() {
  // Her repair has closed the leaks, so both of these are found.
  fewest = @to_match?.size else return
  fewest_firm = verdicts.smallest_firm?.size else return

  hers = count_cells(@extras)
  needless = verdicts.findings.filter(finding => finding.is_leak()).map(finding => finding.cell)

  <p class="cost">
    "Every original blank is now safe. "
    if @is_firm and @has_cells_to_spare {
      "You hid {hers}. A firm repair can be done with {fewest}."
    } else if @is_firm {
      "You hid {hers}, and a firm repair can’t be done with fewer."
    } else if @has_cells_to_spare {
      cells = fewest.with_noun("cell", "cells")
      "You hid {hers}. The leaks can be closed with {cells}, and a firm repair takes at least {fewest_firm}."
    } else {
      "You hid {hers}. The leaks can’t be closed with fewer, and a firm repair takes at least {fewest_firm}."
    }
    if not needless.is_empty() {
      " Hiding {trainee.cell_names(needless)} protects nothing, since a reader can work that out."
    }
  </p>
}
