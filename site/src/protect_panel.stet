// What's beside the table while the trainee repairs it, and once her repair has been checked.
import browser
import icons { Icon }
import ./all_ranges { AllRanges }
import ./evidence { Evidence }
import ./last_table { LastTableButton }
import ./narrow_flag { NarrowFlag }
import ./review_panel { Chip }
import ./shape { Cell }
import ./trainee
import ./verdicts
import ./viewing
import ./wording

const high_contrast = "(forced-colors: active)"

live extras = trainee.round.extras.sorted()

fn listed(cells: [Cell]) -> Text {
  wording.in_a_list(cells.map(cell => trainee.cell_name(cell)))
}

fn count_cells(cells: [Cell]) -> Text { cells.size.with_noun("extra cell", "extra cells") }

pub view ProtectPanel() {
  <h2>"Hide extra cells to close the leaks"</h2>
  <Instructions/>
  <p class="aim">
    "Aim for a " <strong>"firm"</strong> " repair, which leaves no original blank narrow. "
    "A blank is narrow if only two or three numbers fit."
  </p>
  if not verdicts.narrow.is_empty() {
    <p class="narrow-blanks">
      <NarrowFlag/> " Narrow in the original table: {listed(verdicts.narrow)}"
    </p>
  }
  <BeyondHelp/>
  <p class="muted fewest">
    "Any repair that closes the leaks is accepted."
    if verdicts.smallest_repair is some(best) and verdicts.smallest_firm is some(firm) {
      " That takes at least {count_cells(best)}, and a firm repair takes at least {firm.size}."
    }
  </p>
  <p class="tally" role="status">
    if @extras.is_empty() {
      "No extra cells are hidden yet."
    } else {
      "Also hidden: {listed(@extras)}"
    }
  </p>
  <footer>
    <button class="primary" disabled={@extras.is_empty()} on.click={trainee.check_repair()}>
      "Check my repair"
    </button>
    <button class="ghost" aria-disabled={viewing.hints_left == 0} on.click={viewing.give_hint()}>
      <Icon name={icons.lightbulb}/>"Hint"
    </button>
    <button class="ghost" on.click={trainee.deal()}>"Skip"</button>
    <LastTableButton/>
  </footer>
  if not viewing.hints.is_empty() {
    <p class="hint" role="status">
      "One of the smallest firm repairs hides {listed(viewing.hints)}{more_hints()}."
    </p>
  }
}

// A contrast theme has no red, and can be turned on at any time.
view Instructions() {
  var is_high_contrast = Window.matches_media(high_contrast)

  fn follow_theme() {
    window.match_media(high_contrast).on_change(change => @is_high_contrast = change.matches)
  }

  (look, safe_ones) = if @is_high_contrast {
    ("solid", ", and those with an unbroken outline are safe")
  } else {
    ("red", "")
  }

  <p on.mount={follow_theme()}>
    "The {look} blanks leak in the original table{safe_ones}. "
    "Press published counts to hide them too, "
    "until each {look} blank could hold more than one number."
  </p>
}

fn more_hints() -> Text {
  if viewing.hints_left == 0 { "" } else { ", and {viewing.hints_left} more" }
}

view BeyondHelp() {
  if not verdicts.beyond_help.is_empty() {
    them = if verdicts.beyond_help.size == 1 { "it" } else { "them" }
    <p class="beyond-help">
      "{listed(verdicts.beyond_help)} would be narrow even with every count hidden. "
      "No repair can widen {them} enough, and that doesn’t count against yours."
    </p>
  }
}

pub view RefusedPanel() {
  live open = verdicts.open_leaks.map(finding => finding.cell)

  <h2>"{@open.size.with_noun("blank still leaks", "blanks still leak")}."</h2>
  if viewing.exhibit is some(exhibit) { <Evidence exhibit={exhibit}/> }
  <dl class="outcomes">
    <dt>"Still open"</dt>
    <dd class="chips">
      for cell in @open { <Chip cell={cell}/> }
    </dd>
  </dl>
  <BeyondHelp/>
  <footer>
    <button class="primary" on.click={trainee.protect()}>"Go on repairing"</button>
    <button class="ghost" on.click={trainee.deal()}>"Skip"</button>
    <LastTableButton/>
  </footer>
  <AllRanges/>
}

pub view AcceptedPanel() {
  live is_firm = verdicts.grade == :firm
  live best = if @is_firm { verdicts.smallest_firm } else { verdicts.smallest_repair }
  live fewest = @best?.size else @extras.size
  live needless =
    verdicts.findings.filter(finding => finding.is_leak()).map(finding => finding.cell)

  <h2>"Repair accepted"</h2>
  <p class="grade" data-grade={verdicts.grade}>
    if not @is_firm {
      <strong>"It’s thin."</strong> " It leaves only two or three numbers for {thin_ranges()}."
    } else {
      but = if verdicts.beyond_help.is_empty() {
        ""
      } else {
        ", apart from {listed(verdicts.beyond_help)}"
      }
      <strong>"It’s firm."</strong> " No original blank is narrow{but}."
    }
  </p>
  <BeyondHelp/>
  <p class="cost">
    "Every original blank is now safe. You hid {count_cells(@extras)}"
    if not @is_firm {
      if @extras.size == @fewest {
        ". The leaks can’t be closed with fewer"
      } else {
        ". The leaks can be closed with {@fewest.with_noun("cell", "cells")}"
      }
      if verdicts.smallest_firm is some(firm) { ", and a firm repair takes at least {firm.size}" }
      "."
    } else if @extras.size == @fewest {
      ", and a firm repair can’t be done with fewer."
    } else {
      ". A firm repair can be done with {@fewest}."
    }
    if not @needless.is_empty() {
      " Hiding {listed(@needless)} protects nothing, since a reader can work that out."
    }
  </p>
  if viewing.exhibit is some(exhibit) {
    <Evidence exhibit={exhibit}/>
  } else {
    <p>"Press any blank to see the evidence for it."</p>
  }
  <footer>
    if not @is_firm {
      <button class="primary" on.click={trainee.protect()}>"Make it firm"</button>
    }
    <button class={if @is_firm { "primary" } else { "ghost" }} on.click={trainee.deal()}>
      "Next table"
    </button>
    if @extras.size > @fewest {
      <button class="ghost" on.click={trainee.protect()}>"Try with fewer"</button>
    }
    <LastTableButton/>
  </footer>
  <AllRanges/>
}

// Such as "A1 (0 to 2) and B1 (1 to 3)".
fn thin_ranges() -> Text {
  thin = verdicts.ranges.filter(range => verdicts.thin_blanks.has(range.cell))
  wording.in_a_list(thin.map(range => "{trainee.cell_name(range.cell)} ({wording.span(range)})"))
}
