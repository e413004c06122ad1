// What's beside the table once the marks are in.
import ./all_ranges { AllRanges }
import ./chip { Chip }
import ./evidence { Evidence }
import ./ladder { LevelNews }
import ./last_table { LastTableButton, ScoredEarlier }
import ./narrow_flag { NarrowFlag }
import ./outcomes { Seal }
import ./score { Outcome, Score }
import ./trainee
import ./verdicts
import ./viewing

pub view ReviewPanel() {
  live result = Score(verdicts.findings, trainee.round.marks)

  <h2>{headline(@result)}</h2>
  <LevelNews/>
  <ScoredEarlier/>
  if viewing.exhibit is some(exhibit) {
    <Evidence exhibit={exhibit}/>
  } else {
    <p>"Press any blank to see why it leaks, or why it’s safe."</p>
  }
  <dl class="outcomes">
    for outcome in [Outcome.missed, :false_alarm, :caught, :rightly_left] {
      <Blanks outcome={outcome}/>
    }
    if not verdicts.narrow.is_empty() {
      <dt><NarrowFlag/>"Narrow"</dt>
      <dd class="chips narrow-blanks">
        for cell in verdicts.narrow { <Chip cell={cell}/> }
      </dd>
    }
  </dl>
  if not verdicts.narrow.is_empty() {
    <p class="muted">"A narrow blank is safe, but only two or three numbers fit it."</p>
  }
  <footer>
    <button class="primary" on.click={trainee.protect()}>"Protect this table"</button>
    <button class="ghost" on.click={trainee.deal()}>"Next table"</button>
    <LastTableButton/>
  </footer>
  <AllRanges/>
}

fn headline(result: Score) -> Text {
  leaks = result.leaks()
  if result.is_clean() { return "A clean table. You caught every leak." }

  caught = "You caught {leaks.caught} of {leaks.seen().with_noun("leak", "leaks")}"
  if result.false_alarms == 0 { return "{caught}." }
  "{caught}, with {result.false_alarms.with_noun("false alarm", "false alarms")}."
}

view Blanks(outcome: Outcome) {
  live findings =
    verdicts.findings.filter(finding => score.outcome(finding, trainee.round.marks) == outcome)

  if not @findings.is_empty() {
    <dt><Seal outcome={outcome}/>{outcomes.label(outcome)}</dt>
    <dd class="chips" data-outcome={outcome}>
      for finding in @findings { <Chip cell={finding.cell}/> }
    </dd>
  }
}
