// What's beside the table while the trainee marks its leaks.
import ./last_table { LastTableButton, ScoredEarlier }
import ./trainee

pub view SpotPanel() {
  live marks = trainee.round.marks.sorted()

  <h2>"Which blanks can still be worked out?"</h2>
  <p>
    "The small counts have been blanked out, but the totals are published. "
    "Press every blank that " <strong>"only one number"</strong> " could fill."
  </p>
  <p class="muted">
    "To save some arithmetic, press a total and see what it leaves for its blanks."
  </p>
  <p class="tally" role="status">
    if @marks.is_empty() {
      "Nothing is marked yet. At least one blank leaks."
    } else {
      "Marked as leaks: {@marks.map(cell => trainee.cell_name(cell)).join(", ")}"
    }
  </p>
  <footer>
    <button class="primary" disabled={@marks.is_empty()} on.click={trainee.hand_in()}>
      "Check my marks"
    </button>
    <button class="ghost" on.click={trainee.deal()}>"Skip this table"</button>
    <LastTableButton/>
  </footer>

  // This is below the buttons, so that "Last table" stays under her thumb for a second press.
  <ScoredEarlier/>
}
