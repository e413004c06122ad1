// The way back to the table that the trainee last left, and what she's told when she takes it.
import icons { Icon }
import ./trainee

pub view LastTableButton() {
  if trainee.has_last_table {
    <button class="ghost" on.click={trainee.go_back()}>
      <Icon name={icons.undo_2}/>"Last table"
    </button>
  }
}

pub view ScoredEarlier() {
  if trainee.round.was_scored_earlier {
    <p class="muted">
      "This table has been scored already, so your marks on this go don’t change your record."
    </p>
  }
}
