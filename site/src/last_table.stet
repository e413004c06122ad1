// The way back to the table that the trainee last left.
import ./trainee

pub view LastTableButton() {
  if trainee.has_last_table {
    <button class="ghost" on.click={trainee.go_back()}>"Last table"</button>
  }
}
