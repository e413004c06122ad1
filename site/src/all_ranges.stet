// Every blank's range at once. It's a list, since a phone's cells have no room for two numbers.
import ./trainee
import ./verdicts
import ./wording

pub view AllRanges() {
  <section class="ranges">
    <h3>"How closely a reader can pin each blank"</h3>
    <dl>
      for range in verdicts.ranges {
        <div><dt>{trainee.cell_name(range.cell)}</dt>" "<dd>{wording.span(range)}</dd></div>
      }
    </dl>
  </section>
}
