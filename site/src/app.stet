// A drill for census reviewers, in spotting the blanked-out counts that a table's totals give away.
import widgets/dialog
import ./double_click
import ./ladder { Ladder }
import ./loss_notice { LossNotice }
import ./panel { Panel }
import ./record { Record }
import ./sheet { Sheet }
import ./trainee

// Starting over erases her record, so it runs only once she has said yes.
claim before trainee.start_over() { dialog.confirm returned true }

// A jump gives up none of her work until she has said yes.
claim before trainee.jump_to(_, given_up) { given_up.is_empty() or dialog.confirm returned true }

view Page() {
  <div
    class="page"
    on.mount={double_click.drop_second_halves()}
    on.pointerup={double_click.note_lift(event)}
  >
    <header class="masthead">
      <hgroup>
        <h1><span class="redacted">"Hidden"</span> " Cells That " <em>"Leak"</em></h1>
        <p>"A drill for census table reviewers"</p>
      </hgroup>
      <Ladder/>
    </header>
    <main>
      <LossNotice/>
      <div class="desk">
        <Sheet key={trainee.round.seed}/>
        <Panel/>
      </div>
      <Record/>
    </main>
  </div>
}
