// The trainee's record with each kind of leak, which is also the guide to those kinds.
import widgets/dialog
import ./audit { Kind }
import ./firmness { Grade }
import ./trainee
import ./wording

table description(kind: Kind) -> Str {
  :lone  => "It’s the only blank in its row or column, so one subtraction gives it away."
  :chain => "It has company, until a reader works out its neighbors or sets rows against columns."
  :zero  => "A total leaves nothing for its blanks, so they must all be zero. Others may then follow."
}

table plural(kind: Kind) -> Str {
  :lone  => "lone blanks"
  :chain => "chained subtractions"
  :zero  => "leaks forced by zero"
}

action ask_to_start_over() {
  skip if running

  detail = "This erases your record, and takes you back to level 1."
  if await dialog.confirm(
    "Start over?",
    detail: detail,
    accept: "Erase my record",
    is_destructive: true,
  ) {
    trainee.start_over()
  }
}

pub view Record() {
  live so_far = trainee.progress

  <section class="record">
    <header>
      <h2>"Three ways to leak"</h2>
      <p class="focus">
        if @so_far.overlooked() is some(kind) {
          "Lately you’ve overlooked "
          <strong>{plural(kind)}</strong>
          " most, so new tables are built around them."
        } else {
          "They take turns until you miss one. Then new tables are built around it."
        }
      </p>
    </header>
    <div class="kinds">
      for kind in Kind.all { <KindCard kind={kind}/> }
    </div>
    <p class="repairs">
      "Your first repair of each table: "
      {Grade.all.map(grade => "{@so_far.repairs.of(grade)} {grade.name}").join(", ")} "."
    </p>
    if @so_far.tables > 0 {
      <footer>
        <p class="overall">
          "{@so_far.tables.with_noun("table", "tables")} reviewed, with {@so_far.false_alarms.with_noun("false alarm", "false alarms")}."
        </p>
        <button class="link" on.click={ask_to_start_over()}>"Start over"</button>
      </footer>
    }
    <dialog.ConfirmDialog/>
  </section>
}

view KindCard(kind: Kind) {
  live overall = trainee.progress.record_of(kind).overall
  live lately = trainee.progress.record_of(kind).lately()
  live is_focus = trainee.progress.overlooked() == some(kind)

  <article class.is-focus={@is_focus} data-kind={kind}>
    <h3>
      {wording.kind_name(kind)}
      if @is_focus { <span class="badge danger">"In focus"</span> }
    </h3>
    <Example kind={kind}/>
    <p>{description(kind)}</p>
    <div class="meter" aria-hidden="true">
      <span class="caught" style.flex-grow={@overall.caught}></span>
      <span class="missed" style.flex-grow={@overall.missed}></span>
    </div>
    <p class="figures">
      if @overall.seen() == 0 {
        "None met yet"
      } else {
        <strong>"Caught {@overall.caught} of {@overall.seen()}"</strong>
        <span>" Lately {@lately.caught} of {@lately.seen()}"</span>
      }
    </p>
  </article>
}

// One row of a table, written as a sum.
view Example(kind: Kind) {
  <p class="example" aria-hidden="true">
    match kind {
      :lone => { "14 + " <b>"3"</b> " + 20 = 37" }
      :chain => { <i>"3"</i> " + " <b>"5"</b> " + 11 = 19" }
      :zero => { <b>"0"</b> " + 25 + " <b>"0"</b> " = 25" }
    }
  </p>
}
