// The levels, and how near the trainee is to the next one.
import widgets/dialog
import ./drill { Stake }
import ./level { Level }
import ./progress
import ./trainee
import ./wording

table name_of(stake: Stake) -> Text {
  :marks       => "your unchecked marks"
  :last_marks  => "your last table’s unchecked marks"
  :repair      => "your unfinished repair"
  :clean_table => "your clean table toward the next level"
}

fn rung_id(rank: Level) -> HtmlName { "level-{rank}" }

// Another tab may add to her work while she's being asked, and then she's asked again.
action jump_or_ask(rank: Level) {
  skip if running

  var at_stake = trainee.jump_to(rank, [])
  while at_stake is some(stakes) {
    detail = "You’ll lose {wording.in_a_list(stakes.map(name_of))}."
    if not await dialog.confirm(
      "Jump to level {rank}?",
      detail: detail,
      accept: "Yes, jump",
      is_destructive: true,
    ) {
      // Some browsers don't give the focus to a button that's clicked.
      Window.focus(rung_id(rank))
      return
    }

    at_stake = trainee.jump_to(rank, stakes)
  }
}

pub view Ladder() {
  live current = trainee.progress.level
  live to_go = progress.clean_tables_to_rise - trainee.progress.clean_run

  <div class="ladder">
    <p>
      <strong>"Level {@current}: chains of {level.steps(@current)} steps"</strong>
      <small>
        if @current == level.top {
          "This is the top level"
        } else {
          "{@to_go.with_noun("more clean table", "clean tables in a row")} to move up"
        }
      </small>
    </p>
    <div class="rungs" role="group" aria-label="Jump to a level">
      for rank in 1..=level.top { <Rung rank={rank}/> }
    </div>
  </div>
}

view Rung(rank: Level) {
  live current = trainee.progress.level

  <button
    id={rung_id(rank)}
    class="plain"
    class.passed={rank < @current}
    style.--rank={rank}
    aria-label="Level {rank}"
    aria-pressed={rank == @current}
    on.click={if rank != @current { jump_or_ask(rank) }}
  >
    {rank}
  </button>
}

// Says so when the table that's just been handed in has changed her level.
pub view LevelNews() {
  (was, now) = (trainee.round.level, trainee.progress.level)

  if now > was {
    <p class="news">
      "You’re up to level {now}. The next table has a chain of {level.steps(now)} steps."
    </p>
  } else if now < was {
    <p class="news">"Let’s ease off to level {now}, with chains of {level.steps(now)} steps."</p>
  }
}
