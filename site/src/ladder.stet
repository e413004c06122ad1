// The levels, and how near the trainee is to the next one.
import ./level { Level }
import ./progress
import ./trainee

pub view Ladder() {
  live current = trainee.progress.level
  live to_go = progress.clean_tables_to_rise - trainee.progress.clean_run

  <div class="ladder">
    <p>
      <strong>"Level {@current}: chains of {level.steps(@current)} steps"</strong>
      <small>
        if @current == level.top {
          "This is the top level"
        } else {
          "{@to_go.with_noun("more clean table", "clean tables in a row")} to move up"
        }
      </small>
    </p>
    <div class="rungs" role="group" aria-label="Jump to a level">
      for rank in 1..=level.top { <Rung rank={rank}/> }
    </div>
  </div>
}

view Rung(rank: Level) {
  live current = trainee.progress.level

  <button
    class="plain"
    class.passed={rank < @current}
    style.--rank={rank}
    aria-label="Level {rank}"
    aria-pressed={rank == @current}
    on.click={if rank != @current { trainee.jump_to(rank) }}
  >
    {rank}
  </button>
}

// Says so when the table that's just been handed in has changed her level.
pub view LevelNews() {
  (was, now) = (trainee.round.level, trainee.progress.level)

  if now > was {
    <p class="news">
      "You’re up to level {now}. The next table has a chain of {level.steps(now)} steps."
    </p>
  } else if now < was {
    <p class="news">"Let’s ease off to level {now}, with chains of {level.steps(now)} steps."</p>
  }
}
