// All that the page remembers. It's saved as one value, so that a table can't be scored twice.
import json { Json }
import ./audit
import ./firmness { Grade }
import ./generator
import ./level { Level }
import ./progress { Progress, climbs, is_counted }
import ./repair
import ./round { Round }
import ./score { Score }
import ./shape { Cell }
import ./spares { spare }

// `last` is the round that she most recently left, just as she left it.
pub data Drill is Json { progress: Progress, round: Round, last: Round? = none }

// Everyone's first table is the same, so that it survives a reload before anything is saved.
pub const first_seed: u32 = 3

pub fn Drill.new(seed: u32, progress: Progress = Progress {}) -> Drill {
  claim never panics
  claim result.progress == progress and result.is_newly_dealt() and result.last is none

  Drill { progress, round: round_for(progress, seed) }
}

pub fn Drill.hand_in(edit self) {
  spec is_first = old @round.stage == :spot and not old @round.was_scored_earlier
  claim @progress.tables == old @progress.tables + Int(is_first)
  claim @round.stage != :spot
    and @round.table == old @round.table
    and @round.marks == old @round.marks
    and @round.is_repair_counted == old @round.is_repair_counted
    and identical(@last, old @last)
  claim if is_first {
    is_counted(old @progress, @progress, Score(audit.audit(@round.table), @round.marks))
      and climbs(old @progress, @progress, is_clean(@round))
  } else {
    identical(@progress, old @progress)
  }

  claim if old @round.stage != :spot { identical(self, old self) }

  if @round.hand_in() {
    @progress.add(Score(audit.audit(@round.table), @round.marks))
  }
}

// She marked every blank that leaks, and no other.
spec fn is_clean(round: Round) -> Bool {
  every cell: Cell {
    if round.table.hides(cell) { round.marks.has(cell) == round.table.leaks(cell) }
  }
}

pub fn Drill.check_repair(edit self) {
  spec is_first = old @round.stage == :protect and not old @round.is_repair_counted
  spec earned = firmness.grade(old @round.table, old @round.extras)
  claim every grade: Grade {
    @progress.repairs.of(grade)
      == (old @progress.repairs).of(grade) + Int(is_first and grade == earned)
  }

  // A repair never touches her level, her runs or what the focus goes by.
  claim identical(@progress, Progress { ..old @progress, repairs: @progress.repairs })

  // Whenever the record changes, the table is marked as counted, and then it can't change it again.
  claim @round.is_repair_counted or @progress == old @progress
  claim if old @round.is_repair_counted { @round.is_repair_counted and @progress == old @progress }

  claim identical(@last, old @last)

  if @round.check_repair() {
    @progress.repairs.add(firmness.grade(@round.table, @round.extras))
  }
}

pub fn Drill.deal(edit self, seed: u32) {
  claim never panics
  claim terminates

  // A table that's skipped isn't scored, and doesn't break a run.
  claim identical(@progress, old @progress) and @is_newly_dealt()
  claim identical(@last, some(old @round))

  @last = replace(edit @round, round_for(@progress, seed))
}

// Swaps her table with the last one, if there is one.
pub fn Drill.go_back(edit self) {
  claim identical(@progress, old @progress)
  claim if old @last is some(left) {
    is_another_go(left, @round)
      and @round.level == @progress.level
      and identical(@last, some(old @round))
  } else {
    identical(self, old self)
  }

  left = @last else return
  @last = replace(edit @round, left.reopened(@progress.level))
}

// It's the same table, with its names and her marks, back in Spot with no extra cells. It can add
// to her record only what it hasn't added yet.
spec fn is_another_go(left: Round, back: Round) -> Bool {
  (back.table, back.seed, back.marks) == (left.table, left.seed, left.marks)
    and back.stage == :spot
    and back.extras.is_empty()
    and back.was_scored_earlier == (left.stage != :spot or left.was_scored_earlier)
    and back.is_repair_counted == left.is_repair_counted
}

// She can't earn anything by leaving a table whose answers she has seen, and coming back to it.
pub proof fn is_not_scored_again(drill: Drill, seed: u32, cell: Cell) {
  require drill.round.stage != :spot
  claim if after_another_go(drill, seed, cell) returns after { after.progress == drill.progress }
}

fn after_another_go(take drill: Drill, seed: u32, cell: Cell) -> Drill {
  drill.deal(seed)
  drill.go_back()
  drill.round.toggle_mark(cell)
  drill.hand_in()
  drill
}

// Work of hers that a jump would drop.
pub type Stake = marks | last_marks | repair | clean_table

pub fn Drill.stakes(self) -> List<Stake> {
  claim result.has(:marks) == (@round.stage == :spot and @round.marks.size > 0)
  claim result.has(:last_marks)
    == (@last is some(left) and left.stage == :spot and left.marks.size > 0)
  claim result.has(:repair) == (@round.extras.size > 0 and not is_shown_as_safe(@round))
  claim result.has(:clean_table) == (@progress.clean_run > 0 and @progress.level < 6)

  Stake.all.filter(stake => match stake {
    :marks => @round.has_unchecked_marks()
    :last_marks => @last is some(left) and left.has_unchecked_marks()
    :repair => not @round.extras.is_empty() and not @round.is_accepted()
    :clean_table => @progress.clean_run > 0 and @progress.level < level.top
  })
}

spec fn is_shown_as_safe(round: Round) -> Bool {
  round.stage == :repair_checked and repair.protects(round.table, round.table.hiding(round.extras))
}

// All that a jump would drop, some of which she hasn't agreed to.
pub data NeedsConsent { stakes: List<Stake> }

pub fn Drill.jump_to(edit self, rank: Level, seed: u32, given_up: [Stake]) {
  claim never panics
  claim succeeds == every stake in (old self).stakes() { given_up.has(stake) }
  claim if fails { identical(self, old self) }
  claim if succeeds {
    identical(@progress, Progress { ..old @progress, level: rank, clean_run: 0, flawed_run: 0 })
      and @is_newly_dealt()
      and @last is none
  }

  // If she has agreed to nothing, she keeps every mark until it's scored, and loses no ground.
  claim if given_up.is_empty() {
    (@round.marks == old @round.marks or old @round.stage != :spot)
      and (if old @last is some(left) and left.stage == :spot and left.marks.size > 0 {
        identical(@last, old @last)
      })
      and (@progress.clean_run == old @progress.clean_run or old @progress.level == 6)
  }

  stakes = @stakes()
  if stakes.any(stake => not given_up.has(stake)) { fail NeedsConsent { stakes } }
  @progress.move_to(rank)
  @deal(seed)
  @last = none
}

// The table is the one for her level and her focus, and she has done nothing with it yet.
pub spec fn Drill.is_newly_dealt(self) -> Bool {
  (rank, focus) = (@progress.level, @progress.focus())
  (generator.is_built_for(@round.table, rank, focus) or @round.table == spare(rank, focus))
    and @round.level == rank
    and @round.stage == :spot
    and @round.marks.is_empty()
    and @round.extras.is_empty()
    and not @round.is_repair_counted
    and not @round.was_scored_earlier
}

fn round_for(progress: Progress, seed: u32) -> Round {
  Round(seed, progress.level, generator.generate(progress.level, progress.focus(), seed))
}
