// What a trainee has caught and missed, and so what her next table should be like.
import json { Json }
import ./audit { Kind }
import ./firmness { Grade }
import ./level { Level }
import ./score { Score, Tally }
import ./shape

pub const clean_tables_to_rise = 2
pub const flawed_tables_to_fall = 3

// An old miss shouldn't haunt her, so only this many tables with a kind of leak count as recent.
pub const recent_tables = 3

// Her record with one kind of leak. `recent` has a tally for each table, with the oldest first.
pub type Record { pub readonly overall: Tally = Tally {}, pub readonly recent: List<Tally> = [] }
  claim @recent.size <= recent_tables and every tally in @recent { tally.is_of_one_table() }

pub Record is Json

fn Record.add(edit self, tally: Tally) {
  proved require tally.is_of_one_table()
  claim is_recorded(old self, self, tally)

  if tally.seen() == 0 { return }
  @overall = @overall.plus(tally)
  @recent.push(tally)
  if @recent.size > recent_tables { _ = @recent.remove(0) }
}

// A table that has this kind of leak joins the recent ones, and pushes out the oldest of three.
spec fn is_recorded(before: Record, after: Record, tally: Tally) -> Bool {
  kept = if before.recent.size < 3 { before.recent[..] } else { before.recent[1..] }
  after.overall.caught == before.overall.caught + tally.caught
    and after.overall.missed == before.overall.missed + tally.missed
    and after.recent
      == if tally.caught + tally.missed == 0 { before.recent } else { kept + [tally] }
}

pub fn Record.lately(self) -> Tally {
  claim result.caught == @recent.sum(tally => tally.caught)
  claim result.missed == @recent.sum(tally => tally.missed)
  claim result.seen() <= recent_tables * shape.most_cells

  var sum = Tally {}
  for tally in @recent { sum = sum.plus(tally) }

  sum
}

// How the first repair that she had checked on each table turned out.
pub data Repairs is Json { firm: Size = 0, thin: Size = 0, refused: Size = 0 }

pub fn Repairs.of(self, grade: Grade) -> Size {
  match grade {
    :firm => @firm
    :thin => @thin
    :refused => @refused
  }
}

pub fn Repairs.add(edit self, grade: Grade) {
  claim every other: Grade { @of(other) == (old self).of(other) + Int(other == grade) }

  match grade {
    :firm => @firm += 1
    :thin => @thin += 1
    :refused => @refused += 1
  }
}

pub data Progress is Json {
  level: Level = 1,
  tables: Size = 0,
  clean_run: Size = 0,
  flawed_run: Size = 0,
  false_alarms: Size = 0,
  repairs: Repairs = Repairs {},
  lone: Record = Record {},
  chain: Record = Record {},
  zero: Record = Record {},
}

pub fn Progress.record_of(self, kind: Kind) -> read Record {
  match kind {
    :lone => @lone
    :chain => @chain
    :zero => @zero
  }
}

pub fn Progress.add(edit self, score: Score) {
  proved require every tally in [score.lone, score.chain, score.zero] { tally.is_of_one_table() }
  claim is_counted(old self, self, score) and climbs(old self, self, score.is_clean())

  // The chains get longer only after a clean table, and shorter only after a flawed one.
  claim @level == old @level or @level == old @level + (if score.is_clean() { 1 } else { -1 })

  @tables += 1
  @false_alarms += score.false_alarms
  @lone.add(score.lone)
  @chain.add(score.chain)
  @zero.add(score.zero)

  (@clean_run, @flawed_run) = if score.is_clean() {
    (@clean_run + 1, 0)
  } else {
    (0, @flawed_run + 1)
  }

  if @clean_run >= clean_tables_to_rise and @level < level.top { @move_to(@level + 1) }
  if @flawed_run >= flawed_tables_to_fall and @level > 1 { @move_to(@level - 1) }
}

// The table is counted once, and each of its leaks goes on the record of its own kind.
pub spec fn is_counted(before: Progress, after: Progress, score: Score) -> Bool {
  after.tables == before.tables + 1
    and after.false_alarms == before.false_alarms + score.false_alarms
    and after.repairs == before.repairs
    and is_recorded(before.lone, after.lone, score.lone)
    and is_recorded(before.chain, after.chain, score.chain)
    and is_recorded(before.zero, after.zero, score.zero)
}

// Two clean tables in a row raise the level, and three flawed ones lower it. A table of one sort
// ends the run of the other, and a new level starts with neither.
pub spec fn climbs(before: Progress, after: Progress, is_clean: Bool) -> Bool {
  now = (after.level, after.clean_run, after.flawed_run)
  if is_clean {
    rises = before.clean_run + 1 >= 2 and before.level < 6
    if rises {
      now == (before.level + 1, 0, 0)
    } else {
      now == (before.level, before.clean_run + 1, 0)
    }
  } else {
    falls = before.flawed_run + 1 >= 3 and before.level > 1
    if falls {
      now == (before.level - 1, 0, 0)
    } else {
      now == (before.level, 0, before.flawed_run + 1)
    }
  }
}

// She gets a fair try at a new level: one table can't move her again, and two can't move her down.
pub proof fn is_given_time(history: [Progress], were_clean: [Bool]) {
  require history.size == 4 and were_clean.size == 3
  require every at in 0..3 { climbs(history[at], history[at + 1], were_clean[at]) }
  claim if history[1].level != history[0].level {
    history[2].level == history[1].level and history[3].level >= history[1].level
  }
}

pub fn Progress.move_to(edit self, rank: Level) {
  claim identical(self, Progress { ..old self, level: rank, clean_run: 0, flawed_run: 0 })

  (@level, @clean_run, @flawed_run) = (rank, 0, 0)
}

// The kind that she has lately missed the largest share of, if she's missed any.
pub fn Progress.overlooked(self) -> Kind? {
  claim (result is none) == every kind: Kind { @missed_lately(kind) == 0 }
  claim if result is some(worst) {
    @missed_lately(worst) > 0 and every kind: Kind {
      @missed_lately(kind) * @caught_lately(worst) <= @missed_lately(worst) * @caught_lately(kind)
    }
  }

  most_missed(@lone.lately(), @chain.lately(), @zero.lately())
}

// The kind to build her next table around. If she overlooks none, the kinds take turns.
pub fn Progress.focus(self) -> Kind {
  claim if @overlooked() is some(kind) { result == kind } else { Int(result) == @tables % 3 }

  @overlooked() else Kind.all[@tables % Kind.all.size]
}

spec fn Progress.recent_of(self, kind: Kind) -> [Tally] {
  match kind {
    :lone => @lone.recent
    :chain => @chain.recent
    :zero => @zero.recent
  }
}

spec fn Progress.caught_lately(self, kind: Kind) -> Int {
  @recent_of(kind).sum(tally => tally.caught)
}

spec fn Progress.missed_lately(self, kind: Kind) -> Int {
  @recent_of(kind).sum(tally => tally.missed)
}

// A tie goes to the plainer kind, since the harder ones are built on it.
fn most_missed(lone: Tally, chain: Tally, zero: Tally) -> Kind? {
  claim (result is none) == (lone.missed == 0 and chain.missed == 0 and zero.missed == 0)
  claim if result is some(kind) {
    worst = match kind {
      :lone => lone
      :chain => chain
      :zero => zero
    }

    worst.missed > 0 and every other in [lone, chain, zero] {
      other.missed * worst.caught <= worst.missed * other.caught
    }
  }

  if is_no_better(lone, chain) and is_no_better(lone, zero) { return :lone }
  if is_no_better(chain, zero) { return :chain }
  if zero.missed > 0 { :zero } else { none }
}

// Whether `tally` has misses, and at least as large a share of them as `other`.
fn is_no_better(tally: Tally, other: Tally) -> Bool {
  tally.missed > 0 and tally.missed * other.caught >= other.missed * tally.caught
}
