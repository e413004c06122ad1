// What a trainee has caught and missed, and so what her next table should be like.
import json { Json }
import ./audit { Kind }
import ./level { Level }
import ./score { Score, Tally }

pub const clean_tables_to_rise = 2
pub const flawed_tables_to_fall = 3

// An old miss shouldn't haunt her, so only this many tables with a kind of leak count as recent.
pub const recent_tables = 3

// Her record with one kind of leak. `recent` has a tally for each table, with the oldest first.
pub data Record is Json { overall: Tally = Tally {}, recent: List<Tally> = [] }

fn Record.add(edit self, tally: Tally) {
  if tally.seen() == 0 { return }
  @overall = @overall.plus(tally)
  @recent.push(tally)
  if @recent.size > recent_tables { _ = @recent.remove(0) }
}

pub fn Record.lately(self) -> Tally {
  var sum = Tally {}
  for tally in @recent { sum = sum.plus(tally) }

  sum
}

pub data Progress is Json {
  level: Level = 1,
  tables: Size = 0,
  clean_run: Size = 0,
  flawed_run: Size = 0,
  false_alarms: Size = 0,
  lone: Record = Record {},
  chain: Record = Record {},
  zero: Record = Record {},
}

pub fn Progress.record_of(self, kind: Kind) -> read Record {
  match kind {
    :lone => @lone
    :chain => @chain
    :zero => @zero
  }
}

pub fn Progress.add(edit self, score: Score) {
  claim @tables == old @tables + 1

  // The chains get longer only after a clean table, and shorter only after a flawed one.
  claim @level == old @level or @level == old @level + (if score.is_clean() { 1 } else { -1 })

  @tables += 1
  @false_alarms += score.false_alarms
  @lone.add(score.lone)
  @chain.add(score.chain)
  @zero.add(score.zero)

  (@clean_run, @flawed_run) = if score.is_clean() {
    (@clean_run + 1, 0)
  } else {
    (0, @flawed_run + 1)
  }

  if @clean_run >= clean_tables_to_rise and @level < level.top { @move_to(@level + 1) }
  if @flawed_run >= flawed_tables_to_fall and @level > 1 { @move_to(@level - 1) }
}

pub fn Progress.move_to(edit self, rank: Level) { (@level, @clean_run, @flawed_run) = (rank, 0, 0) }

// The kind that she has lately missed the largest share of, if she's missed any.
pub fn Progress.overlooked(self) -> Kind? {
  most_missed(@lone.lately(), @chain.lately(), @zero.lately())
}

// The kind to build her next table around. If she overlooks none, the kinds take turns.
pub fn Progress.focus(self) -> Kind { @overlooked() else Kind.all[@tables % Kind.all.size] }

// A tie goes to the plainer kind, since the harder ones are built on it.
fn most_missed(lone: Tally, chain: Tally, zero: Tally) -> Kind? {
  claim (result is none) == (lone.missed == 0 and chain.missed == 0 and zero.missed == 0)
  claim if result is some(kind) {
    worst = match kind {
      :lone => lone
      :chain => chain
      :zero => zero
    }

    worst.missed > 0 and every other in [lone, chain, zero] {
      other.missed * worst.caught <= worst.missed * other.caught
    }
  }

  if is_no_better(lone, chain) and is_no_better(lone, zero) { return :lone }
  if is_no_better(chain, zero) { return :chain }
  if zero.missed > 0 { :zero } else { none }
}

// Whether `tally` has misses, and at least as large a share of them as `other`.
fn is_no_better(tally: Tally, other: Tally) -> Bool {
  tally.missed > 0 and tally.missed * other.caught >= other.missed * tally.caught
}
