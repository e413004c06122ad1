// All that the page remembers. It's saved as one value, so that a table can't be scored twice.
import json { Json }
import ./audit
import ./generator
import ./level { Level }
import ./progress { Progress }
import ./round { Round }
import ./score { Score }

pub data Drill is Json { progress: Progress, round: Round }

pub fn Drill.new(seed: u32) -> Drill {
  Drill { progress: Progress {}, round: round_for(Progress {}, seed) }
}

pub fn Drill.hand_in(edit self) {
  claim @progress.tables == old @progress.tables + (if old @round.stage == :spot { 1 } else { 0 })

  if @round.hand_in() {
    @progress.add(Score(audit.audit(@round.table), @round.marks))
  }
}

pub fn Drill.deal(edit self, seed: u32) { @round = round_for(@progress, seed) }

pub fn Drill.jump_to(edit self, rank: Level, seed: u32) {
  @progress.move_to(rank)
  @deal(seed)
}

fn round_for(progress: Progress, seed: u32) -> Round {
  Round(seed, progress.level, generator.generate(progress.level, progress.focus(), seed))
}
