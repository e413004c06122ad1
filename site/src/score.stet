// How a trainee's marks on one table compare with its leaks.
import json { Json }
import ./audit { Finding, Kind }
import ./shape { Cell }

pub type Outcome = caught | missed | false_alarm | rightly_left

pub fn outcome(finding: Finding, marks: [Cell]) -> Outcome {
  match (finding.is_leak(), marks.has(finding.cell)) {
    (true, true) => :caught
    (true, false) => :missed
    (false, true) => :false_alarm
    (false, false) => :rightly_left
  }
}

pub data Tally is Json { caught: Size = 0, missed: Size = 0 }

pub fn Tally.seen(self) -> Int { @caught + @missed }

pub fn Tally.is_of_one_table(self) -> Bool { @seen() <= shape.most_cells }

pub fn Tally.plus(self, other: Tally) -> Tally {
  Tally { caught: @caught + other.caught, missed: @missed + other.missed }
}

pub data Score {
  lone: Tally = Tally {},
  chain: Tally = Tally {},
  zero: Tally = Tally {},
  false_alarms: Size = 0,
}

pub fn Score.new(findings: [Finding], marks: [Cell]) -> Score {
  claim result.is_clean()
    == every finding in findings { finding.is_leak() == marks.has(finding.cell) }
  claim result.false_alarms
    == findings.count(finding => finding.verdict is :safe(_) and marks.has(finding.cell))
  claim is_tally_of(result.lone, findings, marks, :lone)
  claim is_tally_of(result.chain, findings, marks, :chain)
  claim is_tally_of(result.zero, findings, marks, :zero)

  Score {
    lone: tally(findings, marks, :lone),
    chain: tally(findings, marks, :chain),
    zero: tally(findings, marks, :zero),
    false_alarms: findings.count(finding => outcome(finding, marks) == :false_alarm),
  }
}

fn tally(findings: [Finding], marks: [Cell], kind: Kind) -> Tally {
  Tally {
    caught: findings.count(finding => finding.kind() == some(kind) and marks.has(finding.cell)),
    missed: findings.count(finding => finding.kind() == some(kind) and not marks.has(finding.cell)),
  }
}

// Each leak of this kind is counted once, and as caught only if it was marked.
spec fn is_tally_of(counted: Tally, findings: [Finding], marks: [Cell], kind: Kind) -> Bool {
  counted.caught + counted.missed == findings.count(finding => finding.kind() == some(kind))
    and counted.caught
      == findings.count(finding => marks.has(finding.cell) and finding.kind() == some(kind))
}

pub fn Score.leaks(self) -> Tally { @lone.plus(@chain).plus(@zero) }

// Every leak was marked, and nothing else.
pub fn Score.is_clean(self) -> Bool {
  @lone.missed == 0 and @chain.missed == 0 and @zero.missed == 0 and @false_alarms == 0
}
