import ./samples

test "each leak is counted under its own kind, and a marked safe blank is a false alarm" {
  findings = audit.audit(samples.chain())
  score = Score(findings, [0, 8])
  expect score.lone == Tally { caught: 1 } and score.chain == Tally { missed: 1 }
  expect score.zero == Tally {} and score.false_alarms == 1
  expect findings.map(finding => outcome(finding, [0, 8]))
    == [:false_alarm, :rightly_left, :rightly_left, :rightly_left, :missed, :caught]
}

test "marking every blank isn't a clean table" {
  table = samples.chain()
  expect not Score(audit.audit(table), table.blanks()).is_clean()
  expect Score(audit.audit(table), [8, 5]).is_clean()
}

expect Score(audit.audit(samples.zeros()), [0]).leaks() == Tally { caught: 1, missed: 3 }
