const clean = Score { lone: Tally { caught: 1 } }
const false_alarm = Score { lone: Tally { caught: 1 }, false_alarms: 1 }
const missed_zero = Score { zero: Tally { caught: 2, missed: 1 } }
const caught_zero = Score { zero: Tally { caught: 3 } }

fn after(scores: [Score], from: Level = 1) -> Progress {
  require scores.all(score => score.leaks().is_of_one_table())

  var progress = Progress { level: from }
  for score in scores { progress.add(score) }

  progress
}

test "two clean tables in a row raise the level, up to the top" {
  expect after([clean]).level == 1
  expect after([clean, clean]).level == 2
  expect after([clean, clean, clean]).level == 2
  expect after([clean, false_alarm, clean]).level == 1
  expect after([clean, clean], from: 6).level == 6
}

test "three flawed tables in a row lower it, down to the first" {
  expect after([missed_zero, false_alarm], from: 3).level == 3
  expect after([missed_zero, false_alarm, missed_zero], from: 3).level == 2
  expect after([missed_zero, false_alarm, clean, missed_zero], from: 3).level == 3
  expect after([missed_zero, missed_zero, missed_zero]).level == 1
}

test "a new level starts both runs afresh" {
  flawed = List.filled(6, missed_zero)
  expect List.filled_by(7, count => after(flawed[..count], from: 4).level) == [4, 4, 4, 3, 3, 3, 2]
  expect List.filled_by(5, count => after(List.filled(count, clean)).level) == [1, 1, 2, 2, 3]
}

test "the kinds take turns while nothing is missed" {
  expect [after([]), after([clean]), after([clean, clean])].map(it => it.focus()) == Kind.all
}

test "the focus goes by the share that's missed, and not by the number" {
  score = Score { lone: Tally { caught: 7, missed: 3 }, chain: Tally { caught: 1, missed: 1 } }
  expect after([score]).focus() == :chain
}

test "a tie goes to the plainer kind" {
  expect after([Score { chain: Tally { missed: 1 }, zero: Tally { missed: 4 } }]).focus() == :chain
}

test "a miss is forgotten only after three tables that have its kind" {
  expect after([missed_zero, clean, clean, clean, clean]).overlooked() == some(:zero)
  expect after([missed_zero, caught_zero, caught_zero]).overlooked() == some(:zero)
  progress = after([missed_zero, caught_zero, caught_zero, caught_zero])
  expect progress.overlooked() is none and progress.zero.overall == Tally { caught: 11, missed: 1 }
}
