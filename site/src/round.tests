import ./samples

test "only blanks can be marked, and only until they're handed in" {
  var round = Round(0, 1, samples.chain())
  for cell in [8, 5, 2, 99, -1, 5] { round.toggle_mark(cell) }
  expect round.marks == [8]
  expect round.hand_in() and not round.hand_in()
  round.toggle_mark(5)
  expect round.marks == [8]
}

test "the answers can't be reached before the marks are in" {
  var round = Round(0, 1, samples.chain())
  round.review()
  round.protect()
  round.toggle_extra(2)
  expect not round.check_repair()
  expect round == Round(0, 1, samples.chain())
}

test "only published cells can be hidden, and a change calls for another check" {
  var round = Round(0, 1, samples.chain())
  _ = round.hand_in()
  round.protect()
  for cell in [2, 8, 99] { round.toggle_extra(cell) }
  expect round.check_repair()
  expect round.extras == [2] and round.stage == :repair_checked
  round.toggle_extra(6)
  expect round.stage == :protect and round.published().blanks() == [0, 1, 2, 3, 4, 5, 6, 8]
  round.review()
  expect round.published() == samples.chain() and round.extras == [2, 6]
}
