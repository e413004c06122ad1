import ./audit { Kind }
import ./table { Table }

// Marks every leak but those of one kind, hands in, and returns the kinds that the table had.
fn play(edit drill: Drill, blind_to: Kind?) -> List<Kind> {
  findings = audit.audit(drill.round.table)
  for finding in findings {
    if finding.is_leak() and finding.kind() != blind_to { drill.round.toggle_mark(finding.cell) }
  }

  drill.hand_in()
  findings.filter_map(finding => finding.kind())
}

test "a trainee who misses nothing gets longer and longer chains" {
  var drill = Drill(1), depths = List<Int>()
  for seed in 0..13 {
    depths.push(audit.audit(drill.round.table).map(finding => finding.step_count()).max() else 0)
    _ = play(edit drill, none)
    drill.deal(u32(seed))
  }

  expect depths == [2, 2, 3, 3, 4, 4, 5, 5, 6, 6, 7, 7, 7]
}

test "a trainee who overlooks one kind is soon given mostly that kind" {
  blind_spot = each(Kind.lone, Kind.chain, Kind.zero)
  var drill = Drill(1)
  for seed in 0..8 {
    kinds = play(edit drill, blind_spot)
    if seed >= 3 {
      expect kinds.count(kind => kind == blind_spot) * 2 >= kinds.size
    }

    drill.deal(u32(seed))
  }
}

type Turn = clean | flawed | skip | jump(Level)
type Turns = List<Turn> where it.size <= 12

test "the level goes by the tables that were checked since it last changed" (turns: Turns) {
  var drill = Drill(1), rank = 1, checked = 0, were_clean = List<Bool>()
  for at, turn in turns {
    match turn {
      :clean => _ = play(edit drill, none)
      :flawed => drill.hand_in()
      :skip => {}
      :jump(to) => {
        drill.jump_to(to, u32(at), Stake.all)
        (rank, were_clean) = (to, [])
      }
    }

    if turn is :clean | :flawed {
      checked += 1
      were_clean.push(turn == :clean)
    }

    if rank < 6 and were_clean is [.., true, true] { (rank, were_clean) = (rank + 1, []) }
    if rank > 1 and were_clean is [.., false, false, false] { (rank, were_clean) = (rank - 1, []) }

    drill.deal(u32(at))
    expect drill.progress.level == rank and drill.round.level == rank
    expect drill.progress.tables == checked
  }
}

test "handing in twice counts once" {
  var drill = Drill(1)
  drill.hand_in()
  once = copy drill
  drill.hand_in()
  expect drill == once and drill.progress.tables == 1
}

test "a drill reads back as it was saved" {
  var drill = Drill(1)
  _ = play(edit drill, :chain)
  expect json.decode<Drill>(json.encode(drill)) == drill
}

type Press = hand_in | review | protect | hide(u8) | check | reload | next_table
type Presses = List<Press> where it.size <= 40

test "whatever she presses, the record has the first check of each table and no other" (
  presses: Presses,
) {
  var drill = Drill(1), first_checks = List<Grade>(), is_checked = false
  for at, press in [Press.hand_in, :protect] + presses {
    match press {
      :hand_in => drill.hand_in()
      :review => drill.round.review()
      :protect => drill.round.protect()
      :hide(cell) => drill.round.toggle_extra(Int(cell) % drill.round.table.shape.size())
      :check => {
        if drill.round.stage == :protect and not is_checked {
          first_checks.push(firmness.grade(drill.round.table, drill.round.extras))
          is_checked = true
        }

        drill.check_repair()
      }
      :reload => drill = json.decode<Drill>(json.encode(drill))
      :next_table => {
        drill.deal(u32(at))
        is_checked = false
      }
    }

    for grade in Grade.all {
      expect drill.progress.repairs.of(grade) == first_checks.count(it => it == grade)
    }
  }
}

// One table as she'd remember it, for a model that keeps every table that was ever dealt.
data Met {
  seed: u32,
  table: Table,
  marks: List<Int> = [],
  is_scored: Bool = false,
  is_checked: Bool = false,
}

type Move = mark(u8) | hand_in | repair(u8) | skip | go_back | jump(Level) | reload
type Moves = List<Move> where it.size <= 40

test "wherever she goes, a table comes back as she left it, and goes on the record once" (
  moves: Moves,
) {
  var drill = Drill(1), met = List<Met>(), current = 0, last: Int? = none
  met.push(Met { seed: 1, table: drill.round.table })
  for at, move in moves {
    before = copy drill.progress
    var may_count = false
    match move {
      :mark(choice) => {
        blanks = drill.round.table.blanks()
        drill.round.toggle_mark(blanks[Int(choice) % blanks.size])
        met[current].marks = drill.round.marks
      }
      :hand_in => {
        drill.hand_in()
        may_count = not replace(edit met[current].is_scored, true)
      }
      :repair(cell) => if drill.round.stage != :spot {
        drill.round.protect()
        drill.round.toggle_extra(Int(cell) % drill.round.table.shape.size())
        drill.check_repair()
        may_count = not replace(edit met[current].is_checked, true)
      }
      :skip => {
        drill.deal(u32(at))
        met.push(Met { seed: u32(at), table: drill.round.table })
        (current, last) = (met.size - 1, current)
      }
      :go_back => {
        drill.go_back()
        if last is some(left) {
          (current, last) = (left, current)
          expect drill.round.stage == :spot and drill.round.extras.is_empty()
        }
      }
      :jump(rank) => {
        drill.jump_to(rank, u32(at), Stake.all)
        met.push(Met { seed: u32(at), table: drill.round.table })
        (current, last, may_count) = (met.size - 1, none, true)
      }
      :reload => drill = json.decode<Drill>(json.encode(drill))
    }

    expect (drill.round.seed, drill.round.table, drill.round.marks)
      == (met[current].seed, met[current].table, met[current].marks)
    expect (drill.last is none) == (last is none)
    expect may_count or drill.progress == before
    expect drill.progress.tables == met.count(it => it.is_scored)
    expect Grade.all.sum(grade => drill.progress.repairs.of(grade))
      == met.count(it => it.is_checked)
  }
}
