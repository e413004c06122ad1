// Finds a short way to each leak. It only proposes steps, and `audit` carries them out.
import ./balance
import ./deduction { Deduction, Group }
import ./shape { Cell, Line }
import ./table { Table }
import ./twin { Nudge }

part proofs/planner

// `needs` has the positions of all the earlier moves that this one rests on.
pub data Move { group: Group, deduction: Deduction, needs: List<Int> }

// For each blank that can be worked out, the moves to make, in order.
pub fn plans(table: Table) -> Map<Cell, List<Move>> {
  claim every cell: Cell {
    if table.hides(cell) and table.leaks(cell) { result.has(cell) }
  }

  claim every cell, plan in result { is_workable(table, plan) and reaches(plan, cell) }

  var moves = List<Move>(), found_by = Map<Cell, Int>()
  loop {
    decreases table.counts.size - found_by.size
    invariant found_by.size <= table.counts.size
    invariant are_ready(table, moves) and is_index(table, moves, found_by)

    move = easiest_move(table, moves, found_by) else break
    spec before = found_by
    for at, cell in move.deduction.cells {
      invariant every other: Cell {
        found_by.has(other) == (before.has(other) or move.deduction.cells[..at].has(other))
      }

      invariant is_index(table, moves + [move], found_by)
      invariant found_by.size
        >= before.size
          + (if move.deduction.cells[..at].all(other => before.has(other)) { 0 } else { 1 })

      _ = found_by.get_or_insert(cell, moves.size)
    }

    prove found_by.size > before.size
    proof pigeonhole_in_range(found_by.keys(), cell => cell, 0, table.counts.size)
    proof stay_ready(table, moves, move)
    moves.push(move)
  }

  Map.of(found_by.keys(), cell => (cell, plan_for(table, moves, found_by[cell])))
}

// Each move bears only on its own cells, and on blanks that the moves before it have found.
pub spec fn is_workable(table: Table, plan: [Move]) -> Bool {
  every at, move in plan {
    move.group.isolates(table, move.deduction.cells) and every cell in 0..table.counts.size {
      if table.is_blank[cell] and move.group.bears_on(table.shape, cell) {
        reaches(plan[..at + 1], cell)
      }
    }
  }
}

pub spec fn reaches(plan: [Move], cell: Cell) -> Bool {
  any move in plan { move.deduction.cells.has(cell) }
}

fn plan_for(table: Table, moves: [Move], last: Int) -> List<Move> {
  proved require are_ready(table, moves) and 0 <= last < moves.size
  claim is_workable(table, result) and result.last() == moves[last]

  chosen = moves[last].needs + [last]
  plan = chosen.map(at => moves[at])
  proof needs_are_enough(table, moves, chosen, plan)
  plan
}

// A person looks at one line at a time for as long as that works, and only then at several.
fn easiest_move(table: Table, moves: [Move], found_by: Map<Cell, Int>) -> Move? {
  proved require are_ready(table, moves) and is_index(table, moves, found_by)
  claim if result is some(move) {
    is_next(table, moves, found_by, move)
  } else {
    every cell: Cell {
      if table.hides(cell) and table.leaks(cell) { found_by.has(cell) }
    }
  }

  single_lines = table.shape.lines().map(line => Group([line]))
  if easiest_with(table, moves, found_by, single_lines) is some(move) { return move }

  rest = table.showing(found_by.keys())
  groups = pinning_groups(rest)
  move = easiest_with(table, moves, found_by, groups)
  proof if move is none { none_are_left(table, found_by.keys(), rest, groups) }
  move
}

fn easiest_with(table: Table, moves: [Move], found_by: Map<Cell, Int>, groups: [Group]) -> Move? {
  proved require are_ready(table, moves) and is_index(table, moves, found_by)
  claim if result is some(move) {
    is_next(table, moves, found_by, move)
  } else {
    every group in groups { is_spent(table, found_by.keys(), group) }
  }

  options = groups.filter_map(group => move_with(table, moves, found_by, group))
  prove every move in options { is_next(table, moves, found_by, move) }
  options.min_by(move => {
    (move.needs.size, move.group.lines.size, move.deduction.is_forced_by_zero())
  })
}

// Returns none unless the group gives away a blank that isn't known yet.
fn move_with(table: Table, moves: [Move], found_by: Map<Cell, Int>, group: Group) -> Move? {
  proved require are_ready(table, moves) and is_index(table, moves, found_by)
  claim if result is some(move) {
    is_next(table, moves, found_by, move)
  } else {
    is_spent(table, found_by.keys(), group)
  }

  known = found_by.keys().filter(cell => group.bears_on(table.shape, cell))
  prove every cell in known { table.hides(cell) }
  above_zero = known.filter(cell => table.counts[cell] > 0)

  // A line that leaves nothing needs no help from the zeros that have been found on it.
  for tried, helpers in [above_zero, copy known] {
    invariant tried < 2 or is_spent(table, known, group)

    found = deduce_with(table, group, helpers) else continue
    if found.cells.all(cell => found_by.has(cell)) { return none }

    return Move { group, deduction: found, needs: needs_of(table, moves, found_by, helpers) }
  }

  none
}

fn deduce_with(table: Table, group: Group, helpers: [Cell]) -> Deduction? {
  claim if result is some(found) {
    group.isolates(table, found.cells) and every cell in 0..table.counts.size {
      if table.is_blank[cell] and group.bears_on(table.shape, cell) {
        found.cells.has(cell) != helpers.has(cell)
      }
    }
  } else {
    is_spent(table, helpers, group)
  }

  deduction.deduce(table.showing(helpers), group)
}

// The moves that found these blanks, and all that those rest on.
fn needs_of(table: Table, moves: [Move], found_by: Map<Cell, Int>, helpers: [Cell]) -> List<Int> {
  proved require are_ready(table, moves) and is_index(table, moves, found_by)
  proved require every cell in helpers { found_by.has(cell) }
  claim is_closed(moves, result) and every cell in helpers { result.has(found_by[cell]) }

  needs = helpers.flat_map(cell => moves[found_by[cell]].needs + [found_by[cell]])
  prove every cell in helpers { needs.has(found_by[cell]) }
  prove every cell in helpers {
    every need in moves[found_by[cell]].needs { needs.has(need) }
  }

  prove every at in needs {
    any cell in helpers { at == found_by[cell] or moves[found_by[cell]].needs.has(at) }
  }

  prove every at in needs {
    0 <= at < moves.size and every need in moves[at].needs { needs.has(need) }
  }

  in_order(needs)
}

fn in_order(positions: [Int]) -> List<Int> {
  claim every at: Int { result.has(at) == positions.has(at) }
  claim every later, at in result {
    every earlier in 0..later { result[earlier] <= at }
  }

  Set.of(positions).keys().sorted()
}

// Wherever the search for a twin gets stuck, the lines that it reached are worth trying together.
pub fn pinning_groups(table: Table) -> List<Group> {
  // So if anything leaks, there's a deduction to be made.
  claim if has_leak(table) {
    any group in result { gives_any_away(table, group) }
  }

  var groups = List<Group>()
  blanks = table.blanks()
  for at, cell in blanks {
    invariant every done in blanks[..at] { is_covered(table, groups, done) }

    for tried, nudge in Nudge.all {
      invariant tried == 0 or is_covered(table, groups, cell)

      if nudge == :down and table.counts[cell] == 0 { continue }
      :pinned_by(lines) = twin.search(table, cell, nudge) else continue
      group = Group(lines)
      prove if nudge == :up and is_first_to_fall(table, cell) { group.gives_away(table, cell) } by {
        falls_when_pinned(table, cell, group)
      }

      groups.push(group)
      groups.push(the_rest(table, lines))
    }
  }

  groups
}

// The other lines that have blanks say the same from the far side, and may need fewer steps first.
fn the_rest(table: Table, lines: [Line]) -> Group {
  var rest = List<Line>()
  for line in table.shape.lines() {
    if lines.has(line) or rest.has(line) or table.blanks_on(line).is_empty() { continue }
    rest.push(line)
  }

  Group(rest)
}

pub spec fn has_leak(table: Table) -> Bool {
  any cell in 0..table.counts.size { table.is_blank[cell] and table.leaks(cell) }
}

pub spec fn gives_any_away(table: Table, group: Group) -> Bool {
  any cell in 0..table.counts.size { group.gives_away(table, cell) }
}
