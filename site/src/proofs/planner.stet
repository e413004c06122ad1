// Why the planner finds every leak, and why each of its plans can be carried out.
part of planner

// A zero that leaks can be found in one step. So can any other leak, once those are gone.
spec fn is_first_to_fall(table: Table, cell: Cell) -> Bool {
  table.hides(cell)
    and table.leaks(cell)
    and (table.counts[cell] == 0 or every zero in 0..table.counts.size {
      not (table.is_blank[zero] and table.counts[zero] == 0 and table.leaks(zero))
    })
}

spec fn is_covered(table: Table, groups: [Group], cell: Cell) -> Bool {
  if is_first_to_fall(table, cell) {
    any group in groups { group.gives_away(table, cell) }
  }
}

// The other blanks that the group bears on are zeros, which could rise only if this one fell.
proof fn falls_when_pinned(table: Table, cell: Cell, group: Group) {
  require is_first_to_fall(table, cell) and twin.pins(table, cell, :up, group.lines)
  claim group.gives_away(table, cell)

  prove every other in 0..table.counts.size {
    if other != cell and table.is_blank[other] and group.bears_on(table.shape, other) {
      table.counts[other] == 0 and group.lines.has(table.shape.column_of(other))
    }
  }

  prove every other in 0..table.counts.size {
    if other != cell and table.is_blank[other] and group.bears_on(table.shape, other) {
      table.leaks(other)
    }
  } by {
    prove every counts: List<Int> {
      if table.fits(counts) { counts[other] == 0 }
    } by {
      balance.cannot_shift_up(table, group.lines, counts, other)
    }
  }
}

spec fn are_ready(table: Table, moves: [Move]) -> Bool {
  every at, move in moves {
    is_ready(table, moves, move) and every need in move.needs { need < at }
  }
}

// The move can be made once those that it needs have been.
spec fn is_ready(table: Table, moves: [Move], move: Move) -> Bool {
  move.group.isolates(table, move.deduction.cells)
    and is_closed(moves, move.needs)
    and every cell in 0..table.counts.size {
      if table.is_blank[cell] and move.group.bears_on(table.shape, cell) {
        move.deduction.cells.has(cell)
          or any need in move.needs { moves[need].deduction.cells.has(cell) }
      }
    }
}

// The move can be made now, and finds something new.
spec fn is_next(table: Table, moves: [Move], found_by: Map<Cell, Int>, move: Move) -> Bool {
  is_ready(table, moves, move) and any cell in move.deduction.cells { not found_by.has(cell) }
}

// These moves are in order, and need no others.
spec fn is_closed(moves: [Move], chosen: [Int]) -> Bool {
  every later, at in chosen {
    0 <= at < moves.size
      and every earlier in 0..later { chosen[earlier] <= at }
      and every need in moves[at].needs { chosen.has(need) }
  }
}

spec fn is_index(table: Table, moves: [Move], found_by: Map<Cell, Int>) -> Bool {
  every cell, at in found_by {
    table.hides(cell) and 0 <= at < moves.size and moves[at].deduction.cells.has(cell)
  }
}

// The group gives this blank away, once those in `known` are filled in.
spec fn opens(table: Table, known: [Cell], group: Group, cell: Cell) -> Bool {
  is_unknown(table, known, group, cell) and every other in 0..table.counts.size {
    if is_unknown(table, known, group, other) { group.can_pair(table, cell, other) }
  }
}

spec fn is_spent(table: Table, known: [Cell], group: Group) -> Bool {
  every cell in 0..table.counts.size { not opens(table, known, group, cell) }
}

spec fn is_unknown(table: Table, known: [Cell], group: Group, cell: Cell) -> Bool {
  table.hides(cell) and group.bears_on(table.shape, cell) and not known.has(cell)
}

proof fn stay_ready(table: Table, moves: [Move], move: Move) {
  require are_ready(table, moves) and is_ready(table, moves, move)
  claim are_ready(table, moves + [move])
}

proof fn needs_are_enough(table: Table, moves: [Move], chosen: [Int], plan: [Move]) {
  require are_ready(table, moves) and is_closed(moves, chosen)
  require plan.size == chosen.size and every at, move in plan { identical(move, moves[chosen[at]]) }
  claim is_workable(table, plan)
}

proof fn none_are_left(table: Table, known: [Cell], rest: Table, groups: [Group]) {
  require rest.shape == table.shape and rest.counts == table.counts
  require every cell in 0..table.counts.size {
    rest.is_blank[cell] == (table.is_blank[cell] and not known.has(cell))
  }

  require if has_leak(rest) {
    any group in groups { gives_any_away(rest, group) }
  }

  require every group in groups { is_spent(table, known, group) }
  claim every cell in 0..table.counts.size {
    if table.is_blank[cell] and table.leaks(cell) { known.has(cell) }
  }

  // A leak that wasn't known would still leak in `rest`, and then some group wouldn't be spent.
  prove not has_leak(rest)
}
