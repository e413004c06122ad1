// Finds a short way to each leak. It only proposes steps, and `audit` carries them out.
import ./balance
import ./deduction { Deduction, Group }
import ./shape { Cell, Line }
import ./table { Table }
import ./twin { Nudge }

// `needs` has the positions of all the earlier moves that this one rests on.
data Move { group: Group, deduction: Deduction, needs: List<Int> }

// For each blank that can be worked out, the groups of lines to use, in order.
pub fn plans(table: Table) -> Map<Cell, List<Group>> {
  var moves = List<Move>(), found_by = Map<Cell, Int>()
  loop {
    move = easiest_move(table, moves, found_by) else break
    for cell in move.deduction.cells { _ = found_by.get_or_insert(cell, moves.size) }
    moves.push(move)
  }

  Map.of(found_by.keys(), cell => {
    last = found_by[cell]
    (cell, (moves[last].needs + [last]).map(at => moves[at].group))
  })
}

// A person looks at one line at a time for as long as that works, and only then at several.
fn easiest_move(table: Table, moves: [Move], found_by: Map<Cell, Int>) -> Move? {
  single_lines = table.shape.lines().map(line => Group([line]))
  var options = single_lines.filter_map(group => move_with(table, moves, found_by, group))
  if options.is_empty() {
    groups = pinning_groups(table.showing(found_by.keys()))
    options = groups.filter_map(group => move_with(table, moves, found_by, group))
  }

  options.min_by(move => {
    (move.needs.size, move.group.lines.size, move.deduction.is_forced_by_zero())
  })
}

// Returns none unless the group gives away a blank that isn't known yet.
fn move_with(table: Table, moves: [Move], found_by: Map<Cell, Int>, group: Group) -> Move? {
  known = found_by.keys().filter(cell => group.bears_on(table.shape, cell))

  // A line that leaves nothing needs no help from the zeros that have been found on it.
  for helpers in [known.filter(cell => table.counts[cell] > 0), copy known] {
    found = deduction.deduce(table.showing(helpers), group) else continue
    if found.cells.all(cell => found_by.has(cell)) { return none }

    needs = helpers.flat_map(cell => moves[found_by[cell]].needs + [found_by[cell]])
    return Move { group, deduction: found, needs: Set.of(needs).keys().sorted() }
  }

  none
}

// Wherever the search for a twin gets stuck, the lines that it reached are worth trying together.
pub fn pinning_groups(table: Table) -> List<Group> {
  // So if anything leaks, there's a deduction to be made.
  claim if has_leak(table) {
    any group in result { gives_any_away(table, group) }
  }

  var groups = List<Group>()
  blanks = table.blanks()
  for at, cell in blanks {
    invariant every done in blanks[..at] { is_covered(table, groups, done) }

    for tried, nudge in Nudge.all {
      invariant every done in blanks[..at] { is_covered(table, groups, done) }
      invariant tried == 0 or is_covered(table, groups, cell)

      if nudge == :down and table.counts[cell] == 0 { continue }
      :pinned_by(lines) = twin.search(table, cell, nudge) else continue
      group = Group(lines)
      prove if nudge == :up and is_first_to_fall(table, cell) { group.gives_away(table, cell) } by {
        falls_when_pinned(table, cell, group)
      }

      groups.push(group)
      groups.push(the_rest(table, lines))
    }
  }

  groups
}

// The other lines that have blanks say the same from the far side, and may need fewer steps first.
fn the_rest(table: Table, lines: [Line]) -> Group {
  var rest = List<Line>()
  for line in table.shape.lines() {
    if lines.has(line) or rest.has(line) or table.blanks_on(line).is_empty() { continue }
    rest.push(line)
  }

  Group(rest)
}

pub spec fn has_leak(table: Table) -> Bool {
  any cell in 0..table.counts.size { table.is_blank[cell] and table.leaks(cell) }
}

pub spec fn gives_any_away(table: Table, group: Group) -> Bool {
  any cell in 0..table.counts.size { group.gives_away(table, cell) }
}

// A zero that leaks can be found in one step. So can any other leak, once those are gone.
spec fn is_first_to_fall(table: Table, cell: Cell) -> Bool {
  table.hides(cell)
    and table.leaks(cell)
    and (table.counts[cell] == 0 or every zero in 0..table.counts.size {
      not (table.is_blank[zero] and table.counts[zero] == 0 and table.leaks(zero))
    })
}

spec fn is_covered(table: Table, groups: [Group], cell: Cell) -> Bool {
  if is_first_to_fall(table, cell) {
    any group in groups { group.gives_away(table, cell) }
  }
}

// The other blanks that the group bears on are zeros, which could rise only if this one fell.
proof fn falls_when_pinned(table: Table, cell: Cell, group: Group) {
  require is_first_to_fall(table, cell) and twin.pins(table, cell, :up, group.lines)
  claim group.gives_away(table, cell)

  prove every other in 0..table.counts.size {
    if other != cell and table.is_blank[other] and group.bears_on(table.shape, other) {
      table.counts[other] == 0 and group.lines.has(table.shape.column_of(other))
    }
  }

  prove every other in 0..table.counts.size {
    if other != cell and table.is_blank[other] and group.bears_on(table.shape, other) {
      table.leaks(other)
    }
  } by {
    prove every counts: List<Int> {
      if table.fits(counts) { counts[other] == 0 }
    } by {
      balance.cannot_shift_up(table, group.lines, counts, other)
    }
  }
}
