// Why the search for a repair misses none that's smaller.
part of repair

// The table would be faultless with `extras` hidden.
spec fn leaves_no_fault(table: Table, to_widen: [Cell], extras: [Cell]) -> Bool {
  every repaired: Table {
    if is_hiding(table, extras, repaired) { is_faultless(repaired, to_widen) }
  }
}

spec fn is_hiding(table: Table, extras: [Cell], repaired: Table) -> Bool {
  repaired.shape == table.shape
    and repaired.counts == table.counts
    and every cell in 0..table.counts.size {
      repaired.is_blank[cell] == (table.is_blank[cell] or extras.has(cell))
    }
}

// Every widening repair relies on an extra cell in this line.
spec fn has_to_mend(table: Table, to_widen: [Cell], line: Line) -> Bool {
  every repaired: Table {
    if is_widening_repair(table, to_widen, repaired) { is_mended(table, repaired, line) }
  }
}

// A repair hides this cell to some purpose, since a reader can't work it out.
spec fn relies_on(table: Table, repaired: Table, cell: Cell) -> Bool {
  is_extra(table, repaired, cell) and not repaired.leaks(cell)
}

// These cells are published, and every widening repair hides one of them.
spec fn is_shortlist(table: Table, to_widen: [Cell], cells: [Cell]) -> Bool {
  are_published(table, cells) and needs_one_of(table, to_widen, cells)
}

spec fn needs_one_of(table: Table, to_widen: [Cell], cells: [Cell]) -> Bool {
  every repaired: Table {
    if is_widening_repair(table, to_widen, repaired) {
      any cell in cells { relies_on(table, repaired, cell) }
    }
  }
}

// Every widening repair that relies on this cell is over the budget.
spec fn is_no_help(table: Table, to_widen: [Cell], cell: Cell, budget: Int) -> Bool {
  every repaired: Table {
    if is_widening_repair(table, to_widen, repaired) and relies_on(table, repaired, cell) {
      cost(table, repaired) > budget
    }
  }
}

// A repair with no extra cell would be the table itself.
proof fn takes_a_cell(table: Table, to_widen: [Cell]) {
  require not is_faultless(table, to_widen)
  claim needs_at_least(table, to_widen, 1)

  prove every repaired: Table {
    if is_widening_repair(table, to_widen, repaired) { cost(table, repaired) >= 1 }
  } by {
    prove any cell in 0..table.counts.size { is_extra(table, repaired, cell) }
  }
}

proof fn takes_another(table: Table, to_widen: [Cell], unmet: [Cell], cell: Cell) {
  require needs_one_of(table, to_widen, unmet) and not unmet.has(cell)
  claim is_no_help(table, to_widen, cell, 1)

  prove every repaired: Table {
    if is_widening_repair(table, to_widen, repaired) and relies_on(table, repaired, cell) {
      cost(table, repaired) > 1
    }
  } by {
    cells = range_list(0, table.counts.size)
    prove any other in 0..table.counts.size { other != cell and is_extra(table, repaired, other) }
    count_differs_at(
      cells,
      cell,
      other => is_extra(table, repaired, other),
      other => other != cell and is_extra(table, repaired, other),
    )
  }
}

proof fn costs_one_more(table: Table, to_widen: [Cell], wider: Table, cell: Cell, budget: Int) {
  require are_published(table, [cell])
    and is_hiding(table, [cell], wider)
    and needs_at_least(wider, to_widen, budget)
  claim is_no_help(table, to_widen, cell, budget)

  prove every repaired: Table {
    if is_widening_repair(table, to_widen, repaired) and relies_on(table, repaired, cell) {
      cost(table, repaired) > budget
    }
  } by {
    prove is_widening_repair(wider, to_widen, repaired)
  }
}

// A group goes on giving its blank away, until another cell that it bears on is in doubt.
proof fn needs_partners(table: Table, group: Group) {
  require gives_any_away(table, group)
  claim every repaired: Table {
    if is_repair(table, repaired) { has_partner(table, repaired, group) }
  } by {
    prove every cell in 0..table.counts.size {
      if group.gives_away(table, cell) and not has_partner(table, repaired, group) {
        repaired.leaks(cell)
      }
    } by {
      still_leaks(table, repaired, group, cell)
    }
  }
}

spec fn has_partner(table: Table, repaired: Table, group: Group) -> Bool {
  any other in 0..table.counts.size {
    group.bears_on(table.shape, other) and relies_on(table, repaired, other)
  }
}

proof fn still_leaks(table: Table, repaired: Table, group: Group, cell: Cell) {
  require repaired.shape == table.shape and repaired.counts == table.counts
  require group.gives_away(table, cell) and not has_partner(table, repaired, group)
  claim repaired.leaks(cell)

  prove every counts: List<Int> {
    if repaired.fits(counts) { counts[cell] == table.counts[cell] }
  } by {
    balance.cannot_shift_together(repaired, group.lines, counts, cell)
  }
}

proof fn weak_lines_need_mending(table: Table, to_widen: [Cell], line: Line) {
  require every cell in to_widen { table.hides(cell) }

  spec is_starved = table.shape.sum_along(line, table.hidden_counts()) <= 2
    and any cell in to_widen { table.shape.is_on(cell, line) }
  claim if gives_any_away(table, Group([line])) or is_starved { has_to_mend(table, to_widen, line) }

  if gives_any_away(table, Group([line])) {
    needs_partners(table, Group([line]))
  } else if is_starved {
    prove every repaired: Table {
      if is_widening_repair(table, to_widen, repaired) { is_mended(table, repaired, line) }
    } by {
      prove every cell in to_widen {
        if table.shape.is_on(cell, line) and not is_mended(table, repaired, line) {
          repaired.is_tight(cell)
        }
      } by {
        stays_under_leftover(table, repaired, line, cell)
      }
    }
  }
}

// Until a line is mended, none of its blanks can be more than it leaves for them all.
proof fn stays_under_leftover(table: Table, repaired: Table, line: Line, cell: Cell) {
  require repaired.shape == table.shape and repaired.counts == table.counts
  require table.hides(cell)
    and table.shape.is_on(cell, line)
    and not is_mended(table, repaired, line)
  claim every counts: List<Int> {
    if repaired.fits(counts) {
      counts[cell] <= table.shape.sum_along(line, table.hidden_counts())
    }
  } by {
    cells = range_list(0, table.shape.size())
    prove every other in cells {
      if table.shape.is_on(other, line) and not table.is_blank[other] {
        counts[other] == table.counts[other]
      }
    }

    in_blanks = cells.sum(other => if table.shape.is_on(other, line) and table.hides(other) {
      counts.get(other) else 0
    } else {
      0
    })

    prove counts[cell] <= in_blanks
    prove table.shape.sum_along(line, counts) - in_blanks
      == table.shape.sum_along(line, table.counts)
        - table.shape.sum_along(line, table.hidden_counts())
  }
}

proof fn one_for_each_line(table: Table, to_widen: [Cell], lines: [Line]) {
  require has_no_repeats(lines) and every line in lines { has_to_mend(table, to_widen, line) }
  claim needs_at_least(table, to_widen, lines.count(line => line.is_row()))
  claim needs_at_least(table, to_widen, lines.count(line => not line.is_row()))

  prove every repaired: Table {
    if is_widening_repair(table, to_widen, repaired) {
      cost(table, repaired) >= lines.count(line => line.is_row())
        and cost(table, repaired) >= lines.count(line => not line.is_row())
    }
  } by {
    mends_one_each(table, repaired, lines, true)
    mends_one_each(table, repaired, lines, false)
  }
}

spec fn is_mended(table: Table, repaired: Table, line: Line) -> Bool {
  any cell in 0..table.counts.size {
    table.shape.is_on(cell, line) and relies_on(table, repaired, cell)
  }
}

// Lines that run the same way share no cell, so each of them takes an extra cell of its own.
proof fn mends_one_each(table: Table, repaired: Table, lines: [Line], in_rows: Bool) {
  require has_no_repeats(lines) and every line in lines { is_mended(table, repaired, line) }
  claim lines.count(line => line.is_row() == in_rows) <= extras_on(table, repaired, lines, in_rows)

  if lines.last() is some(last) {
    rest = lines[..lines.size - 1]
    mends_one_each(table, repaired, rest, in_rows)
    prove not rest.has(last)
    prove every line: Line { lines.has(line) == (rest.has(line) or line == last) }
    prove extras_on(table, repaired, lines, in_rows)
      == extras_on(table, repaired, rest, in_rows) + extras_on(table, repaired, [last], in_rows)
    prove if last.is_row() == in_rows { extras_on(table, repaired, [last], in_rows) >= 1 }
  }
}

spec fn extras_on(table: Table, repaired: Table, lines: [Line], in_rows: Bool) -> Int {
  range_list(0, table.counts.size).count(cell => {
    line = if in_rows { table.shape.row_of(cell) } else { table.shape.column_of(cell) }
    is_extra(table, repaired, cell) and lines.has(line)
  })
}

// A list can't hide more cells than it has.
pub proof fn hides_no_more(size: Int, cells: [Cell]) {
  require size >= 0
  claim range_list(0, size).count(cell => cells.has(cell)) <= cells.size

  pigeonhole(range_list(0, size).filter(cell => cells.has(cell)), cell => cell, cells)
}

// Hiding more never gives more away.
pub proof fn hiding_all_is_best(table: Table, hidden: Table) {
  require hidden.shape == table.shape and hidden.counts == table.counts
  require every cell in 0..table.counts.size { hidden.is_blank[cell] }
  claim every repaired: Table {
    if is_repair(table, repaired) { protects(table, hidden) }
  }
}
