// Puts lists, ranges and a demonstration's steps into words and sums.
import ./audit { Kind, Step }
import ./names { Names }
import ./range { Range }
import ./shape { Cell, Line, Shape }

pub table kind_name(kind: Kind) -> Str {
  :lone  => "Lone blank"
  :chain => "Chained subtraction"
  :zero  => "Forced by zero"
}

// Such as "this, that and the other".
pub fn in_a_list(items: [Text]) -> Text {
  last = items.last() else return ""
  if items.size == 1 { last } else { "{items[..items.size - 1].join(", ")} and {last}" }
}

// Such as "A1, B2 and C3".
pub fn cell_names(layout: Shape, cells: [Cell]) -> Text {
  in_a_list(cells.map(cell => names.of_cell(layout, cell)))
}

// Such as "6 to 13", or a leak's one number.
pub fn span(range: Range) -> Text {
  (least, greatest) = (range.least(), range.greatest())
  if least == greatest { "{least}" } else { "{least} to {greatest}" }
}

// `known` has the blanks that the earlier steps worked out.
pub fn sentence(step: Step, known: [Cell], labels: Names) -> Text {
  helpers = known.filter(cell => lines_of(step).any(line => step.before.shape.is_on(cell, line)))
  opening = if helpers.is_empty() {
    ""
  } else {
    "We now know {cell_names(step.before.shape, helpers.sorted())}. "
  }

  if step.deduction.added is [line] and step.deduction.taken.is_empty() {
    opening + about_one_line(step, labels.of(line), is_first: helpers.is_empty())
  } else {
    opening + about_a_group(step)
  }
}

fn about_one_line(step: Step, line: Str, is_first: Bool = true) -> Text {
  found = cell_names(step.before.shape, step.deduction.cells)
  if step.deduction.is_forced_by_zero() {
    "The {line}’s total is used up, which leaves nothing for {found}. {no_negatives(step)}"
  } else if is_first {
    "{found} is the only blank in the {line}, so the total gives it away."
  } else {
    "That makes {found} the last unknown in the {line}, so the total gives it away."
  }
}

fn about_a_group(step: Step) -> Text {
  (added, taken) = (step.deduction.added, step.deduction.taken)
  found = cell_names(step.before.shape, step.deduction.cells)
  ending = if step.deduction.is_forced_by_zero() {
    "Nothing is left for {found}. {no_negatives(step)}"
  } else {
    "Only {found} is left."
  }

  "The unknowns in {line_names(added)} add up to {leftover(step, added)}. "
    + "Those in {line_names(taken)} are all among them, and add up to {leftover(step, taken)}. {ending}"
}

fn no_negatives(step: Step) -> Text {
  "No count can be negative, so {if step.deduction.cells.size == 2 { "both" } else { "all" }} are 0."
}

// A number in a step's sum. `is_deduced` says that it came from an earlier step.
pub data Term { amount: Int, is_deduced: Bool = false }

// The first term, less all the others, is what the step's cells add up to.
pub fn terms(step: Step, known: [Cell]) -> List<Term> {
  (table, added, taken) = (step.before, step.deduction.added, step.deduction.taken)
  if added is [line] and taken.is_empty() {
    [Term { amount: table.total(line) }] + table.published_on(line).map(cell => {
      Term { amount: table.counts[cell], is_deduced: known.has(cell) }
    })
  } else {
    [Term { amount: leftover(step, added) }, Term { amount: leftover(step, taken) }]
  }
}

// Such as "A1 + B1".
pub fn unknowns(step: Step) -> Text {
  step.deduction.cells.map(cell => names.of_cell(step.before.shape, cell)).join(" + ")
}

fn lines_of(step: Step) -> List<Line> { step.deduction.added + step.deduction.taken }

fn leftover(step: Step, lines: [Line]) -> Int { lines.sum(line => step.before.leftover(line)) }

// Such as "rows 1 and 2".
fn line_names(lines: [Line]) -> Text {
  noun = if lines.all(line => line.is_row()) { "row" } else { "column" }
  "{noun}{if lines.size == 1 { "" } else { "s" }} {in_a_list(lines.map(line => names.of_line(line)).sorted())}"
}
