// A table that's being invented, and the patterns of blanks that can be planted in it.
//
// Think of each blank as joining its row to its column. The blanks in a loop protect each other,
// and those on a path with a loose end unravel from that end.
import random { Rng }
import ./balance { has_no_repeats }
import ./shape { Line, Shape }
import ./table { Table, largest_count }

// A blank stays under the least published count even in a twin, which is one away.
const largest_blank = 8
const least_published = 10

// A pattern needed a row or a column, and they had all been used.
pub data OutOfLines {}

pub type Draft {
  pub readonly shape: Shape,
  counts: List<Int>,
  is_blank: List<Bool>,
  unused: List<Line>,
  pub rng: Rng,
}
  claim @counts.size == @shape.size() and @is_blank.size == @shape.size()
  claim every cell, count in @counts {
    0 <= count <= largest_count and @is_blank[cell] == (count < 10)
  }
  claim has_no_repeats(@unused) and are_in(@shape, @unused)

pub fn Draft.new(shape: Shape, seed: u64) -> Draft {
  claim result.shape == shape

  var rng = random.new(seed), unused = shape.lines()
  spec in_order = unused
  rng.shuffle(edit unused)
  proof permutation_distinct(unused, in_order, line => line)

  // Some places are larger than others and some answers more common, as in a real census.
  row_sizes = List.filled_by(shape.rows, _ => rng.between(2, 8))
  column_sizes = List.filled_by(shape.columns, _ => rng.between(1, 8))
  counts = shape.cells().map(cell => {
    usual = row_sizes[shape.row_index(cell)] * column_sizes[shape.column_index(cell)]
    least_published + usual + rng.below(12)
  })

  Draft { shape, counts, is_blank: List.filled(shape.size(), false), unused, rng }
}

pub fn Draft.table(self) -> Table {
  claim result.shape == @shape and blanks_small_counts(result)

  Table(@shape, @counts, @is_blank)
}

// Every count under 10 is blank, and no other.
pub spec fn blanks_small_counts(table: Table) -> Bool {
  every cell, count in table.counts { table.is_blank[cell] == (count < 10) }
}

pub fn Draft.pick(edit self, lines: [Line]) -> Line {
  proved require not lines.is_empty()
  claim lines.has(result) and identical(self, Draft { ..old self, rng: @rng })

  lines[@rng.below(lines.size)]
}

// Picks one of `lines` that crosses `line`.
pub fn Draft.pick_across(edit self, line: Line, lines: [Line]) -> Line {
  proved require any other in lines { other.is_row() != line.is_row() }
  claim lines.has(result) and result.is_row() != line.is_row() and @shape == old @shape

  @pick(lines.filter(other => other.is_row() != line.is_row()))
}

// Blanks the cell where two lines cross.
pub fn Draft.join(edit self, a: Line, b: Line, is_zero: Bool = false) {
  proved require @shape.has_line(a) and @shape.has_line(b) and a.is_row() != b.is_row()
  claim @shape == old @shape and @unused == old @unused

  cell = match (a, b) {
    (:row(row), :column(column)) | (:column(column), :row(row)) => @shape.cell_at(row, column)
    else => never
  }

  @is_blank[cell] = true
  @counts[cell] = if is_zero { 0 } else { @rng.between(1, largest_blank) }
}

// Joins an unused line to `from`, and returns it.
pub fn Draft.branch(edit self, from: Line, is_zero: Bool = false) -> Line {
  proved require @shape.has_line(from)
  claim @shape == old @shape and every line in @unused { (old @unused).has(line) }
  claim if succeeds {
    result.is_row() != from.is_row()
      and @shape.has_line(result)
      and (old @unused).has(result)
      and not @unused.has(result)
  }

  at = @unused.find_where(line => line.is_row() != from.is_row()) else fail OutOfLines {}
  next = @unused.remove(at)
  @join(from, next, is_zero: is_zero)
  next
}

// Plants a path of `length` blanks, and returns its lines, beginning with `from`.
pub fn Draft.plant_path(edit self, from: Line, length: Int) -> List<Line> {
  proved require @shape.has_line(from) and length >= 0
  claim @shape == old @shape
  claim if succeeds { result.size == length + 1 and is_path(@shape, result) }
  claim if succeeds and not (old @unused).has(from) { has_no_repeats(result) }

  var lines: List<Line> = [from]
  for at in 0..length {
    invariant @shape == old @shape and lines.size == at + 1 and is_path(@shape, lines)
    invariant (old @unused).has(from)
      or (has_no_repeats(lines) and every line in lines { not @unused.has(line) })

    lines.push(@branch(lines[at]))
  }

  lines
}

// Plants a loop of four or six safe blanks, and returns its lines. It often has one zero, so that a
// zero alone is no sign of a leak.
pub fn Draft.plant_loop(edit self) -> List<Line> {
  claim @shape == old @shape
  claim if succeeds { is_loop(@shape, result) }

  first = @unused.pop() else fail OutOfLines {}
  length = if @rng.chance(0.5) { 3 } else { 5 }
  lines = @plant_path(first, length)
  is_zero = @rng.chance(0.4)
  @join(lines[length], lines[0], is_zero: is_zero)
  lines
}

pub spec fn are_in(shape: Shape, lines: [Line]) -> Bool {
  every line in lines { shape.has_line(line) }
}

// Rows and columns take turns.
pub spec fn is_path(shape: Shape, lines: [Line]) -> Bool {
  are_in(shape, lines)
    and every at in 1..lines.size { lines[at].is_row() != lines[at - 1].is_row() }
}

pub spec fn is_loop(shape: Shape, lines: [Line]) -> Bool {
  lines.size >= 4 and is_path(shape, lines) and has_no_repeats(lines)
}
