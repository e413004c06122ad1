// A table that's being invented, and the patterns of blanks that can be planted in it.
//
// Think of each blank as joining its row to its column. The blanks in a loop protect each other,
// and those on a path with a loose end unravel from that end.
import random { Rng }
import ./shape { Line, Shape }
import ./table { Table }

// A blank stays under the least published count even in a twin, which is one away.
const largest_blank = 8
const least_published = 10

// A pattern needed a row or a column, and they had all been used.
pub data OutOfLines {}

pub type Draft {
  shape: Shape,
  counts: List<Int>,
  is_blank: List<Bool>,
  unused: List<Line>,
  pub rng: Rng,
}

pub fn Draft.new(shape: Shape, seed: u64) -> Draft {
  var rng = random.new(seed), unused = shape.lines()
  rng.shuffle(edit unused)

  // Some places are larger than others and some answers more common, as in a real census.
  row_sizes = List.filled_by(shape.rows, _ => rng.between(2, 8))
  column_sizes = List.filled_by(shape.columns, _ => rng.between(1, 8))
  counts = shape.cells().map(cell => {
    usual = row_sizes[shape.row_index(cell)] * column_sizes[shape.column_index(cell)]
    least_published + usual + rng.below(12)
  })

  Draft { shape, counts, is_blank: List.filled(shape.size(), false), unused, rng }
}

pub fn Draft.table(self) -> Table { Table(@shape, @counts, @is_blank) }

pub fn Draft.pick(edit self, lines: [Line]) -> Line { lines[@rng.below(lines.size)] }

// Picks one of `lines` that crosses `line`.
pub fn Draft.pick_across(edit self, line: Line, lines: [Line]) -> Line {
  @pick(lines.filter(other => other.is_row() != line.is_row()))
}

// Blanks the cell where two lines cross.
pub fn Draft.join(edit self, a: Line, b: Line, is_zero: Bool = false) {
  cell =
    @shape.cells_on(a).first_where(cell => @shape.is_on(cell, b)) else panic("lines are parallel")
  @is_blank[cell] = true
  @counts[cell] = if is_zero { 0 } else { @rng.between(1, largest_blank) }
}

// Joins an unused line to `from`, and returns it.
pub fn Draft.branch(edit self, from: Line, is_zero: Bool = false) -> Line {
  at = @unused.find_where(line => line.is_row() != from.is_row()) else fail OutOfLines {}
  next = @unused.remove(at)
  @join(from, next, is_zero: is_zero)
  next
}

// Plants a path of `length` blanks, and returns its lines, beginning with `from`.
pub fn Draft.plant_path(edit self, from: Line, length: Int) -> List<Line> {
  var lines: List<Line> = [from]
  for at in 0..length { lines.push(@branch(lines[at])) }

  lines
}

// Plants a loop of four or six safe blanks, and returns its lines. It often has one zero, so that a
// zero alone is no sign of a leak.
pub fn Draft.plant_loop(edit self) -> List<Line> {
  first = @unused.pop() else fail OutOfLines {}
  length = if @rng.chance(0.5) { 3 } else { 5 }
  lines = @plant_path(first, length)
  is_zero = @rng.chance(0.4)
  @join(lines[length], first, is_zero: is_zero)
  lines
}
