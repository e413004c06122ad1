// Tables for the tests, each small enough to work out by hand.
import ./shape { Shape }
import ./table { Table }

// Reads rows such as "[2] 15 [0]", in which a count in brackets is blank.
pub fn table_of(rows: [Str]) -> Table {
  var counts = List<Int>(), is_blank = List<Bool>()
  for row in rows {
    for word in row.words() {
      counts.push(word.replace("[", "").replace("]", "").to_int() else panic("not a count"))
      is_blank.push(word.starts_with("["))
    }
  }

  Table(Shape { rows: rows.size, columns: counts.size / rows.size }, counts, is_blank)
}

// C3 is alone in its row, and then gives away C2. The square of four is safe.
pub fn chain() -> Table {
  table_of([
    "[2] [3]  20",
    "[4] [1] [5]",
    " 11  12 [6]",
  ])
}

// No blank is alone, but the top row leaves nothing for its two, and so all four leak.
pub fn zeros() -> Table {
  table_of([
    "[0] [0] 20",
    "[4] [1] 15",
    " 11  12 16",
  ])
}

// These zeros are safe, since both can go up while the other two blanks go down.
pub fn safe_zeros() -> Table {
  table_of([
    "[0] [3] 20",
    "[4] [0] 15",
    " 11  12 16",
  ])
}

// No line has a lone blank or leaves nothing, but C2 is all that joins two safe squares.
pub fn bridge() -> Table {
  table_of([
    "[1] [2]  20  21",
    "[3] [4] [5]  22",
    " 23  24 [6] [7]",
    " 25  26 [1] [2]",
  ])
}

// Two zeros join the squares. They could only change in opposite ways, and neither can go down.
pub fn zero_bridge() -> Table {
  table_of([
    "[1] [2]  20 [0]",
    "[3] [4] [0]  22",
    " 23  24 [6] [7]",
    " 25  26 [1] [2]",
  ])
}

// Only C2 leaks. The square beside it is narrow, and the one below it is just wide enough.
pub fn narrow_square() -> Table {
  table_of([
    "[1] [2]  20  21",
    "[1] [1] [5]  22",
    " 23  24 [6] [7]",
    " 25  26 [1] [2]",
  ])
}

// The ranges here have hundreds of millions of numbers in them.
pub fn vast() -> Table {
  table_of([
    "[400000000] [300000000]  20",
    "[200000000] [100000000] [5]",
    "         11          12 [6]",
  ])
}

// One cell closes the leaks, but it takes two to widen the square at the bottom right.
pub fn two_to_widen() -> Table {
  table_of([
    "[6] [6]  12  13",
    "[1]  15 [1] [1]",
    " 18  19 [2] [1]",
  ])
}

// The top row's total is 2, so its blanks are narrow whatever is hidden.
pub fn small_row() -> Table {
  table_of([
    "[1] [0] [1]",
    "[4] [3]  15",
    " 11  12  16",
  ])
}
