// Tables for the tests, each small enough to work out by hand.
import ./shape { Shape }
import ./table { Table }

// Reads rows such as "[2] 15 [0]", in which a count in brackets is blank.
pub fn table_of(rows: [Str]) -> Table {
  var counts = List<Int>(), is_blank = List<Bool>()
  for row in rows {
    for word in row.words() {
      counts.push(word.replace("[", "").replace("]", "").to_int() else panic("not a count"))
      is_blank.push(word.starts_with("["))
    }
  }

  Table(Shape { rows: rows.size, columns: counts.size / rows.size }, counts, is_blank)
}

// C3 is alone in its row, and then gives away C2. The square of four is safe.
pub fn chain() -> Table {
  table_of([
    "[2] [3]  20",
    "[4] [1] [5]",
    " 11  12 [6]",
  ])
}
