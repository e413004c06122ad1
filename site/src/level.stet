// How hard the tables get.
import ./shape { Shape }

pub const top = 6

pub type Level = Int where 1 <= it <= top

// How many steps it takes to reach the deepest leak in a table.
pub fn steps(level: Level) -> Int { level + 1 }

// From here on, some leaks show only when several rows are set against several columns.
pub fn has_groups(level: Level) -> Bool { level >= 5 }

pub table shape(level: Level) -> Shape {
  1    => Shape { rows: 4, columns: 4 }
  2    => Shape { rows: 5, columns: 4 }
  3    => Shape { rows: 5, columns: 5 }
  4    => Shape { rows: 6, columns: 6 }
  5    => Shape { rows: 7, columns: 7 }
  else => Shape { rows: 8, columns: 7 }
}
