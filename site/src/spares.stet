// A table for each level and kind, to deal if the generator has no luck. They're its own tables for
// seed 0, written out, and its tests check that each one still suits its level and kind.
import ./audit { Kind }
import ./level { Level }
import ./table { Table }

const text: Str = embed "spares.txt"

const tables: List<List<Table>> =
  List.filled_by(level.top, below => Kind.all.map(focus => look_up(below + 1, focus)))

pub fn spare(rank: Level, focus: Kind) -> Table { tables[rank - 1][Int(focus)] }

// This runs only in the build.
fn look_up(rank: Level, focus: Kind) -> Table {
  (_, some(rest)) = text.cut_text("level {rank}, {focus.name}\n") else panic("a spare is missing")
  (rows, _) = rest.cut_text("\n\n")
  counts = rows.words().list().map(word => word.to_int() else panic("not a count"))
  Table(level.shape(rank), counts, counts.map(count => count < 10))
}
