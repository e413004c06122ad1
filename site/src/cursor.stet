// The sheet is one stop for the Tab key, and the arrow keys move among its counts and totals.
import widgets/list_keys
import ./shape { Shape }

// The totals are one row and one column past the counts.
pub data Place { row: Size, column: Size }

pub fn Place.id(self) -> HtmlName { "place-{@row}-{@column}" }

// Returns none if the key isn't one that moves.
pub fn Place.after(self, key: Str, layout: Shape) -> Place? {
  // The grand total, in the last corner, isn't a button.
  if list_keys.move_for(key, :row) is some(move) {
    count = layout.columns + (if @row < layout.rows { 1 } else { 0 })
    return Place {
      ..self,
      column: try list_keys.item_after(move, @column, count, :stop, _ => true),
    }
  }

  move = try list_keys.move_for(key, :column)
  count = layout.rows + (if @column < layout.columns { 1 } else { 0 })
  Place { ..self, row: try list_keys.item_after(move, @row, count, :stop, _ => true) }
}
