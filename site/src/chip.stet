// A blank's name in a list, as a button that shows its evidence.
import ./shape { Cell }
import ./trainee
import ./viewing

pub view Chip(cell: Cell) {
  <button class="small" aria-pressed={viewing.is_on_show(cell)} on.click={viewing.look_at(cell)}>
    {trainee.cell_name(cell)}
  </button>
}
