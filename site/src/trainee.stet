// The drill on show, and what each of her presses does to it.
import ./attention
import ./drill { Drill, Stake }
import ./level { Level }
import ./names { Names }
import ./save
import ./shape { Cell }
import ./wording

pub live round = save.current.round
pub live progress = save.current.progress
pub live has_last_table = save.current.last is not none
pub live labels = Names(@round.seed)

pub fn cell_name(cell: Cell) -> Text { names.of_cell(@round.table.shape, cell) }

pub fn cell_names(cells: [Cell]) -> Text { wording.cell_names(@round.table.shape, cells) }

pub fn toggle_mark(cell: Cell) { save.change(drill => drill.round.toggle_mark(cell)) }

pub fn hand_in() { save.change(drill => drill.hand_in()) }

pub fn review() { save.change(drill => drill.round.review()) }

pub fn protect() { save.change(drill => drill.round.protect()) }

pub fn toggle_extra(cell: Cell) { save.change(drill => drill.round.toggle_extra(cell)) }

pub fn check_repair() { save.change(drill => drill.check_repair()) }

pub fn deal() {
  seed = new_seed()
  save.change(drill => drill.deal(seed))
  attention.show_sheet()
}

pub fn go_back() {
  save.change(drill => drill.go_back())
  attention.show_sheet()
}

// Returns what's at stake if that's more than she has given up, and then doesn't jump.
pub fn jump_to(rank: Level, given_up: [Stake]) -> List<Stake>? {
  seed = new_seed()
  save.change(drill => drill.jump_to(rank, seed, given_up)) catch refusal { return refusal.stakes }
  none
}

pub fn start_over() {
  save.overwrite(Drill(new_seed()))
  attention.focus_instructions()
  attention.show_sheet()
}

fn new_seed() -> u32 { u32(Random.below(1 << 32)) }
