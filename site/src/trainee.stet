// The saved drill, and the changes that the page can make to it.
import storage
import ./audit
import ./drill { Drill }
import ./level { Level }
import ./names { Names }
import ./repair
import ./shape { Cell }

// Everyone's first table is the same, so that it survives a reload before anything is saved.
const first_seed: u32 = 3

live saved = storage.slot("drill", Drill(first_seed))

pub live round = @saved.value.round
pub live progress = @saved.value.progress
pub live labels = Names(@round.seed)

live dealt = @round.table
live is_repairing = @round.is_repairing()

// The verdicts are on the table as it was dealt, until she has a repair checked.
live judged = if @round.stage == :repair_checked { @round.published() } else { @dealt }
pub live findings = audit.audit(@judged)

// The leaks among the original blanks, which leaves out any extra cells that she has hidden.
pub live open_leaks = @findings.filter(finding => finding.is_leak() and @dealt.hides(finding.cell))

pub live is_accepted =
  @round.stage == :repair_checked and repair.closes_all_leaks(@dealt, @round.extras)

pub live smallest_repair: List<Cell>? = if @is_repairing { repair.smallest(@dealt) } else { none }

pub fn cell_name(cell: Cell) -> Text { names.of_cell(@dealt.shape, cell) }

pub fn toggle_mark(cell: Cell) { @saved.change(drill => drill.round.toggle_mark(cell)) }

pub fn hand_in() { @saved.change(drill => drill.hand_in()) }

pub fn review() { @saved.change(drill => drill.round.review()) }

pub fn protect() { @saved.change(drill => drill.round.protect()) }

pub fn toggle_extra(cell: Cell) { @saved.change(drill => drill.round.toggle_extra(cell)) }

pub fn check_repair() { @saved.change(drill => drill.round.check_repair()) }

pub fn deal() {
  seed = new_seed()
  @saved.change(drill => drill.deal(seed))
  show_sheet()
}

pub fn jump_to(rank: Level) {
  seed = new_seed()
  @saved.change(drill => drill.jump_to(rank, seed))
}

pub fn start_over() {
  @saved.set(Drill(new_seed()))

  // Her button goes with the record, and the panel isn't round it to catch the focus.
  Window.focus("parts-panel")
  show_sheet()
}

// On a phone, the button that was pressed may be a screen below the new table.
fn show_sheet() { Window.scroll_into_view("sheet") }

fn new_seed() -> u32 { u32(Random.below(1 << 32)) }
