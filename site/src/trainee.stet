// The drill on show, and the changes that the page can make to it.
import ./audit
import ./drill { Drill, Stake }
import ./firmness
import ./level { Level }
import ./names { Names }
import ./range { Range }
import ./repair
import ./save
import ./shape { Cell }

pub live round = save.current.round
pub live progress = save.current.progress
pub live has_last_table = save.current.last is not none
pub live labels = Names(@round.seed)

live dealt = @round.table
live is_repairing = @round.is_repairing()

// The verdicts are on the table as it was dealt, until she has a repair checked.
live judged = if @round.stage == :repair_checked { @round.published() } else { @dealt }
pub live findings = audit.audit(@judged)
pub live ranges: List<Range> = if @round.stage == :spot { [] } else { range.of_blanks(@judged) }
pub live narrow = @ranges.filter(range => range.is_narrow()).map(range => range.cell)

// The leaks among the original blanks, which leaves out any extra cells that she has hidden.
pub live open_leaks = @findings.filter(finding => finding.is_leak() and @dealt.hides(finding.cell))

pub live is_accepted = @round.is_accepted()

pub live grade = firmness.grade(@dealt, @round.extras)
pub live thin_blanks = firmness.thin_blanks(@dealt, @round.extras)
pub live beyond_help = firmness.beyond_help(@dealt)

pub live smallest_repair: List<Cell>? = if @is_repairing { repair.smallest(@dealt) } else { none }

pub live smallest_firm: List<Cell>? = if @is_repairing {
  firmness.smallest_firm(@dealt)
} else {
  none
}

pub fn cell_name(cell: Cell) -> Text { names.of_cell(@dealt.shape, cell) }

pub fn toggle_mark(cell: Cell) { save.change(drill => drill.round.toggle_mark(cell)) }

pub fn hand_in() { save.change(drill => drill.hand_in()) }

pub fn review() { save.change(drill => drill.round.review()) }

pub fn protect() { save.change(drill => drill.round.protect()) }

pub fn toggle_extra(cell: Cell) { save.change(drill => drill.round.toggle_extra(cell)) }

pub fn check_repair() { save.change(drill => drill.check_repair()) }

pub fn deal() {
  seed = new_seed()
  save.change(drill => drill.deal(seed))
  show_sheet()
}

pub fn go_back() {
  save.change(drill => drill.go_back())
  show_sheet()
}

// Returns what's at stake if that's more than she has given up, and then doesn't jump.
pub fn jump_to(rank: Level, given_up: [Stake]) -> List<Stake>? {
  seed = new_seed()
  save.change(drill => drill.jump_to(rank, seed, given_up)) catch refusal { return refusal.stakes }
  none
}

pub fn start_over() {
  save.overwrite(Drill(new_seed()))

  // Her button goes with the record, and the panel isn't round it to catch the focus.
  Window.focus("parts-panel")
  show_sheet()
}

// On a phone, the button that was pressed may be a screen below the new table.
fn show_sheet() { Window.scroll_into_view("sheet") }

fn new_seed() -> u32 { u32(Random.below(1 << 32)) }
