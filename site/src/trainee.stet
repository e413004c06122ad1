// The saved drill, and the changes that the page can make to it.
import storage
import ./audit
import ./drill { Drill }
import ./names { Names }
import ./shape { Cell }

// Everyone's first table is the same, so that it survives a reload before anything is saved.
const first_seed: u32 = 3

live saved = storage.slot("drill", Drill(first_seed))

pub live round = @saved.value.round
pub live progress = @saved.value.progress
pub live labels = Names(@round.seed)

// The verdicts on the table as it was dealt.
live dealt = @round.table
pub live findings = audit.audit(@dealt)

pub fn cell_name(cell: Cell) -> Text { names.of_cell(@dealt.shape, cell) }

pub fn toggle_mark(cell: Cell) { @saved.change(drill => drill.round.toggle_mark(cell)) }

pub fn hand_in() { @saved.change(drill => drill.hand_in()) }

pub fn deal() {
  seed = new_seed()
  @saved.change(drill => drill.deal(seed))
}

fn new_seed() -> u32 { u32(Random.below(1 << 32)) }
