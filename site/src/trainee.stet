// The saved drill, and the changes that the page can make to it.
import json
import page { StorageArea }
import storage
import ./audit
import ./drill { Drill, Stake, first_seed }
import ./firmness
import ./level { Level }
import ./names { Names }
import ./range { Range }
import ./repair
import ./salvage { Loss, Salvage }
import ./shape { Cell }

const save_key = "drill"

// A save is some 2,000 bytes, and a browser stores about 5 million. What's kept of a damaged one
// mustn't crowd out those that follow.
const longest_unread = 1_000_000

// A damaged save stays as it is until her next change, which moves it to "drill.unread".
var salvaged = inspect_save()

// Earlier pages saved in `:local`. Such a save stands in until her first change, and isn't moved
// sooner, since a crash may have taken a newer one that's about to be put back.
live older = storage.slot(save_key, Drill(first_seed))

// `:unsent` is the area that outlasts a killed browser.
live saved = storage.slot(
  save_key,
  @salvaged?.drill else @older.value,
  area: :unsent,
  on.outside_change: @salvaged = inspect_save(),
)

// She's told of a loss until she leaves the table that was dealt for it.
pub live loss: Loss? = if @salvaged?.drill.round.go() == some(@round.go()) {
  @salvaged?.loss
} else {
  none
}

pub live round = @saved.value.round
pub live progress = @saved.value.progress
pub live has_last_table = @saved.value.last is not none
pub live labels = Names(@round.seed)

live dealt = @round.table
live is_repairing = @round.is_repairing()

// The verdicts are on the table as it was dealt, until she has a repair checked.
live judged = if @round.stage == :repair_checked { @round.published() } else { @dealt }
pub live findings = audit.audit(@judged)
pub live ranges: List<Range> = if @round.stage == :spot { [] } else { range.of_blanks(@judged) }
pub live narrow = @ranges.filter(range => range.is_narrow()).map(range => range.cell)

// The leaks among the original blanks, which leaves out any extra cells that she has hidden.
pub live open_leaks = @findings.filter(finding => finding.is_leak() and @dealt.hides(finding.cell))

pub live is_accepted = @round.is_accepted()

pub live grade = firmness.grade(@dealt, @round.extras)
pub live thin_blanks = firmness.thin_blanks(@dealt, @round.extras)
pub live beyond_help = firmness.beyond_help(@dealt)

pub live smallest_repair: List<Cell>? = if @is_repairing { repair.smallest(@dealt) } else { none }

pub live smallest_firm: List<Cell>? = if @is_repairing {
  firmness.smallest_firm(@dealt)
} else {
  none
}

pub fn cell_name(cell: Cell) -> Text { names.of_cell(@dealt.shape, cell) }

pub fn toggle_mark(cell: Cell) { change(drill => drill.round.toggle_mark(cell)) }

pub fn hand_in() { change(drill => drill.hand_in()) }

pub fn review() { change(drill => drill.round.review()) }

pub fn protect() { change(drill => drill.round.protect()) }

pub fn toggle_extra(cell: Cell) { change(drill => drill.round.toggle_extra(cell)) }

pub fn check_repair() { change(drill => drill.check_repair()) }

pub fn deal() {
  seed = new_seed()
  change(drill => drill.deal(seed))
  show_sheet()
}

pub fn go_back() {
  change(drill => drill.go_back())
  show_sheet()
}

// Returns what's at stake if that's more than she has given up, and then doesn't jump.
pub fn jump_to(rank: Level, given_up: [Stake]) -> List<Stake>? {
  seed = new_seed()
  change(drill => drill.jump_to(rank, seed, given_up)) catch refusal { return refusal.stakes }
  none
}

pub fn start_over() {
  save(() => @saved.set(Drill(new_seed())))

  // Her button goes with the record, and the panel isn't round it to catch the focus.
  Window.focus("parts-panel")
  show_sheet()
}

// If the save is damaged while the page is open, the slot goes on from the drill that it had. That
// mustn't replace a record that this tab has missed, so it's taken up, and her press is dropped.
fn change<E>(make_change: pure fn(edit Drill) fails E) fails E {
  if inspect_save() is some(found)
      and found != @salvaged
      and found.loss == :just_the_table
      and found.drill.progress != @progress {
    save(() => @saved.set(found.drill))
    @salvaged = found
  } else {
    save(() => @saved.change(make_change))
  }
}

fn save<E>(write: fn() fails E) fails E {
  @older.read_again()
  set_damage_aside(:local)
  set_damage_aside(:unsent)
  write()
  if Storage.get(:unsent, save_key) is not none { _ = Storage.set(:local, save_key, none) }
}

// A slot would do this too, but it never saves again if it has no room for a copy of the text, or
// if the text has half of a surrogate pair, which is read as U+FFFD and so seems to have changed.
fn set_damage_aside(area: StorageArea) {
  text = Storage.get(area, save_key) else return
  drill = json.try_decode<Drill>(text)
  if drill is not none and text.size <= longest_unread and not text.contains("\u{FFFD}") { return }

  rescued = @salvaged
  if not Storage.set(area, save_key, json.encode(drill else @saved.value)) { return }
  _ = Storage.set(:unsent, "{save_key}.unread", text.first_bytes(longest_unread))

  // The slot takes this for another tab's change, but that mustn't end the message about her loss.
  @saved.read_again()
  @salvaged = rescued
}

fn inspect_save() -> Salvage? {
  salvage.rescue(try (Storage.get(:unsent, save_key) else Storage.get(:local, save_key)))
}

// On a phone, the button that was pressed may be a screen below the new table.
fn show_sheet() { Window.scroll_into_view("sheet") }

fn new_seed() -> u32 { u32(Random.below(1 << 32)) }
