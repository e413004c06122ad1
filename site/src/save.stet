// Keeps the drill in the browser, moves an earlier page's save, and recovers from damage. No other
// file uses storage.
//
// Opening the page writes nothing. The drill on show is the first of these that there is:
// 1. the last sound save that this tab has read or written, unless that's been cleared away,
// 2. what's been salvaged from a damaged save,
// 3. the save that an earlier page left in plain localStorage,
// 4. a first visit's.
// Her next change is made to that drill, and `write` puts storage in order as it saves it.
import json
import page { StorageArea }
import storage
import ./drill { Drill, first_seed }
import ./salvage { Loss, Salvage }

const storage_key = "drill"

// A save is some 2,000 bytes, and a browser stores about 5 million. What's kept of a damaged one
// mustn't crowd out those that follow.
const longest_unread = 1_000_000

// What this tab has taken up from a damaged save, as the page opened or in `take_up`. It's kept
// after the damage has been saved over, for the message about her loss, until another tab saves.
var salvaged = salvage_what_is_stored()

// True while this tab rewrites damaged text. The slot takes that for another tab's save, but it
// mustn't end the message.
var is_rewriting = false

// `:local` is plain localStorage. A save there isn't moved until her first change, since a crash
// may have taken a newer one that's about to be put back.
live plain_slot = storage.slot(storage_key, Drill(first_seed))

// `:unsent` is the area that outlasts a killed browser.
live slot = storage.slot(
  storage_key,
  @salvaged?.drill else @plain_slot.value,
  area: :unsent,
  on.outside_change: if not @is_rewriting { @salvaged = salvage_what_is_stored() },
)

pub live current = @slot.value

// She's told of a loss until she leaves the table that was dealt for it.
pub live loss: Loss? = if @salvaged?.drill.round.go() == some(@current.round.go()) {
  @salvaged?.loss
} else {
  none
}

// Makes the change to the newest drill, and saves it. But if a damaged save has a record that this
// tab has missed, that's taken up instead, and the change is dropped.
pub fn change<E>(make_change: pure fn(edit Drill) fails E) fails E {
  if missed_record() is some(found) {
    take_up(found)
  } else {
    write(() => @slot.change(make_change))
  }
}

// Saves this drill in place of whatever there is, record and all.
pub fn overwrite(fresh: Drill) { write(() => @slot.set(fresh)) }

// If the save is damaged while the page is open, the slot goes on from the drill that it had, and
// would save that over a newer record.
fn missed_record() -> Salvage? {
  found = try salvage_what_is_stored()
  is_missed = found != @salvaged
    and found.loss == :just_the_table
    and found.drill.progress != @current.progress
  if is_missed { found } else { none }
}

// The drill is saved before it becomes the slot's default. The other way round, the slot would see
// no change to save, and she wouldn't be told if storage is full.
fn take_up(take found: Salvage) {
  overwrite(found.drill)
  @salvaged = found
}

// Returns none if the save is sound, or if there isn't one.
fn salvage_what_is_stored() -> Salvage? {
  salvage.rescue(try (Storage.get(:unsent, storage_key) else Storage.get(:local, storage_key)))
}

// Every save goes through these steps, in this order.
fn write<E>(put_in_slot: fn() fails E) fails E {
  // Her first change builds on the plain save, which an earlier page may have changed unheard.
  @plain_slot.read_again()

  // Damage has to go before the slot meets it. There's only one "drill.unread", so the area that
  // the page saves in goes last, and its text is the one that's kept.
  set_damage_aside(:local)
  set_damage_aside(:unsent)

  put_in_slot()

  // The plain save may be her only one, so it goes last, and only if there's one to take its place.
  if Storage.get(:unsent, storage_key) is not none { _ = Storage.set(:local, storage_key, none) }
}

// Replaces damaged text with a sound drill, and keeps it in "drill.unread".
//
// A slot would do this too, but it never saves again if it has no room for a copy of the text, or
// if the text has half of a surrogate pair, which is read as U+FFFD and so seems to have changed.
fn set_damage_aside(area: StorageArea) {
  text = Storage.get(area, storage_key) else return
  drill = json.try_decode<Drill>(text)
  if drill is not none and text.size <= longest_unread and not text.contains("\u{FFFD}") { return }

  // The text may fill the browser's storage, so it's replaced first, to make room for its copy.
  @is_rewriting = true
  if Storage.set(area, storage_key, json.encode(drill else @current)) {
    _ = Storage.set(:unsent, "{storage_key}.unread", text.first_bytes(longest_unread))
    @slot.read_again()  // Otherwise it would hear of this later, as if from another tab.
  }

  @is_rewriting = false
}
