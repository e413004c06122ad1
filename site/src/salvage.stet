// What's rescued from a save that can't be read whole. The table is disposable, but the record may
// be weeks of practice.
import fnv
import json { Json }
import ./drill { Drill, first_seed }
import ./progress { Progress }

pub type Loss = just_the_table | the_record

// `drill` stands in for the save, until she changes something.
pub data Salvage { loss: Loss, drill: Drill }

// Returns none if the save is sound.
pub fn rescue(text: Str) -> Salvage? {
  claim never panics
  claim (result is none) == (json.try_decode<Drill>(text) is not none)
  claim if result is some(salvage) {
    salvage.drill.is_newly_dealt()
      and salvage.drill.last is none
      and if record_in(text) is some(record) {
        salvage.loss == :just_the_table and salvage.drill.progress == record
      } else {
        salvage.loss == :the_record and salvage.drill.progress == Progress {}
      }
  }

  if json.try_decode<Drill>(text) is not none { return none }
  record = record_in(text) else return Salvage { loss: :the_record, drill: Drill(first_seed) }

  // The seed comes from the text, so that every tab and every reload deals the same table.
  Salvage { loss: :just_the_table, drill: Drill(fnv.hash_32(text), progress: record) }
}

// A saved Drill, with its rounds left unread.
data RecordOnly is Json { progress: Progress }

fn record_in(text: Str) -> Progress? {
  if json.try_decode<RecordOnly>(text) is some(saved) { return saved.progress }

  // Damage to the table, such as a stray comma, may have left text that isn't JSON. The record then
  // has to be as the page writes it, apart from spaces, or a stray brace could pass for its end.
  written = try first_object(try text.cut_text(`"progress":`).1)
  record = try json.try_decode<Progress>(written)
  if is_as_written(written.words().list().join(""), record) { record } else { none }
}

// A save from before repairs were counted has no such field. That isn't the record's last, so a
// newer record that's closed too soon can't pass for an older one.
fn is_as_written(text: Str, record: Progress) -> Bool {
  expected = json.encode(record)
  text == expected or text == expected.replace(`"repairs":{"firm":0,"thin":0,"refused":0},`, "")
}

// The text up to the brace that closes its first. No string in a record has a brace in it.
fn first_object(text: Str) -> Str? {
  var depth = 0
  for at, byte in text.bytes {
    if byte == '{' { depth += 1 }
    if byte != '}' { continue }
    depth -= 1
    if depth == 0 { return text[..at + 1] }
  }

  none
}
