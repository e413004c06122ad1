import ./round { Round }
import ./samples

fn practiced() -> Progress {
  json.decode<Progress>(
    `{"level":3,"tables":9,"flawed_run":2,"repairs":{"firm":4,"refused":1},`
      + `"zero":{"overall":{"missed":2},"recent":[{"missed":2}]}}`
  )
}

fn saved() -> Text {
  json.encode(Drill { progress: practiced(), round: Round(1, 3, samples.chain()) })
}

fn record_end() -> Size { saved().cut_text(`,"round"`).0.size }

test "a save that's cut short has its record just if the cut comes after that" {
  text = saved()
  for size in 0..text.size {
    expect record_in(text[..size]) == if size >= record_end() { some(practiced()) } else { none }
  }
}

test "a record with a brace too many or too few isn't passed off as safe" {
  text = saved()
  for at in 0..record_end() {
    damaged = match text[at] {
      ',' => "{text[..at]}}{text[at..]}"
      '{' | '}' => text[..at] + text[at + 1..]
      else => continue
    }

    expect (record_in(damaged) else practiced()) == practiced()
  }
}

test "the record is found however the save is laid out" {
  record = json.encode(practiced())
  text = each(
    json.pretty(saved()).replace(`"marks": [`, `"marks": [,`),
    `{"round":null,"progress":` + record + "}",
    `{"round":{"counts":[1,]},"progress":` + record + "}",
  )
  expect record_in(text) == practiced()
}

test "a table is never taken for a record" {
  round = json.encode(Round(1, 3, samples.chain()))
  text = each(`{"progress":null,"round":`, `{"progress":,"round":`, `{"round":`) + round + "}"
  expect rescue(text) == Salvage { loss: :the_record, drill: Drill(first_seed) }
}
