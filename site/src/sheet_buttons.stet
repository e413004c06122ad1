// The counts and the totals on the sheet, each of which is a button.
import ./cursor { Place }
import ./narrow_flag { NarrowFlag }
import ./outcomes { Seal }
import ./scene { Face }
import ./score { Outcome }
import ./shape { Cell, Line }
import ./trainee
import ./verdicts
import ./viewing

pub view Count(cell: Cell, place: Place, edit focus: Place) {
  live face = viewing.on_sheet.face(cell)
  live outcome = viewing.on_sheet.outcome(cell)
  live action = viewing.on_sheet.action(cell)
  live is_narrow = verdicts.narrow.has(cell)

  live is_pressed: Bool? = match @action {
    some(:mark) => trainee.round.marks.has(cell)
    some(:hide) => trainee.round.extras.has(cell)
    some(:look) => viewing.is_on_show(cell)
    none => none
  }

  fn press() {
    match @action else return {
      :mark => trainee.toggle_mark(cell)
      :hide => trainee.toggle_extra(cell)
      :look => viewing.look_at(cell)
    }
  }

  <button
    id={place.id()}
    tabindex={if @focus == place { 0 } else { -1 }}
    on.focus={@focus = place}
    class="plain cell"
    class.is-name={@face.is_name}
    class.on-show={viewing.is_on_show(cell)}
    class.hinted={viewing.hints.has(cell)}
    data-ink={@face.ink}
    aria-label="{trainee.cell_name(cell)}, {spoken(@face, @outcome)}{if @is_narrow { ", narrow" } else { "" }}"
    aria-pressed={@is_pressed}
    aria-disabled={@action is none}
    on.click={press()}
  >
    {@face.text}
    if @outcome is some(outcome) { <Seal outcome={outcome}/> }
    if @is_narrow { <NarrowFlag/> }
  </button>
  if @face.shift != 0 {
    <span class="shift">
      if @face.shift > 0 { "+{@face.shift}" } else { "−{-@face.shift}" }
    </span>
  }
}

// What a screen reader says in place of a cell's colors.
fn spoken(face: Face, outcome: Outcome?) -> Text {
  look = match face.ink {
    :published => face.text
    :blank | :marked => "blank"
    :leaking => "blank that leaks, {face.text}"
    :extra => "extra blank, {face.text}"
    :known | :just_found => "worked out as {face.text}"
    :peeked | :on_loop => "blank, {face.text}"
  }

  if outcome is some(known) { "{look}, {outcomes.label(known)}" } else { look }
}

pub view Total(line: Line, place: Place, edit focus: Place) {
  live total = trainee.round.table.total(line)
  live leftover = viewing.on_sheet.leftover(line)
  live shows_leftover = viewing.is_penciled(line) or viewing.on_sheet.needs_leftover(line)
  live note = if @shows_leftover { ", {@leftover} left" } else { "" }

  <button
    id={place.id()}
    tabindex={if @focus == place { 0 } else { -1 }}
    on.focus={@focus = place}
    class="plain total"
    aria-label="{trainee.labels.of(line)} total, {@total}{@note}"
    aria-pressed={viewing.is_penciled(line)}
    on.click={viewing.toggle_pencil(line)}
  >
    {@total}
    if @shows_leftover { <small class="leftover">"{@leftover} left"</small> }
  </button>
}
