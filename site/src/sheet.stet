// The census table, drawn as a sheet of paper.
import ./cursor { Place }
import ./names
import ./outcomes { Seal }
import ./scene { Face }
import ./score { Outcome }
import ./shape { Cell, Line }
import ./trainee
import ./viewing

live table = trainee.round.table

pub view Sheet() {
  live layout = @table.shape
  var focus = Place { row: 0, column: 0 }

  fn move_focus(event: KeyEvent) {
    next = @focus.after(event.key, @layout) else return
    event.prevent_default()
    Window.focus(next.id())
  }

  <section
    id="sheet"
    class="sheet light"
    style.--rows={@layout.rows}
    style.--columns={@layout.columns}
  >
    <header>
      <p>"Census of {trainee.labels.district} · Draft for review"</p>
      <h2 id="sheet-title">{trainee.labels.title}</h2>
      if trainee.is_accepted { <strong class="stamp">"Cleared"</strong> }
    </header>
    <div class="grid">
      <table role="grid" aria-labelledby="sheet-title" on.keydown={move_focus(event)}>
        <thead>
          <tr>
            <td class="corner"></td>
            for column in 0..@layout.columns {
              <th scope="col">
                <small>{names.of_line(:column(column))}</small>
                {trainee.labels.columns[column]}
              </th>
            }
            <th scope="col">"Total"</th>
          </tr>
        </thead>
        <tbody>
          for row in 0..@layout.rows {
            <tr>
              <th scope="row">
                <small>{names.of_line(:row(row))}</small>{trainee.labels.rows[row]}
              </th>
              for column in 0..@layout.columns {
                <Count
                  cell={@layout.cell_at(row, column)}
                  place={Place { row, column }}
                  focus={edit @focus}
                />
              }
              <Total
                line={:row(row)}
                place={Place { row, column: @layout.columns }}
                focus={edit @focus}
              />
            </tr>
          }
        </tbody>
        <tfoot>
          <tr>
            <th scope="row">"Total"</th>
            for column in 0..@layout.columns {
              <Total
                line={:column(column)}
                place={Place { row: @layout.rows, column }}
                focus={edit @focus}
              />
            }
            <td class="grand">{@table.counts.sum()}</td>
          </tr>
        </tfoot>
      </table>
      <Overlay/>
    </div>
    <footer>
      <p>"A blank may be any whole number from 0 up. All figures are invented."</p>
      <button class="link" on.click={viewing.toggle_all_pencils()}>
        if viewing.is_all_penciled { "Rub out the pencil" } else { "Pencil in what’s left" }
      </button>
    </footer>
  </section>
}

// The highlighted lines and the links between cells. One unit is one cell.
view Overlay() {
  live layout = @table.shape

  <svg
    class="overlay"
    viewBox="0 0 {@layout.columns + 1} {@layout.rows + 1}"
    preserveAspectRatio="none"
    aria-hidden="true"
  >
    for i, line in @layout.lines() key i {
      band = viewing.on_sheet.band(line) else continue
      match line {
        :row(row) => <rect data-band={band} y={row} width={@layout.columns + 1} height="1"/>
        :column(column) => <rect data-band={band} x={column} width="1" height={@layout.rows + 1}/>
      }
    }
    <g
      class="links"
      class.is-loop={viewing.exhibit?.finding.is_leak() == some(false)}
      transform="translate(0.5 0.5)"
    >
      for i, link in viewing.on_sheet.links() key i {
        <line
          x1={@layout.column_index(link.from)}
          y1={@layout.row_index(link.from)}
          x2={@layout.column_index(link.to)}
          y2={@layout.row_index(link.to)}
        />
      }
    </g>
  </svg>
}

view Count(cell: Cell, place: Place, edit focus: Place) {
  live face = viewing.on_sheet.face(cell)
  live outcome = viewing.on_sheet.outcome(cell)
  live action = viewing.on_sheet.action(cell)

  live is_pressed: Bool? = match @action {
    some(:mark) => trainee.round.marks.has(cell)
    some(:hide) => trainee.round.extras.has(cell)
    some(:look) => viewing.is_on_show(cell)
    none => none
  }

  fn press() {
    match @action else return {
      :mark => trainee.toggle_mark(cell)
      :hide => trainee.toggle_extra(cell)
      :look => viewing.look_at(cell)
    }
  }

  <td>
    <button
      id={place.id()}
      tabindex={if @focus == place { 0 } else { -1 }}
      on.focus={@focus = place}
      class="plain cell"
      class.on-show={viewing.is_on_show(cell)}
      class.hinted={viewing.hints.has(cell)}
      data-ink={@face.ink}
      aria-label="{trainee.cell_name(cell)}, {spoken(@face, @outcome)}"
      aria-pressed={@is_pressed}
      aria-disabled={@action is none}
      on.click={press()}
    >
      {@face.text}
      if @outcome is some(outcome) { <Seal outcome={outcome}/> }
    </button>
    if @face.shift != 0 {
      <span class="shift">
        if @face.shift > 0 { "+1" } else { "−1" }
      </span>
    }
  </td>
}

// What a screen reader says in place of a cell's colors.
fn spoken(face: Face, outcome: Outcome?) -> Text {
  look = match face.ink {
    :published => face.text
    :blank | :marked => "blank"
    :leaking => "blank that leaks, {face.text}"
    :extra => "extra blank, {face.text}"
    :known | :just_found => "worked out as {face.text}"
    :peeked | :on_loop => "blank, {face.text}"
  }

  if outcome is some(known) { "{look}, {outcomes.label(known)}" } else { look }
}

view Total(line: Line, place: Place, edit focus: Place) {
  live total = @table.total(line)
  live leftover = viewing.on_sheet.leftover(line)
  live note = if viewing.is_penciled(line) { ", {@leftover} left" } else { "" }

  <td class="total">
    <button
      id={place.id()}
      tabindex={if @focus == place { 0 } else { -1 }}
      on.focus={@focus = place}
      class="plain"
      aria-label="{trainee.labels.of(line)} total, {@total}{@note}"
      aria-pressed={viewing.is_penciled(line)}
      on.click={viewing.toggle_pencil(line)}
    >
      {@total}
      if viewing.is_penciled(line) { <small class="leftover">"{@leftover} left"</small> }
    </button>
  </td>
}
