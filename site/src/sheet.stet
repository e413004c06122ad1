// The census table, drawn as a sheet of paper.
import ./cursor { Place }
import ./names
import ./overlay { Overlay }
import ./sheet_buttons { Count, Total }
import ./trainee
import ./verdicts
import ./viewing

live layout = trainee.round.table.shape

pub view Sheet() {
  var focus = Place { row: 0, column: 0 }

  fn move_focus(event: KeyEvent) {
    // These are the browser's, as Alt+Left is for Back.
    if event.alt or event.ctrl or event.meta { return }

    next = @focus.after(event.key, @layout) else return
    event.prevent_default()
    Window.focus(next.id())
  }

  <section
    id="sheet"
    class="sheet light"
    class.is-answered={trainee.round.stage != :spot}
    style.--rows={@layout.rows}
    style.--columns={@layout.columns}
  >
    <header>
      <p>"Census of {trainee.labels.district} · Draft for review"</p>
      <h2 id="sheet-title">{trainee.labels.title}</h2>
      if verdicts.is_accepted { <strong class="stamp">"Cleared"</strong> }
    </header>
    <div id="figures" class="grid">
      <table role="grid" aria-labelledby="sheet-title" on.keydown={move_focus(event)}>
        <thead><Headings/></thead>
        <tbody>
          for row in 0..@layout.rows { <Row row={row} focus={edit @focus}/> }
        </tbody>
        <tfoot><ColumnTotals focus={edit @focus}/></tfoot>
      </table>
      <Overlay/>
    </div>
    <footer>
      <p>"A blank may be any whole number from 0 up. All figures are invented."</p>
      <button class="link" on.click={viewing.toggle_all_pencils()}>
        if viewing.is_all_penciled { "Rub out the pencil" } else { "Pencil in what’s left" }
      </button>
    </footer>
  </section>
}

view Headings() {
  <tr>
    <td class="corner"></td>
    for column in 0..@layout.columns {
      <th scope="col">
        <small>{names.of_line(:column(column))}</small>" {trainee.labels.columns[column]}"
      </th>
    }
    <th scope="col">"Total"</th>
  </tr>
}

view Row(row: Size, edit focus: Place) {
  <tr>
    <th scope="row"><small>{names.of_line(:row(row))}</small>" {trainee.labels.rows[row]}"</th>
    for column in 0..@layout.columns {
      cell = @layout.cell_at(row, column)
      <td><Count cell={cell} place={Place { row, column }} focus={edit @focus}/></td>
    }
    place = Place { row, column: @layout.columns }
    <td class="row-total"><Total line={:row(row)} place={place} focus={edit @focus}/></td>
  </tr>
}

view ColumnTotals(edit focus: Place) {
  <tr>
    <th scope="row">"Total"</th>
    for column in 0..@layout.columns {
      place = Place { row: @layout.rows, column }
      <td><Total line={:column(column)} place={place} focus={edit @focus}/></td>
    }
    <td class="grand">{trainee.round.table.counts.sum()}</td>
  </tr>
}
