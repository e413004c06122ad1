// The census table, drawn as a sheet of paper.
import ./names
import ./shape { Cell, Line }
import ./trainee

live table = trainee.round.table

pub view Sheet() {
  live layout = @table.shape

  <section id="sheet" class="sheet light" style.--rows={@layout.rows} style.--columns={@layout.columns}>
    <header>
      <p>"Census of {trainee.labels.district} · Draft for review"</p>
      <h2 id="sheet-title">{trainee.labels.title}</h2>
    </header>
    <div class="grid">
      <table aria-labelledby="sheet-title">
        <thead>
          <tr>
            <td class="corner"></td>
            for column in 0..@layout.columns {
              <th scope="col">
                <small>{names.of_line(:column(column))}</small>
                {trainee.labels.columns[column]}
              </th>
            }
            <th scope="col">"Total"</th>
          </tr>
        </thead>
        <tbody>
          for row in 0..@layout.rows {
            <tr>
              <th scope="row"><small>{names.of_line(:row(row))}</small>{trainee.labels.rows[row]}</th>
              for column in 0..@layout.columns { <Count cell={@layout.cell_at(row, column)}/> }
              <Total line={:row(row)}/>
            </tr>
          }
        </tbody>
        <tfoot>
          <tr>
            <th scope="row">"Total"</th>
            for column in 0..@layout.columns { <Total line={:column(column)}/> }
            <td class="grand">{@table.counts.sum()}</td>
          </tr>
        </tfoot>
      </table>
    </div>
    <footer><p>"A blank may be any whole number from 0 up. All figures are invented."</p></footer>
  </section>
}

view Count(cell: Cell) {
  live is_marked = trainee.round.marks.has(cell)

  <td>
    if @table.hides(cell) {
      <button
        class="plain cell"
        data-ink={if @is_marked { "marked" } else { "blank" }}
        aria-label="{trainee.cell_name(cell)}, blank"
        aria-pressed={@is_marked}
        on.click={trainee.toggle_mark(cell)}
      >
        {trainee.cell_name(cell)}
      </button>
    } else {
      <span class="cell">{@table.counts.get(cell) else 0}</span>
    }
  </td>
}

view Total(line: Line) {
  <td class="total">{@table.total(line)}</td>
}
