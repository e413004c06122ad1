// The highlighted lines, and the links between cells, that are drawn over the table.
import ./trainee
import ./viewing

// One unit of the drawing is one cell.
pub view Overlay() {
  live layout = trainee.round.table.shape

  <svg
    class="overlay"
    viewBox="0 0 {@layout.columns + 1} {@layout.rows + 1}"
    preserveAspectRatio="none"
    aria-hidden="true"
  >
    for i, line in @layout.lines() key i {
      band = viewing.on_sheet.band(line) else continue
      match line {
        :row(row) => <rect data-band={band} y={row} width={@layout.columns + 1} height="1"/>
        :column(column) => <rect data-band={band} x={column} width="1" height={@layout.rows + 1}/>
      }
    }
    <g
      class="links"
      class.is-loop={viewing.exhibit?.finding.is_leak() == some(false)}
      transform="translate(0.5 0.5)"
    >
      for i, link in viewing.on_sheet.links() key i {
        <line
          x1={@layout.column_index(link.from)}
          y1={@layout.row_index(link.from)}
          x2={@layout.column_index(link.to)}
          y2={@layout.row_index(link.to)}
        />
      }
    </g>
  </svg>
}
