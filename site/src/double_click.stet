// Drops the second half of a double click or tap, if the first has changed the table. It may land
// on anything, since the table's size, the scroll or a dialog may have changed too.
import browser
import ./round { Go }
import ./trainee

const longest_gap_ms = 500.0
const furthest_pixels = 40.0

// `go` is the one that was on the sheet as she pressed.
data Press { time_ms: F64, x: F64, y: F64, go: Go }

// This goes by when she pressed, since dealing a table may hold up the second half's handler.
fn Press.is_second_half_of(self, first: Press) -> Bool {
  @go != first.go
    and @time_ms - first.time_ms <= longest_gap_ms
    and (@x - first.x).hypot(@y - first.y) <= furthest_pixels
}

var last_counted: Press? = none
var is_dropping = false

// The pointer lifts just before its click.
pub fn note_lift(lift: PointerEvent) {
  press = Press {
    time_ms: lift.time_stamp,
    x: lift.client_x,
    y: lift.client_y,
    go: trainee.round.go(),
  }

  @is_dropping = @last_counted is some(first) and press.is_second_half_of(first)
  if not @is_dropping { @last_counted = press }
}

// This hears a click before its button does. One that a key has made has a `detail` of 0.
pub fn drop_second_halves() {
  document.on_click(click => {
    if @is_dropping and click.detail > 0 { click.stop_propagation() }
  }, capture: true)
}
