// The scroll that goes with the phone's layout, which site/phone.css explains.

// A phone is a window up to 576 pixels wide. phone.css has this query too, so change both.
const phone_width = "(max-width: 36rem)"

// The step is below the table, and each scroll goes only as far as it has to. So if phone.css has
// made room for both, the second leaves the figures in view. If they don't both fit, the later one
// wins, which keeps the step's buttons in view.
pub fn show_step_with_its_figures() {
  if not Window.matches_media(phone_width) { return }
  Window.scroll_into_view("figures")
  Window.scroll_into_view("evidence")
}
