// Whether a contrast theme is on, for words that depend on the page's colors.
import browser

const query = "(forced-colors: active)"

pub helper theme() {
  pub var is_on = Window.matches_media(query)

  // She can turn one on or off at any time.
  task follow {
    media = window.match_media(query)
    loop { @is_on = (await media.next_change()).matches }
  }
}
