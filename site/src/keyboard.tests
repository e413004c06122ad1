// What holds for the keyboard all over the page.
import test_tabs { BrowserTab, css }
import ./pages { Route, Screen, cell_named, open_at }
import ./progress { Progress }
import ./samples
import ./stored { put_save, saved_text }

with test_tabs

// She has a record, so the last button on the page is "Start over".
fn route_to(screen: Screen) -> Route {
  (table, marks, extras) = match screen {
    :thin => (samples.small_row(), "C1", "C2")
    :refused => (samples.chain(), "C3", "C1")
    else => (samples.chain(), "C3", "A3")
  }

  Route { screen, table, marks, extras, progress: Progress { tables: 1 } }
}

const moving_keys: List<Text> = ["left", "right", "up", "down", "home", "end", "pageup", "pagedown"]

test "no control takes a key that's pressed with Alt, Ctrl or Meta" {
  set_time_limit(120s)
  tab = open_at(route_to(Screen.all[each(0..6)]))
  held = each("alt", "ctrl", "meta", "ctrl+shift")
  before = tab.screen()

  // The walk enters the table at its middle, from where every key would have somewhere to go.
  tab.focus(cell_named("B2"))
  tab.focus("Level 1")
  while not tab.is_focused("Start over") {
    tab.press("tab")
    control = tab.name_of(css(":focus"))
    for key in moving_keys {
      tab.press("{held}+{key}")
      expect tab.name_of(css(":focus")) == control
    }
  }

  expect tab.screen() == before
}

test "whichever button she presses, and however she answers, something has the focus" {
  set_time_limit(120s)
  screen = Screen.all[each(0..6)]
  answer = each("button:first-child", "button:last-child")
  tab = open_at(route_to(screen))
  saved = saved_text(tab)

  for stop in 1..100 {
    put_save(tab, saved)
    tab.reload()
    for _ in 0..stop { tab.press("tab") }
    is_last = tab.is_focused("Start over")

    tab.press("enter")
    if tab.count(css("dialog")) > 0 { tab.press_in(css(".confirm-buttons {answer}"), "enter") }
    expect tab.count(css(":focus")) == 1
    if is_last { return }
  }

  panic("the walk never reached the last button")
}
