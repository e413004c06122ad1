// What holds for the keyboard all over the page.
import test_tabs { BrowserTab, css }
import ./pages { hand_in, open_with, press }
import ./progress { Progress }
import ./samples

with test_tabs

type Screen = spot | review | protect | refused | thin | firm

fn open_at(screen: Screen) -> BrowserTab {
  table = if screen == :thin { samples.small_row() } else { samples.chain() }
  tab = open_with(table, progress: Progress { tables: 1 })
  if screen == :spot {
    press(tab, "C3")
    return tab
  }

  hand_in(tab, if screen == :thin { "C1" } else { "C3" })
  if screen == :review { return tab }

  tab.click("Protect this table")
  press(tab, match screen {
    :refused => "C1"
    :thin => "C2"
    else => "A3"
  })

  if screen != :protect { tab.click("Check my repair") }
  tab
}

const moving_keys: List<Text> = ["left", "right", "up", "down", "home", "end", "pageup", "pagedown"]

test "no control takes a key that's pressed with Alt, Ctrl or Meta" {
  set_time_limit(120s)
  tab = open_at(Screen.all[each(0..6)])
  held = each("alt", "ctrl", "meta", "ctrl+shift")
  before = tab.screen()

  // The walk enters the table at its middle, from where every key would have somewhere to go.
  tab.focus(css(".cell[aria-label^='B2,']"))
  tab.focus("Level 1")
  while not tab.is_focused("Start over") {
    tab.press("tab")
    control = tab.name_of(css(":focus"))
    for key in moving_keys {
      tab.press("{held}+{key}")
      expect tab.name_of(css(":focus")) == control
    }
  }

  expect tab.screen() == before
}

test "whichever button she presses, and however she answers, something has the focus" {
  set_time_limit(120s)
  screen = Screen.all[each(0..6)]
  answer = each("button:first-child", "button:last-child")
  tab = open_at(screen)
  saved = tab.stored(:unsent, "drill")

  for stop in 1..100 {
    tab.store(:unsent, "drill", saved)
    tab.reload()
    for _ in 0..stop { tab.press("tab") }
    is_last = tab.is_focused("Start over")

    tab.press("enter")
    if tab.count(css("dialog")) > 0 { tab.press_in(css(".confirm-buttons {answer}"), "enter") }
    expect tab.count(css(":focus")) == 1
    if is_last { return }
  }

  panic("the walk never reached the last button")
}
