// Helpers that read and write what the page keeps in the browser. They spell out its area and key,
// and don't take them from the page, so that a test fails if the save moves.
import json
import test_tabs { BrowserTab, TabStorageArea }
import ./drill { Drill }
import ./progress { Progress }

pub const save_key = "drill"
pub const save_area = TabStorageArea.unsent

// Plain localStorage, where earlier pages saved.
pub const plain_area = TabStorageArea.local

// The page takes this for another tab's write, unless it isn't heard.
pub fn put_save(
  tab: BrowserTab,
  text: Text?,
  area: TabStorageArea = save_area,
  is_heard: Bool = true,
) {
  tab.store(area, save_key, text, is_heard: is_heard)
}

pub fn saved_text(tab: BrowserTab, area: TabStorageArea = save_area) -> Text {
  tab.stored(area, save_key) else panic("nothing was saved")
}

pub fn saved_progress(tab: BrowserTab) -> Progress { json.decode<Drill>(saved_text(tab)).progress }

// What the page has kept of a damaged save.
pub fn unread_text(tab: BrowserTab) -> Text? { tab.stored(save_area, "{save_key}.unread") }
