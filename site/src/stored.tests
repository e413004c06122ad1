// Helpers that read and write what the page keeps in the browser. They spell out its area and key,
// and don't take them from the page, so that a test fails if the save moves.
import json
import test_tabs { BrowserTab, TabStorageArea, open_blank_tab }
import ./drill { Drill }
import ./progress { Progress }

pub const save_key = "drill"
pub const save_area = TabStorageArea.unsent

// Plain localStorage, where earlier pages saved.
pub const plain_area = TabStorageArea.local

// The page takes this for another tab's write, unless it isn't heard.
pub fn put_save(
  tab: BrowserTab,
  text: Text?,
  area: TabStorageArea = save_area,
  is_heard: Bool = true,
) {
  tab.store(area, save_key, text, is_heard: is_heard)
}

pub fn saved_text(tab: BrowserTab, area: TabStorageArea = save_area) -> Text {
  tab.stored(area, save_key) else panic("nothing was saved")
}

pub fn saved_progress(tab: BrowserTab) -> Progress { json.decode<Drill>(saved_text(tab)).progress }

// What the page has kept of a damaged save.
pub fn unread_text(tab: BrowserTab) -> Text? { tab.stored(save_area, "{save_key}.unread") }

// Opens the page for the first time since an earlier one saved this.
pub fn open_plain_save(text: Str) -> BrowserTab {
  tab = open_blank_tab()
  put_save(tab, text, area: plain_area)
  tab.visit("/")
  tab
}

// The page wrote this before it counted repairs, at level 4 with one clean table and one extra
// cell.
pub const save_before_repairs: Text =
  `{"progress":{"level":4,"tables":1,"clean_run":1,"flawed_run":0,`
    + `"false_alarms":0,"lone":{"overall":{"caught":4,"missed":0},"recent":[{"caught":4,"missed":0}]},`
    + `"chain":{"overall":{"caught":2,"missed":0},"recent":[{"caught":2,"missed":0}]},`
    + `"zero":{"overall":{"caught":0,"missed":0},"recent":[]}},`
    + `"round":{"seed":3330359800,"level":4,"table":{"shape":{"rows":6,"columns":6},"counts":[`
    + `8,45,25,7,25,1,4,38,23,32,0,38,0,57,28,35,8,59,17,44,36,2,25,56,25,34,24,7,19,45,6,6,18,26,6,29`
    + `],"is_blank":[true,false,false,true,false,true,true,false,false,false,true,false,`
    + `true,false,false,false,true,false,false,false,false,true,false,false,`
    + `false,false,false,true,false,false,true,true,false,false,true,false]},`
    + `"stage":"protect","marks":[0,3,5,21,27,31],"extras":[1]}}`
