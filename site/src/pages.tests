// What the page's tests share.
import json
import test_tabs { BrowserTab, becomes_true, css, open_blank_tab }
import ./model/project { Project }

pub fn open_project(project: Project) -> BrowserTab { open_saved(json.encode(project)) }

pub fn open_saved(text: Str) -> BrowserTab {
  tab = open_blank_tab()
  tab.store(:local, "project", text)
  tab.visit("/")
  finish_search(tab)
  tab
}

pub fn finish_search(tab: BrowserTab) {
  expect becomes_true(10s, () => not tab.is_visible("Searching…"))
}

pub fn enter(tab: BrowserTab, label: Str, text: Str) {
  tab.type(label, text)
  tab.press("enter")
  finish_search(tab)
}

pub fn choose(tab: BrowserTab, label: Str, option: Str) {
  tab.type(label, option)
  finish_search(tab)
}

// What the page says of each pin that isn't used.
pub fn unused_pins(tab: BrowserTab) -> List<Text> { tab.texts(css(".notice span")) }

pub fn saved_project(tab: BrowserTab) -> Project {
  json.decode<Project>(tab.stored(:local, "project") else "")
}

pub fn drawing_width(tab: BrowserTab) -> Int {
  view_box = tab.attribute(css(".deck"), "viewBox") else panic("there's no deck")
  view_box.split(' ').list()[2].to_int() else panic("its width isn't whole")
}

pub fn halts(tab: BrowserTab) -> List<Text> { tab.texts(css(".order .fixed.front")) }

pub fn rises(tab: BrowserTab) -> List<Text> { tab.texts(css(".order td:nth-child(7)")) }

pub fn cautions(tab: BrowserTab) -> List<Text> { tab.texts(css(".cautions li")) }

pub fn verdicts(tab: BrowserTab) -> List<Text> { tab.texts(css(".percent, .verdict")) }
