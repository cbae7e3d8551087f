// Opens the page, fills in its fields and reads back what it shows.
import csv
import json
import test_tabs { BrowserTab, TestFile, becomes_true, css, open_blank_tab }
import ../model/project { Project }

// A phone has a touch screen.
pub table Device | width: Int {
  phone          | 390
  laptop         | 1024
  desktop        | 1400
}

pub fn open_project(project: Project, on: Device? = none) -> BrowserTab {
  open_saved(json.encode(project), on: on)
}

// Opens the page in a browser that has this text as its saved project.
pub fn open_saved(text: Str, on: Device? = none) -> BrowserTab {
  tab = open_blank_tab()
  if on == :phone { tab.add_touch_screen() }
  if on is some(device) { tab.resize(device.width, 900) }
  tab.store(:local, "project", text)
  tab.visit("/")
  finish_search(tab)
  tab
}

pub fn finish_search(tab: BrowserTab) {
  expect becomes_true(10s, () => not tab.is_visible("Searching…"))
}

// This doesn't wait for the search, as `enter` does.
pub fn type_in(tab: BrowserTab, label: Str, text: Str) {
  tab.type(label, text)
  tab.press("enter")
}

pub fn enter(tab: BrowserTab, label: Str, text: Str) {
  type_in(tab, label, text)
  finish_search(tab)
}

pub fn choose(tab: BrowserTab, label: Str, option: Str) {
  tab.type(label, option)
  finish_search(tab)
}

pub fn choose_marks(tab: BrowserTab, every_so_far: Str) {
  tab.click("Site")
  choose(tab, "Chalk marks every", every_so_far)
}

// What the page says of each pin that isn't used.
pub fn unused_pins(tab: BrowserTab) -> List<Text> { tab.texts(css(".notice span")) }

pub fn saved_project(tab: BrowserTab) -> Project {
  json.decode<Project>(tab.stored(:local, "project") else "")
}

pub fn drawing_width(tab: BrowserTab) -> Int {
  view_box = tab.attribute(css(".deck"), "viewBox") else panic("there's no deck")
  view_box.split(' ').list()[2].to_int() else panic("its width isn't whole")
}

// Where the loading order has each halt.
pub fn halt_places(tab: BrowserTab) -> List<Text> { tab.texts(css(".order .fixed.front")) }

// Where it has T1, T2 and T3 park.
pub fn final_places(tab: BrowserTab) -> List<Text> {
  ["T1", "T2", "T3"].map(name => tab.value("Front axle of {name}"))
}

pub fn stage_rises(tab: BrowserTab) -> List<Text> { tab.texts(css(".order td:nth-child(7)")) }

// The bending at each stage, a section at a time.
pub fn predictions(tab: BrowserTab) -> List<Text> {
  tab.texts(css(".predictions td:nth-child(n + 3)"))
}

// All that the screen gives of a case's stages, predictions and places.
pub fn plan_on_show(tab: BrowserTab) -> List<Text> {
  tab.texts(css(".stages small, .predictions td, .order td:not(:last-child)"))
    + tab.texts(css(".truck text")).map(name => "{name} at {tab.value("Front axle of {name}")}")
}

pub fn cautions(tab: BrowserTab) -> List<Text> { tab.texts(css(".cautions li")) }

// Each target's percentage, and whether it's reached.
pub fn verdicts(tab: BrowserTab) -> List<Text> { tab.texts(css(".percent, .verdict")) }

// The rows of the table whose title starts like this, headings first. `within` is a selector for
// the part of the page to look in.
pub fn table_rows(tab: BrowserTab, title: Str, within: Str = "body") -> List<List<Text>> {
  table = "{within} table[aria-label^='{title}']"
  headings = tab.texts(css("{table} th"))
  [headings] + tab.texts(css("{table} td")).chunks(headings.size).map(row => row)
}

// The field sheet has to be on show.
pub fn csv_file(tab: BrowserTab) -> TestFile {
  tab.click("Download CSV")
  tab.downloads().last() else panic("nothing was downloaded")
}

// The rows of that file, without the blank ones.
pub fn csv_rows(tab: BrowserTab) -> List<List<Text>> {
  csv.rows(csv_file(tab).text(), ',')
    .map(row => row.map(cell => "{cell}"))
    .filter(row => row != [""])
}

// Each row as one line, with a bar between its cells.
pub fn with_bars(rows: [List<Text>]) -> List<Text> { rows.map(row => row.join("|")) }
