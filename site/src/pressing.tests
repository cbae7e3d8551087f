// Clicking, tapping and dragging a truck, measured in the screen's pixels.
import json
import test_tabs { BrowserTab, css, open_blank_tab }
import ./model/examples { Example }
import ./model/project { FrontPosition, Id, Lane, Project }
import ./pages { drawing_width, finish_search, saved_project }

with test_tabs

table Device | width: Int {
  phone      | 390
  desktop    | 1400
}

fn open_on(device: Device, project: Project) -> BrowserTab {
  tab = open_blank_tab()
  if device is :phone { tab.add_touch_screen() }
  tab.store(:local, "project", json.encode(project))
  tab.resize(device.width, 900)
  tab.visit("/")
  finish_search(tab)
  tab
}

// Presses a truck's part, this far across and down it, and lets go after sliding by each of `path`,
// which are in pixels from there.
fn press(tab: BrowserTab, device: Device, part: Str, within: (F64, F64), path: [(F64, F64)]) {
  (deck, box) = (tab.bounding_box(css(".deck")), tab.bounding_box(css(part)))
  zoom = F64(drawing_width(tab)) / deck.width
  from = ((box.x + within.0 * box.width).round(), (box.y + within.1 * box.height).round())
  for index, (right, down) in [(0.0, 0.0)] + path {
    (x, y) = ((from.0 + right - deck.x) * zoom, (from.1 + down - deck.y) * zoom)
    if device is :desktop {
      tab.point_at(css(".deck"), x, y)
      if index == 0 { tab.pointer_down() }
    } else if index == 0 {
      tab.finger_down(css(".deck"), x, y)
    } else {
      tab.finger_move(css(".deck"), x, y)
    }
  }

  if device is :desktop { tab.pointer_up() } else { tab.finger_up() }
}

fn slide_t2(tab: BrowserTab, device: Device, path: [F64]) {
  press(tab, device, ".truck[aria-label^=T2] .body", (0.5, 0.5), path.map(right => (right, 0.0)))
  finish_search(tab)
}

fn pins(tab: BrowserTab) -> List<(Id, FrontPosition, Lane)> {
  saved_project(tab).pins.map(pin => (pin.truck, pin.front, pin.lane))
}

// Every row of every case.
fn loading_orders(tab: BrowserTab) -> List<Text> {
  tab.click("Field sheet")
  cells = tab.texts(css("table[aria-label^=Loading] td"))
  tab.click("Back to plan")
  cells
}

test "a tap or a click that slides a little pins a truck where it stands, and another frees it" {
  set_time_limit(2m)
  (device, slide) = each((Device.phone, 3.0), (Device.desktop, 5.0))
  tab = open_on(device, Example.viaduct.project())
  before = loading_orders(tab)
  slide_t2(tab, device, [slide])
  expect pins(tab) == [(2, 40.75, 1)]
  expect tab.is_visible("6 stages in 2 load cases") and loading_orders(tab) == before
  slide_t2(tab, device, [slide])
  expect pins(tab) == [] and loading_orders(tab) == before
}

test "a drag that comes back to its start pins a truck and never frees it, and a short one moves it" {
  set_time_limit(2m)
  tab = open_on(:desktop, Example.viaduct.project())
  before = loading_orders(tab)
  for _ in 0..2 {
    slide_t2(tab, :desktop, [30.0, 0.0])
    expect pins(tab) == [(2, 40.75, 1)] and loading_orders(tab) == before
  }

  slide_t2(tab, :desktop, [10.0])
  expect pins(tab) == [(2, 41.75, 1)]
}
