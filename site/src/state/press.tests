// Clicking, tapping and dragging a truck, and then pressing its pin button.
import random
import test_tabs { BrowserTab, css, wait }
import ../model/examples { Example }
import ../model/fixtures { pin, span, tipper }
import ../model/project { Pin, Project }
import ../testing/page {
  Device, cautions, drawing_width, enter, finish_search, open_project, saved_project, type_in,
  verdicts,
}
import ../testing/pointer { deck_x, lane_y, start_drag }
import ../testing/projects {
  facing_rollers, on_metre_marks, pinned_span, simple_span, tippers_in_two_lanes, with_halts,
}

with test_tabs

// Presses a truck's part, this far across and down it, and lets go after sliding by each of `path`,
// which are in pixels from there.
fn press_part(tab: BrowserTab, device: Device, part: Str, within: (F64, F64), path: [(F64, F64)]) {
  (deck, box) = (tab.bounding_box(css(".deck")), tab.bounding_box(css(part)))
  zoom = F64(drawing_width(tab)) / deck.width
  from = ((box.x + within.0 * box.width).round(), (box.y + within.1 * box.height).round())
  for index, (right, down) in [(0.0, 0.0)] + path {
    (x, y) = ((from.0 + right - deck.x) * zoom, (from.1 + down - deck.y) * zoom)
    if device is not :phone {
      tab.point_at(css(".deck"), x, y)
      if index == 0 { tab.pointer_down() }
    } else if index == 0 {
      tab.finger_down(css(".deck"), x, y)
    } else {
      tab.finger_move(css(".deck"), x, y)
    }
  }

  if device is not :phone { tab.pointer_up() } else { tab.finger_up() }
}

fn slide_t2(tab: BrowserTab, device: Device, path: [F64]) {
  press_part(
    tab,
    device,
    ".truck[aria-label^=T2] .body",
    (0.5, 0.5),
    path.map(right => (right, 0.0)),
  )
  finish_search(tab)
}

fn saved_pins(tab: BrowserTab) -> List<(Id, FrontPosition, Lane)> {
  saved_project(tab).pins.map(pin => (pin.truck, pin.front, pin.lane))
}

// Every row of every case.
fn loading_orders(tab: BrowserTab) -> List<Text> {
  tab.click("Field sheet")
  cells = tab.texts(css("table[aria-label^=Loading] td"))
  tab.click("Back to plan")
  cells
}

test "a click frees a pinned truck, and a drag on the bare deck does nothing" {
  tab = open_project(pinned_span())
  start_drag(tab, (18.0, 1), (2.0, 1))
  tab.pointer_up()
  expect saved_project(tab) == pinned_span()
  start_drag(tab, (7.75, 0), (7.75, 0))
  tab.pointer_up()
  expect saved_project(tab).pins == [pin(1, 14), pin(3, 4)]
}

test "a tap or a click that slides a little pins a truck where it stands, and another frees it" {
  set_time_limit(2m)
  (device, slide) = each((Device.phone, 3.0), (Device.desktop, 5.0))
  tab = open_project(Example.viaduct.project(), on: device)
  before = loading_orders(tab)
  slide_t2(tab, device, [slide])
  expect saved_pins(tab) == [(2, 40.75, 1)]
  expect tab.is_visible("6 stages in 2 load cases") and loading_orders(tab) == before
  slide_t2(tab, device, [slide])
  expect saved_pins(tab) == [] and loading_orders(tab) == before
}

// A pixel is at least 17 cm of this deck, and the lanes are as thin as they get.
fn long_span(marks: Marks) -> Project {
  Project {
    ..simple_span(target: 9000),
    spans: [span(150)],
    lanes: 3,
    trucks: [tipper(1), tipper(2)],
    pins: [pin(1, 90.3, lane: 1), Pin { ..pin(2, 40.6, lane: 2), end: :right }],
    stage_rise: 200,
    marks,
  }
}

// Three places that are each within 6 pixels of the start.
fn wobble(edit rng: random.Rng) -> List<(F64, F64)> {
  var path = List<(F64, F64)>()
  while path.size < 3 {
    (right, down) = (rng.between(-6, 6), rng.between(-6, 6))
    if right * right + down * down < 36 { path.push((F64(right), F64(down))) }
  }

  path
}

test "no press that stays within 6 pixels moves a truck, wherever on it that begins" {
  set_time_limit(3m)
  device = each(Device.all)
  var rng = random.new(device.width)
  tab = open_project(long_span(each(Marks.off, Marks.every_metre)), on: device)
  before = loading_orders(tab)
  for _ in 0..10 {
    truck = ".truck[aria-label^=T{rng.between(1, 2)}]"
    was_pinned = tab.attribute(css(truck), "aria-pressed") == "true"
    (part, within) = if was_pinned and rng.chance(0.5) {
      ("{truck} .pin circle", (0.5, 0.2))
    } else {
      ("{truck} .body", (0.2 + 0.6 * rng.float(), 0.1 + 0.8 * rng.float()))
    }

    press_part(tab, device, part, within, wobble(edit rng))
    expect tab.attribute(css(truck), "aria-pressed") == "{not was_pinned}"
    expect not tab.is_visible("Searching…") and loading_orders(tab) == before
  }
}

test "exactly 6 pixels is a click, and 7 is a drag that's measured from its start" {
  // Seven pixels are 1.25 m, to the nearest 25 cm.
  (slide, expected) = each((6.0, none), (7.0, some(9155)))
  tab = open_project(long_span(:off), on: :desktop)
  press_part(tab, :desktop, ".truck[aria-label^=T1] .body", (0.5, 0.5), [(slide, 0.0)])
  expect saved_project(tab).pins.first_where(each => each.truck == 1)?.front.units == expected
}

test "a click on a halted truck pins or frees its final place, and keeps the halts" {
  tab = open_project(with_halts())
  stages = tab.texts(css(".stages small, .predictions td"))
  for is_pinned in [true, false] {
    tab.click("Stage 1.2")
    start_drag(tab, (7.0, 0), (7.0, 0))
    tab.pointer_up()
    expect saved_project(tab).pins == if is_pinned { [pin(1, 12)] } else { [] }
    tab.reload()
    finish_search(tab)
    expect tab.texts(css(".stages small, .predictions td")) == stages
  }
}

test "pinning a truck at a halt pins its final place, and every stage outlasts a reload" {
  tab = open_project(tippers_in_two_lanes(2000, 30))
  expect verdicts(tab) == ["100%", "Reached at stage 1.4"] and cautions(tab) == []
  expect tab.is_visible("4 stages in 1 load case")
  stages = css(".stages small, .predictions td, .order td:not(:last-child)")
  before = tab.texts(stages)
  tab.click("Stage 1.1")
  name = tab.texts(css(".truck.halted text"))[0]
  final_place = tab.value("Front axle of {name}")
  tab.click(css(".truck.halted"))
  tab.reload()
  finish_search(tab)
  expect saved_project(tab).pins.map(each => "T{each.truck} {each.front}")
    == ["{name} {final_place}"]
  expect tab.texts(stages) == before
}

test "a press with the right button changes nothing, on a truck or on its pin button" {
  tab = open_project(facing_rollers(), on: :desktop)
  tab.right_click(each(css(".truck[aria-label^=T1] .body"), "Pin T1"))
  expect saved_project(tab) == facing_rollers() and tab.is_disabled("Undo")
}

test "the bending follows a dragged truck, which is pinned where it's let go" {
  tab = open_project(pinned_span())
  start_drag(tab, (13.75, 0), (9.75, 1))
  expect tab.texts(css(".diagram .figure, .moment"))
    == ["1,100", "Trying T1 at 10.00 m: not checked yet"]
  expect saved_project(tab) == pinned_span()
  tab.pointer_up()
  expect tab.texts(css(".diagram .figure")) == ["1,100"]
  finish_search(tab)
  expect saved_project(tab).pins == [pin(2, 8), pin(3, 4), pin(1, 10, lane: 1)]
  expect tab.texts(css(".percent")) == ["122%"]
}

test "a finger drags a truck too" {
  tab = open_project(pinned_span())
  tab.finger_down(css(".deck"), deck_x(tab, 13.75), lane_y(0))
  tab.finger_move(css(".deck"), deck_x(tab, 14.75), lane_y(0))
  tab.finger_move(css(".deck"), deck_x(tab, 15.75), lane_y(0))
  tab.finger_up()
  expect saved_project(tab).pins[2] == pin(1, 16)
}

test "a second finger neither takes over a drag nor ends it" {
  tab = open_project(facing_rollers(), on: :desktop)
  tab.finger_down(css(".deck"), deck_x(tab, 7.75), lane_y(0))
  tab.finger_move(css(".deck"), deck_x(tab, 5.75), lane_y(0))
  tab.finger_down(css(".deck"), deck_x(tab, 12.25), lane_y(0), finger: 2)
  tab.finger_move(css(".deck"), deck_x(tab, 14.25), lane_y(0), finger: 2)
  tab.finger_up(finger: 2)
  expect saved_project(tab) == facing_rollers()
  tab.finger_up()
  expect saved_project(tab).pins == [Pin { ..pin(2, 12), end: :right }, pin(1, 6)]
}

test "a drag that comes back to its start pins a truck and never frees it, and a short one moves it" {
  set_time_limit(2m)
  tab = open_project(Example.viaduct.project(), on: :desktop)
  before = loading_orders(tab)
  for _ in 0..2 {
    slide_t2(tab, :desktop, [30.0, 0.0])
    expect saved_pins(tab) == [(2, 40.75, 1)] and loading_orders(tab) == before
  }

  slide_t2(tab, :desktop, [10.0])
  expect saved_pins(tab) == [(2, 41.75, 1)]
}

test "no press that goes further frees a truck or forgets its pin, however near its start it ends" {
  set_time_limit(3m)
  device = each(Device.all)
  project = long_span(each(Marks.off, Marks.every_metre))
  tab = open_project(project, on: device)
  for furthest in [(7.0, 0.0), (-5.0, 4.0), (40.0, 0.0)] {
    press_part(tab, device, ".truck[aria-label^=T1] .body", (0.5, 0.5), [furthest, (0.0, 0.0)])
    expect saved_project(tab) == project
  }
}

test "a drag that falls back to the same mark doesn't free the truck, as a click does" {
  tab = open_project(on_metre_marks(10))
  for to in [10.15, 9.35] {
    start_drag(tab, (9.75, 0), (to, 0))
    tab.pointer_up()
    expect saved_project(tab) == on_metre_marks(10)
  }

  start_drag(tab, (9.75, 0), (9.75, 0))
  tab.pointer_up()
  expect saved_project(tab).pins == []
}

test "a halt can't be dragged, or moved by the keys, though Enter pins its final place" {
  tab = open_project(with_halts())
  tab.click("Stage 1.2")
  for to in [(10.0, 0), (7.0, 1)] {
    start_drag(tab, (7.0, 0), to)
    expect tab.texts(css(".diagram .figure")) == ["400"]
    tab.pointer_up()
  }

  for key in ["left", "right", "down"] { tab.press_in(css(".truck"), key) }

  expect saved_project(tab) == with_halts()
  tab.press_in(css(".truck"), "enter")
  expect saved_project(tab).pins == [pin(1, 12)]
}

test "Escape puts a dragged truck back" {
  tab = open_project(pinned_span())
  start_drag(tab, (13.75, 0), (9.75, 1))
  tab.press("escape")
  tab.pointer_up()
  expect saved_project(tab) == pinned_span() and tab.texts(css(".diagram .figure")) == ["900"]
}

test "a drag is dropped if the field sheet is opened in the middle of it" {
  tab = open_project(pinned_span())
  start_drag(tab, (13.75, 0), (9.75, 1))
  tab.press_in("Field sheet", "enter")
  tab.pointer_up()
  tab.click("Back to plan")
  expect saved_project(tab) == pinned_span() and tab.texts(css(".diagram .figure")) == ["900"]
}

test "a drag by touch that the browser cancels changes nothing" {
  tab = open_project(facing_rollers(), on: :desktop)
  tab.finger_down(css(".deck"), deck_x(tab, 7.75), lane_y(0))
  tab.finger_move(css(".deck"), deck_x(tab, 5.75), lane_y(0))
  expect tab.texts(css(".moment")) == ["Trying T1 at 6.00 m: not checked yet"]
  tab.cancel_touch()
  expect tab.texts(css(".moment")) == ["Stage 1.1: hold for readings"]
  expect saved_project(tab) == facing_rollers() and tab.is_disabled("Undo")
}

// The pointer stays where it is on the screen, whatever the page does meanwhile.
fn hold(tab: BrowserTab, device: Device, target: Str, time: Duration) {
  if device is :phone {
    tab.finger_down(target, 20.0, 10.0)
  } else {
    tab.hover(target)
    tab.pointer_down()
  }

  wait(time)
  if device is :phone { tab.finger_up() } else { tab.pointer_up() }
  finish_search(tab)
}

test "Pin takes the position that's just been typed and Pinned frees, however long they're held" {
  set_time_limit(3m)
  tab = open_project(Example.viaduct.project(), on: :desktop)
  enter(tab, "Front axle of T2", "42")
  entered = loading_orders(tab)
  tab.click("Undo")
  for time in [0s, 300ms, 3s] {
    finish_search(tab)
    tab.type("Front axle of T2", "42")
    hold(tab, :desktop, "Pin T2", time)
    expect saved_pins(tab) == [(2, 42, 1)] and loading_orders(tab) == entered
    tab.click("Undo")
    expect saved_project(tab) == Example.viaduct.project()
  }

  finish_search(tab)
  for time in [0s, 3s] {
    tab.click("Pin T2")
    expect tab.texts(css(".order [aria-pressed=true]")) == ["Pinned"]
    tab.type("Front axle of T2", "41")
    hold(tab, :desktop, "Pin T2", time)
    expect saved_pins(tab) == []
  }
}

// T3 drives on last, and stands at 4 m whether it's pinned or not.
fn open_last_in_line(device: Device, is_pinned: Bool) -> BrowserTab {
  tab = open_project(Project { ..pinned_span(), lanes: 1, gap: 1 }, on: device)
  if not is_pinned { tab.click("Pin T3") }
  expect tab.value("Front axle of T3") == "4.00"
  tab
}

fn pin_of_t3(tab: BrowserTab) -> Int? {
  saved_project(tab).pins.first_where(each => each.truck == 3)?.front.units
}

test "a pin button does what it showed, whatever was typed and wherever the search moves its row" {
  set_time_limit(3m)
  (device, was_pinned) = (each(Device.all), each(false, true))

  // These are no change, not a number, a place that puts T3's row first, and one off the deck.
  for (typed, front) in [("4.00", 400), ("x", 400), ("18", 1800), ("25", 2500)] {
    for time in [0s, 3s] {
      tab = open_last_in_line(device, was_pinned)
      tab.type("Front axle of T3", typed)
      hold(tab, device, "Pin T3", time)
      expect (typed, time, pin_of_t3(tab)) == (typed, time, if was_pinned { none } else { front })
      expect saved_pins(tab)[..2] == [(1, 14, 0), (2, 8, 0)]
      tab.close()
    }
  }
}

test "so it does if an earlier search ends while it's held, by the pointer or by a key" {
  (front, by_key) = (each("18", "25"), each(false, true))
  tab = open_last_in_line(:desktop, false)
  type_in(tab, "Front axle of T3", front)
  if by_key {
    tab.focus("Pin T3")
    tab.key_down("space")
    wait(3s)
    tab.key_up("space")
  } else {
    hold(tab, :desktop, "Pin T3", 3s)
  }

  expect pin_of_t3(tab) is none
}

test "Enter that's held on the button acts once" {
  tab = open_last_in_line(:desktop, false)
  tab.focus("Pin T3")
  tab.key_down("enter")
  tab.key_repeat("enter")
  tab.key_up("enter")
  expect pin_of_t3(tab) == 400
}

test "a press that slides off the button does nothing" {
  tab = open_last_in_line(:desktop, each(false, true))
  before = saved_project(tab)
  tab.hover("Pin T3")
  tab.pointer_down()
  tab.point_at("Pin T2", 20.0, 10.0)
  tab.pointer_up()
  expect saved_project(tab) == before
}

test "a click on the truck itself doesn't throw away a position that's just been typed either" {
  (device, was_pinned) = (each(Device.phone, Device.desktop), each(false, true))
  tab = open_last_in_line(device, was_pinned)
  tab.type("Front axle of T3", "5")
  press_part(tab, device, ".truck[aria-label^=T3] .body", (0.5, 0.5), [])
  expect pin_of_t3(tab) == if was_pinned { none } else { 500 }
}

test "a position that has been entered or left is over with, so the next click frees the truck" {
  (key, target) = (each("enter", "tab"), each("Pin T3", css(".truck[aria-label^=T3] .body")))
  tab = open_last_in_line(:desktop, false)
  tab.type("Front axle of T3", "5")
  tab.press(key)
  hold(tab, :desktop, target, 0s)
  expect pin_of_t3(tab) is none
}

test "a position that's typed for one truck counts, though it's another's button that's pressed" {
  tab = open_project(facing_rollers(), on: :desktop)
  tab.type("Front axle of T2", "13")
  hold(tab, :desktop, "Pin T1", each(0s, 2s))
  expect saved_project(tab).pins == [Pin { ..pin(2, 13), end: :right }]
  expect tab.is_visible("T2 in lane 1 from the right, front axle at 13.00 m")
  expect ["Pin T1", "Pin T2"].flat_map(button => tab.texts(button)) == ["Pin", "Pinned"]
}
