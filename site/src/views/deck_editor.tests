import json
import test_tabs { BrowserTab, css }
import ../model/fixtures { pin, roller, span }
import ../model/marks { Marks }
import ../model/project { Block, FrontPosition, Pin, Section, Truck }
import ../testing/page {
  choose, drawing_width, final_places, finish_search, open_project, saved_project, type_in,
}
import ../testing/projects { full_span, one_roller, pinned_span, simple_span, with_halts }

with test_tabs

// The 20 m deck is drawn 600 pixels long, and each lane is 63 high.
fn point_at(tab: BrowserTab, metres: F64, lane: Int) {
  left = F64(drawing_width(tab) - 600) / 2.0
  tab.point_at(css(".deck"), left + 30.0 * metres, 34.0 + 63.0 * (F64(lane) + 0.5))
}

fn start_drag(tab: BrowserTab, from: (F64, Int), to: (F64, Int)) {
  point_at(tab, from.0, from.1)
  tab.pointer_down()
  point_at(tab, to.0, to.1)
}

test "the bending follows a dragged truck, which is pinned where it's let go" {
  tab = open_project(pinned_span())
  start_drag(tab, (13.75, 0), (9.75, 1))
  expect tab.texts(css(".diagram .figure, .moment"))
    == ["1,100", "Trying T1 at 10.00 m: not checked yet"]
  expect saved_project(tab) == pinned_span()
  tab.pointer_up()
  expect tab.texts(css(".diagram .figure")) == ["1,100"]
  finish_search(tab)
  expect saved_project(tab).pins == [pin(2, 8), pin(3, 4), pin(1, 10, lane: 1)]
  expect tab.texts(css(".percent")) == ["122%"]
}

test "Escape puts a dragged truck back" {
  tab = open_project(pinned_span())
  start_drag(tab, (13.75, 0), (9.75, 1))
  tab.press("escape")
  tab.pointer_up()
  expect saved_project(tab) == pinned_span() and tab.texts(css(".diagram .figure")) == ["900"]
}

test "a click frees a pinned truck, and a drag on the bare deck does nothing" {
  tab = open_project(pinned_span())
  start_drag(tab, (18.0, 1), (2.0, 1))
  tab.pointer_up()
  expect saved_project(tab) == pinned_span()
  start_drag(tab, (7.75, 0), (7.75, 0))
  tab.pointer_up()
  expect saved_project(tab).pins == [pin(1, 14), pin(3, 4)]
}

test "the arrow keys move a truck, however fast they're pressed" {
  tab = open_project(pinned_span())
  tab.focus(css(".truck[aria-label^=T1]"))
  for key in ["right", "right", "shift+right", "left", "down", "down"] { tab.press(key) }

  expect saved_project(tab).pins[2] == pin(1, 15.25, lane: 1)
}

fn on_marks(front: FrontPosition) -> Project {
  Project { ..one_roller(stage_rise: 100), pins: [pin(1, front)], marks: :every_metre }
}

test "with marks, an arrow key moves a truck by one or four, and a drag ends on one" {
  tab = open_project(on_marks(10))
  tab.press_in(css(".truck"), "right")
  expect saved_project(tab).pins == [pin(1, 11)]
  tab.press_in(css(".truck"), "shift+left")
  expect saved_project(tab).pins == [pin(1, 7)]
  finish_search(tab)
  start_drag(tab, (6.75, 0), (9.05, 0))
  expect tab.texts(css(".moment")) == ["Trying T1 at 9.00 m: not checked yet"]
  tab.pointer_up()
  expect saved_project(tab).pins == [pin(1, 9)]
}

test "an arrow key moves a truck from its mark, and not from its pin" {
  (marks, moved) =
    each((Marks.every_25_cm, 1000), (Marks.every_50_cm, 1000), (Marks.every_metre, 1100))
  tab = open_project(Project { ..on_marks(9.7), marks })
  tab.press_in(css(".truck"), "right")
  expect saved_project(tab).pins.map(each => each.front.units) == [moved]
}

test "a drag that falls back to the same mark doesn't free the truck, as a click does" {
  tab = open_project(on_marks(10))
  for to in [10.15, 9.35] {
    start_drag(tab, (9.75, 0), (to, 0))
    tab.pointer_up()
    expect saved_project(tab) == on_marks(10)
  }

  start_drag(tab, (9.75, 0), (9.75, 0))
  tab.pointer_up()
  expect saved_project(tab).pins == []
}

test "a pin keeps its position between marks as its truck changes lane or end" {
  tab = open_project(Project { ..on_marks(9.5), lanes: 2, access: :both })
  start_drag(tab, (8.75, 0), (8.75, 1))
  tab.pointer_up()
  expect saved_project(tab).pins == [pin(1, 9.5, lane: 1)]
  tab.press_in(css(".truck"), "up")
  expect saved_project(tab).pins == [pin(1, 9.5)]
  choose(tab, "Lane for T1", "2")
  expect tab.value("Front axle of T1") == "9.00"
  choose(tab, "End for T1", "The right")
  expect saved_project(tab).pins == [Pin { ..pin(1, 9.5, lane: 1), end: :right }]
  expect tab.value("Front axle of T1") == "10.00"
}

test "a truck that's still driving on can't be pinned" {
  tab = open_project(pinned_span())
  tab.type("Sampled position", "10")
  tab.press_in(css(".truck"), "right")
  expect saved_project(tab) == pinned_span()
}

test "a click on a halted truck pins or frees its final place, and keeps the halts" {
  tab = open_project(with_halts())
  stages = tab.texts(css(".stages small, .predictions td"))
  for is_pinned in [true, false] {
    tab.click("Stage 1.2")
    start_drag(tab, (7.0, 0), (7.0, 0))
    tab.pointer_up()
    expect saved_project(tab).pins == if is_pinned { [pin(1, 12)] } else { [] }
    tab.reload()
    finish_search(tab)
    expect tab.texts(css(".stages small, .predictions td")) == stages
  }
}

test "a halt can't be dragged, or moved by the keys, though Enter pins its final place" {
  tab = open_project(with_halts())
  tab.click("Stage 1.2")
  for to in [(10.0, 0), (7.0, 1)] {
    start_drag(tab, (7.0, 0), to)
    expect tab.texts(css(".diagram .figure")) == ["400"]
    tab.pointer_up()
  }

  for key in ["left", "right", "down"] { tab.press_in(css(".truck"), key) }

  expect saved_project(tab) == with_halts()
  tab.press_in(css(".truck"), "enter")
  expect saved_project(tab).pins == [pin(1, 12)]
}

test "an area is blocked by dragging, in one lane or in all" {
  tab = open_project(simple_span())
  tab.click("Block off an area")
  start_drag(tab, (12.0, 1), (7.5, 1))
  tab.pointer_up()
  expect tab.attribute("Block off an area", "aria-pressed") == "false"
  tab.click("Block off an area")
  start_drag(tab, (17.0, 0), (22.0, 1))
  tab.pointer_up()
  expect saved_project(tab).blocks
    == [Block { id: 1, from: 7.5, to: 12, lane: 1 }, Block { id: 2, from: 17, to: 20 }]
  expect tab.count(css(".block")) == 2
}

test "a click with no drag blocks nothing, and doesn't pin the truck under it" {
  tab = open_project(pinned_span())
  tab.click("Block off an area")
  start_drag(tab, (7.75, 0), (7.75, 0))
  tab.pointer_up()
  expect saved_project(tab) == pinned_span()
}

test "searching again finds another arrangement, and Undo brings back the first" {
  tab = open_project(full_span())
  fronts = final_places(tab)
  tab.click("Search again")
  finish_search(tab)
  expect final_places(tab) != fronts
  tab.click("Undo")
  finish_search(tab)
  expect final_places(tab) == fronts
}

test "a drag is dropped if the field sheet is opened in the middle of it" {
  tab = open_project(pinned_span())
  start_drag(tab, (13.75, 0), (9.75, 1))
  tab.press_in("Field sheet", "enter")
  tab.pointer_up()
  tab.click("Back to plan")
  expect saved_project(tab) == pinned_span() and tab.texts(css(".diagram .figure")) == ["900"]
}

test "a finger drags a truck too" {
  tab = open_project(pinned_span())
  left = F64(drawing_width(tab) - 600) / 2.0
  tab.finger_down(css(".deck"), left + 412.0, 65.0)
  tab.finger_move(css(".deck"), left + 442.0, 65.0)
  tab.finger_move(css(".deck"), left + 472.0, 65.0)
  tab.finger_up()
  expect saved_project(tab).pins[2] == pin(1, 16)
}

type Control = drag | block | arrow | pin | front | lane | end | bring_on | remove_pin

// Pins T1 and T2 in one lane, and leaves T3 spare, with a pin that's off the deck.
fn steerable_span() -> Project {
  Project { ..simple_span(target: 700), pins: [pin(1, 14), pin(2, 8), pin(3, 25)] }
}

fn steer(tab: BrowserTab, control: Control) {
  match control {
    :drag | :block => {
      if control is :block { tab.click("Block off an area") }
      start_drag(tab, (13.75, 0), (9.75, 1))
      tab.pointer_up()
    }
    :arrow => tab.press_in(css(".truck[aria-label^=T1]"), "right")
    :pin => tab.click("Pin T1")
    :front => type_in(tab, "Front axle of T1", "12")
    :lane => tab.type("Lane for T1", "2")
    :end => tab.type("End for T1", "The right")
    :bring_on => tab.click("Bring on T3")
    :remove_pin => tab.click("Remove this pin")
  }
}

// As another tab would. The plan on show is then still the last project's.
fn replace_project(tab: BrowserTab, project: Project) {
  tab.store(:local, "project", json.encode(project))
  expect tab.is_visible("Searching…")
}

test "nothing that's done to the plan of another bridge, fleet or target changes the project" {
  set_time_limit(3m)
  moved = Project { ..steerable_span(), pins: [pin(1, 15), pin(3, 5)] }
  other = each(
    Project { ..moved, name: "Other span", spans: [span(30)] },
    Project { ..moved, trucks: moved.trucks.map(truck => Truck { ..truck, name: "V{truck.id}" }) },
    Project { ..moved, sections: [Section { ..moved.sections[0], at: 5 }] },
  )

  tab = open_project(steerable_span())
  replace_project(tab, other)
  for control in Control.all {
    steer(tab, control)
    expect (control, saved_project(tab)) == (control, other)
  }

  expect tab.is_visible("Searching…")
}

test "the plan can still be steered while a new limit or weight is searched" {
  set_time_limit(3m)
  changed = Project {
    ..steerable_span(),
    spans: [span(20, limit: 1500)],
    trucks: [roller(1, weight: 90), roller(2), roller(3)],
  }

  tab = open_project(steerable_span())
  replace_project(tab, changed)
  steer(tab, each(Control.all))
  expect saved_project(tab) != changed
}
