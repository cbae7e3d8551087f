import json
import test_tabs { BrowserTab, css }
import ../model/fixtures { pin, roller, span }
import ../model/marks { Marks }
import ../model/project { Pin, Section, Truck }
import ../testing/page { choose, final_places, finish_search, open_project, saved_project, type_in }
import ../testing/pointer { start_drag }
import ../testing/projects { full_span, on_metre_marks, pinned_span, simple_span }

with test_tabs

test "the arrow keys move a truck, however fast they're pressed" {
  tab = open_project(pinned_span())
  tab.focus(css(".truck[aria-label^=T1]"))
  for key in ["right", "right", "shift+right", "left", "down", "down"] { tab.press(key) }

  expect saved_project(tab).pins[2] == pin(1, 15.25, lane: 1)
}

test "with marks, an arrow key moves a truck by one or four, and a drag ends on one" {
  tab = open_project(on_metre_marks(10))
  tab.press_in(css(".truck"), "right")
  expect saved_project(tab).pins == [pin(1, 11)]
  tab.press_in(css(".truck"), "shift+left")
  expect saved_project(tab).pins == [pin(1, 7)]
  finish_search(tab)
  start_drag(tab, (6.75, 0), (9.05, 0))
  expect tab.texts(css(".moment")) == ["Trying T1 at 9.00 m: not checked yet"]
  tab.pointer_up()
  expect saved_project(tab).pins == [pin(1, 9)]
}

test "an arrow key moves a truck from its mark, and not from its pin" {
  (marks, moved) =
    each((Marks.every_25_cm, 1000), (Marks.every_50_cm, 1000), (Marks.every_metre, 1100))
  tab = open_project(Project { ..on_metre_marks(9.7), marks })
  tab.press_in(css(".truck"), "right")
  expect saved_project(tab).pins.map(each => each.front.units) == [moved]
}

test "a pin keeps its position between marks as its truck changes lane or end" {
  tab = open_project(Project { ..on_metre_marks(9.5), lanes: 2, access: :both })
  start_drag(tab, (8.75, 0), (8.75, 1))
  tab.pointer_up()
  expect saved_project(tab).pins == [pin(1, 9.5, lane: 1)]
  tab.press_in(css(".truck"), "up")
  expect saved_project(tab).pins == [pin(1, 9.5)]
  choose(tab, "Lane for T1", "2")
  expect tab.value("Front axle of T1") == "9.00"
  choose(tab, "End for T1", "The right")
  expect saved_project(tab).pins == [Pin { ..pin(1, 9.5, lane: 1), end: :right }]
  expect tab.value("Front axle of T1") == "10.00"
}

test "a truck that's still driving on can't be pinned" {
  tab = open_project(pinned_span())
  tab.type("Sampled position", "10")
  tab.press_in(css(".truck"), "right")
  expect saved_project(tab) == pinned_span()
}

test "searching again finds another arrangement, and Undo brings back the first" {
  tab = open_project(full_span())
  fronts = final_places(tab)
  tab.click("Search again")
  finish_search(tab)
  expect final_places(tab) != fronts
  tab.click("Undo")
  finish_search(tab)
  expect final_places(tab) == fronts
}

type Control = drag | block | arrow | pin | front | lane | end | bring_on | remove_pin

// Pins T1 and T2 in one lane, and leaves T3 spare, with a pin that's off the deck.
fn steerable_span() -> Project {
  Project { ..simple_span(target: 700), pins: [pin(1, 14), pin(2, 8), pin(3, 25)] }
}

fn steer(tab: BrowserTab, control: Control) {
  match control {
    :drag | :block => {
      if control is :block { tab.click("Block off an area") }
      start_drag(tab, (13.75, 0), (9.75, 1))
      tab.pointer_up()
    }
    :arrow => tab.press_in(css(".truck[aria-label^=T1]"), "right")
    :pin => tab.click("Pin T1")
    :front => type_in(tab, "Front axle of T1", "12")
    :lane => tab.type("Lane for T1", "2")
    :end => tab.type("End for T1", "The right")
    :bring_on => tab.click("Bring on T3")
    :remove_pin => tab.click("Remove this pin")
  }
}

// As another tab would. The plan on show is then still the last project's.
fn replace_project(tab: BrowserTab, project: Project) {
  tab.store(:local, "project", json.encode(project))
  expect tab.is_visible("Searching…")
}

test "nothing that's done to the plan of another bridge, fleet or target changes the project" {
  set_time_limit(3m)
  moved = Project { ..steerable_span(), pins: [pin(1, 15), pin(3, 5)] }
  other = each(
    Project { ..moved, name: "Other span", spans: [span(30)] },
    Project { ..moved, trucks: moved.trucks.map(truck => Truck { ..truck, name: "V{truck.id}" }) },
    Project { ..moved, sections: [Section { ..moved.sections[0], at: 5 }] },
  )

  tab = open_project(steerable_span())
  replace_project(tab, other)
  for control in Control.all {
    steer(tab, control)
    expect (control, saved_project(tab)) == (control, other)
  }

  expect tab.is_visible("Searching…")
}

test "the plan can still be steered while a new limit or weight is searched" {
  set_time_limit(3m)
  changed = Project {
    ..steerable_span(),
    spans: [span(20, limit: 1500)],
    trucks: [roller(1, weight: 90), roller(2), roller(3)],
  }

  tab = open_project(steerable_span())
  replace_project(tab, changed)
  steer(tab, each(Control.all))
  expect saved_project(tab) != changed
}
