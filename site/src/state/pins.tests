// Pinning and freeing trucks where they stand, bringing one on, and steering during a search.
import json
import test_tabs { BrowserTab, css }
import ../model/examples { Example }
import ../model/fixtures { pin, roller, span, tipper }
import ../model/marks { Marks }
import ../model/project { Metres, Section, SpanLength }
import ../testing/page {
  choose, enter, final_places, finish_search, open_project, plan_on_show, saved_project, type_in,
  unused_pins,
}
import ../testing/pointer { start_drag }
import ../testing/projects {
  full_span, on_half_metre_marks, on_metre_marks, one_roller, pinned_span, simple_span,
  tippers_in_two_lanes, two_cases,
}

with test_tabs

test "pinning trucks where they stand moves nothing, even after a reload, until the next search" {
  tab = open_project(full_span())
  before = final_places(tab)
  for name in ["T1", "T2", "T2"] {
    tab.click("Pin {name}")
    expect not tab.is_visible("Searching…")
  }

  tab.reload()
  finish_search(tab)
  expect final_places(tab) == before and saved_project(tab).pins.size == 1
  tab.click("Search again")
  finish_search(tab)
  expect saved_project(tab).kept.is_empty() and final_places(tab)[0] == before[0]
}

test "pinning a truck where it stands moves nothing, though another pin can't be used" {
  tab = open_project(Project { ..full_span(), pins: [pin(3, 25)] })
  before = final_places(tab)
  tab.click("Pin T1")
  finish_search(tab)
  expect final_places(tab) == before
  expect tab.texts(css("[role=alert] span"))
    == ["The pin for T3 at 25.00 m in lane 1, for Middle, isn't used: that's off the deck."]
}

test "pinning a truck where it stands moves nothing, though another's pin is between marks" {
  tab = open_project(Project {
    ..tippers_in_two_lanes(2000, 30),
    marks: :every_metre,
    pins: [pin(1, 15.25)],
  })

  before = plan_on_show(tab)
  tab.click("Pin T2")
  expect not tab.is_visible("Searching…") and plan_on_show(tab) == before
  expect saved_project(tab).pins[0] == pin(1, 15.25) and unused_pins(tab) == []
}

test "a click frees a truck whose pin is between marks, and leaves it where it stands" {
  tab = open_project(Project { ..on_half_metre_marks(), pins: [pin(1, 9.7)] })
  tab.click("Pin T1")
  expect saved_project(tab).pins == [] and tab.value("Front axle of T1") == "9.50"
}

test "freeing a truck lets in a pin that it kept out, though that needs another order" {
  // T2 can't pass T1 at 8 m, and so has to drive on first. T3 is in its place, or adds too much.
  in_the_way = each(pin(3, 19), Pin { ..pin(3, 3), lane: 1 })
  rest: List<Pin> = [Pin { ..pin(1, 8), end: :right, lane: 1 }, pin(2, 19)]
  tab = open_project(Project {
    ..simple_span(target: 400),
    spans: [span(20, limit: 560), span(20, limit: 560)],
    pins: [in_the_way] + rest,
  })

  expect tab.has_text(css("[role=alert]"), "The pin for T2")
  tab.click("Pin T3")
  finish_search(tab)
  expect tab.texts(css("[role=alert]")) == [] and tab.value("Front axle of T2") == "19.00"
}

test "freeing a truck moves nothing, if it was in the way of no other pin" {
  unused = each(pin(3, 25), pin(3, 10))
  tab = open_project(Project { ..simple_span(target: 450, limit: 499), pins: [unused, pin(1, 2)] })
  before = tab.texts(css(".predictions td, .truck text"))
  tab.click("Pin T1")
  expect not tab.is_visible("Searching…") and saved_project(tab).pins == [unused]
  expect tab.texts(css(".predictions td, .truck text")) == before
}

test "a pin keeps its position between marks as its truck changes lane or end" {
  tab = open_project(Project { ..on_metre_marks(9.5), lanes: 2, access: :both })
  start_drag(tab, (8.75, 0), (8.75, 1))
  tab.pointer_up()
  expect saved_project(tab).pins == [pin(1, 9.5, lane: 1)]
  tab.press_in(css(".truck"), "up")
  expect saved_project(tab).pins == [pin(1, 9.5)]
  choose(tab, "Lane for T1", "2")
  expect tab.value("Front axle of T1") == "9.00"
  choose(tab, "End for T1", "The right")
  expect saved_project(tab).pins == [Pin { ..pin(1, 9.5, lane: 1), end: :right }]
  expect tab.value("Front axle of T1") == "10.00"
}

test "a spare truck is pinned in the case that's on show, which stays on show" {
  tab = open_project(two_cases())
  tab.click("Case 2: East")
  tab.click("Bring on T1")
  finish_search(tab)
  expect saved_project(tab).pins[2] == Pin { section: 2, truck: 1, lane: 0, end: :left, front: 30 }
  expect tab.is_visible("Loading order for case 2")
  tab.click("Remove the pins of every case")
  expect saved_project(tab).pins.is_empty()
}

// T1's nose is at 6.50 m, so T2's tail can be at 7.50 m, with its last axle at 9.30 m.
fn one_tipper_pinned(length: SpanLength) -> Project {
  Project {
    ..one_roller(stage_rise: 200),
    spans: [span(length, limit: 3000)],
    trucks: [tipper(1), tipper(2)],
    sections: [Section { id: 1, name: "S1", at: 6, target: 200 }],
    pins: [pin(1, 5)],
  }
}

test "a spare truck comes on at the nearest centimetre or mark, though its front is off the deck" {
  (length, marks, front) = each(
    (1200, Marks.off, 1445),
    (1200, Marks.every_50_cm, 1450),
    (1200, Marks.every_metre, 1500),
    (2000, Marks.off, 1445),
  )
  tab = open_project(Project { ..one_tipper_pinned(Metres.units(length)), marks })
  tab.click("Bring on T2")
  finish_search(tab)
  expect saved_project(tab).pins == [pin(1, 5), pin(2, Metres.units(front))]
  expect tab.texts(css(".order [aria-pressed=true]")) == ["Pinned", "Pinned"]
  expect unused_pins(tab) == []
}

test "a spare truck that wouldn't have an axle on the deck has no room" {
  tab = open_project(one_tipper_pinned(9))
  tab.click("Bring on T2")
  expect tab.is_visible("There's no room on the deck for T2.")
  expect saved_project(tab).pins == [pin(1, 5)]
}

test "changes that are made before the search catches up all count" {
  tab = open_project(pinned_span())
  tab.type("Lane for T3", "2")
  tab.type("End for T3", "The right")
  enter(tab, "Front axle of T3", "12")
  expect saved_project(tab).pins[2] == Pin { section: 1, truck: 3, lane: 1, end: :right, front: 12 }
}

test "pinning a truck during a search doesn't keep the plan of the project before" {
  tab = open_project(pinned_span())
  type_in(tab, "Length of span 1", "22")
  tab.click("Pin T3")
  expect saved_project(tab).pins.size == 2 and saved_project(tab).kept.is_empty()
}

test "a click on the last bridge's plan pins nothing on the one that has been opened" {
  tab = open_project(simple_span())
  tab.click("Examples")
  tab.click("Three-span river bridge")
  tab.click("Go on without saving")
  expect tab.is_visible("Searching…")
  tab.click("Pin T1")
  expect saved_project(tab) == Example.viaduct.project()
}

type Control = drag | block | arrow | pin | front | lane | end | bring_on | remove_pin

// Pins T1 and T2 in one lane, and leaves T3 spare, with a pin that's off the deck.
fn steerable_span() -> Project {
  Project { ..simple_span(target: 700), pins: [pin(1, 14), pin(2, 8), pin(3, 25)] }
}

fn steer(tab: BrowserTab, control: Control) {
  match control {
    :drag | :block => {
      if control is :block { tab.click("Block off an area") }
      start_drag(tab, (13.75, 0), (9.75, 1))
      tab.pointer_up()
    }
    :arrow => tab.press_in(css(".truck[aria-label^=T1]"), "right")
    :pin => tab.click("Pin T1")
    :front => type_in(tab, "Front axle of T1", "12")
    :lane => tab.type("Lane for T1", "2")
    :end => tab.type("End for T1", "The right")
    :bring_on => tab.click("Bring on T3")
    :remove_pin => tab.click("Remove this pin")
  }
}

// As another tab would. The plan on show is then still the last project's.
fn replace_project(tab: BrowserTab, project: Project) {
  tab.store(:local, "project", json.encode(project))
  expect tab.is_visible("Searching…")
}

test "nothing that's done to the plan of another bridge, fleet or target changes the project" {
  set_time_limit(3m)
  moved = Project { ..steerable_span(), pins: [pin(1, 15), pin(3, 5)] }
  other = each(
    Project { ..moved, name: "Other span", spans: [span(30)] },
    Project { ..moved, trucks: moved.trucks.map(truck => Truck { ..truck, name: "V{truck.id}" }) },
    Project { ..moved, sections: [Section { ..moved.sections[0], at: 5 }] },
  )

  tab = open_project(steerable_span())
  replace_project(tab, other)
  for control in Control.all {
    steer(tab, control)
    expect (control, saved_project(tab)) == (control, other)
  }

  expect tab.is_visible("Searching…")
}

test "the plan can still be steered while a new limit or weight is searched" {
  set_time_limit(3m)
  changed = Project {
    ..steerable_span(),
    spans: [span(20, limit: 1500)],
    trucks: [roller(1, weight: 90), roller(2), roller(3)],
  }

  tab = open_project(steerable_span())
  replace_project(tab, changed)
  steer(tab, each(Control.all))
  expect saved_project(tab) != changed
}
