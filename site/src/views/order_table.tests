import test_tabs { css }
import ../model/fixtures { pin, span, tipper }
import ../model/marks { Marks }
import ../model/project { Pin, Project, Section, SpanLength }
import ../testing/page {
  enter, final_places, finish_search, open_project, saved_project, unused_pins,
}
import ../testing/projects {
  full_span, one_roller, pinned_span, simple_span, two_cases, with_halts,
}

with test_tabs

test "the table lists the trucks in the order that they drive on" {
  tab = open_project(Project { ..pinned_span(), stage_rise: 80 })
  expect tab.texts(css(".order tbody td:nth-child(-n + 2)"))
    == ["1.1", "T1", "1.1", "T2", "1.2", "T3"]
  expect final_places(tab) == ["14.00", "8.00", "4.00"]
}

test "a halt has a row with its axles and no field, and each reading has its rise" {
  tab = open_project(with_halts())
  expect tab.texts(css(".order tr:has(.halt) td")).chunks(8).map(row => row.join("|")) == [
    "1.1|T1|The left|1|3.33|-0.67|9% at Middle|Halt",
    "1.2|T1|The left|1|8.00|4.00|32% at Middle|Halt",
    "1.3|T2|The right|2|17.00|21.00|28% at Middle|Halt",
  ]
  expect tab.count(css(".order tr:has(.halt) :is(input, select, button)")) == 0
  expect tab.texts(css(".order tr:has(input) td:is(:nth-child(1), :nth-child(6), :nth-child(7))"))
    == ["1.3", "8.00", "", "1.4", "13.00", "50% at Middle"]
}

test "typing a position pins the truck there, and the others make up the target" {
  tab = open_project(full_span())
  enter(tab, "Front axle of T2", "6.4")
  expect saved_project(tab).pins.map(each => (each.truck, each.front)) == [(2, 6.4)]
  expect tab.count(css(".truck[aria-label^=T2][aria-label$='at 6.40 m']")) == 1
  expect tab.texts(css(".percent")) == ["100%"]
  expect tab.texts(css(".order [aria-pressed=true]")) == ["Pinned"]
  tab.click("Pin T2")
  expect saved_project(tab).pins.is_empty()
}

test "changes that are made before the search catches up all count" {
  tab = open_project(pinned_span())
  tab.type("Lane for T3", "2")
  tab.type("End for T3", "The right")
  enter(tab, "Front axle of T3", "12")
  expect saved_project(tab).pins[2] == Pin { section: 1, truck: 3, lane: 1, end: :right, front: 12 }
}

test "a pin that can't be used says why, and can be removed" {
  tab = open_project(pinned_span())
  enter(tab, "Front axle of T3", "6")
  expect tab.texts(css("[role=alert] span")) == [
    "The pin for T3 at 6.00 m in lane 1, for Middle, isn't used: it's too close to T2, or can't get past it.",
  ]
  expect tab.is_visible("1 pin can't be used. See why under the drawing.")
  expect tab.attribute("Pin T3", "aria-pressed") == "false"
  tab.click("Remove this pin")
  finish_search(tab)
  expect saved_project(tab).pins == [pin(1, 14), pin(2, 8)]
    and not tab.is_visible("Remove this pin")
}

test "a pin can't get a truck past a limit" {
  tab = open_project(Project {
    ..simple_span(target: 400, limit: 499),
    pins: [pin(1, 18)],
    lanes: 1,
  })

  expect tab.has_text(css("[role=alert]"), "would exceed the sagging limit at 10.00 m")
  expect tab.texts(css(".diagram .figure")) == ["400"]
}

test "a spare truck is pinned in the case that's on show, which stays on show" {
  tab = open_project(two_cases())
  tab.click("Case 2: East")
  tab.click("Bring on T1")
  finish_search(tab)
  expect saved_project(tab).pins[2] == Pin { section: 2, truck: 1, lane: 0, end: :left, front: 30 }
  expect tab.is_visible("Loading order for case 2")
  tab.click("Remove the pins of every case")
  expect saved_project(tab).pins.is_empty()
}

// T1's nose is at 6.50 m, so T2's tail can be at 7.50 m, with its last axle at 9.30 m.
fn one_tipper_pinned(length: SpanLength) -> Project {
  Project {
    ..one_roller(stage_rise: 200),
    spans: [span(length, limit: 3000)],
    trucks: [tipper(1), tipper(2)],
    sections: [Section { id: 1, name: "S1", at: 6, target: 200 }],
    pins: [pin(1, 5)],
  }
}

test "a spare truck comes on at the nearest centimetre or mark, though its front is off the deck" {
  (length, marks, front) = each(
    (1200, Marks.off, 1445),
    (1200, Marks.every_50_cm, 1450),
    (1200, Marks.every_metre, 1500),
    (2000, Marks.off, 1445),
  )
  tab = open_project(Project { ..one_tipper_pinned(Metres.units(length)), marks })
  tab.click("Bring on T2")
  finish_search(tab)
  expect saved_project(tab).pins == [pin(1, 5), pin(2, Metres.units(front))]
  expect tab.texts(css(".order [aria-pressed=true]")) == ["Pinned", "Pinned"]
  expect unused_pins(tab) == []
}

test "a spare truck that wouldn't have an axle on the deck has no room" {
  tab = open_project(one_tipper_pinned(9))
  tab.click("Bring on T2")
  expect tab.is_visible("There's no room on the deck for T2.")
  expect saved_project(tab).pins == [pin(1, 5)]
}

test "pinning trucks where they stand moves nothing, even after a reload, until the next search" {
  tab = open_project(full_span())
  before = final_places(tab)
  for name in ["T1", "T2", "T2"] {
    tab.click("Pin {name}")
    expect not tab.is_visible("Searching…")
  }

  tab.reload()
  finish_search(tab)
  expect final_places(tab) == before and saved_project(tab).pins.size == 1
  tab.click("Search again")
  finish_search(tab)
  expect saved_project(tab).kept.is_empty() and final_places(tab)[0] == before[0]
}

test "pinning a truck where it stands moves nothing, though another pin can't be used" {
  tab = open_project(Project { ..full_span(), pins: [pin(3, 25)] })
  before = final_places(tab)
  tab.click("Pin T1")
  finish_search(tab)
  expect final_places(tab) == before
  expect tab.texts(css("[role=alert] span"))
    == ["The pin for T3 at 25.00 m in lane 1, for Middle, isn't used: that's off the deck."]
}

test "freeing a truck lets in a pin that it kept out, though that needs another order" {
  // T2 can't pass T1 at 8 m, and so has to drive on first. T3 is in its place, or adds too much.
  in_the_way = each(pin(3, 19), Pin { ..pin(3, 3), lane: 1 })
  rest: List<Pin> = [Pin { ..pin(1, 8), end: :right, lane: 1 }, pin(2, 19)]
  tab = open_project(Project {
    ..simple_span(target: 400),
    spans: [span(20, limit: 560), span(20, limit: 560)],
    pins: [in_the_way] + rest,
  })

  expect tab.has_text(css("[role=alert]"), "The pin for T2")
  tab.click("Pin T3")
  finish_search(tab)
  expect tab.texts(css("[role=alert]")) == [] and tab.value("Front axle of T2") == "19.00"
}

test "freeing a truck moves nothing, if it was in the way of no other pin" {
  unused = each(pin(3, 25), pin(3, 10))
  tab = open_project(Project { ..simple_span(target: 450, limit: 499), pins: [unused, pin(1, 2)] })
  before = tab.texts(css(".predictions td, .truck text"))
  tab.click("Pin T1")
  expect not tab.is_visible("Searching…") and saved_project(tab).pins == [unused]
  expect tab.texts(css(".predictions td, .truck text")) == before
}
