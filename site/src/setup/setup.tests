import test_tabs { css }
import ../model/fixtures { low_loader, roller, span, van }
import ../model/project { Axle, Block, Project, Section, Span }
import ../testing/page { choose, enter, finish_search, open_project, saved_project, verdicts }
import ../testing/projects { facing_rollers, pinned_span, simple_span }

with test_tabs

test "a span's fields are saved, and the plan follows them" {
  tab = open_project(simple_span())
  enter(tab, "Sagging limit of span 1", "750")
  expect tab.texts(css(".percent")) == ["75%"]
  tab.click("Add a span")
  enter(tab, "Length of span 2", "12.5")
  enter(tab, "Stiffness of span 2", "0.8")
  enter(tab, "Hogging limit of span 2", "640")
  tab.click("Remove span 1")
  tab.reload()
  expect saved_project(tab).spans
    == [Span { length: 12.5, stiffness: 0.8, sagging_limit: 750, hogging_limit: 640 }]
  expect tab.value("Length of span 1") == "12.50" and tab.is_disabled("Remove span 1")
}

test "a number that's out of range, or isn't one, changes nothing" {
  tab = open_project(simple_span())
  for typed in ["1.99", "151", "-20", "abc", ""] { enter(tab, "Length of span 1", typed) }

  enter(tab, "Sagging limit of span 1", "0")
  expect saved_project(tab) == simple_span() and tab.is_disabled("Undo")
}

test "a truck's axles are entered one by one, and add up" {
  tab = open_project(simple_span())
  tab.click("Trucks")
  tab.click("Add an axle to T2")
  tab.click("Add an axle to T2")
  enter(tab, "Weight of axle 1 of T2", "61.5")
  enter(tab, "Weight of axle 2 of T2", "90")
  enter(tab, "Spacing of axle 2 of T2", "4.2")
  expect tab.texts(css(".gross")) == ["100.0 kN", "251.5 kN", "100.0 kN"]
  tab.click("Take an axle off T2")
  expect saved_project(tab).trucks[1].rear_axles == [Axle { spacing: 4.2, weight: 90 }]
}

test "a truck has from one axle to nine" {
  tab = open_project(facing_rollers())
  tab.click("Trucks")
  expect tab.is_disabled("Take an axle off T1")
  for _ in 0..8 { tab.click("Add an axle to T1") }

  expect tab.texts(css(".gross")) == ["900.0 kN", "100.0 kN"]
  expect tab.is_disabled("Add an axle to T1") and tab.is_enabled("Take an axle off T1")
}

test "once there's no room for another span, truck or section, its button says so" {
  (form, noun, most) =
    each(("Bridge", "span", 8), ("Trucks", "truck", 12), ("Targets", "section", 12))
  tab = open_project(Project {
    name: "Nearly full",
    spans: List.filled(7, span(20)),
    trucks: List.filled_by(11, id => roller(id)),
    sections: List.filled_by(11, id => Section { id, name: "S{id}", at: 10 }),
  })

  tab.click(form)
  tab.click("Add a {noun}")
  expect tab.is_disabled("There's room for {most} {noun}s")
}

test "a truck's overhangs are saved, and the next truck has them too" {
  tab = open_project(simple_span())
  tab.click("Trucks")
  enter(tab, "Front overhang of T3", "1.25")
  enter(tab, "Rear overhang of T3", "10")
  tab.click("Add a truck")
  expect saved_project(tab).trucks.map(truck => "{truck.front_overhang} {truck.rear_overhang}")
    == ["0.00 0.00", "0.00 0.00", "1.25 10.00", "1.25 10.00"]
}

test "two trucks can't have the same name" {
  tab = open_project(simple_span())
  tab.click("Trucks")
  enter(tab, "Name of truck 2", " T1 ")
  expect tab.is_visible("Another truck is already called T1.")
  expect tab.value("Name of truck 2") == "T2"
  enter(tab, "Name of truck 2", "Red Volvo")
  expect saved_project(tab).trucks.map(truck => truck.name) == ["T1", "Red Volvo", "T3"]
}

test "nor can they have names that a crew would read as the same" {
  tab = open_project(simple_span())
  tab.click("Trucks")
  enter(tab, "Name of truck 1", "Red Volvo")
  enter(
    tab,
    "Name of truck 2",
    each("Red  Volvo", "Red Volvo\u{a0}", "Red\u{a0}Volvo", "red volvo"),
  )
  expect saved_project(tab).trucks.map(truck => truck.name) == ["Red Volvo", "T2", "T3"]
}

test "removing a truck takes its pin too, and Undo brings both back" {
  tab = open_project(pinned_span())
  tab.click("Trucks")
  tab.click("Remove T2")
  finish_search(tab)
  expect tab.texts(css(".percent")) == ["55%"] and saved_project(tab).pins.size == 2
  tab.click("Undo")
  expect saved_project(tab) == pinned_span()
  tab.press("control+shift+z")
  expect saved_project(tab).trucks.size == 2
}

test "a section's fields are saved, and a blank one is none" {
  set_time_limit(2m)
  tab = open_project(simple_span())
  tab.click("Targets")
  tab.click("Add a section")
  enter(tab, "Name of section B", "Gauge 7")
  enter(tab, "Position of section B", "9.5")
  enter(tab, "Target of section B", "120")
  choose(tab, "Sense of section B", "Hogging")
  enter(tab, "Sagging limit of section B", "475")
  enter(tab, "Hogging limit of section B", "300")
  expect saved_project(tab).sections[1] == Section {
    id: 2,
    name: "Gauge 7",
    at: 9.5,
    sense: :hogging,
    target: 120,
    sagging_limit: 475,
    hogging_limit: 300,
  }

  enter(tab, "Target of section B", "")
  expect tab.texts(css(".target .name")) == ["Middle"]
  expect tab.count(css(".target.missed")) == 1
  enter(tab, "Sagging limit of section B", "")
  expect tab.texts(css(".percent")) == ["100%"]
}

test "a target that can't be met as it's entered says why" {
  tab = open_project(simple_span())
  tab.click("Targets")
  enter(tab, "Target of section A", "2001")
  expect tab.is_visible("This target is above the sagging limit here, which is 2,000 kN·m.")
  enter(tab, "Position of section A", "20.01")
  expect tab.is_visible("This is off the deck, which ends at 20.00 m.")
  expect verdicts(tab) == ["0%", "Not reached: it's off the deck"]
}

test "the site's rules are saved, and the plan keeps them" {
  tab = open_project(simple_span(target: 2000))
  tab.click("Site")
  choose(tab, "Lanes", "1")
  choose(tab, "Drive on from", "The right end only")
  enter(tab, "Minimum spacing", "6")
  enter(tab, "Check a drive every", "1")
  enter(tab, "Preferred rise in a stage", "50")
  expect saved_project(tab) == Project {
    ..simple_span(target: 2000),
    lanes: 1,
    access: :right,
    gap: 6,
    sample_step: 1,
    stage_rise: 50,
  }

  // The best is at 4 m, 10 m and 16 m, which gives 900 kN·m.
  expect tab.texts(css(".percent")) == ["45%"]
  expect tab.count(css(".truck[aria-label*='lane 1 from the right']")) == 3
}

test "an area can be blocked by its numbers" {
  tab = open_project(simple_span())
  tab.click("Site")
  tab.click("Add a blocked area")
  enter(tab, "End of area 1", "20")
  expect tab.texts(css(".percent")) == ["0%"]
  enter(tab, "Start of area 1", "3")
  choose(tab, "Lane of area 1", "2")
  tab.click("Trucks may drive across area 1")
  finish_search(tab)
  expect saved_project(tab).blocks == [Block { id: 1, from: 3, to: 20, lane: 1, can_cross: false }]
  expect tab.texts(css(".block text")) == ["Closed"]
}

test "a field changes its own span, axle or area, and no other" {
  set_time_limit(2m)
  var project = Project {
    ..simple_span(),
    spans: [span(20), span(20), span(20)],
    trucks: [van(1), low_loader(2)],
    blocks: [Block { id: 1, from: 1, to: 2 }, Block { id: 2, from: 3, to: 4 }],
  }

  tab = open_project(project)
  enter(tab, "Sagging limit of span 2", "900")
  project.spans[1].sagging_limit = 900
  tab.click("Remove span 3")
  _ = project.spans.pop()
  tab.click("Trucks")
  enter(tab, "Weight of axle 9 of T2", "75")
  project.trucks[1].rear_axles[7].weight = 75
  enter(tab, "Spacing of axle 4 of T2", "1.3")
  project.trucks[1].rear_axles[2].spacing = 1.3
  tab.click("Site")
  enter(tab, "Start of area 2", "30")
  enter(tab, "End of area 2", "35")
  choose(tab, "Lane of area 2", "1")
  tab.click("Trucks may drive across area 2")
  project.blocks[1] = Block { id: 2, from: 30, to: 35, lane: 0, can_cross: false }
  expect saved_project(tab) == project
}
