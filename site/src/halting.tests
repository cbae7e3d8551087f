// Trucks that halt for readings, as the engineer sees them.
import test_tabs { BrowserTab, css }
import ./model/fixtures { pin, roller, span }
import ./model/project { Block, Pin, Project, Section, Truck }
import ./testing/page {
  cautions, csv_rows, halt_places, open_project, open_saved, stage_rises, verdicts,
}
import ./testing/projects { one_roller, tippers_in_two_lanes }

with test_tabs

test "one truck halts to load a section in four steps, between two readings of the empty deck" {
  tab = open_project(one_roller())
  expect halt_places(tab) == ["2.50", "5.00", "7.50"] and tab.value("Front axle of T1") == "10.00"
  expect tab.texts(css(".predictions td")) == ["A: S1", "500", "125", "250", "375", "500"]
  expect verdicts(tab) == ["100%", "Reached at stage 1.4"] and cautions(tab) == []
  expect tab.is_visible("4 stages in 1 load case")
  tab.click("Field sheet")
  expect tab.texts(css("table[aria-label^=Loading] td:is(:first-child, :nth-child(7))")) == [
    "Start", "Take a zero reading",
    "1.1", "Halt for readings",
    "1.2", "Halt for readings",
    "1.3", "Halt for readings",
    "1.4", "Take readings",
    "End", "Back out T1, and read the empty deck",
  ]
}

test "it doesn't halt if the rise allows for all of it" {
  tab = open_project(one_roller(stage_rise: 100))
  expect halt_places(tab) == [] and tab.is_visible("1 stage in 1 load case") and cautions(tab) == []
}

test "a truck that passes a section halts for it, though not to reach its target" {
  tab = open_project(Project { ..one_roller(), pins: [pin(1, 18)] })
  expect halt_places(tab) == ["2.50", "5.00", "7.50"]
    and stage_rises(tab) == List.filled(4, "25% at S1")
  expect tab.texts(css(".predictions td:last-child")) == ["100"] and cautions(tab) == []
  expect verdicts(tab) == ["75%", "Not reached: best at stage 1.3"]
}

test "a truck doesn't halt in a blocked area" {
  tab = open_project(Project { ..one_roller(), blocks: [Block { id: 1, from: 4, to: 6 }] })
  expect halt_places(tab) == ["2.50", "3.99", "6.49", "8.99"] and cautions(tab) == []
}

test "a case halts for another's target, which then needs no halt of its own" {
  tab = open_project(Project {
    ..one_roller(),
    sections: one_roller().sections + [Section { id: 2, name: "S2", at: 5, target: 375 }],
    pins: [pin(1, 10), Pin { ..pin(1, 5), section: 2 }],
  })

  expect halt_places(tab) == ["1.25", "2.50", "3.75", "6.25", "8.75"] and cautions(tab) == []
  expect verdicts(tab) == ["100%", "Reached at stage 1.6", "100%", "Reached at stage 2.1"]
  tab.click("Case 2: S2")
  expect halt_places(tab) == [] and stage_rises(tab) == ["9% at S2"] and cautions(tab) == []
}

test "a reading that's below the level read has a rise of 0%" {
  tab = open_project(Project {
    ..one_roller(),
    sections: one_roller().sections + [Section { id: 2, name: "S2", at: 10, target: 100 }],
    pins: [pin(1, 10), Pin { ..pin(1, 2), section: 2 }],
  })

  tab.click("Case 2: S2")
  expect stage_rises(tab) == ["0%"]
}

test "a target that an earlier case reaches joins that case" {
  project = tippers_in_two_lanes(1800, 40)
  tab = open_project(Project {
    ..project,
    sections: project.sections + [Section { id: 2, name: "S2", at: 5, target: 500 }],
  })

  expect tab.texts(css(".case-tabs [role=tab]")) == ["Case 1: S1 + S2"]
  expect tab.count(css(".target")) == 2 and tab.count(css(".target.missed")) == 0
  expect stage_rises(tab).all(rise => (rise.cut('%').0.to_int() else 0) <= 40)
    and cautions(tab) == []
}

// As the page wrote it before there were halts.
const saved_without_halts = `{"name":"Old","spans":[{"length":20.00,"stiffness":1.00,"sagging_limit":3000,"hogging_limit":3000}],"lanes":2,"access":"left","trucks":[{"id":1,"name":"T1","front_weight":68.0,"rear_axles":[{"spacing":3.80,"weight":96.5},{"spacing":1.35,"weight":96.5}],"front_overhang":1.50,"rear_overhang":1.80},{"id":2,"name":"T2","front_weight":68.0,"rear_axles":[{"spacing":3.80,"weight":96.5},{"spacing":1.35,"weight":96.5}],"front_overhang":1.50,"rear_overhang":1.80}],"sections":[{"id":1,"name":"S1","at":10.00,"sense":"sagging","target":2000}],"blocks":[],"pins":[{"section":1,"truck":1,"lane":0,"end":"left","front":15.75}],"kept":[{"goals":[1],"arrivals":[{"section":1,"truck":1,"lane":0,"end":"left","front":15.75},{"section":1,"truck":2,"lane":1,"end":"left","front":12.25}],"stage_sizes":[1,2]}],"gap":1.00,"sample_step":0.50,"stage_rise":30,"seed":0}`

test "a plan that was kept before there were halts has the same places and order, in new stages" {
  tab = open_saved(saved_without_halts)
  expect tab.texts(css(".order tr:has(input) td:is(:nth-child(2), :last-child)"))
    == ["T1", "Pinned", "T2", "Pin"]
  expect ["Front axle of T1", "Lane for T1", "Front axle of T2", "Lane for T2"].map(
    label => tab.value(label)
  ) == ["15.75", "0", "12.25", "1"]
  expect tab.is_visible("4 stages in 1 load case") and cautions(tab) == []
}

test "a truck that runs out of halts goes on to its final place, with a caution" {
  tab = open_project(one_roller(target: 100, stage_rise: 10))
  expect halt_places(tab) == List.filled_by(20, index => "{project.Metres.units(20 * (index + 1))}")
  expect cautions(tab)
    == ["Stage 1.21 rises by 300% at S1, which is more than the 10% that you prefer."]
}

test "no stage in the CSV file can be read as a number" {
  tab = open_project(one_roller(target: 100, stage_rise: 10))
  tab.click("Field sheet")
  rows = csv_rows(tab)
  names = List.filled_by(21, index => "Stage 1.{index + 1}")
  expect rows.filter(row => row.get(1) == "T1").map(row => row[0]) == names
  expect rows.has(["Section", "Target"] + names)
}

// 42 stages, which is more than a table has on a page unless it's told otherwise.
fn two_rollers() -> Project {
  Project {
    ..one_roller(target: 100, stage_rise: 10),
    lanes: 2,
    trucks: [
      roller(1),
      Truck { ..roller(2, weight: 999), name: "Hired articulated tipper number 1042" },
    ],
    spans: [span(20)],
    pins: [pin(1, 10), pin(2, 10, lane: 1)],
  }
}

fn fits(tab: BrowserTab, selector: Str, width: Int) -> Bool {
  boxes = tab.bounding_boxes(css(selector))
  not boxes.is_empty()
    and boxes.all(box => box.width > 0.0 and 0.0 <= box.x <= F64(width) - box.width)
}

fn predicted_stages(tab: BrowserTab) -> List<Text> {
  tab.texts(css("table[aria-label^=Predicted] th:nth-child(n + 3)"))
}

test "a long case's stages, positions, pins and predictions all fit the screen's width" {
  set_time_limit(2m)
  (project, count) = each((one_roller(target: 100, stage_rise: 10), 21), (two_rollers(), 42))
  names = List.filled_by(count, index => "1.{index + 1}")
  tab = open_project(project)
  for width in [360, 390, 820, 1010, 1280] {
    tab.resize(width, 800)
    expect tab.texts(css(".order td:first-child")) == names and predicted_stages(tab) == names
    expect fits(
      tab,
      ".stages button, .order :is(td, input, select, button), .predictions td",
      width - 16,
    )
    expect not tab.overflows_horizontally(css("html"))
    tab.click("Field sheet")
    if width <= 800 { expect fits(tab, ".case :is(th, td)", width - 16) }
    tab.click("Back to plan")
  }
}

test "a long case prints in full within A4's width" {
  set_time_limit(2m)
  (project, count) = each((one_roller(target: 100, stage_rise: 10), 21), (two_rollers(), 42))
  names = List.filled_by(count, index => "1.{index + 1}")
  tab = open_project(project)
  tab.click("Field sheet")

  tab.set_printing(true)
  tab.resize(718, 1000)
  expect tab.texts(css("table[aria-label^=Loading] td:first-child")) == ["Start"] + names + ["End"]
  expect predicted_stages(tab) == names and fits(tab, ".sheet :is(th, td)", 718)
}
