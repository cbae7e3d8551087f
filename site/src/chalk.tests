// Trucks that stop on chalk marks, as the engineer sees them.
import test_tabs { BrowserTab, css }
import ./model/examples { Example }
import ./model/fixtures { pin, span, tipper }
import ./model/project { Pin, Project, Section }
import ./testing/page {
  cautions, choose, csv_rows, enter, finish_search, halt_places, open_project, open_saved,
  plan_on_show, predictions, saved_project, verdicts, with_bars,
}
import ./testing/projects { on_half_metre_marks, one_roller, tippers_in_two_lanes }

with test_tabs

fn chalk(tab: BrowserTab, every_so_far: Str) {
  tab.click("Site")
  choose(tab, "Chalk marks every", every_so_far)
}

test "marks are off in the examples and a blank project" {
  expect Example.all.all(example => example.project().marks is :off)
}

test "a truck halts and parks on the marks that are chosen" {
  tab = open_project(one_roller())
  chalk(tab, "1.00 m")
  expect tab.texts(css("[aria-label='Chalk marks every'] option"))
    == ["Off", "0.25 m", "0.50 m", "1.00 m"]
  expect halt_places(tab) == ["2.00", "4.00", "6.00", "8.00"]
    and tab.value("Front axle of T1") == "10.00"
  expect predictions(tab) == ["100", "200", "300", "400", "500"] and cautions(tab) == []
  chalk(tab, "0.50 m")
  expect halt_places(tab) == ["2.50", "5.00", "7.50"]
}

test "the sheet and the CSV say how far apart the marks are, unless they're off" {
  choice = each("Off", "0.25 m", "0.50 m", "1.00 m")
  tab = open_project(one_roller())
  chalk(tab, choice)
  tab.click("Field sheet")
  expected: List<Text> = if choice == "Off" {
    []
  } else {
    ["Front axles stop on marks every {choice} from the left abutment."]
  }

  expect tab.texts(css(".notes li")).filter(note => note.contains("marks")) == expected
  expect with_bars(csv_rows(tab)).filter(row => row.contains("marks")) == expected
}

test "a pinned truck parks at the nearest mark, or the first that it comes to of two" {
  (front, end, parked, percent) = each(
    (project.Metres.units(980), project.End.left, "10.00", "100%"),
    (project.Metres.units(975), project.End.left, "9.50", "95%"),
    (project.Metres.units(975), project.End.right, "10.00", "100%"),
  )
  tab = open_project(Project {
    ..on_half_metre_marks(),
    access: :both,
    pins: [Pin { ..pin(1, front), end }],
  })

  expect tab.value("Front axle of T1") == parked and verdicts(tab)[0] == percent
  expect tab.count(css(".truck[aria-label$='at {parked} m'][aria-pressed=true]")) == 1
}

test "a pin remembers its position through a reload, until marks are turned off" {
  tab = open_project(on_half_metre_marks())
  for typed in ["9.6", "9.7"] {
    enter(tab, "Front axle of T1", typed)
    expect tab.value("Front axle of T1") == "9.50"
  }

  expect tab.texts(css(".order [aria-pressed=true]")) == ["Pinned"]
  expect verdicts(tab) == ["95%", "Not reached: best at stage 1.1"]
  tab.reload()
  chalk(tab, "Off")
  expect tab.value("Front axle of T1") == "9.70" and verdicts(tab)[0] == "97%"
}

test "marks are counted from the left abutment for a truck from the right" {
  tab = open_project(Project {
    ..one_roller(),
    spans: [span(20.3, limit: 3000)],
    access: :right,
    sections: [Section { id: 1, name: "S1", at: 10.3, target: 500 }],
    pins: [Pin { ..pin(1, 10.3), end: :right }],
    marks: :every_metre,
  })

  expect halt_places(tab) == ["18.00", "16.00", "14.00", "12.00"]
    and tab.value("Front axle of T1") == "10.00"
  expect predictions(tab) == ["116", "218", "319", "421", "492"] and cautions(tab) == []
  expect verdicts(tab) == ["98%", "Not reached: best at stage 1.5"]
}

test "a truck goes on to the next mark though that's steep, with a caution" {
  tab = open_project(Project { ..one_roller(target: 100), pins: [pin(1, 2)], marks: :every_metre })
  expect halt_places(tab) == ["1.00"] and tab.value("Front axle of T1") == "2.00"
  expect cautions(tab) == ["1.1", "1.2"].map(
    stage => "Stage {stage} rises by 50% at S1, which is more than the 25% that you prefer."
  )
}

test "it's the front axle that's on a mark, and the prediction is for where the truck stands" {
  tab = open_project(Project {
    ..one_roller(target: 1000, stage_rise: 200),
    trucks: [tipper(1)],
    pins: [pin(1, 13.8)],
    marks: :every_50_cm,
  })

  expect predictions(tab) == ["1,103"] and verdicts(tab) == ["110%", "Reached at stage 1.1"]
  tab.click("Field sheet")
  expect tab.texts(
    css("table[aria-label^=Loading] tr:nth-child(2) td:is(:nth-child(5), :nth-child(6))")
  ) == ["14.00", "8.85"]
}

test "free trucks reach a target on marks, which outlast a pin and a reload with every stage" {
  tab = open_project(tippers_in_two_lanes(2000, 30))
  chalk(tab, "1.00 m")
  expect verdicts(tab)[1].starts_with("Reached") and cautions(tab) == []
  fronts = halt_places(tab) + ["T1", "T2"].map(name => tab.value("Front axle of {name}"))
  expect fronts.size > 2 and fronts.all(front => front.ends_with(".00"))
  before = plan_on_show(tab)
  tab.click("Pin T1")
  tab.reload()
  finish_search(tab)
  expect saved_project(tab).marks is :every_metre and saved_project(tab).pins.size == 1
  expect plan_on_show(tab) == before
}

// As the page wrote it before there were marks.
const saved_without_marks = `{"name":"Old","spans":[{"length":20.00,"stiffness":1.00,"sagging_limit":3000,"hogging_limit":3000}],"lanes":2,"access":"left","trucks":[{"id":1,"name":"T1","front_weight":68.0,"rear_axles":[{"spacing":3.80,"weight":96.5},{"spacing":1.35,"weight":96.5}],"front_overhang":1.50,"rear_overhang":1.80},{"id":2,"name":"T2","front_weight":68.0,"rear_axles":[{"spacing":3.80,"weight":96.5},{"spacing":1.35,"weight":96.5}],"front_overhang":1.50,"rear_overhang":1.80}],"sections":[{"id":1,"name":"S1","at":10.00,"sense":"sagging","target":2000}],"blocks":[],"pins":[{"section":1,"truck":1,"lane":0,"end":"left","front":15.25}],"kept":[{"goals":[1],"arrivals":[{"section":1,"truck":1,"lane":0,"end":"left","front":15.25},{"section":1,"truck":2,"lane":1,"end":"left","front":11.25}],"stage_sizes":[1,2],"halts":[{"truck":1,"front":7.90},{"truck":2,"front":7.90}]}],"gap":1.00,"sample_step":0.50,"stage_rise":30,"seed":0}`

test "a plan that was kept before there were marks opens as it was, and Undo brings it back" {
  tab = open_saved(saved_without_marks)
  tab.click("Site")
  before = plan_on_show(tab)
  expect tab.value("Chalk marks every") == "off" and tab.is_visible("4 stages in 1 load case")
  expect halt_places(tab) == ["7.90", "7.90"]
    and before[before.size - 2..] == ["T1 at 15.25", "T2 at 11.25"]
  chalk(tab, "1.00 m")
  expect tab.value("Front axle of T1") == "15.00"
  tab.click("Undo")
  finish_search(tab)
  expect tab.value("Chalk marks every") == "off" and plan_on_show(tab) == before
}
