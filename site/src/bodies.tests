// Trucks whose bodies reach beyond their axles.
import test_tabs
import ./model/fixtures { pin, tipper }
import ./model/project { Block, Pin, Project, Section }
import ./testing/page { open_project, open_saved, saved_project, unused_pins }
import ./testing/projects { single_lane }

with test_tabs

fn tippers_in_one_lane() -> Project {
  Project {
    ..single_lane(),
    trucks: [tipper(1), tipper(2)],
    sections: [Section { id: 1, name: "Middle", at: 10, target: 1200 }],
    gap: 1,
  }
}

// Where the plan parks the truck of the newest of these pins, or else why that pin isn't used.
fn fate(project: Project, pins: List<Pin>) -> Text {
  tab = open_project(Project { ..project, pins })
  reason = unused_pins(tab).first()?.cut(':').1
  fate = reason.map(words => "{words.trim()}")
    else tab.value("Front axle of T{pins[pins.size - 1].truck}")
  tab.close()
  fate
}

const too_close = "it's too close to T1, or can't get past it."
const blocked = "a blocked area is in the way."

test "a nose may be just the minimum spacing from the tail ahead" {
  expect fate(tippers_in_one_lane(), [pin(1, 18), pin(2, 8.55)]) == "8.55"
  expect fate(tippers_in_one_lane(), [pin(1, 18), pin(2, 8.56)]) == too_close
}

test "or from the nose of a truck that faces it" {
  project = Project { ..tippers_in_one_lane(), access: :both }
  expect fate(project, [pin(1, 8), Pin { ..pin(2, 12), end: :right }]) == "12.00"
  expect fate(project, [pin(1, 8), Pin { ..pin(2, 11.99), end: :right }]) == too_close
}

test "a nose can't touch a closed area" {
  project = Project {
    ..tippers_in_one_lane(),
    blocks: [Block { id: 1, from: 12, to: 14, can_cross: false }],
  }

  expect fate(project, [pin(1, 10.49)]) == "10.49"
  expect fate(project, [pin(1, 10.5)]) == blocked
}

test "a tail can't stay on the edge of an area that may be crossed" {
  project = Project { ..tippers_in_one_lane(), blocks: [Block { id: 1, from: 4, to: 6 }] }
  expect fate(project, [pin(1, 12.96)]) == "12.96"
  expect fate(project, [pin(1, 12.95)]) == blocked
}

// As the page wrote it before trucks had overhangs. Its trucks' nearest axles are 1 m apart.
const saved_without_overhangs = `{"name":"Old","spans":[{"length":20.00,"stiffness":1.00,"sagging_limit":3000,"hogging_limit":3000}],"lanes":1,"access":"left","trucks":[{"id":1,"name":"T1","front_weight":68.0,"rear_axles":[{"spacing":3.80,"weight":96.5},{"spacing":1.35,"weight":96.5}]},{"id":2,"name":"T2","front_weight":68.0,"rear_axles":[{"spacing":3.80,"weight":96.5},{"spacing":1.35,"weight":96.5}]}],"sections":[{"id":1,"name":"Middle","at":10.00,"sense":"sagging","target":1200}],"blocks":[],"pins":[{"section":1,"truck":1,"lane":0,"end":"left","front":18.00},{"section":1,"truck":2,"lane":0,"end":"left","front":11.85}],"kept":[],"gap":1.00,"sample_step":0.50,"stage_rise":40,"seed":0}`

test "a project that was saved without overhangs opens with none, and keeps its spacing and pins" {
  tab = open_saved(saved_without_overhangs)
  tab.click("Trucks")
  for name in ["T1", "T2"] {
    expect tab.value("Front overhang of {name}") == "0.00"
    expect tab.value("Rear overhang of {name}") == "0.00"
  }

  expect unused_pins(tab) == [] and saved_project(tab).gap == 1
  expect ["T1", "T2"].map(name => tab.value("Front axle of {name}")) == ["18.00", "11.85"]
}
