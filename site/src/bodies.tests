// Trucks whose bodies reach beyond their axles.
import test_tabs
import ./pages { open_saved, saved_project, unused_pins }

with test_tabs

// As the page wrote it before trucks had overhangs. Its trucks' nearest axles are 1 m apart.
const saved_without_overhangs = `{"name":"Old","spans":[{"length":20.00,"stiffness":1.00,"sagging_limit":3000,"hogging_limit":3000}],"lanes":1,"access":"left","trucks":[{"id":1,"name":"T1","front_weight":68.0,"rear_axles":[{"spacing":3.80,"weight":96.5},{"spacing":1.35,"weight":96.5}]},{"id":2,"name":"T2","front_weight":68.0,"rear_axles":[{"spacing":3.80,"weight":96.5},{"spacing":1.35,"weight":96.5}]}],"sections":[{"id":1,"name":"Middle","at":10.00,"sense":"sagging","target":1200}],"blocks":[],"pins":[{"section":1,"truck":1,"lane":0,"end":"left","front":18.00},{"section":1,"truck":2,"lane":0,"end":"left","front":11.85}],"kept":[],"gap":1.00,"sample_step":0.50,"stage_rise":40,"seed":0}`

test "a project that was saved without overhangs opens with none, and keeps its spacing and pins" {
  tab = open_saved(saved_without_overhangs)
  tab.click("Trucks")
  for name in ["T1", "T2"] {
    expect tab.value("Front overhang of {name}") == "0.00"
    expect tab.value("Rear overhang of {name}") == "0.00"
  }

  expect unused_pins(tab) == [] and saved_project(tab).gap == 1
  expect ["T1", "T2"].map(name => tab.value("Front axle of {name}")) == ["18.00", "11.85"]
}
