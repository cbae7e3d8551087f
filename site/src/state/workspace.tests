// The project that the browser keeps, including those that older versions of the page wrote.
import test_tabs { css, open_tab }
import ../testing/page {
  cautions, choose_marks, enter, finish_search, halt_places, open_project, open_saved, plan_on_show,
  saved_project, unused_pins,
}
import ../testing/projects { simple_span }

with test_tabs

test "a saved project that can't be read isn't passed off as the example" {
  tab = open_project(simple_span())
  tab.store(:local, "project", "\{}")
  tab.reload()
  expect tab.has_text(css("[role=alert]"), "couldn't be read, so this is an example")
}

test "a change in another tab is searched here too, and can't be undone from here" {
  tab = open_project(simple_span())
  enter(tab, "Project name", "Mine")
  other = open_tab("/")
  enter(other, "Sagging limit of span 1", "750")
  finish_search(tab)
  expect tab.texts(css(".percent")) == ["75%"] and tab.is_disabled("Undo")
  expect saved_project(tab).name == "Mine"
}

// As the page wrote it before trucks had overhangs. Its trucks' nearest axles are 1 m apart.
const saved_without_overhangs = `{"name":"Old","spans":[{"length":20.00,"stiffness":1.00,"sagging_limit":3000,"hogging_limit":3000}],"lanes":1,"access":"left","trucks":[{"id":1,"name":"T1","front_weight":68.0,"rear_axles":[{"spacing":3.80,"weight":96.5},{"spacing":1.35,"weight":96.5}]},{"id":2,"name":"T2","front_weight":68.0,"rear_axles":[{"spacing":3.80,"weight":96.5},{"spacing":1.35,"weight":96.5}]}],"sections":[{"id":1,"name":"Middle","at":10.00,"sense":"sagging","target":1200}],"blocks":[],"pins":[{"section":1,"truck":1,"lane":0,"end":"left","front":18.00},{"section":1,"truck":2,"lane":0,"end":"left","front":11.85}],"kept":[],"gap":1.00,"sample_step":0.50,"stage_rise":40,"seed":0}`

test "a project that was saved without overhangs opens with none, and keeps its spacing and pins" {
  tab = open_saved(saved_without_overhangs)
  tab.click("Trucks")
  for name in ["T1", "T2"] {
    expect tab.value("Front overhang of {name}") == "0.00"
    expect tab.value("Rear overhang of {name}") == "0.00"
  }

  expect unused_pins(tab) == [] and saved_project(tab).gap == 1
  expect ["T1", "T2"].map(name => tab.value("Front axle of {name}")) == ["18.00", "11.85"]
}

// As the page wrote it before there were halts.
const saved_without_halts = `{"name":"Old","spans":[{"length":20.00,"stiffness":1.00,"sagging_limit":3000,"hogging_limit":3000}],"lanes":2,"access":"left","trucks":[{"id":1,"name":"T1","front_weight":68.0,"rear_axles":[{"spacing":3.80,"weight":96.5},{"spacing":1.35,"weight":96.5}],"front_overhang":1.50,"rear_overhang":1.80},{"id":2,"name":"T2","front_weight":68.0,"rear_axles":[{"spacing":3.80,"weight":96.5},{"spacing":1.35,"weight":96.5}],"front_overhang":1.50,"rear_overhang":1.80}],"sections":[{"id":1,"name":"S1","at":10.00,"sense":"sagging","target":2000}],"blocks":[],"pins":[{"section":1,"truck":1,"lane":0,"end":"left","front":15.75}],"kept":[{"goals":[1],"arrivals":[{"section":1,"truck":1,"lane":0,"end":"left","front":15.75},{"section":1,"truck":2,"lane":1,"end":"left","front":12.25}],"stage_sizes":[1,2]}],"gap":1.00,"sample_step":0.50,"stage_rise":30,"seed":0}`

test "a plan that was kept before there were halts has the same places and order, in new stages" {
  tab = open_saved(saved_without_halts)
  expect tab.texts(css(".order tr:has(input) td:is(:nth-child(2), :last-child)"))
    == ["T1", "Pinned", "T2", "Pin"]
  expect ["Front axle of T1", "Lane for T1", "Front axle of T2", "Lane for T2"].map(
    label => tab.value(label)
  ) == ["15.75", "0", "12.25", "1"]
  expect tab.is_visible("4 stages in 1 load case") and cautions(tab) == []
}

// As the page wrote it before there were marks.
const saved_without_marks = `{"name":"Old","spans":[{"length":20.00,"stiffness":1.00,"sagging_limit":3000,"hogging_limit":3000}],"lanes":2,"access":"left","trucks":[{"id":1,"name":"T1","front_weight":68.0,"rear_axles":[{"spacing":3.80,"weight":96.5},{"spacing":1.35,"weight":96.5}],"front_overhang":1.50,"rear_overhang":1.80},{"id":2,"name":"T2","front_weight":68.0,"rear_axles":[{"spacing":3.80,"weight":96.5},{"spacing":1.35,"weight":96.5}],"front_overhang":1.50,"rear_overhang":1.80}],"sections":[{"id":1,"name":"S1","at":10.00,"sense":"sagging","target":2000}],"blocks":[],"pins":[{"section":1,"truck":1,"lane":0,"end":"left","front":15.25}],"kept":[{"goals":[1],"arrivals":[{"section":1,"truck":1,"lane":0,"end":"left","front":15.25},{"section":1,"truck":2,"lane":1,"end":"left","front":11.25}],"stage_sizes":[1,2],"halts":[{"truck":1,"front":7.90},{"truck":2,"front":7.90}]}],"gap":1.00,"sample_step":0.50,"stage_rise":30,"seed":0}`

test "a plan that was kept before there were marks opens as it was, and Undo brings it back" {
  tab = open_saved(saved_without_marks)
  tab.click("Site")
  before = plan_on_show(tab)
  expect tab.value("Chalk marks every") == "off" and tab.is_visible("4 stages in 1 load case")
  expect halt_places(tab) == ["7.90", "7.90"]
    and before[before.size - 2..] == ["T1 at 15.25", "T2 at 11.25"]
  choose_marks(tab, "1.00 m")
  expect tab.value("Front axle of T1") == "15.00"
  tab.click("Undo")
  finish_search(tab)
  expect tab.value("Chalk marks every") == "off" and plan_on_show(tab) == before
}
