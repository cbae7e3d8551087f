// Where trucks halt for readings, as the engineer sees it. staging.tests has the finer rules.
import test_tabs { css }
import ../model/fixtures { pin }
import ../model/project { Block, Metres, Pin, Section }
import ../testing/page { cautions, halt_places, open_project, stage_rises, verdicts }
import ../testing/projects { one_roller, tippers_in_two_lanes }

with test_tabs

test "one truck halts to load a section in four steps, between two readings of the empty deck" {
  tab = open_project(one_roller())
  expect halt_places(tab) == ["2.50", "5.00", "7.50"] and tab.value("Front axle of T1") == "10.00"
  expect tab.texts(css(".predictions td")) == ["A: S1", "500", "125", "250", "375", "500"]
  expect verdicts(tab) == ["100%", "Reached at stage 1.4"] and cautions(tab) == []
  expect tab.is_visible("4 stages in 1 load case")
  tab.click("Field sheet")
  expect tab.texts(css("table[aria-label^=Loading] td:is(:first-child, :nth-child(7))")) == [
    "Start", "Take a zero reading",
    "1.1", "Halt for readings",
    "1.2", "Halt for readings",
    "1.3", "Halt for readings",
    "1.4", "Take readings",
    "End", "Back out T1, and read the empty deck",
  ]
}

test "it doesn't halt if the rise allows for all of it" {
  tab = open_project(one_roller(stage_rise: 100))
  expect halt_places(tab) == [] and tab.is_visible("1 stage in 1 load case") and cautions(tab) == []
}

test "a truck that passes a section halts for it, though not to reach its target" {
  tab = open_project(Project { ..one_roller(), pins: [pin(1, 18)] })
  expect halt_places(tab) == ["2.50", "5.00", "7.50"]
    and stage_rises(tab) == List.filled(4, "25% at S1")
  expect tab.texts(css(".predictions td:last-child")) == ["100"] and cautions(tab) == []
  expect verdicts(tab) == ["75%", "Not reached: best at stage 1.3"]
}

test "a truck doesn't halt in a blocked area" {
  tab = open_project(Project { ..one_roller(), blocks: [Block { id: 1, from: 4, to: 6 }] })
  expect halt_places(tab) == ["2.50", "3.99", "6.49", "8.99"] and cautions(tab) == []
}

test "a case halts for another's target, which then needs no halt of its own" {
  tab = open_project(Project {
    ..one_roller(),
    sections: one_roller().sections + [Section { id: 2, name: "S2", at: 5, target: 375 }],
    pins: [pin(1, 10), Pin { ..pin(1, 5), section: 2 }],
  })

  expect halt_places(tab) == ["1.25", "2.50", "3.75", "6.25", "8.75"] and cautions(tab) == []
  expect verdicts(tab) == ["100%", "Reached at stage 1.6", "100%", "Reached at stage 2.1"]
  tab.click("Case 2: S2")
  expect halt_places(tab) == [] and stage_rises(tab) == ["9% at S2"] and cautions(tab) == []
}

test "a reading that's below the level read has a rise of 0%" {
  tab = open_project(Project {
    ..one_roller(),
    sections: one_roller().sections + [Section { id: 2, name: "S2", at: 10, target: 100 }],
    pins: [pin(1, 10), Pin { ..pin(1, 2), section: 2 }],
  })

  tab.click("Case 2: S2")
  expect stage_rises(tab) == ["0%"]
}

test "a target that an earlier case reaches joins that case" {
  project = tippers_in_two_lanes(1800, 40)
  tab = open_project(Project {
    ..project,
    sections: project.sections + [Section { id: 2, name: "S2", at: 5, target: 500 }],
  })

  expect tab.texts(css(".case-tabs [role=tab]")) == ["Case 1: S1 + S2"]
  expect tab.count(css(".target")) == 2 and tab.count(css(".target.missed")) == 0
  expect stage_rises(tab).all(rise => (rise.cut('%').0.to_int() else 0) <= 40)
    and cautions(tab) == []
}

test "a truck that runs out of halts goes on to its final place, with a caution" {
  tab = open_project(one_roller(target: 100, stage_rise: 10))
  expect halt_places(tab) == List.filled_by(20, index => "{Metres.units(20 * (index + 1))}")
  expect cautions(tab)
    == ["Stage 1.21 rises by 300% at S1, which is more than the 10% that you prefer."]
}
