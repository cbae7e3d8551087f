// How much of each target is achieved, and at which stage: on its card, the sheet and the CSV.
import test_tabs { BrowserTab, css }
import ../model/fixtures { pin }
import ../model/project { Pin, Project }
import ../testing/page { csv_rows, open_project, predictions, verdicts }
import ../testing/projects { one_roller, pinned_span, simple_span, west_and_pier }

with test_tabs

test "a target that's reached says at which stage" {
  tab = open_project(pinned_span())
  expect tab.is_visible("3 stages in 1 load case")
  expect tab.texts(css(".target > :is(strong, small)"))
    == ["100%", "900 of 900 kN·m sagging", "Reached at stage 1.3"]
}

test "a target that isn't reached has the percentage achieved" {
  tab = open_project(pinned_span(target: 901))
  expect tab.texts(css(".target.missed > :is(strong, small)")) == [
    "99%",
    "900 of 901 kN·m sagging",
    "Not reached: best at stage 1.3",
    "Its case uses every truck.",
  ]
}

test "a limit holds the plan back" {
  tab = open_project(simple_span(limit: 750))
  expect tab.texts(css(".target .percent")) == ["75%"]
  expect tab.has_text(css(".obstacle"), "Its case uses 100% of the sagging limit")
}

test "a target's card has its best stage, which needn't be the last, and shows it" {
  tab = open_project(west_and_pier())
  tab.click("Case 2: Pier")
  expect tab.texts(css(".target > :is(strong, small)")) == [
    "101%",
    "406 of 400 kN·m sagging",
    "Reached at stage 1.1",
    "130%",
    "487 of 375 kN·m hogging",
    "Reached at stage 1.2, best at stage 2.2",
  ]
  tab.click("West: 101% of its target")
  expect tab.texts(css(".truck text, .moment")) == ["T1", "Stage 1.1: hold for readings"]
}

test "a hogging target that's missed is measured against the hogging limit" {
  var project = west_and_pier()
  project.sections[1].target = 501
  tab = open_project(project)
  expect tab.texts(css(".target.missed > :is(strong, small)")) == [
    "97%",
    "487 of 501 kN·m hogging",
    "Not reached: best at stage 2.2",
    "Its case uses 98% of the hogging limit at 20.00 m.",
  ]
  tab.click("Targets")
  expect tab.is_visible("This target is above the hogging limit here, which is 500 kN·m.")
  tab.click("Field sheet")
  expect tab.texts(css("table[aria-label^=Sections] tr:last-child td")).join("|")
    == "B: Pier|20.00|1,000|500|501 hogging|97%. Not reached: best at stage 2.2"
}

// Each target is given by its percentage and its verdict.
fn expect_achieved(tab: BrowserTab, targets: [(Str, Str)]) {
  expect verdicts(tab).chunks(2).map(card => (card[0][..], card[1][..])) == targets
  expected = targets.map(((percent, verdict)) => "{percent}. {verdict}")
  tab.click("Field sheet")
  expect tab.texts(css("table[aria-label^=Sections] td:last-child")) == expected
  expect csv_rows(tab).filter_map(row => row.last()).filter(cell => cell.contains("at stage"))
    == expected
}

test "a target is reached at the first reading that has all of it, and its card shows the best" {
  tab = open_project(one_roller(target: 200))
  expect predictions(tab) == List.filled_by(10, stage => "{50 * (stage + 1)}")
  expect tab.texts(css(".amount")) == ["500 of 200 kN·m sagging"]
  tab.click("Stage 1.1")
  tab.click("S1: 250% of its target")
  expect tab.texts(css(".moment")) == ["Stage 1.10: hold for readings"]
  expect_achieved(tab, [("250%", "Reached at stage 1.4, best at stage 1.10")])
}

test "that reading may be in another target's case, and exactly the target counts" {
  (target, percent, verdict) = each(
    (250, "150%", "Reached at stage 1.1, best at stage 2.1"),
    (251, "149%", "Reached at stage 2.1"),
    (376, "99%", "Not reached: best at stage 2.1"),
  )
  tab = open_project(Project {
    ..one_roller(stage_rise: 200),
    sections: one_roller().sections + [Section { id: 2, name: "S2", at: 5, target }],
    pins: [pin(1, 10), Pin { ..pin(1, 5), section: 2 }],
  })

  expect_achieved(tab, [("100%", "Reached at stage 1.1"), (percent, verdict)])
}
