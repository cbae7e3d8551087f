// Chalk marks: which is nearest, and then how trucks stop on them, as the engineer sees it.
import test_tabs { css }
import ../testing/page {
  cautions, choose_marks, csv_rows, enter, finish_search, halt_places, open_project, plan_on_show,
  predictions, saved_project, verdicts, with_bars,
}
import ../testing/projects { on_half_metre_marks, one_roller, tippers_in_two_lanes }
import ./examples { Example }
import ./fixtures { pin, span, tipper }
import ./project { Metres, Pin, Project, Section }

test "the nearest mark is the same from either end, on the deck and past its ends" {
  end = each(End.all)
  expect [970, 976, 1000, 1024, -24, -26].map(at => Marks.every_50_cm.nearest(at, end))
    == [950, 1000, 1000, 1000, 0, -50]
  expect [1012, 1013, -12, -13].map(at => Marks.every_25_cm.nearest(at, end))
    == [1000, 1025, 0, -25]
  expect Marks.off.nearest(-971, end) == -971
}

test "halfway between two marks, a truck takes the one that it comes to first" {
  expect [950, -150].map(at => Marks.every_metre.nearest(at, :left)) == [900, -200]
  expect [950, -150].map(at => Marks.every_metre.nearest(at, :right)) == [1000, -100]
}

test "marks are off in the examples and a blank project" {
  expect Example.all.all(example => example.project().marks is :off)
}

test "a truck halts and parks on the marks that are chosen" with test_tabs {
  tab = open_project(one_roller())
  choose_marks(tab, "1.00 m")
  expect tab.texts(css("[aria-label='Chalk marks every'] option"))
    == ["Off", "0.25 m", "0.50 m", "1.00 m"]
  expect halt_places(tab) == ["2.00", "4.00", "6.00", "8.00"]
    and tab.value("Front axle of T1") == "10.00"
  expect predictions(tab) == ["100", "200", "300", "400", "500"] and cautions(tab) == []
  choose_marks(tab, "0.50 m")
  expect halt_places(tab) == ["2.50", "5.00", "7.50"]
}

test "the sheet and the CSV say how far apart the marks are, unless they're off" with test_tabs {
  choice = each("Off", "0.25 m", "0.50 m", "1.00 m")
  tab = open_project(one_roller())
  choose_marks(tab, choice)
  tab.click("Field sheet")
  expected: List<Text> = if choice == "Off" {
    []
  } else {
    ["Front axles stop on marks every {choice} from the left abutment."]
  }

  expect tab.texts(css(".notes li")).filter(note => note.contains("marks")) == expected
  expect with_bars(csv_rows(tab)).filter(row => row.contains("marks")) == expected
}

test "a pinned truck parks at the nearest mark, or the first that it comes to of two"
    with test_tabs {
  (front, end, parked, percent) = each(
    (Metres.units(980), End.left, "10.00", "100%"),
    (Metres.units(975), End.left, "9.50", "95%"),
    (Metres.units(975), End.right, "10.00", "100%"),
  )
  tab = open_project(Project {
    ..on_half_metre_marks(),
    access: :both,
    pins: [Pin { ..pin(1, front), end }],
  })

  expect tab.value("Front axle of T1") == parked and verdicts(tab)[0] == percent
  expect tab.count(css(".truck[aria-label$='at {parked} m'][aria-pressed=true]")) == 1
}

test "a pin remembers its position through a reload, until marks are turned off" with test_tabs {
  tab = open_project(on_half_metre_marks())
  for typed in ["9.6", "9.7"] {
    enter(tab, "Front axle of T1", typed)
    expect tab.value("Front axle of T1") == "9.50"
  }

  expect tab.texts(css(".order [aria-pressed=true]")) == ["Pinned"]
  expect verdicts(tab) == ["95%", "Not reached: best at stage 1.1"]
  tab.reload()
  choose_marks(tab, "Off")
  expect tab.value("Front axle of T1") == "9.70" and verdicts(tab)[0] == "97%"
}

test "marks are counted from the left abutment for a truck from the right" with test_tabs {
  tab = open_project(Project {
    ..one_roller(),
    spans: [span(20.3, limit: 3000)],
    access: :right,
    sections: [Section { id: 1, name: "S1", at: 10.3, target: 500 }],
    pins: [Pin { ..pin(1, 10.3), end: :right }],
    marks: :every_metre,
  })

  expect halt_places(tab) == ["18.00", "16.00", "14.00", "12.00"]
    and tab.value("Front axle of T1") == "10.00"
  expect predictions(tab) == ["116", "218", "319", "421", "492"] and cautions(tab) == []
  expect verdicts(tab) == ["98%", "Not reached: best at stage 1.5"]
}

test "a truck goes on to the next mark though that's steep, with a caution" with test_tabs {
  tab = open_project(Project { ..one_roller(target: 100), pins: [pin(1, 2)], marks: :every_metre })
  expect halt_places(tab) == ["1.00"] and tab.value("Front axle of T1") == "2.00"
  expect cautions(tab) == ["1.1", "1.2"].map(
    stage => "Stage {stage} rises by 50% at S1, which is more than the 25% that you prefer."
  )
}

test "it's the front axle that's on a mark, and the prediction is for where the truck stands"
    with test_tabs {
  tab = open_project(Project {
    ..one_roller(target: 1000, stage_rise: 200),
    trucks: [tipper(1)],
    pins: [pin(1, 13.8)],
    marks: :every_50_cm,
  })

  expect predictions(tab) == ["1,103"] and verdicts(tab) == ["110%", "Reached at stage 1.1"]
  tab.click("Field sheet")
  expect tab.texts(
    css("table[aria-label^=Loading] tr:nth-child(2) td:is(:nth-child(5), :nth-child(6))")
  ) == ["14.00", "8.85"]
}

test "free trucks reach a target on marks, which outlast a pin and a reload with every stage"
    with test_tabs {
  tab = open_project(tippers_in_two_lanes(2000, 30))
  choose_marks(tab, "1.00 m")
  expect verdicts(tab)[1].starts_with("Reached") and cautions(tab) == []
  fronts = halt_places(tab) + ["T1", "T2"].map(name => tab.value("Front axle of {name}"))
  expect fronts.size > 2 and fronts.all(front => front.ends_with(".00"))
  before = plan_on_show(tab)
  tab.click("Pin T1")
  tab.reload()
  finish_search(tab)
  expect saved_project(tab).marks is :every_metre and saved_project(tab).pins.size == 1
  expect plan_on_show(tab) == before
}
