// The plan's screen for a case that isn't the first, and for a target that's hogging.
import test_tabs { BrowserTab, css }
import ../model/fixtures { pin, roller }
import ../model/project { KeptCase, Pin, Project, Section, Span }
import ../testing/page { cautions, final_places, finish_search, open_project, type_in }
import ../testing/projects { full_span, pinned_span }

with test_tabs

// A load P at the middle of one of two equal spans gives 13PL/64 under itself, -3PL/32 at the pier
// and half of that at the other middle. So T2 takes some of T1's bending off West in case 1.
fn west_and_pier() -> Project {
  first: List<Pin> = [pin(1, 10), Pin { section: 1, truck: 2, lane: 1, end: :right, front: 30 }]
  second: List<Pin> = [
    Pin { section: 2, truck: 3, lane: 1, end: :right, front: 30 },
    Pin { section: 2, truck: 1, lane: 0, end: :left, front: 10 },
  ]
  Project {
    name: "West and pier",
    spans: List.filled(2, Span { length: 20, sagging_limit: 1000, hogging_limit: 500 }),
    trucks: [roller(1), roller(2), roller(3, weight: 160)],
    sections: [
      Section { id: 1, name: "West", at: 10, target: 400 },
      Section { id: 2, name: "Pier", at: 20, sense: :hogging, target: 375 },
    ],
    kept: [
      KeptCase { goals: [1], arrivals: first, stage_sizes: [1, 2], halts: [] },
      KeptCase { goals: [2], arrivals: second, stage_sizes: [1, 2], halts: [] },
    ],
    stage_rise: 50,
  }
}

fn open_second_case() -> BrowserTab {
  tab = open_project(west_and_pier())
  tab.click("Case 2: Pier")
  tab
}

test "the second case has its own stages, order and predictions" {
  tab = open_second_case()
  expect tab.is_visible("4 stages in 2 load cases")
  expect tab.texts(css(".stages :is(strong, small)")) == ["2.1", "+ T3", "2.2", "+ T1"]
  expect tab.texts(css(".order tbody td:nth-child(-n + 2)")) == ["2.1", "T3", "2.2", "T1"]
  expect ["End for T3", "Lane for T3", "Front axle of T3"].map(label => tab.value(label))
    == ["right", "1", "30.00"]
  expect tab.texts(css(".predictions :is(th, td)")).join("|")
    == "Section|Target|2.1|2.2|A: West|400|−150|256|B: Pier|−375|−300|−487"
}

test "the second case has its own cautions, and a rise of just what's preferred isn't one" {
  // The first case has read 375 kN·m at the pier, and the second goes on to 487.5.
  caution = "Stage 2.2 rises by 30% at Pier, which is more than the 29% that you prefer."
  stage_rise = each(29, 30)
  tab = open_project(Project { ..west_and_pier(), stage_rise })
  tab.click("Case 2: Pier")
  expect cautions(tab) == if stage_rise == 29 { [caution] } else { [] }
}

test "a stage of the second case has its own bending and its own margin" {
  tab = open_second_case()
  expect tab.texts(css(".tightest")) == [
    "Stage 2.2 comes nearest to a limit with 98% of the hogging limit at 20.00 m, counting its drive on.",
  ]
  tab.click("Stage 2.1")
  expect tab.texts(css(".diagram .figure, .moment"))
    == ["−150", "−300", "Stage 2.1: hold for readings"]

  // T3 gives 650 kN·m where it parks, but 660 as it passes 32 m.
  expect tab.texts(css(".tightest")) == [
    "Stage 2.1 comes nearest to a limit with 67% of the sagging limit at 32.00 m, counting its drive on.",
  ]
}

test "a target's card has its best stage, which needn't be the last, and shows it" {
  tab = open_second_case()
  expect tab.texts(css(".target > :is(strong, small)")) == [
    "101%",
    "406 of 400 kN·m sagging",
    "Reached at stage 1.1",
    "130%",
    "487 of 375 kN·m hogging",
    "Reached at stage 1.2, best at stage 2.2",
  ]
  tab.click("West: 101% of its target")
  expect tab.texts(css(".truck text, .moment")) == ["T1", "Stage 1.1: hold for readings"]
}

test "a hogging target that's missed is measured against the hogging limit" {
  var project = west_and_pier()
  project.sections[1].target = 501
  tab = open_project(project)
  expect tab.texts(css(".target.missed > :is(strong, small)")) == [
    "97%",
    "487 of 501 kN·m hogging",
    "Not reached: best at stage 2.2",
    "Its case uses 98% of the hogging limit at 20.00 m.",
  ]
  tab.click("Targets")
  expect tab.is_visible("This target is above the hogging limit here, which is 500 kN·m.")
  tab.click("Field sheet")
  expect tab.texts(css("table[aria-label^=Sections] tr:last-child td")).join("|")
    == "B: Pier|20.00|1,000|500|501 hogging|97%. Not reached: best at stage 2.2"
}

test "a pin that would hog the pier too much says so" {
  var project = west_and_pier()
  project.sections[1].hogging_limit = 299
  tab = open_project(Project { ..project, pins: [project.kept[1].arrivals[0]], kept: [] })
  expect tab.texts(css("[role=alert] span")) == [
    "The pin for T3 at 30.00 m in lane 2, for Pier, isn't used: parking or driving there would exceed the hogging limit at 20.00 m.",
  ]
}

test "a case that serves two targets is named for both" {
  var project = west_and_pier()
  project.kept = [KeptCase { ..project.kept[0], goals: [1, 2] }]
  expect open_project(project).texts(css(".case-tabs [role=tab]")) == ["Case 1: West + Pier"]
}

test "a truck that's just been moved is drawn there, and labelled until it's been checked" {
  tab = open_project(pinned_span())
  type_in(tab, "Front axle of T1", "12")
  expect tab.texts(css(".diagram .figure, .moment")) == ["1,000", "Not checked yet"]
  finish_search(tab)
  expect tab.texts(css(".diagram .figure, .moment")) == ["1,000", "Stage 1.3: hold for readings"]
}

test "searching again finds another arrangement, and Undo brings back the first" {
  tab = open_project(full_span())
  fronts = final_places(tab)
  tab.click("Search again")
  finish_search(tab)
  expect final_places(tab) != fronts
  tab.click("Undo")
  finish_search(tab)
  expect final_places(tab) == fronts
}
