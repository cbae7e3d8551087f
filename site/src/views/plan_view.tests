// The plan's screen: its cases, their predictions and nearest limits, and Search again.
import test_tabs { BrowserTab, css }
import ../model/fixtures { roller }
import ../model/project { KeptCase, Project, Section }
import ../testing/page { final_places, finish_search, open_project }
import ../testing/projects { facing_rollers, full_span, pinned_span, two_cases, west_and_pier }

with test_tabs

test "a tab or a target's card shows its load case" {
  tab = open_project(two_cases())
  expect tab.texts(css(".case-tabs [role=tab]")) == ["Case 1: West", "Case 2: East"]
  tab.click("Case 2: East")
  expect tab.texts(css(".truck text")) == ["T2"]
  tab.click("West: 101% of its target")
  expect tab.texts(css(".truck text")) == ["T1"]
}

test "each section's bending is predicted for each stage" {
  quarter = Section { id: 2, name: "Quarter", at: 5 }
  tab = open_project(Project { ..pinned_span(), sections: pinned_span().sections + [quarter] })

  expect tab.texts(css(".predictions th")) == ["Section", "Target", "1.1", "1.2", "1.3"]
  expect tab.texts(css(".predictions td"))
    == ["A: Middle", "900", "300", "700", "900", "B: Quarter", "", "150", "450", "750"]
  expect tab.has_text(
    css(".tightest"),
    "Stage 1.3 comes nearest to a limit with 48% of the sagging limit at 8.00 m",
  )
  tab.click("Stage 1.1")
  expect tab.has_text(
    css(".tightest"),
    "Stage 1.1 comes nearest to a limit with 25% of the sagging limit at 10.00 m",
  )
}

fn open_second_case() -> BrowserTab {
  tab = open_project(west_and_pier())
  tab.click("Case 2: Pier")
  tab
}

test "the second case has its own stages, order and predictions" {
  tab = open_second_case()
  expect tab.is_visible("4 stages in 2 load cases")
  expect tab.texts(css(".stages :is(strong, small)")) == ["2.1", "+ T3", "2.2", "+ T1"]
  expect tab.texts(css(".order tbody td:nth-child(-n + 2)")) == ["2.1", "T3", "2.2", "T1"]
  expect ["End for T3", "Lane for T3", "Front axle of T3"].map(label => tab.value(label))
    == ["right", "1", "30.00"]
  expect tab.texts(css(".predictions :is(th, td)")).join("|")
    == "Section|Target|2.1|2.2|A: West|400|−150|256|B: Pier|−375|−300|−487"
}

test "a stage of the second case has its own bending and its own margin" {
  tab = open_second_case()
  expect tab.texts(css(".tightest")) == [
    "Stage 2.2 comes nearest to a limit with 98% of the hogging limit at 20.00 m, counting its drive on.",
  ]
  tab.click("Stage 2.1")
  expect tab.texts(css(".diagram .figure, .moment"))
    == ["−150", "−300", "Stage 2.1: hold for readings"]

  // T3 gives 650 kN·m where it parks, but 660 as it passes 32 m.
  expect tab.texts(css(".tightest")) == [
    "Stage 2.1 comes nearest to a limit with 67% of the sagging limit at 32.00 m, counting its drive on.",
  ]
}

test "a case that serves two targets is named for both" {
  var project = west_and_pier()
  project.kept = [KeptCase { ..project.kept[0], goals: [1, 2] }]
  expect open_project(project).texts(css(".case-tabs [role=tab]")) == ["Case 1: West + Pier"]
}

test "searching again finds another arrangement, and Undo brings back the first" {
  tab = open_project(full_span())
  fronts = final_places(tab)
  tab.click("Search again")
  finish_search(tab)
  expect final_places(tab) != fronts
  tab.click("Undo")
  finish_search(tab)
  expect final_places(tab) == fronts
}

test "there's no plan if no truck can bend a section the right way, and every screen says so" {
  tab = open_project(Project {
    ..facing_rollers(),
    trucks: [roller(1)],
    sections: [Section { id: 1, name: "S1", at: 10, sense: :hogging, target: 500 }],
    pins: [],
  })

  expect tab.texts(css(".plan-heading :is(h2, p)")) == [
    "No plan yet",
    "The search found no way toward a target within your limits and blocked areas.",
  ]
  expect tab.texts(css(".target > :is(strong, small)"))
    == ["0%", "0 of 500 kN·m hogging", "Not reached"]
  tab.click("Field sheet")
  expect tab.is_visible("There are no load cases in this plan.")
}
