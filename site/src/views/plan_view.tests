// The plan's screen for a case that isn't the first, and for a target that's hogging.
import test_tabs { BrowserTab, css }
import ../model/project { KeptCase }
import ../testing/page { final_places, finish_search, open_project, type_in }
import ../testing/projects { full_span, pinned_span, west_and_pier }

with test_tabs

fn open_second_case() -> BrowserTab {
  tab = open_project(west_and_pier())
  tab.click("Case 2: Pier")
  tab
}

test "the second case has its own stages, order and predictions" {
  tab = open_second_case()
  expect tab.is_visible("4 stages in 2 load cases")
  expect tab.texts(css(".stages :is(strong, small)")) == ["2.1", "+ T3", "2.2", "+ T1"]
  expect tab.texts(css(".order tbody td:nth-child(-n + 2)")) == ["2.1", "T3", "2.2", "T1"]
  expect ["End for T3", "Lane for T3", "Front axle of T3"].map(label => tab.value(label))
    == ["right", "1", "30.00"]
  expect tab.texts(css(".predictions :is(th, td)")).join("|")
    == "Section|Target|2.1|2.2|A: West|400|−150|256|B: Pier|−375|−300|−487"
}

test "a stage of the second case has its own bending and its own margin" {
  tab = open_second_case()
  expect tab.texts(css(".tightest")) == [
    "Stage 2.2 comes nearest to a limit with 98% of the hogging limit at 20.00 m, counting its drive on.",
  ]
  tab.click("Stage 2.1")
  expect tab.texts(css(".diagram .figure, .moment"))
    == ["−150", "−300", "Stage 2.1: hold for readings"]

  // T3 gives 650 kN·m where it parks, but 660 as it passes 32 m.
  expect tab.texts(css(".tightest")) == [
    "Stage 2.1 comes nearest to a limit with 67% of the sagging limit at 32.00 m, counting its drive on.",
  ]
}

test "a case that serves two targets is named for both" {
  var project = west_and_pier()
  project.kept = [KeptCase { ..project.kept[0], goals: [1, 2] }]
  expect open_project(project).texts(css(".case-tabs [role=tab]")) == ["Case 1: West + Pier"]
}

test "a truck that's just been moved is drawn there, and labelled until it's been checked" {
  tab = open_project(pinned_span())
  type_in(tab, "Front axle of T1", "12")
  expect tab.texts(css(".diagram .figure, .moment")) == ["1,000", "Not checked yet"]
  finish_search(tab)
  expect tab.texts(css(".diagram .figure, .moment")) == ["1,000", "Stage 1.3: hold for readings"]
}

test "searching again finds another arrangement, and Undo brings back the first" {
  tab = open_project(full_span())
  fronts = final_places(tab)
  tab.click("Search again")
  finish_search(tab)
  expect final_places(tab) != fronts
  tab.click("Undo")
  finish_search(tab)
  expect final_places(tab) == fronts
}
