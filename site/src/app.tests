// The page as a whole: that it starts, fits a screen and A4, and stands up to any input.
import test_tabs { BrowserTab, css, open_tab }
import ./model/fixtures { pin, roller, span }
import ./model/project { Project, Truck }
import ./testing/page {
  choose_marks, csv_file, enter, finish_search, halt_places, open_project, table_rows, with_bars,
}
import ./testing/projects { one_roller, two_cases }

with test_tabs

test "the first visit searches for the example's plan" {
  tab = open_tab("/")
  expect tab.is_visible("Searching…")
  finish_search(tab)
  expect tab.texts(css(".target .name")) == ["Side span", "Pier 1", "Main span"]
  expect tab.count(css(".target.missed")) == 0
}

test "README's worked example has the steps and the figures that the page gives" {
  set_time_limit(2m)
  card = css(".target > :is(strong, small)")
  tab = open_tab("/")
  tab.click("Examples")
  tab.click("Blank project")
  expect ["Length", "Sagging limit", "Hogging limit"].map(field => tab.value("{field} of span 1"))
    == ["20.00", "2500", "2500"]

  tab.click("Trucks")
  for _ in 0..2 { tab.click("Add a truck") }

  expect tab.texts(css(".gross")) == ["260.0 kN", "260.0 kN"]

  tab.click("Targets")
  tab.click("Add a section")
  finish_search(tab)
  expect ["Name", "Position", "Target"].map(field => tab.value("{field} of section A"))
    == ["Span 1", "10.00", "1750"]
  expect tab.is_visible("3 stages in 1 load case")
  expect tab.texts(card) == ["100%", "1,750 of 1,750 kN·m sagging", "Reached at stage 1.3"]
  expect halt_places(tab)[0] == "8.68"

  choose_marks(tab, "0.50 m")
  expect tab.value("Lanes") == "2" and tab.value("Preferred rise in a stage") == "40"
  expect tab.texts(card)[..2] == ["100%", "1,757 of 1,750 kN·m sagging"]

  enter(tab, "Front axle of T1", "14")
  expect tab.texts("Pin T1") == ["Pinned"] and tab.value("Front axle of T2") == "11.50"
  expect tab.texts(card)[..2] == ["101%", "1,774 of 1,750 kN·m sagging"]

  tab.click("Field sheet")
  expect with_bars(table_rows(tab, "Loading order for case 1").map(row => row[..8])) == [
    "Stage|Truck|From|Lane|Front axle (m)|Last axle (m)|Then|Steepest rise",
    "Start||||||Take a zero reading|",
    "1.1|T1|left|1|8.50|3.35|Halt for readings|39% at Span 1",
    "1.2|T1|left|1|14.00|8.85|Take readings|25% at Span 1",
    "1.3|T2|right|2|11.50|16.65|Take readings|39% at Span 1",
    "End||||||Back out T2, T1, and read the empty deck|",
  ]
  expect table_rows(tab, "Loading order")[4][8] == "71% of the sagging limit at 10.00 m"
  expect with_bars(table_rows(tab, "Predicted"))[1] == "A: Span 1|1,750|675|1,099|1,774"
  expect tab.is_visible("Print") and csv_file(tab).name == "field-sheet.csv"
}

test "a phone has no need to scroll sideways" {
  set_time_limit(2m)
  tab = open_tab("/")
  tab.resize(360, 740)
  finish_search(tab)
  for label in ["Trucks", "Targets", "Site", "Field sheet"] {
    tab.click(label)
    expect not tab.overflows_horizontally(css("html"))
  }
}

// That's more than a table has on a page unless it's told otherwise.
fn forty_two_stages() -> Project {
  Project {
    ..one_roller(target: 100, stage_rise: 10),
    lanes: 2,
    trucks: [
      roller(1),
      Truck { ..roller(2, weight: 999), name: "Hired articulated tipper number 1042" },
    ],
    spans: [span(20)],
    pins: [pin(1, 10), pin(2, 10, lane: 1)],
  }
}

fn fits_within(tab: BrowserTab, selector: Str, width: Int) -> Bool {
  boxes = tab.bounding_boxes(css(selector))
  not boxes.is_empty()
    and boxes.all(box => box.width > 0.0 and 0.0 <= box.x <= F64(width) - box.width)
}

fn predicted_stages(tab: BrowserTab) -> List<Text> {
  tab.texts(css("table[aria-label^=Predicted] th:nth-child(n + 3)"))
}

test "a long case's stages, positions, pins and predictions all fit the screen's width" {
  set_time_limit(2m)
  (project, count) = each((one_roller(target: 100, stage_rise: 10), 21), (forty_two_stages(), 42))
  names = List.filled_by(count, index => "1.{index + 1}")
  tab = open_project(project)
  for width in [360, 390, 820, 1010, 1280] {
    tab.resize(width, 800)
    expect tab.texts(css(".order td:first-child")) == names and predicted_stages(tab) == names
    expect fits_within(
      tab,
      ".stages button, .order :is(td, input, select, button), .predictions td",
      width - 16,
    )
    expect not tab.overflows_horizontally(css("html"))
    tab.click("Field sheet")
    if width <= 800 { expect fits_within(tab, ".case :is(th, td)", width - 16) }
    tab.click("Back to plan")
  }
}

test "a long case prints in full within A4's width" {
  set_time_limit(2m)
  (project, count) = each((one_roller(target: 100, stage_rise: 10), 21), (forty_two_stages(), 42))
  names = List.filled_by(count, index => "1.{index + 1}")
  tab = open_project(project)
  tab.click("Field sheet")

  tab.set_printing(true)
  tab.resize(718, 1000)
  expect tab.texts(css("table[aria-label^=Loading] td:first-child")) == ["Start"] + names + ["End"]
  expect predicted_stages(tab) == names and fits_within(tab, ".sheet :is(th, td)", 718)
}

test "nothing that's clicked or typed at random breaks the page" {
  set_time_limit(3m)
  tab = open_project(two_cases())
  tab.run_random_steps(120)
}
