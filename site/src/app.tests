// The page as a whole: that it starts, fits a screen and A4, and stands up to any input.
import test_tabs { BrowserTab, css, open_tab }
import ./model/fixtures { pin, roller, span }
import ./model/project { Project, Truck }
import ./testing/page { finish_search, open_project }
import ./testing/projects { one_roller, two_cases }

with test_tabs

test "the first visit searches for the example's plan" {
  tab = open_tab("/")
  expect tab.is_visible("Searching…")
  finish_search(tab)
  expect tab.texts(css(".target .name")) == ["Side span", "Pier 1", "Main span"]
  expect tab.count(css(".target.missed")) == 0
}

test "a phone has no need to scroll sideways" {
  set_time_limit(2m)
  tab = open_tab("/")
  tab.resize(360, 740)
  finish_search(tab)
  for label in ["Trucks", "Targets", "Site", "Field sheet"] {
    tab.click(label)
    expect not tab.overflows_horizontally(css("html"))
  }
}

// That's more than a table has on a page unless it's told otherwise.
fn forty_two_stages() -> Project {
  Project {
    ..one_roller(target: 100, stage_rise: 10),
    lanes: 2,
    trucks: [
      roller(1),
      Truck { ..roller(2, weight: 999), name: "Hired articulated tipper number 1042" },
    ],
    spans: [span(20)],
    pins: [pin(1, 10), pin(2, 10, lane: 1)],
  }
}

fn fits_within(tab: BrowserTab, selector: Str, width: Int) -> Bool {
  boxes = tab.bounding_boxes(css(selector))
  not boxes.is_empty()
    and boxes.all(box => box.width > 0.0 and 0.0 <= box.x <= F64(width) - box.width)
}

fn predicted_stages(tab: BrowserTab) -> List<Text> {
  tab.texts(css("table[aria-label^=Predicted] th:nth-child(n + 3)"))
}

test "a long case's stages, positions, pins and predictions all fit the screen's width" {
  set_time_limit(2m)
  (project, count) = each((one_roller(target: 100, stage_rise: 10), 21), (forty_two_stages(), 42))
  names = List.filled_by(count, index => "1.{index + 1}")
  tab = open_project(project)
  for width in [360, 390, 820, 1010, 1280] {
    tab.resize(width, 800)
    expect tab.texts(css(".order td:first-child")) == names and predicted_stages(tab) == names
    expect fits_within(
      tab,
      ".stages button, .order :is(td, input, select, button), .predictions td",
      width - 16,
    )
    expect not tab.overflows_horizontally(css("html"))
    tab.click("Field sheet")
    if width <= 800 { expect fits_within(tab, ".case :is(th, td)", width - 16) }
    tab.click("Back to plan")
  }
}

test "a long case prints in full within A4's width" {
  set_time_limit(2m)
  (project, count) = each((one_roller(target: 100, stage_rise: 10), 21), (forty_two_stages(), 42))
  names = List.filled_by(count, index => "1.{index + 1}")
  tab = open_project(project)
  tab.click("Field sheet")

  tab.set_printing(true)
  tab.resize(718, 1000)
  expect tab.texts(css("table[aria-label^=Loading] td:first-child")) == ["Start"] + names + ["End"]
  expect predicted_stages(tab) == names and fits_within(tab, ".sheet :is(th, td)", 718)
}

test "nothing that's clicked or typed at random breaks the page" {
  set_time_limit(3m)
  tab = open_project(two_cases())
  tab.run_random_steps(120)
}
