import test_tabs { css, open_tab }
import ./testing/page { finish_search, open_project }
import ./testing/projects { simple_span, two_cases }

with test_tabs

test "the first visit searches for the example's plan" {
  tab = open_tab("/")
  expect tab.is_visible("Searching…")
  finish_search(tab)
  expect tab.texts(css(".target .name")) == ["Side span", "Pier 1", "Main span"]
  expect tab.count(css(".target.missed")) == 0
}

test "a phone has no need to scroll sideways" {
  set_time_limit(2m)
  tab = open_tab("/")
  tab.resize(360, 740)
  finish_search(tab)
  for label in ["Trucks", "Targets", "Site", "Field sheet"] {
    tab.click(label)
    expect not tab.overflows_horizontally(css("html"))
  }
}

test "nothing that's clicked or typed at random breaks the page" {
  set_time_limit(3m)
  tab = open_project(two_cases())
  tab.run_random_steps(120)
}

test "a saved project that can't be read isn't passed off as the example" {
  tab = open_project(simple_span())
  tab.store(:local, "project", "\{}")
  tab.reload()
  expect tab.has_text(css("[role=alert]"), "couldn't be read, so this is an example")
}
