import test_tabs { becomes_true, css, open_tab, wait }
import ./model/project
import ./testing/page { drawing_width, finish_search, open_project }
import ./testing/projects { pinned_span, simple_span, two_cases, with_halts }

with test_tabs

test "the first visit searches for the example's plan" {
  tab = open_tab("/")
  expect tab.is_visible("Searching…")
  finish_search(tab)
  expect tab.texts(css(".target .name")) == ["Side span", "Pier 1", "Main span"]
  expect tab.count(css(".target.missed")) == 0
}

test "the trucks are drawn where they park" {
  tab = open_project(pinned_span())
  expect tab.is_visible(css("[aria-label='T2 in lane 1 from the left, front axle at 8.00 m']"))

  // The deck is 600 pixels long, in the middle of the drawing.
  left = (drawing_width(tab) - 600) / 2
  expect tab.attribute(css(".shape.paint-1"), "transform") == "translate({left + 420} 93)"
  expect tab.attribute(css(".shape.paint-3"), "transform") == "translate({left + 120} 93)"
}

test "a tab or a target's card shows its load case" {
  tab = open_project(two_cases())
  expect tab.texts(css(".case-tabs [role=tab]")) == ["Case 1: West", "Case 2: East"]
  tab.click("Case 2: East")
  expect tab.texts(css(".truck text")) == ["T2"]
  tab.click("West: 101% of its target")
  expect tab.texts(css(".truck text")) == ["T1"]
}

test "a stage's button shows its trucks and its bending" {
  tab = open_project(pinned_span())
  expect tab.texts(css(".stages small")) == ["+ T1", "+ T2", "+ T3"]
  tab.click("Stage 1.2")
  expect tab.texts(css(".truck text")) == ["T1", "T2"]
  expect tab.texts(css(".diagram .figure, .moment")) == ["700", "Stage 1.2: hold for readings"]
}

test "the slider goes through the sampled positions" {
  tab = open_project(pinned_span())

  // T1 takes 29 frames, and T2 is then 6 steps of half a metre along.
  tab.type("Sampled position", "35")
  expect tab.texts(css(".diagram .figure, .moment"))
    == ["450", "Stage 1.2: T2 driving on, at 3.00 m"]
}

test "Play starts from an empty deck, holds at each stage, and stops at the end" {
  tab = open_project(pinned_span())
  tab.click("Play")
  expect tab.texts(css(".diagram .figure")) == ["0"]
  for stage in 1..=3 {
    expect becomes_true(5s, () => tab.is_visible("Stage 1.{stage}: hold for readings"))
  }

  wait(1s)
  expect tab.is_visible("Play") and tab.texts(css(".diagram .figure")) == ["900"]
}

test "a stage that ends at a halt is drawn and predicted with its truck there" {
  tab = open_project(with_halts())
  expect tab.texts(css(".stages small"))
    == ["+ T1 halts at 3.33 m", "T1 halts at 8.00 m", "T1 parks + T2 halts at 17.00 m", "T2 parks"]
  expect tab.texts(css(".predictions td")) == ["A: Middle", "1,000", "83", "400", "675", "1,175"]
  tab.click("Stage 1.3")
  expect tab.is_visible(css("[aria-label='T2 in lane 2 from the right, front axle at 17.00 m']"))
  expect tab.texts(css(".diagram .figure, .moment"))
    == ["675", "Stage 1.3: hold for readings, with T2 halted at 17.00 m"]
}

test "the slider and Play stop at a halt that isn't at a step" {
  at_the_halt = "Stage 1.1: hold for readings, with T1 halted at 3.33 m"
  tab = open_project(with_halts())
  tab.type("Sampled position", "7")
  expect tab.texts(css(".diagram .figure, .moment")) == ["83", at_the_halt]
  tab.type("Sampled position", "0")
  tab.click("Play")
  expect becomes_true(2s, () => tab.is_visible(at_the_halt))
  wait(800ms)
  expect tab.is_visible(at_the_halt)
}

test "choosing a stage stops the playing" {
  tab = open_project(pinned_span())
  tab.click("Play")
  wait(500ms)
  tab.click("Stage 1.2")
  wait(3s)
  expect tab.is_visible("Play") and tab.is_visible("Stage 1.2: hold for readings")
}

test "each section's bending is predicted for each stage" {
  quarter = project.Section { id: 2, name: "Quarter", at: 5 }
  tab = open_project(project.Project {
    ..pinned_span(),
    sections: pinned_span().sections + [quarter],
  })

  expect tab.texts(css(".predictions th")) == ["Section", "Target", "1.1", "1.2", "1.3"]
  expect tab.texts(css(".predictions td"))
    == ["A: Middle", "900", "300", "700", "900", "B: Quarter", "", "150", "450", "750"]
  expect tab.has_text(
    css(".tightest"),
    "Stage 1.3 comes nearest to a limit with 48% of the sagging limit at 8.00 m",
  )
  tab.click("Stage 1.1")
  expect tab.has_text(
    css(".tightest"),
    "Stage 1.1 comes nearest to a limit with 25% of the sagging limit at 10.00 m",
  )
}

test "a phone has no need to scroll sideways" {
  set_time_limit(2m)
  tab = open_tab("/")
  tab.resize(360, 740)
  finish_search(tab)
  for label in ["Trucks", "Targets", "Site", "Field sheet"] {
    tab.click(label)
    expect not tab.overflows_horizontally(css("html"))
  }
}

test "nothing that's clicked or typed at random breaks the page" {
  set_time_limit(3m)
  tab = open_project(two_cases())
  tab.run_random_steps(120)
}

test "a saved project that can't be read isn't passed off as the example" {
  tab = open_project(simple_span())
  tab.store(:local, "project", "\{}")
  tab.reload()
  expect tab.has_text(css("[role=alert]"), "couldn't be read, so this is an example")
}
