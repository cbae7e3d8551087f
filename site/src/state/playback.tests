// Stepping, sliding and playing through a load case.
import test_tabs { becomes_true, css, wait }
import ../model/fixtures { low_loader, pin, roller }
import ../model/project { Project }
import ../testing/page { open_project }
import ../testing/projects { pinned_span, weak_section, with_halts }

with test_tabs

test "a stage's button shows its trucks and its bending" {
  tab = open_project(pinned_span())
  expect tab.texts(css(".stages small")) == ["+ T1", "+ T2", "+ T3"]
  tab.click("Stage 1.2")
  expect tab.texts(css(".truck text")) == ["T1", "T2"]
  expect tab.texts(css(".diagram .figure, .moment")) == ["700", "Stage 1.2: hold for readings"]
}

test "a stage that ends at a halt is drawn and predicted with its truck there" {
  tab = open_project(with_halts())
  expect tab.texts(css(".stages small"))
    == ["+ T1 halts at 3.33 m", "T1 halts at 8.00 m", "T1 parks + T2 halts at 17.00 m", "T2 parks"]
  expect tab.texts(css(".predictions td")) == ["A: Middle", "1,000", "83", "400", "675", "1,175"]
  tab.click("Stage 1.3")
  expect tab.is_visible(css("[aria-label='T2 in lane 2 from the right, front axle at 17.00 m']"))
  expect tab.texts(css(".diagram .figure, .moment"))
    == ["675", "Stage 1.3: hold for readings, with T2 halted at 17.00 m"]
}

test "the slider goes through the sampled positions" {
  tab = open_project(pinned_span())

  // T1 takes 29 frames, and T2 is then 6 steps of half a metre along.
  tab.type("Sampled position", "35")
  expect tab.texts(css(".diagram .figure, .moment"))
    == ["450", "Stage 1.2: T2 driving on, at 3.00 m"]
}

test "the slider stops where an axle is on a section" {
  tab = open_project(Project { ..weak_section(469), pins: [pin(1, 15)] })

  // Before it come 0, 2, 4, 5 and 6 m.
  tab.type("Sampled position", "5")
  expect tab.texts(css(".diagram .figure, .moment"))
    == ["187", "468", "Stage 1.1: T1 driving on, at 7.50 m"]
}

test "the slider and Play stop at a halt that isn't at a step" {
  at_the_halt = "Stage 1.1: hold for readings, with T1 halted at 3.33 m"
  tab = open_project(with_halts())
  tab.type("Sampled position", "7")
  expect tab.texts(css(".diagram .figure, .moment")) == ["83", at_the_halt]
  tab.type("Sampled position", "0")
  tab.click("Play")
  expect becomes_true(2s, () => tab.is_visible(at_the_halt))
  wait(800ms)
  expect tab.is_visible(at_the_halt)
}

test "Play starts from an empty deck, holds at each stage, and stops at the end" {
  tab = open_project(pinned_span())
  tab.click("Play")
  expect tab.texts(css(".diagram .figure")) == ["0"]
  for stage in 1..=3 {
    expect becomes_true(5s, () => tab.is_visible("Stage 1.{stage}: hold for readings"))
  }

  wait(1s)
  expect tab.is_visible("Play") and tab.texts(css(".diagram .figure")) == ["900"]
}

test "choosing a stage stops the playing" {
  tab = open_project(pinned_span())
  tab.click("Play")
  wait(500ms)
  tab.click("Stage 1.2")
  wait(3s)
  expect tab.is_visible("Play") and tab.is_visible("Stage 1.2: hold for readings")
}

test "a drive takes as long to play, however many positions it has" {
  truck = each(roller(1), low_loader(1))
  tab = open_project(Project { ..weak_section(3000), trucks: [truck], pins: [pin(1, 16)] })
  tab.click("Play")
  wait(1900ms)
  expect tab.has_text(css(".moment"), "driving on")
  wait(200ms)
  expect tab.texts(css(".moment")) == ["Stage 1.1: hold for readings"]
}
