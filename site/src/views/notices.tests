// The cautions for a steep stage and for a peak, and the notice of a pin that isn't used.
import test_tabs { BrowserTab, css }
import ../model/fixtures { pin, roller, span }
import ../model/project { Bending, Block, Pin, Project, Section, Span, StageRise }
import ../testing/page {
  cautions, choose, csv_rows, enter, finish_search, halt_places, open_project, saved_project,
  unused_pins, verdicts, with_bars,
}
import ../testing/projects {
  facing_rollers, on_half_metre_marks, one_roller, pinned_span, simple_span, west_and_pier,
}

with test_tabs

// These are all the cautions, in order, on the plan, the sheet and the CSV.
fn expect_cautions(tab: BrowserTab, expected: List<Text>) {
  expect cautions(tab) == expected
  tab.click("Field sheet")
  expect tab.texts(css(".case .notes li")) == expected
  expect with_bars(csv_rows(tab))
      .filter(row => row.contains("between checked sections") or row.contains("rises by"))
    == expected
}

test "a stage that's more than the preferred rise is pointed out" {
  // T1 can't halt until it has passed the middle, where it gives 500 kN·m.
  stage_rise = each(55, 56)
  blocks: List<Block> = [Block { id: 1, from: 0, to: 13 }]
  tab = open_project(Project { ..pinned_span(), trucks: [roller(1)], blocks, stage_rise })
  caution = "Stage 1.1 rises by 56% at Middle, which is more than the 55% that you prefer."
  expect cautions(tab) == if stage_rise == 55 { [caution] } else { [] }
}

test "the second case has its own cautions, and a rise of just what's preferred isn't one" {
  // The first case has read 375 kN·m at the pier, and the second goes on to 487.5.
  caution = "Stage 2.2 rises by 30% at Pier, which is more than the 29% that you prefer."
  stage_rise = each(29, 30)
  tab = open_project(Project { ..west_and_pier(), stage_rise })
  tab.click("Case 2: Pier")
  expect cautions(tab) == if stage_rise == 29 { [caution] } else { [] }
}

test "an area that's too long forces one steep stage, which has a caution everywhere" {
  tab = open_project(Project { ..one_roller(), blocks: [Block { id: 1, from: 2, to: 6 }] })
  caution = "Stage 1.2 rises by 41% at S1, which is more than the 25% that you prefer."
  expect halt_places(tab) == ["1.99", "6.01", "8.51"]
  expect_cautions(tab, [caution])
}

test "a peak beyond the limit between checked sections is pointed out" {
  tab = open_project(Project {
    ..simple_span(target: 450, limit: 490),
    pins: [pin(1, 9)],
    trucks: [roller(1)],
    stage_rise: 100,
  })

  expect cautions(tab) == [
    "Stage 1.1 reaches 102% of the sagging limit at 9.00 m, which is between checked sections. Add a section there, or lower the span's limit.",
  ]
}

// T1 alone gives 389.5 kN·m under itself, and T2 then takes some of that off.
fn parked_between_sections(limit: Bending, stage_rise: StageRise) -> Project {
  Project {
    ..one_roller(stage_rise: stage_rise),
    spans: [span(20, limit: 3000), Span { ..span(20, limit: 3000), sagging_limit: limit }],
    trucks: [roller(1), roller(2)],
    sections: [Section { id: 1, name: "S1", at: 20, sense: :hogging, target: 350 }],
    pins: [pin(1, 29), pin(2, 7.5)],
  }
}

fn caution_at_29_m(percent: Int) -> Text {
  "Stage 1.1 reaches {percent}% of the sagging limit at 29.00 m, which is between checked sections. Add a section there, or lower the span's limit."
}

test "a truck that parks over a limit gets a caution, though the next follows with no reading" {
  (limit, percent) = each((365, some(107)), (389, some(101)), (390, none))
  tab = open_project(parked_between_sections(limit, 200))
  expect tab.is_visible("1 stage in 1 load case") and verdicts(tab)[1] == "Reached at stage 1.1"
  expect_cautions(tab, percent.map(over => [caution_at_29_m(over)]) else [])
}

test "if it's read there, only that stage has the caution, though it stays as the next drives on" {
  tab = open_project(parked_between_sections(365, 100))
  expect tab.is_visible("2 stages in 1 load case")
  expect_cautions(tab, [caution_at_29_m(107)])
}

test "a stage that's both steep and over a limit has both cautions, with the rise first" {
  tab = open_project(Project {
    ..one_roller(target: 450, stage_rise: 50),
    spans: [span(20, limit: 490)],
    access: :both,
    blocks: [Block { id: 1, from: 0, to: 8.99 }],
    pins: [pin(1, 9)],
  })

  expect tab.is_visible("1 stage in 1 load case")
  expect_cautions(tab, [
    "Stage 1.1 rises by 100% at S1, which is more than the 50% that you prefer.",
    "Stage 1.1 reaches 102% of the sagging limit at 9.00 m, which is between checked sections. Add a section there, or lower the span's limit.",
  ])
}

test "a pin that can't be used says why, and can be removed" {
  tab = open_project(pinned_span())
  enter(tab, "Front axle of T3", "6")
  expect tab.texts(css("[role=alert] span")) == [
    "The pin for T3 at 6.00 m in lane 1, for Middle, isn't used: it's too close to T2, or can't get past it.",
  ]
  expect tab.is_visible("1 pin can't be used. See why under the drawing.")
  expect tab.attribute("Pin T3", "aria-pressed") == "false"
  tab.click("Remove this pin")
  finish_search(tab)
  expect saved_project(tab).pins == [pin(1, 14), pin(2, 8)]
    and not tab.is_visible("Remove this pin")
}

test "a pin whose lane is taken away says so, and is used again when the lane comes back" {
  in_lane_2 = Pin { ..pin(2, 12, lane: 1), end: :right }
  tab = open_project(Project { ..facing_rollers(), lanes: 2, pins: [pin(1, 8), in_lane_2] })
  tab.click("Site")
  choose(tab, "Lanes", "1")
  expect unused_pins(tab)
    == ["The pin for T2 at 12.00 m in lane 2, for S1, isn't used: there's no such lane."]
  expect verdicts(tab)[1] == "Reached at stage 1.1"
  choose(tab, "Lanes", "2")
  expect unused_pins(tab) == [] and tab.texts("Pin T2") == ["Pinned"]
  expect tab.is_visible("T2 in lane 2 from the right, front axle at 12.00 m")
}

test "a pin can't get a truck past a limit" {
  tab = open_project(Project {
    ..simple_span(target: 400, limit: 499),
    pins: [pin(1, 18)],
    lanes: 1,
  })

  expect tab.has_text(css("[role=alert]"), "would exceed the sagging limit at 10.00 m")
  expect tab.texts(css(".diagram .figure")) == ["400"]
}

test "a pin that would hog the pier too much says so" {
  var project = west_and_pier()
  project.sections[1].hogging_limit = 299
  tab = open_project(Project { ..project, pins: [project.kept[1].arrivals[0]], kept: [] })
  expect tab.texts(css("[role=alert] span")) == [
    "The pin for T3 at 30.00 m in lane 2, for Pier, isn't used: parking or driving there would exceed the hogging limit at 20.00 m.",
  ]
}

test "a pin that can't be used at its mark says which mark that is" {
  tab = open_project(Project { ..on_half_metre_marks(), pins: [pin(1, 0.2)] })
  expect unused_pins(tab) == [
    "The pin for T1 at 0.20 m (the mark at 0.00 m) in lane 1, for S1, isn't used: that's off the deck.",
  ]
}
