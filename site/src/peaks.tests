// The caution for a peak between checked sections, as the engineer sees it.
import test_tabs { BrowserTab, css }
import ./model/fixtures { pin, roller, span }
import ./model/project { Bending, Project, Section, Span, StageRise }
import ./testing/page { cautions, csv_rows, open_project, verdicts, with_bars }
import ./testing/projects { one_roller }

with test_tabs

// T1 alone gives 389.5 kN·m under itself, and T2 then takes some of that off.
fn parked_between_sections(limit: Bending, stage_rise: StageRise) -> Project {
  Project {
    ..one_roller(stage_rise: stage_rise),
    spans: [span(20, limit: 3000), Span { ..span(20, limit: 3000), sagging_limit: limit }],
    trucks: [roller(1), roller(2)],
    sections: [Section { id: 1, name: "S1", at: 20, sense: :hogging, target: 350 }],
    pins: [pin(1, 29), pin(2, 7.5)],
  }
}

fn caution(percent: Int) -> Text {
  "Stage 1.1 reaches {percent}% of the sagging limit at 29.00 m, which is between checked sections. Add a section there, or lower the span's limit."
}

fn expect_cautions(tab: BrowserTab, expected: List<Text>) {
  expect cautions(tab) == expected
  tab.click("Field sheet")
  expect tab.texts(css(".case .notes li")) == expected
  expect with_bars(csv_rows(tab)).filter(row => row.contains("between checked sections"))
    == expected
}

test "a truck that parks over a limit gets a caution, though the next follows with no reading" {
  (limit, percent) = each((365, some(107)), (389, some(101)), (390, none))
  tab = open_project(parked_between_sections(limit, 200))
  expect tab.is_visible("1 stage in 1 load case") and verdicts(tab)[1] == "Reached at stage 1.1"
  expect_cautions(tab, percent.map(over => [caution(over)]) else [])
}

test "if it's read there, only that stage has the caution, though it stays as the next drives on" {
  tab = open_project(parked_between_sections(365, 100))
  expect tab.is_visible("2 stages in 1 load case")
  expect_cautions(tab, [caution(107)])
}
