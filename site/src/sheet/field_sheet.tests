import test_tabs { BrowserTab, css }
import ../model/fixtures { roller, van }
import ../model/project { Block, KeptCase, Pin, Project, Section }
import ../pages { finish_search, open_project, pin, pinned_span, simple_span }

with test_tabs

// T1 has 50 kN at 12 m and 100 kN at 16 m, which bend the middle by 400 kN·m and the quarter point
// by
// 200. T2 adds 100 and 150.
fn open_sheet() -> BrowserTab {
  arrivals: List<Pin> = [
    pin(2, 2, lane: 1),
    Pin { section: 1, truck: 1, lane: 1, end: :right, front: 12 },
  ]
  tab = open_project(Project {
    ..simple_span(target: 1000),
    trucks: [van(1), roller(2)],
    sections: [
      Section { id: 1, name: "Middle", at: 10, target: 1000 },
      Section { id: 2, name: "Quarter", at: 5, hogging_limit: 70 },
    ],
    blocks: [Block { id: 1, from: 8, to: 6.5, lane: 0, can_cross: false }],
    kept: [KeptCase { goals: [1], arrivals, stage_sizes: [1, 2] }],
    stage_rise: 45,
  })

  tab.click("Field sheet")
  tab
}

fn cells(tab: BrowserTab, title: Str) -> Text {
  tab.texts(css("table[aria-label^='{title}'] td")).join("|")
}

test "the sheet has the targets, the trucks and the rules" {
  tab = open_sheet()
  expect cells(tab, "Sections")
    == "A: Middle|10.00|2,000|2,000|1,000 sagging|50%. Not reached: best at stage 1.2|B: Quarter|5.00|2,000|70|None|"
  expect cells(tab, "Trucks") == "T1|150.0|50.0 · 100.0|4.00|T2|100.0|100.0|"
  expect tab.is_visible("No parking or driving from 6.50 m to 8.00 m in lane 1.")
  expect tab.is_visible("Keep at least 3.00 m between the nearest axles of trucks in a lane.")
}

test "the sheet says where each truck parks, and what the gauges should read" {
  tab = open_sheet()
  expect cells(tab, "Loading order")
    == [
      "1.1|T2|left|2|2.00|2.00|Take readings|9% of the sagging limit at 2.00 m",
      "1.2|T1|right|2|12.00|16.00|Take readings|28% of the sagging limit at 12.00 m",
    ].join("|")
  expect cells(tab, "Predicted") == "A: Middle|1,000|100|500|B: Quarter||150|350"
}

test "trucks that share a stage have one reading between them" {
  tab = open_project(Project { ..pinned_span(), stage_rise: 80 })
  tab.click("Field sheet")
  expect tab.texts(css("table[aria-label^=Loading] td:nth-child(7)"))
    == ["Next truck", "Take readings", "Take readings"]
}

test "the sheet is never shown for a project that has changed since" {
  tab = open_sheet()
  tab.type("Length of span 1", "22")
  tab.press("enter")
  expect not tab.is_visible("Print")
  finish_search(tab)
  expect tab.is_visible("Print") and tab.has_text(css(".sheet"), "Span 1 is 22.00 m")
}

test "the CSV file has the same figures, as plain numbers" {
  tab = open_sheet()
  tab.click("Download CSV")
  lines = tab.downloads()[0].text().lines()
  expect lines.has("A: Middle,1000,100,500")
  expect lines.has("1.2,T1,right,2,12.00,16.00,Take readings,28% of the sagging limit at 12.00 m")
}

test "only the sheet is printed" {
  tab = open_sheet()
  expect tab.is_visible("Print") and tab.is_visible("Add a span")
  tab.set_printing(true)
  expect tab.is_visible("Checked by")
    and not tab.is_visible("Print")
    and not tab.is_visible("Add a span")
}
