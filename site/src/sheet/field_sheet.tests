import random
import test_tabs { BrowserTab, css }
import ../model/fixtures { low_loader, pin, roller, span, van }
import ../model/project { Block, KeptCase, Metres, Pin, Project, Section, Span, Truck }
import ../testing/page {
  csv_file, csv_rows, finish_search, open_project, table_rows, type_in, with_bars,
}
import ../testing/projects {
  facing_rollers, one_roller, over_a_pier, pinned_span, simple_span, with_halts,
}

with test_tabs

// T1 has 50 kN at 12 m and 100 kN at 16 m, which bend the middle by 400 kN·m and the quarter point
// by 200. T2 adds 100 and 150.
fn open_sheet() -> BrowserTab {
  arrivals: List<Pin> = [
    pin(2, 2, lane: 1),
    Pin { section: 1, truck: 1, lane: 1, end: :right, front: 12 },
  ]
  tab = open_project(Project {
    ..simple_span(target: 1000),
    trucks: [Truck { ..van(1), front_overhang: 1.25, rear_overhang: 2 }, roller(2)],
    sections: [
      Section { id: 1, name: "Middle", at: 10, target: 1000 },
      Section { id: 2, name: "Quarter", at: 5, hogging_limit: 70 },
    ],
    blocks: [Block { id: 1, from: 8, to: 6.5, lane: 0, can_cross: false }],
    kept: [KeptCase { goals: [1], arrivals, stage_sizes: [1, 2], halts: [] }],
    stage_rise: 45,
  })

  tab.click("Field sheet")
  tab
}

const zero_reading = "Start||||||Take a zero reading||"

fn last_reading(trucks: Str) -> Text { "End||||||Back out {trucks}, and read the empty deck||" }

test "the sheet has the targets, the trucks and the rules" {
  tab = open_sheet()
  expect with_bars(table_rows(tab, "Sections"))[1..] == [
    "A: Middle|10.00|2,000|2,000|1,000 sagging|50%. Not reached: best at stage 1.2",
    "B: Quarter|5.00|2,000|70|None|",
  ]
  expect with_bars(table_rows(tab, "Trucks"))[1..]
    == ["T1|150.0|50.0 · 100.0|4.00|1.25|2.00", "T2|100.0|100.0||0.00|0.00"]
  expect tab.is_visible("No parking or driving from 6.50 m to 8.00 m in lane 1.")
  expect tab.is_visible(
    "Keep at least 3.00 m between the bodies of trucks in a lane, parked and on the way."
  )
}

test "the sheet says where each truck parks, and what the gauges should read" {
  tab = open_sheet()
  expect with_bars(table_rows(tab, "Loading order"))[1..] == [
    zero_reading,
    "1.1|T2|left|2|2.00|2.00|Take readings|10% at Middle|9% of the sagging limit at 2.00 m",
    "1.2|T1|right|2|12.00|16.00|Take readings|40% at Middle|28% of the sagging limit at 12.00 m",
    last_reading("T1, T2"),
  ]
  expect with_bars(table_rows(tab, "Predicted"))[1..]
    == ["A: Middle|1,000|100|500", "B: Quarter||150|350"]
}

test "trucks that share a stage have one reading between them" {
  tab = open_project(Project { ..pinned_span(), stage_rise: 80 })
  tab.click("Field sheet")
  expect tab.texts(css("table[aria-label^=Loading] td:nth-child(7)"))[1..4]
    == ["Next truck", "Take readings", "Take readings"]
}

test "of places that are equally near to a limit, the sheet names the leftmost" {
  tab = open_project(facing_rollers())
  tab.click("Field sheet")
  expect table_rows(tab, "Loading order")[1..].map(row => row[8])
    == ["", "", "27% of the sagging limit at 8.00 m", ""]
}

test "the sheet is never shown for a project that has changed since" {
  tab = open_sheet()
  type_in(tab, "Length of span 1", "22")
  expect not tab.is_visible("Print")
  finish_search(tab)
  expect tab.is_visible("Print") and tab.has_text(css(".sheet"), "Span 1 is 22.00 m")
}

test "the CSV file is called field-sheet.csv, and begins with the project's name" {
  tab = open_project(Project { ..facing_rollers(), name: "Test" })
  tab.click("Field sheet")
  expect csv_file(tab).name == "field-sheet.csv"
  expect csv_rows(tab)[0] == ["Test: draft field sheet"]
}

test "the CSV file has the same figures, as plain numbers" {
  tab = open_sheet()
  lines = csv_file(tab).text().lines()
  expect lines.has("T1,150.0,50.0 · 100.0,4.00,1.25,2.00")
  expect lines.has("A: Middle,1000,100,500")
  expect lines.has(
    "Stage 1.2,T1,right,2,12.00,16.00,Take readings,40% at Middle,28% of the sagging limit at 12.00 m"
  )
}

test "hogging is a plain negative number in the CSV file" {
  tab = open_project(over_a_pier())
  tab.click("Field sheet")
  expect csv_rows(tab).has(["A: Pier", "-280", "-300"])
}

test "no stage in the CSV file can be read as a number" {
  tab = open_project(one_roller(target: 100, stage_rise: 10))
  tab.click("Field sheet")
  rows = csv_rows(tab)
  names = List.filled_by(21, index => "Stage 1.{index + 1}")
  expect rows.filter(row => row.get(1) == "T1").map(row => row[0]) == names
  expect rows.has(["Section", "Target"] + names)
}

test "only the sheet is printed" {
  tab = open_sheet()
  expect tab.is_visible("Print") and tab.is_visible("Add a span")
  tab.set_printing(true)
  expect tab.is_visible("Checked by")
    and not tab.is_visible("Print")
    and not tab.is_visible("Add a span")
}

// The two cases differ in their trucks, their order, their ends and their number of stages.
fn open_unlike_cases() -> BrowserTab {
  first: List<Pin> = [
    Pin { section: 1, truck: 3, lane: 0, end: :left, front: 10 },
    Pin { section: 1, truck: 2, lane: 0, end: :left, front: 3 },
    Pin { section: 1, truck: 1, lane: 1, end: :right, front: 12 },
  ]
  second: List<Pin> = [Pin { section: 2, truck: 1, lane: 0, end: :left, front: 19 }]
  tab = open_project(Project {
    ..simple_span(),
    trucks: [low_loader(1), van(2), roller(3)],
    sections: [
      Section { id: 1, name: "Middle", at: 10, target: 750 },
      Section { id: 2, name: "Quarter", at: 5, target: 950 },
    ],
    kept: [
      KeptCase { goals: [1], arrivals: first, stage_sizes: [2, 3], halts: [] },
      KeptCase { goals: [2], arrivals: second, stage_sizes: [1], halts: [] },
    ],
    stage_rise: 200,
  })

  tab.click("Field sheet")
  tab
}

const order_headings = "Stage|Truck|From|Lane|Front axle (m)|Last axle (m)|Then|Steepest rise|Nearest to a limit in this stage"

// At the middle, T3 gives 500 kN·m, T2's front axle 75 and T1's first four axles 190. At the
// quarter point they give 250, 112.5 and 95. In case 2, T1 gives 1,100 and 940, and 1,166 at 8 m.
test "each case has its own trucks, stages and readings, with every last axle behind its front" {
  tab = open_unlike_cases()
  expect tab.texts(css(".case h3")) == ["Case 1: Middle", "Case 2: Quarter"]
  (first, second) = (".case:nth-of-type(1)", ".case:nth-of-type(2)")
  expect with_bars(table_rows(tab, "Loading order for case 1", within: first)) == [
    order_headings,
    zero_reading,
    "1.1|T3|left|1|10.00|10.00|Next truck||",
    "1.1|T2|left|1|3.00|-1.00|Take readings|77% at Middle|29% of the sagging limit at 10.00 m",
    "1.2|T1|right|2|12.00|30.00|Take readings|26% at Middle|39% of the sagging limit at 10.00 m",
    last_reading("T1, T2, T3"),
  ]
  expect with_bars(table_rows(tab, "Loading order for case 2", within: second)) == [
    order_headings,
    zero_reading,
    "2.1|T1|left|1|19.00|1.00|Take readings|51% at Quarter|59% of the sagging limit at 8.00 m",
    last_reading("T1"),
  ]
  expect with_bars(table_rows(tab, "Predicted bending in case 1", within: first))
    == ["Section|Target|1.1|1.2", "A: Middle|750|575|765", "B: Quarter|950|362|457"]
  expect with_bars(table_rows(tab, "Predicted bending in case 2", within: second))
    == ["Section|Target|2.1", "A: Middle|750|1,100", "B: Quarter|950|940"]
  expect tab.texts(css("table[aria-label^=Sections] td:last-child"))
    == ["146%. Reached at stage 1.2, best at stage 2.1", "98%. Not reached: best at stage 2.1"]
}

test "the sheet and the CSV file have a row for each halt, and the drawing has a symbol" {
  tab = open_project(with_halts())
  tab.click("Field sheet")
  expected: List<Text> = [
    "1.1|T1|left|1|3.33|-0.67|Halt for readings|9% at Middle|7% of the sagging limit at 4.00 m",
    "1.2|T1|left|1|8.00|4.00|Halt for readings|32% at Middle|24% of the sagging limit at 8.00 m",
    "1.3|T1|left|1|12.00|8.00|Next truck||",
    "1.3|T2|right|2|17.00|21.00|Halt for readings|28% at Middle|35% of the sagging limit at 8.00 m",
    "1.4|T2|right|2|9.00|13.00|Take readings|50% at Middle|59% of the sagging limit at 10.00 m",
  ]
  expect with_bars(table_rows(tab, "Loading"))[2..7] == expected
  expect with_bars(csv_rows(tab)).filter(row => row.starts_with("Stage 1."))
    == expected.map(row => "Stage {row}")
      + ["Stage 1.4 rises by 50% at Middle, which is more than the 40% that you prefer."]

  // The deck starts 130 pixels in, a metre is 30 pixels, and the lanes end 97 and 160 down.
  expect tab.texts(css(".halt-symbol")) == ["1.1", "1.2", "1.3"]
  for place in ["229.", "370 97", "640 160"] {
    expect tab.count(css(".halt-symbol[transform^='translate({place}']")) == 1
  }
}

test "each case has its own drawings" {
  tab = open_unlike_cases()
  drawn = [1, 2].map(number => {
    case = ".case:nth-of-type({number})"
    labels = tab.texts(css("{case} .shape text, {case} .figure")).join(" ")
    "{labels}, {tab.count(css("{case} .wheel"))} wheels, {tab.count(css("{case} .earlier"))} earlier"
  })

  expect drawn == ["T3 T2 T1 765 457, 12 wheels, 1 earlier", "T1 1,100 940, 9 wheels, 0 earlier"]
}

test "a truck's axles are listed front first" {
  expect with_bars(table_rows(open_unlike_cases(), "Trucks"))[..2] == [
    "Truck|Gross (kN)|Axles, front first (kN)|Spacings (m)|Front overhang (m)|Rear overhang (m)",
    "T1|450.0|10.0 · 20.0 · 30.0 · 40.0 · 50.0 · 60.0 · 70.0 · 80.0 · 90.0|3.00 · 1.00 · 2.00 · 4.00 · 1.00 · 2.00 · 3.00 · 2.00|0.00|0.00",
  ]
}

// T1 at 9 m gives 495 kN·m under itself and 450 at the middle. T2 at 4 m gives 320 under itself,
// and can't halt on its way. T3's two pins can't be used.
fn open_with_warnings() -> BrowserTab {
  tab = open_project(Project {
    name: "Warnings",
    spans: [Span { length: 20, stiffness: 1.5, sagging_limit: 490, hogging_limit: 1200 }],
    access: :left,
    trucks: [roller(1), roller(2), roller(3)],
    sections: [
      Section { id: 2, name: "Fifth", at: 4, target: 300 },
      Section { id: 1, name: "Middle", at: 10, target: 450 },
    ],
    blocks: [Block { id: 1, from: 0, to: 3.99 }],
    pins: [
      pin(1, 9),
      pin(3, 7),
      Pin { ..pin(2, 4), section: 2 },
      Pin { section: 2, truck: 3, lane: 1, end: :right, front: 19 },
    ],
    gap: 2.5,
    sample_step: 0.75,
    stage_rise: 102,
  })

  tab.click("Field sheet")
  tab
}

const general_notes: List<Text> = [
  "Positions are from the left abutment. Sagging is positive, and all bending is what the trucks add.",
  "Each case starts from an empty deck. Trucks drive on forward, one at a time, and back out in the reverse order.",
  "After a halt for readings, a truck goes on forward in its lane. The next starts once it's in its final place.",
  "A stage's rise is how far it takes a section above its highest earlier reading, in any case, as a share of its target.",
  "Keep at least 2.50 m between the bodies of trucks in a lane, parked and on the way.",
  "Limits were checked at each section and tenth point, every 0.75 m of each drive and whenever an axle stands on any of those places.",
  "Span 1 is 20.00 m, with a relative stiffness of 1.50 and limits of 490 kN·m sagging and 1,200 hogging.",
  "No parking from 0.00 m to 3.99 m in any lane.",
  "The pin for T3 at 19.00 m in lane 2, for Fifth, isn't used: trucks can't drive on from that end.",
  "The pin for T3 at 7.00 m in lane 1, for Middle, isn't used: it's too close to T1, or can't get past it.",
]

const peak_caution = "Stage 2.1 reaches 102% of the sagging limit at 9.00 m, which is between checked sections. Add a section there, or lower the span's limit."

const rise_caution =
  "Stage 1.1 rises by 107% at Fifth, which is more than the 102% that you prefer."

test "the sheet has its unused pins and each case's cautions, on the screen and on paper" {
  tab = open_with_warnings()
  if each(false, true) { tab.set_printing(true) }
  expect tab.texts(css(".sheet > .notes li")) == general_notes
  expect tab.texts(css(".case:nth-of-type(1) .notes li")) == [rise_caution]
  expect tab.texts(css(".case:nth-of-type(2) .notes li")) == [peak_caution]
  for note in general_notes + [peak_caution, rise_caution, disclaimer, "Draft"] {
    expect tab.is_visible(note)
  }
}

test "every table and drawing is on the paper" {
  tab = open_unlike_cases()
  parts = css(".sheet :is(table, .deck, .diagram)")
  tab.set_printing(true)
  expect tab.bounding_boxes(parts).count(box => box.height > 0.0) == 10
}

fn as_in_csv(cell: Str) -> Text {
  if cell is "1.1" | "1.2" | "2.1" { return "Stage {cell}" }
  cell.replace("1,100", "1100").replace("2,000", "2000")
}

test "the CSV file has every table of every case" {
  tab = open_unlike_cases()
  var expected = List<Text>()
  for title in tab.texts(css(".sheet h4")) {
    expected += [title] + with_bars(table_rows(tab, title).map(row => row.map(as_in_csv)))
  }

  expect expected.size == 29 and with_bars(csv_rows(tab))[1..=29] == expected
}

test "the CSV file ends with the notes, the unused pins and the cautions" {
  notes = general_notes + [rise_caution, peak_caution, disclaimer]
  lines = with_bars(csv_rows(open_with_warnings()))
  expect lines[lines.size - notes.size..] == notes
}

test "the sheet lists every span and every area, and the limits at the end of the deck" {
  tab = open_project(Project {
    name: "Lists",
    spans: [
      Span { length: 20, sagging_limit: 900, hogging_limit: 800 },
      Span { length: 12.5, stiffness: 0.5, sagging_limit: 700, hogging_limit: 600 },
    ],
    sections: [Section { id: 1, name: "End", at: 32.5 }, Section { id: 2, name: "Off", at: 32.51 }],
    blocks: [Block { id: 1, from: 1, to: 2, lane: 1 }, Block { id: 2, from: 25, to: 26 }],
  })

  tab.click("Field sheet")
  expect tab.texts(css(".sheet > .notes li"))[6..] == [
    "Span 1 is 20.00 m, with a relative stiffness of 1.00 and limits of 900 kN·m sagging and 800 hogging.",
    "Span 2 is 12.50 m, with a relative stiffness of 0.50 and limits of 700 kN·m sagging and 600 hogging.",
    "No parking from 1.00 m to 2.00 m in lane 2.",
    "No parking from 25.00 m to 26.00 m in any lane.",
  ]
  expect with_bars(table_rows(tab, "Sections")) == [
    "Section|From left (m)|Sagging limit (kN·m)|Hogging limit (kN·m)|Target (kN·m)|Achieved",
    "A: End|32.50|700|600|None|",
    "B: Off|32.51|||None|",
  ]
}

test "trucks whose names are cut short in the drawing can still be told apart" {
  trucks = pinned_span().trucks.map(truck => Truck { ..truck, name: "Hired unit 104{truck.id}" })
  tab = open_project(Project { ..pinned_span(), spans: [span(150)], trucks })
  tab.click("Field sheet")
  expect tab.texts(css(".case .shape text")).sorted() == ["Hu1041", "Hu1042", "Hu1043"]
}

test "in any fleet, no truck is drawn with another's label or name" {
  var rng = random.new(each(0..10)), names = Set<Text>()
  while names.size < 8 {
    make = ["T", "Tipper ", "Tanker ", "Red Volvo ", "Red Van "][rng.below(5)]
    _ = names.add("{make}{["1", "2", "1041", "1042"][rng.below(4)]}")
  }

  var trucks = List<Truck>()
  for name in names { trucks.push(Truck { ..roller(trucks.size + 1), name }) }

  pins = List.filled_by(trucks.size, index => pin(index + 1, Metres.units(1500 * (index + 1))))
  tab = open_project(Project { ..simple_span(), spans: [span(150)], trucks, pins })
  for next_screen in ["Field sheet", "Back to plan"] {
    labels = trucks.map(truck => tab.texts(css(".shape.paint-{truck.id} text"))[0])
    expect Set.of(labels).size == trucks.size
    for index, label in labels { expect label == trucks[index].name or not names.has(label) }

    tab.click(next_screen)
  }
}
