// What the page's tests share.
import json
import test_tabs { BrowserTab, becomes_true, css, open_blank_tab }
import ./model/fixtures { roller, span, tipper, van }
import ./model/project {
  Bending, FrontPosition, Id, KeptCase, KeptHalt, Lane, Pin, Project, Section, StageRise,
}

// A 20 m span, on which each of these 100 kN point loads bends the middle by 50 kN·m for every
// metre that it stands from the nearer abutment.
pub fn simple_span(target: Bending = 1000, limit: Bending = 2000) -> Project {
  Project {
    name: "Test span",
    spans: [span(20, limit: limit)],
    trucks: [roller(1), roller(2), roller(3)],
    sections: [Section { id: 1, name: "Middle", at: 10, target }],
  }
}

// A 20 m span on which every truck comes from the left, and none can pass another.
pub fn single_lane() -> Project {
  Project { name: "Single lane", spans: [span(20, limit: 3000)], lanes: 1, access: :left }
}

// Its target takes all three trucks.
pub fn full_span() -> Project { simple_span(target: 1200) }

pub fn pin(truck: Id, front: FrontPosition, lane: Lane = 0) -> Pin {
  Pin { section: 1, truck, lane, end: :left, front }
}

// The pins leave the search no choice but their order, which the lane settles: T1 gives 300 kN·m at
// the middle, T2 gives 400 and T3 gives 200. The rise allows for T1's 500 as it passes.
pub fn pinned_span(target: Bending = 900) -> Project {
  Project {
    ..simple_span(target: target),
    pins: [pin(1, 14), pin(2, 8), pin(3, 4)],
    stage_rise: 60,
  }
}

pub fn open_project(project: Project) -> BrowserTab { open_saved(json.encode(project)) }

pub fn open_saved(text: Str) -> BrowserTab {
  tab = open_blank_tab()
  tab.store(:local, "project", text)
  tab.visit("/")
  finish_search(tab)
  tab
}

pub fn finish_search(tab: BrowserTab) {
  expect becomes_true(10s, () => not tab.is_visible("Searching…"))
}

pub fn enter(tab: BrowserTab, label: Str, text: Str) {
  tab.type(label, text)
  tab.press("enter")
  finish_search(tab)
}

pub fn choose(tab: BrowserTab, label: Str, option: Str) {
  tab.type(label, option)
  finish_search(tab)
}

// What the page says of each pin that isn't used.
pub fn unused_pins(tab: BrowserTab) -> List<Text> { tab.texts(css(".notice span")) }

pub fn saved_project(tab: BrowserTab) -> Project {
  json.decode<Project>(tab.stored(:local, "project") else "")
}

// Two 20 m spans, each with its own truck pinned at its middle, where that gives 406.25 kN·m.
pub fn two_cases() -> Project {
  Project {
    name: "Two spans",
    spans: [span(20, limit: 500), span(20, limit: 500)],
    trucks: [roller(1), roller(2)],
    sections: [
      Section { id: 1, name: "West", at: 10, target: 400 },
      Section { id: 2, name: "East", at: 30, target: 406 },
    ],
    pins: [pin(1, 10), Pin { section: 2, truck: 2, lane: 1, end: :right, front: 30 }],
    stage_rise: 200,
  }
}

pub fn drawing_width(tab: BrowserTab) -> Int {
  view_box = tab.attribute(css(".deck"), "viewBox") else panic("there's no deck")
  view_box.split(' ').list()[2].to_int() else panic("its width isn't whole")
}

// T1 halts twice, and the stage in which it parks ends at T2's halt. The middle reads 83.25, 400,
// 675 and 1,175 kN·m.
pub fn with_halts() -> Project {
  arrivals: List<Pin> = [pin(1, 12), Pin { ..pin(2, 9, lane: 1), end: :right }]
  halts: List<KeptHalt> = [
    KeptHalt { truck: 1, front: 3.33 },
    KeptHalt { truck: 1, front: 8 },
    KeptHalt { truck: 2, front: 17 },
  ]
  Project {
    ..simple_span(target: 1000),
    trucks: [van(1), van(2)],
    kept: [KeptCase { goals: [1], arrivals, stage_sizes: [2], halts }],
  }
}

// 100 kN at x metres from either end bends S1 by 50x kN·m.
pub fn one_roller(target: Bending = 500, stage_rise: StageRise = 25) -> Project {
  Project {
    ..single_lane(),
    trucks: [roller(1)],
    sections: [Section { id: 1, name: "S1", at: 10, target }],
    pins: [pin(1, 10)],
    gap: 1,
    stage_rise,
  }
}

// Two rollers face each other across S1. Between them, the deck has 800 kN·m everywhere.
pub fn facing_rollers() -> Project {
  Project {
    ..one_roller(target: 800, stage_rise: 200),
    access: :both,
    trucks: [roller(1), roller(2)],
    pins: [pin(1, 8), Pin { ..pin(2, 12), end: :right }],
  }
}

pub fn two_tippers(target: Bending, stage_rise: StageRise) -> Project {
  Project {
    ..one_roller(target: target, stage_rise: stage_rise),
    lanes: 2,
    trucks: [tipper(1), tipper(2)],
    pins: [],
  }
}

pub fn halts(tab: BrowserTab) -> List<Text> { tab.texts(css(".order .fixed.front")) }

pub fn rises(tab: BrowserTab) -> List<Text> { tab.texts(css(".order td:nth-child(7)")) }

pub fn cautions(tab: BrowserTab) -> List<Text> { tab.texts(css(".cautions li")) }

pub fn verdicts(tab: BrowserTab) -> List<Text> { tab.texts(css(".percent, .verdict")) }
