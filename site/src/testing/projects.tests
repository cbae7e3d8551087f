// Small projects that several files of tests start from.
import ../model/fixtures { pin, roller, span, tipper, van }
import ../model/project {
  Bending, Block, FrontPosition, KeptCase, KeptHalt, Pin, Project, Section, Span, StageRise,
}

// A 20 m span, on which each of these 100 kN point loads bends the middle by 50 kN·m for every
// metre that it stands from the nearer abutment.
pub fn simple_span(target: Bending = 1000, limit: Bending = 2000) -> Project {
  Project {
    name: "Test span",
    spans: [span(20, limit: limit)],
    trucks: [roller(1), roller(2), roller(3)],
    sections: [Section { id: 1, name: "Middle", at: 10, target }],
  }
}

// Its target takes all three trucks.
pub fn full_span() -> Project { simple_span(target: 1200) }

// The pins leave the search no choice but their order, which the lane settles: T1 gives 300 kN·m at
// the middle, T2 gives 400 and T3 gives 200. The rise allows for T1's 500 as it passes.
pub fn pinned_span(target: Bending = 900) -> Project {
  Project {
    ..simple_span(target: target),
    pins: [pin(1, 14), pin(2, 8), pin(3, 4)],
    stage_rise: 60,
  }
}

// T1 halts twice, and the stage in which it parks ends at T2's halt. The middle reads 83.25, 400,
// 675 and 1,175 kN·m.
pub fn with_halts() -> Project {
  arrivals: List<Pin> = [pin(1, 12), Pin { ..pin(2, 9, lane: 1), end: :right }]
  halts: List<KeptHalt> = [
    KeptHalt { truck: 1, front: 3.33 },
    KeptHalt { truck: 1, front: 8 },
    KeptHalt { truck: 2, front: 17 },
  ]
  Project {
    ..simple_span(target: 1000),
    trucks: [van(1), van(2)],
    kept: [KeptCase { goals: [1], arrivals, stage_sizes: [2], halts }],
  }
}

// Two 20 m spans, each with its own truck pinned at its middle, where that gives 406.25 kN·m.
pub fn two_cases() -> Project {
  Project {
    name: "Two spans",
    spans: [span(20, limit: 500), span(20, limit: 500)],
    trucks: [roller(1), roller(2)],
    sections: [
      Section { id: 1, name: "West", at: 10, target: 400 },
      Section { id: 2, name: "East", at: 30, target: 406 },
    ],
    pins: [pin(1, 10), Pin { section: 2, truck: 2, lane: 1, end: :right, front: 30 }],
    stage_rise: 200,
  }
}

// A load P at the middle of one of two equal spans gives 13PL/64 under itself, -3PL/32 at the pier
// and half of that at the other middle. So T2 takes some of T1's bending off West in case 1.
pub fn west_and_pier() -> Project {
  first: List<Pin> = [pin(1, 10), Pin { section: 1, truck: 2, lane: 1, end: :right, front: 30 }]
  second: List<Pin> = [
    Pin { section: 2, truck: 3, lane: 1, end: :right, front: 30 },
    Pin { section: 2, truck: 1, lane: 0, end: :left, front: 10 },
  ]
  Project {
    name: "West and pier",
    spans: List.filled(2, Span { length: 20, sagging_limit: 1000, hogging_limit: 500 }),
    trucks: [roller(1), roller(2), roller(3, weight: 160)],
    sections: [
      Section { id: 1, name: "West", at: 10, target: 400 },
      Section { id: 2, name: "Pier", at: 20, sense: :hogging, target: 375 },
    ],
    kept: [
      KeptCase { goals: [1], arrivals: first, stage_sizes: [1, 2], halts: [] },
      KeptCase { goals: [2], arrivals: second, stage_sizes: [1, 2], halts: [] },
    ],
    stage_rise: 50,
  }
}

// 160 kN crosses the second of two 20 m spans, and parks in the middle of the first. That gives
// 13PL/64 under it and -3PL/32 at the pier.
pub fn over_a_pier() -> Project {
  Project {
    name: "Pier",
    spans: List.filled(2, Span { length: 20, sagging_limit: 1000, hogging_limit: 500 }),
    trucks: [roller(1, weight: 160)],
    sections: [
      Section { id: 1, name: "Pier", at: 20, sense: :hogging, target: 280, hogging_limit: 400 },
    ],
    blocks: [Block { id: 1, from: 31, to: 25, lane: 1 }],
    pins: [Pin { section: 1, truck: 1, lane: 0, end: :right, front: 10 }],
    stage_rise: 200,
  }
}

// A 20 m span on which every truck comes from the left, and none can pass another.
pub fn single_lane() -> Project {
  Project { name: "Single lane", spans: [span(20, limit: 3000)], lanes: 1, access: :left }
}

// 100 kN gives 468.75 kN·m at the weak section as it crosses it, but only 375 from 10 m.
pub fn weak_section(limit: Bending) -> Project {
  Project {
    ..single_lane(),
    trucks: [roller(1)],
    sections: [
      Section { id: 1, name: "Far", at: 15, target: 370 },
      Section { id: 2, name: "Weak", at: 7.5, sagging_limit: limit },
    ],
    sample_step: 5,
    stage_rise: 200,
  }
}

// 100 kN at x metres from either end bends S1 by 50x kN·m.
pub fn one_roller(target: Bending = 500, stage_rise: StageRise = 25) -> Project {
  Project {
    ..single_lane(),
    trucks: [roller(1)],
    sections: [Section { id: 1, name: "S1", at: 10, target }],
    pins: [pin(1, 10)],
    gap: 1,
    stage_rise,
  }
}

pub fn on_metre_marks(front: FrontPosition) -> Project {
  Project { ..one_roller(stage_rise: 100), pins: [pin(1, front)], marks: :every_metre }
}

pub fn on_half_metre_marks() -> Project {
  Project { ..one_roller(stage_rise: 100), marks: :every_50_cm }
}

// Two rollers face each other across S1. Between them, the deck has 800 kN·m everywhere.
pub fn facing_rollers() -> Project {
  Project {
    ..one_roller(target: 800, stage_rise: 200),
    access: :both,
    trucks: [roller(1), roller(2)],
    pins: [pin(1, 8), Pin { ..pin(2, 12), end: :right }],
  }
}

pub fn tippers_in_two_lanes(target: Bending, stage_rise: StageRise) -> Project {
  Project {
    ..one_roller(target: target, stage_rise: stage_rise),
    lanes: 2,
    trucks: [tipper(1), tipper(2)],
    pins: [],
  }
}
