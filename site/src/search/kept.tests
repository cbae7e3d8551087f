import ../model/fixtures { from_left, from_right, read_at, roller, span, staged }
import ../model/project { Block, Pin, Section }
import ./pins { BrokenPin }

fn two_stages() -> LoadCase {
  staged([from_left(roller(1), 1000), from_left(roller(2), 500)], [1, 2], section_ids: [1])
}

fn kept_project() -> Project {
  Project {
    name: "Test",
    spans: [span(20, limit: 750)],
    trucks: [roller(1), roller(2)],
    sections: [Section { id: 1, name: "A", at: 10, target: 700 }],
    kept: keep([two_stages()]),
  }
}

test "a kept plan comes back as it was" {
  expect restore(Site(kept_project()))?.plan.cases == [two_stages()]
}

test "so do its halts, from either end" {
  arrivals: List<Placement> = [from_left(roller(1), 1000), from_right(roller(2), 1500)]
  case = read_at(
    arrivals,
    [(0, 233), (0, 500), (0, 1000), (1, 1901), (1, 1700), (1, 1500)],
    section_ids: [1],
  )
  expect restore(Site(Project { ..kept_project(), kept: keep([case]) }))?.plan.cases == [case]
}

test "a plan that was kept before there were halts is staged afresh, unless it breaks a rule" {
  project = Project { ..kept_project(), kept: [KeptCase { ..kept_project().kept[0], halts: none }] }
  expect restore(Site(project))?.plan.cases
    == [read_at(two_stages().arrivals, [(0, 560), (0, 1000), (1, 500)], section_ids: [1])]
  expect restore(Site(Project { ..project, spans: [span(20, limit: 749)] })) is none
}

test "a kept plan whose halt breaks a rule is thrown away" {
  sound = Project { ..kept_project(), blocks: [Block { id: 1, from: 2, to: 3 }] }
  halt = each(
    KeptHalt { truck: 1, front: 1.99 },
    KeptHalt { truck: 1, front: 2 },
    KeptHalt { truck: 1, front: 0 },
    KeptHalt { truck: 1, front: 10 },
    KeptHalt { truck: 2, front: 6 },
    KeptHalt { truck: 3, front: 1 },
  )
  restored = restore(Site(Project { ..sound, kept: [KeptCase { ..sound.kept[0], halts: [halt] }] }))
  expect (restored is none) == (halt.front != 1.99)
}

test "a kept plan that no longer fits its project is thrown away" {
  sound = kept_project()
  project = each(
    Project { ..sound, spans: [span(20, limit: 749)] },
    Project { ..sound, trucks: [roller(1)] },
    Project { ..sound, sections: [] },
    Project {
      ..sound,
      marks: :every_metre,
      kept: keep([staged([from_left(roller(1), 950)], [1], section_ids: [1])]),
    },
    Project { ..sound, pins: [Pin { section: 1, truck: 1, lane: 0, end: :left, front: 11 }] },
    Project { ..sound, kept: [KeptCase { ..sound.kept[0], stage_sizes: [1, 3] }] },
    Project { ..sound, kept: [KeptCase { ..sound.kept[0], stage_sizes: [2, 2] }] },
    Project { ..sound, kept: [KeptCase { ..sound.kept[0], goals: [] }] },
  )
  expect restore(Site(project)) is none
}

test "a kept plan stands beside a pin that can't be used, which is still reported" {
  used = Pin { section: 1, truck: 1, lane: 0, end: :left, front: 10 }
  broken = each(
    BrokenPin { pin: Pin { ..used, truck: 2, front: 8 }, reason: :too_close("T1") },
    BrokenPin { pin: Pin { ..used, truck: 2, front: 6 }, reason: :overload(800, :sagging) },
  )
  restored = restore(Site(Project { ..kept_project(), pins: [used, broken.pin] }))
  expect restored?.plan.cases == [two_stages()] and restored?.broken_pins == [broken]

  // Once the older pin is freed, this one can be used, so there has to be a search.
  expect restore(Site(Project { ..kept_project(), pins: [broken.pin] })) is none
}
