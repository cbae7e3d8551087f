import ../model/fixtures { from_left, roller, span }
import ../model/project { Pin, Section }

fn two_stages() -> LoadCase {
  LoadCase {
    goals: [1],
    arrivals: [from_left(roller(1), 1000), from_left(roller(2), 500)],
    stage_sizes: [1, 2],
  }
}

fn kept_project() -> Project {
  Project {
    name: "Test",
    spans: [span(20, limit: 750)],
    trucks: [roller(1), roller(2)],
    sections: [Section { id: 1, name: "A", at: 10, target: 700 }],
    kept: keep([two_stages()]),
  }
}

test "a kept plan comes back as it was" {
  expect restore(Site(kept_project()))?.cases == [two_stages()]
}

test "a kept plan that no longer fits its project is thrown away" {
  sound = kept_project()
  project = each(
    Project { ..sound, spans: [span(20, limit: 749)] },
    Project { ..sound, trucks: [roller(1)] },
    Project { ..sound, sections: [] },
    Project { ..sound, pins: [Pin { section: 1, truck: 1, lane: 0, end: :left, front: 11 }] },
    Project { ..sound, kept: [KeptCase { ..sound.kept[0], stage_sizes: [1, 3] }] },
    Project { ..sound, kept: [KeptCase { ..sound.kept[0], stage_sizes: [2, 2] }] },
    Project { ..sound, kept: [KeptCase { ..sound.kept[0], goals: [] }] },
  )
  expect restore(Site(project)) is none
}
