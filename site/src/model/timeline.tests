import ./fixtures { from_left, from_right, roller, span }

test "each truck is filmed at every step from its own end, and then where it parks" {
  project = Project { name: "Test", spans: [span(20)], sample_step: 2 }
  arrivals: List<Placement> = [
    from_left(roller(1), 450), from_right(roller(2), 1600), from_left(roller(3), 100),
  ]
  case = LoadCase { goals: [], arrivals, stage_sizes: [2, 3] }
  film = frames(project, case)
  expect film.map(frame => frame.front) == [0, 200, 400, 450, 2000, 1800, 1600, 0, 100]
  expect film.map(frame => frame.stage) == [0, 0, 0, 0, 0, 0, 0, 1, 1]
  expect film.filter(frame => frame.is_reading).map(frame => frame.front) == [1600, 100]
  expect film[5].trucks(case) == [from_left(roller(1), 450), from_right(roller(2), 1800)]
}

test "the finest step is filmed too" {
  project = Project { name: "Test", spans: [span(20)], sample_step: 0.25 }
  case = LoadCase { goals: [], arrivals: [from_right(roller(1), 1940)], stage_sizes: [1] }
  expect frames(project, case).map(frame => frame.front) == [2000, 1975, 1950, 1940]
}
