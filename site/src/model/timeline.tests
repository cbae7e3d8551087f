import random
import ./audit
import ./drawn
import ./fixtures { from_left, from_right, read_at, roller, span, staged, van }
import ./placement { Placement }
import ./project { Project, Section }

test "each truck is filmed at every step from its own end, and then where it parks" {
  project = Project { name: "Test", spans: [span(20)], sample_step: 2 }
  arrivals: List<Placement> = [
    from_left(roller(1), 450), from_right(roller(2), 1600), from_left(roller(3), 100),
  ]
  case = staged(arrivals, [2, 3])
  film = frames(Site(project), case)
  expect film.map(frame => frame.at.front) == [0, 200, 400, 450, 2000, 1800, 1600, 0, 100]
  expect film.map(frame => frame.stage) == [0, 0, 0, 0, 0, 0, 0, 1, 1]
  expect film.filter(frame => frame.is_reading).map(frame => frame.at.front) == [1600, 100]
  expect case.trucks_at(film[5].at) == [from_left(roller(1), 450), from_right(roller(2), 1800)]
}

test "a halt is filmed once, whether or not it's at a sampled position, and ends its stage" {
  project = Project { name: "Test", spans: [span(20)], sample_step: 2 }
  arrivals: List<Placement> = [from_left(roller(1), 450), from_right(roller(2), 1600)]
  film = frames(Site(project), read_at(arrivals, [(0, 200), (0, 333), (1, 1777), (1, 1600)]))
  expect film.map(frame => frame.at.front) == [0, 200, 333, 400, 450, 2000, 1800, 1777, 1600]
  expect film.map(frame => frame.stage) == [0, 0, 1, 2, 2, 2, 2, 2, 3]
  expect film.filter(frame => frame.is_reading).map(frame => frame.at.front)
    == [200, 333, 1777, 1600]
}

test "the finest step is filmed too" {
  project = Project { name: "Test", spans: [span(20)], sample_step: 0.25 }
  case = staged([from_right(roller(1), 1940)], [1])
  expect frames(Site(project), case).map(frame => frame.at.front) == [2000, 1975, 1950, 1940]
}

test "a truck is also filmed whenever one of its axles is on a section or a tenth point" {
  sections: List<Section> = [Section { id: 1, name: "A", at: 1.5 }]
  project = Project { name: "Test", spans: [span(30)], sections, sample_step: 5 }
  arrivals: List<Placement> = [from_left(van(1), 750), from_right(van(2), 2300)]
  film = frames(Site(project), staged(arrivals, [2]))

  // The tenth points are 3 m apart, and the rear axle is 4 m behind the front.
  expect film.map(frame => frame.at.front)
    == [0, 150, 300, 400, 500, 550, 600, 700, 750, 3000, 2700, 2600, 2500, 2400, 2300]
}

test "on any bridge, the frames are the positions that the audit checks, in order and once each" {
  var rng = random.new(each(0..100))
  project = drawn.project(edit rng)
  parked = drawn.placement(project, edit rng)
  film = frames(Site(project), staged([parked], [1]))
  expect film.map(frame => Int(frame.at.front))
    == audit.sampled_fronts(project, parked) + [parked.front]
}
