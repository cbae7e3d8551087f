import ../model/fixtures { from_left, from_right, span, van }

test "the diagram has a corner under each axle that's on the deck" {
  project = Project { name: "Test", spans: [span(20)] }
  expect corners(project, [from_left(van(1), 1000)])
    == [(0, 0), (600, 570_000), (1000, 550_000), (2000, 0)]
  expect corners(project, [from_right(van(1), 1800)]) == [(0, 0), (1800, 90_000), (2000, 0)]
}

test "the axis is ruled at round numbers" {
  expect Axis { height: 100.0, hogging: 1_200_000, sagging: 2_000_000 }.ticks()
    == [-1_000_000, -500_000, 0, 500_000, 1_000_000, 1_500_000]
}
