import ./fixtures { from_left, from_right, span, tipper, van }

test "a truck that's turned round covers the same stretch" {
  expect facing(from_left(van(1), 1000), :right) == from_right(van(1), 600)
  expect facing(from_right(van(1), 600), :left) == from_left(van(1), 1000)
  expect facing(from_left(van(1), 1000), :left) == from_left(van(1), 1000)
}

test "turning a truck round goes by its axles, whatever its overhangs" {
  expect facing(from_left(tipper(1), 1000), :right) == from_right(tipper(1), 485)
  expect facing(from_right(tipper(1), 485), :left) == from_left(tipper(1), 1000)
}

test "a truck can't be moved off the deck" (front: i32, end: End) {
  moved = moved_to(facing(from_left(van(1), 1000), end), front, 2000)
  expect moved.is_on_deck(2000)
  expect moved.front == front or not 25 <= front <= 1975
}

test "a spare truck goes in the nearest free place, if there is one" {
  site = Site(Project { name: "Test", spans: [span(20)], lanes: 1, trucks: [van(1), van(2)] })
  expect free_place(site, [from_left(van(1), 1000)], van(2), 1000) == from_right(van(2), 1300)
  expect free_place(
    Site(Project { ..site.project, gap: 50 }),
    [from_left(van(1), 1000)],
    van(2),
    1000,
  ) is none
}
