import ./fixtures { from_left, from_right, tipper, van }

test "a truck that's turned round covers the same stretch" {
  expect facing(from_left(van(1), 1000), :right) == from_right(van(1), 600)
  expect facing(from_right(van(1), 600), :left) == from_left(van(1), 1000)
  expect facing(from_left(van(1), 1000), :left) == from_left(van(1), 1000)
}

test "turning a truck round goes by its axles, whatever its overhangs" {
  expect facing(from_left(tipper(1), 1000), :right) == from_right(tipper(1), 485)
  expect facing(from_right(tipper(1), 485), :left) == from_left(tipper(1), 1000)
}

test "a truck can't be moved off the deck" (front: i32, end: End) {
  moved = moved_to(facing(from_left(van(1), 1000), end), front, 2000, :off)
  expect moved.is_on_deck(2000)
  expect moved.front == front or not 25 <= front <= 1975
}

test "a truck is moved to the nearest mark at which it's on the deck" (
  front: i16,
  end: End,
  marks: Marks,
) {
  parked = facing(from_left(van(1), 1000), end)
  moved = moved_to(parked, front, 2010, marks)
  expect moved.is_on_deck(2010) and moved.front % marks.spacing == 0
  expect 2 * (moved.front - front).abs() <= marks.spacing or not 100 <= front <= 1985
}

test "it goes as far as the first and the last of those marks" {
  expect [-9000, 9000].map(
    front => moved_to(from_left(van(1), 1000), front, 2010, :every_metre).front
  ) == [100, 2400]
  expect [-9000, 9000].map(
    front => moved_to(from_right(van(1), 1000), front, 2010, :every_metre).front
  ) == [-300, 2000]
}
