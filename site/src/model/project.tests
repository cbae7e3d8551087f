import ./fixtures { low_loader, roller }

test "a truck's spacings and weights add up" {
  expect low_loader(1).axle_offsets() == [0, 300, 400, 600, 1000, 1100, 1300, 1600, 1800]
  expect low_loader(1).length() == 1800 and low_loader(1).weight() == 450
  expect roller(1).axle_offsets() == [0] and roller(1).length() == 0
}
