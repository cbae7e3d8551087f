test "the axis is ruled at round numbers" {
  expect Axis { height: 100.0, hogging: 1_200_000, sagging: 2_000_000 }.ticks()
    == [-1_000_000, -500_000, 0, 500_000, 1_000_000, 1_500_000]
}
