test "the nearest mark is the same from either end, on the deck and past its ends" {
  end = each(End.all)
  expect [970, 976, 1000, 1024, -24, -26].map(at => Marks.every_50_cm.nearest(at, end))
    == [950, 1000, 1000, 1000, 0, -50]
  expect [1012, 1013, -12, -13].map(at => Marks.every_25_cm.nearest(at, end))
    == [1000, 1025, 0, -25]
  expect Marks.off.nearest(-971, end) == -971
}

test "halfway between two marks, a truck takes the one that it comes to first" {
  expect [950, -150].map(at => Marks.every_metre.nearest(at, :left)) == [900, -200]
  expect [950, -150].map(at => Marks.every_metre.nearest(at, :right)) == [1000, -100]
}
