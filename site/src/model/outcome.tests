import ./fixtures { from_left, read_at, roller, span, staged }

// On a 20 m span, these stages bend the middle by 250, then 500, and then 750 kN·m.
fn quarter_then_middle() -> List<LoadCase> {
  (middle, quarter) = (from_left(roller(1), 1000), from_left(roller(2), 500))
  [staged([quarter], [1]), staged([middle, quarter], [1, 2])]
}

fn at_middle(sense: Sense, bending: Bending) -> Target {
  Target { line: Influence([span(20)], 1000), sense, bending }
}

test "a target is measured against the best stage of any case" {
  expect at_middle(:sagging, 1000).outcome(quarter_then_middle()) == Outcome {
    bending: 750_000,
    best: StageIndex { case: 1, stage: 1 },
    reached_at: none,
    percent: 75,
  }
}

test "a near miss isn't rounded up to a hit" {
  expect at_middle(:sagging, 750).outcome(quarter_then_middle()).is_reached()
  expect at_middle(:sagging, 751).outcome(quarter_then_middle()).percent == 99
}

test "bending the wrong way achieves nothing, and nor does an empty plan" {
  nothing = Outcome { bending: 0, best: none, reached_at: none, percent: 0 }
  expect at_middle(:hogging, 100).outcome(quarter_then_middle()) == nothing
  expect at_middle(:sagging, 100).outcome([]) == nothing
}

test "a halt counts like any stage, though a place that's only passed doesn't" {
  case = read_at([from_left(roller(1), 1800)], [(0, 750), (0, 1800)])
  expect at_middle(:sagging, 500).outcome([case]) == Outcome {
    bending: 375_000,
    best: StageIndex { case: 0, stage: 0 },
    reached_at: none,
    percent: 75,
  }
}
