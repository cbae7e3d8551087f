import ./fixtures { from_left, roller, span }
import ./project { Project }

test "a stage's review has the worst of its own trucks' drive, on top of those before" {
  site = Site(Project { name: "Test", spans: [span(20, limit: 900)] })
  arrivals: List<placement.Placement> = [from_left(roller(1), 1600), from_left(roller(2), 200)]
  [first, second] = review_stages(site, LoadCase { goals: [], arrivals, stage_sizes: [1, 2] })
    else panic("there are two stages")

  // The first truck passes the middle, where it gives 500 kN·m, and then leaves 200 there.
  expect first.swings[5] == Swing { at: 1000, lowest: 0, highest: 500_000 }
  expect first.tightest == Usage { at: 1000, sense: :sagging, percent: 56 }
  expect second.swings[5] == Swing { at: 1000, lowest: 200_000, highest: 300_000 }
  expect second.tightest == Usage { at: 1600, sense: :sagging, percent: 40 }
}

test "hogging is measured against its own limit" {
  spans: List<project.Span> = [project.Span { ..span(20), hogging_limit: 200 }, span(20)]
  case = LoadCase { goals: [], arrivals: [from_left(roller(1), 1000)], stage_sizes: [1] }
  expect review_stages(Site(Project { name: "Test", spans }), case)[0].tightest
    == Usage { at: 2000, sense: :hogging, percent: 94 }
}
