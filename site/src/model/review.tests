import random
import ./audit
import ./drawn
import ./fixtures { from_left, from_right, low_loader, read_at, roller, span, staged, van }
import ./project { Section }

fn as_reported(usage: Usage) -> (Int, Sense, Int) { (usage.at, usage.sense, usage.percent()) }

test "a stage's review has the worst of its own trucks' drive, on top of those before" {
  site = Site(Project { name: "Test", spans: [span(20, limit: 900)] })
  arrivals: List<placement.Placement> = [from_left(roller(1), 1600), from_left(roller(2), 200)]
  [first, second] =
    review_stages(site, [], staged(arrivals, [1, 2])) else panic("there are two stages")

  // The first truck passes the middle, where it gives 500 kN·m, and then leaves 200 there.
  expect first.swings[5] == Swing { at: 1000, lowest: 0, highest: 500_000 }
  expect as_reported(first.tightest) == (1000, :sagging, 56)
  expect second.swings[5] == Swing { at: 1000, lowest: 200_000, highest: 300_000 }
  expect as_reported(second.tightest) == (1600, :sagging, 40)
}

test "a stage that follows a halt ranges from there, and not from the deck without that truck" {
  site = Site(Project { name: "Test", spans: [span(20, limit: 900)] })
  case = read_at([from_left(roller(1), 1800)], [(0, 233), (0, 1300), (0, 1800)])
  expect review_stages(site, [], case)
      .map(stage => (stage.swings[5].lowest, stage.swings[5].highest))
    == [(0, 116_500), (116_500, 500_000), (100_000, 350_000)]
}

test "hogging is measured against its own limit" {
  spans: List<project.Span> = [project.Span { ..span(20), hogging_limit: 200 }, span(20)]
  case = staged([from_left(roller(1), 1000)], [1])
  expect as_reported(review_stages(Site(Project { name: "Test", spans }), [], case)[0].tightest)
    == (2000, :hogging, 94)
}

test "the diagram has a corner under each axle that's on the deck" {
  project = Project { name: "Test", spans: [span(20)] }
  expect corners(project, [from_left(van(1), 1000)])
    == [(0, 0), (600, 570_000), (1000, 550_000), (2000, 0)]
  expect corners(project, [from_right(van(1), 1800)]) == [(0, 0), (1800, 90_000), (2000, 0)]
}

test "a peak between two tenth points is found, and a stage's rise is its own trucks' share" {
  sections: List<Section> = [Section { id: 1, name: "A", at: 10, target: 1000 }]
  site = Site(Project { name: "Test", spans: [span(20, limit: 460)], sections })
  case = staged([from_left(roller(1), 100), from_left(roller(2), 901)], [1, 2], section_ids: [1])

  stages = review_stages(site, [], case)
  expect stages.map(stage => stage.rise?.percent()) == [5, 46]

  // Under T2, that's 495.1 kN·m from itself and 54.95 from T1.
  expect stages.map(stage => stage.peak_over_limit.map(as_reported)) == [none, (901, :sagging, 120)]
}

test "the corners are under all nine axles, whichever way the truck faces" {
  project = Project { name: "Test", spans: [span(20)] }
  expect corners(project, [from_left(low_loader(1), 1900)]).map(corner => corner.0)
    == [0, 100, 300, 600, 800, 900, 1300, 1500, 1600, 1900, 2000]
  expect corners(project, [from_right(low_loader(1), 100)]).map(corner => corner.0)
    == [0, 100, 400, 500, 700, 1100, 1200, 1400, 1700, 1900, 2000]
}

test "a peak under a rear axle is found" {
  // The sixth axle is at 8.5 m. The left reaction is 280.75 kN, and the three axles behind take off
  // 90 × 7 + 80 × 5 + 70 × 2, which leaves 1,216.4 kN·m. The tenth point at 8 m has 1,196.
  site = Site(Project { name: "Test", spans: [span(20, limit: 1200)] })
  case = staged([from_left(low_loader(1), 1950)], [1])
  expect review_stages(site, [], case)[0].peak_over_limit.map(as_reported) == (850, :sagging, 102)
}

test "of two peaks that are rounded to the same percentage, the worse is named" {
  // There's 963 kN·m under the roller at 9 m, and 967.2 under the one at 9.6 m.
  site = Site(Project { name: "Test", spans: [span(20, limit: 960)] })
  case = staged([from_left(roller(1), 960), from_left(roller(2), 900, lane: 1)], [2])
  expect review_stages(site, [], case)[0].peak_over_limit.map(as_reported) == (960, :sagging, 101)
}

test "of two peaks within the same millionth of a limit, the first is named" {
  // The roller at 10.01 m has 1 N·m more under it, and a millionth is 9.
  site = Site(Project { name: "Test", spans: [span(20, limit: 9000)] })
  arrivals: List<Placement> = [
    from_left(roller(1, weight: 1000), 1001),
    from_left(roller(2, weight: 999.9), 999, lane: 1),
  ]
  expect corners(site.project, arrivals)[1..3] == [(999, 9_989_500), (1001, 9_989_501)]
  expect review_stages(site, [], staged(arrivals, [2]))[0].peak_over_limit?.at == 999
}

test "the checked section that's nearest to a limit is named, though only by part of a millionth" {
  // There's 800.32 kN·m at 8 m, and 800.48 at 12 m.
  site = Site(Project { name: "Test", spans: [span(20, limit: 1_000_000)] })
  case = staged([from_left(roller(1), 800), from_right(roller(2, weight: 100.1), 1200)], [2])
  expect review_stages(site, [], case)[0].tightest.at == 1200
}

// Whether a percentage is this share, rounded up. The margin is for the model's own rounding.
fn is_rounded_up(percent: Int, share: F64) -> Bool {
  share * 100.0 - 0.02 <= F64(percent) < share * 100.0 + 1.02
}

test "a stage's nearest limit is the one that the audit finds on its drive" {
  var rng = random.new(each(0..100))
  project = drawn.project(edit rng)
  case = drawn.load_case(project, edit rng)
  for stage, review in review_stages(Site(project), [], case) {
    var most = 0.0
    for trucks in audit.moments(project, case, stage) {
      most = max(most, audit.usage(project, trucks, audit.checked_places(project)))
    }

    expect is_rounded_up(review.tightest.percent(), most)
  }
}

test "a stage is flagged at its worst just when trucks stand with some centimetre beyond a limit" {
  set_time_limit(2m)
  var rng = random.new(1), flagged = 0, clear = 0, unread = 0
  for _ in 0..300 {
    project = Project { ..drawn.project(edit rng), sections: [] }
    case = drawn.load_case(project, edit rng)
    everywhere = List.filled_by(project.length() + 1, at => at)
    for stage, review in review_stages(Site(project), [], case) {
      standstills = audit.standstills(case, stage)
      shares = standstills.map(trucks => audit.usage(project, trucks, everywhere))
      most = shares.max() else panic("a stage ends with the trucks standing")
      match review.peak_over_limit {
        some(peak) => {
          expect most > 1.0 and is_rounded_up(peak.percent(), most)
          expect standstills.any(trucks => audit.usage(project, trucks, [peak.at]) > most - 0.0001)
          flagged += 1
          if shares.last() != most { unread += 1 }
        }
        none => {
          expect most <= 1.0
          clear += 1
        }
      }
    }
  }

  expect flagged >= 10 and clear >= 10 and unread >= 2
}

test "a stage's rise is the audit's steepest, at any target and after any cases" {
  var rng = random.new(each(0..100))
  project = drawn.project(edit rng)
  cases = List.filled_by(2, _ => drawn.load_case(project, edit rng))
  for index, audited in audit.rises(project, cases) {
    for stage, review in review_stages(Site(project), cases[..index], cases[index]) {
      most = audited[stage].max() else 0.0
      expect is_rounded_up(review.rise?.percent() else 0, most)
      if review.rise is some(rise) { expect audited[stage][rise.section] > most - 0.0002 }
    }
  }
}

fn steepest_rises(
  sections: List<Section>,
  earlier: [LoadCase],
  case: LoadCase,
) -> List<(project.Id, Int)?> {
  site = Site(Project { name: "Test", spans: [span(20)], sections })
  review_stages(site, earlier, case)
    .map(stage => stage.rise.map(rise => (rise.section, rise.percent())))
}

const middle = Section { id: 1, name: "Middle", at: 10, target: 500 }

test "a rise counts a place that's passed, though only a reading raises the level" {
  case = read_at([from_left(roller(1), 1800)], [(0, 750), (0, 1600), (0, 1800)])
  expect steepest_rises([middle], [], case) == [(1, 75), (1, 25), none]
  expect steepest_rises([middle], [case], case) == [none, (1, 25), none]
}

test "a rise is in its target's sense, and a section with no target has none" {
  sections: List<Section> = [
    Section { ..middle, sense: :hogging },
    Section { id: 2, name: "B", at: 5 },
  ]
  expect steepest_rises(sections, [], staged([from_left(roller(1), 1000)], [1])) == [none]
}

test "the steepest section is named, though another's rise is rounded to the same" {
  sections: List<Section> = [Section { ..middle, target: 501 }, Section { ..middle, id: 2 }]
  expect steepest_rises(sections, [], staged([from_left(roller(1), 1000)], [1])) == [(2, 100)]
}
