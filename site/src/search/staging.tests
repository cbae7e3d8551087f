import random
import ../model/audit
import ../model/drawn
import ../model/fixtures { from_left, from_right, roller, span }
import ../model/plan { Plan, first_refused }
import ../model/project { Bending, Block, Section, Span, StageRise }

// 100 kN at x metres from either end bends the middle by 50x kN·m.
fn simple_span(target: Bending = 500, stage_rise: StageRise = 25) -> Project {
  Project {
    name: "Test",
    spans: [span(20)],
    lanes: 3,
    trucks: [roller(1), roller(2), roller(3)],
    sections: [Section { id: 1, name: "Middle", at: 10, target }],
    stage_rise,
  }
}

// Each reading's place in the order and its front axle, for one case that's for the first section.
fn readings(project: Project, arrivals: List<Placement>) -> List<(Int, Int)> {
  case = stage(Site(project), [Order { goals: [1], arrivals }]).cases[0]
  case.readings.map(at => (Int(at.arrival), Int(at.front)))
}

fn fronts(project: Project, parked: Placement) -> List<Int> {
  readings(project, [parked]).map(reading => reading.1)
}

fn abreast(places: [Int]) -> List<Placement> {
  List.filled_by(places.size, lane => from_left(roller(lane + 1), places[lane], lane: lane))
}

test "a truck goes as far as the rise allows, to the centimetre and from either end" {
  expect fronts(simple_span(), from_left(roller(1), 1000)) == [250, 500, 750, 1000]
  expect fronts(simple_span(target: 499), from_right(roller(1), 1000))
    == [1751, 1502, 1253, 1004, 1000]
}

test "trucks share a stage for as long as it stays gentle" {
  expect readings(simple_span(), abreast([100, 150, 200])) == [(1, 150), (2, 200)]
}

test "a truck doesn't halt just to save a stage" {
  // With a halt at 5 m, these would take two stages.
  expect readings(simple_span(stage_rise: 50), abreast([300, 300, 300]))
    == [(0, 300), (1, 300), (2, 300)]
}

test "but a truck that has to halt may share a stage with the one before" {
  expect readings(simple_span(stage_rise: 40), abreast([500, 500]))
    == [(0, 400), (1, 300), (1, 500)]
}

test "a truck is read where it parks if the next would take a target's bending off" {
  project = Project { ..simple_span(target: 400, stage_rise: 200), spans: [span(20), span(20)] }
  expect readings(project, [from_left(roller(1), 1000), from_right(roller(2), 3000)])
    == [(0, 1000), (1, 3000)]
}

test "an area is only in the way in its own lane, and a truck halts on either side of it" {
  project = Project { ..simple_span(), blocks: [Block { id: 1, from: 2, to: 6, lane: 1 }] }
  expect fronts(project, from_left(roller(1), 1000)) == [250, 500, 750, 1000]
  expect fronts(project, from_left(roller(1), 1000, lane: 1)) == [199, 601, 851, 1000]
}

test "a steep stage has no truck that it needn't have" {
  project = Project { ..simple_span(), blocks: [Block { id: 1, from: 0, to: 6, lane: 1 }] }
  expect readings(project, abreast([100, 601, 100])) == [(0, 100), (1, 601), (2, 100)]
}

// The first truck has to halt at 7.50 m, and could then pass the middle's peak of 500 kN·m unread.
// The second can't halt until it gives 600, in its own case or on top of the first's 100.
test "a truck halts at a peak if that's what keeps a later crossing of an area gentle" {
  project = Project {
    ..simple_span(),
    trucks: [roller(1), roller(2), roller(3, weight: 120)],
    blocks: [Block { id: 1, from: 0, to: 9.99, lane: 1 }],
  }

  first = from_left(roller(1), 1800)
  orders: List<Order> = each(
    [Order { goals: [1], arrivals: [first, from_left(roller(2), 1000, lane: 1)] }],
    [
      Order { goals: [1], arrivals: [first] },
      Order { goals: [1], arrivals: [from_left(roller(3, weight: 120), 1000, lane: 1)] },
    ],
  )
  staging = stage(Site(project), orders)
  expect staging.cases[0].halts(0).map(at => at.front) == [250, 500, 750, 1000]
  expect staging.excess == 0
}

test "but not if that crossing would be steep all the same" {
  heavy = roller(2, weight: 106)
  project = Project {
    ..simple_span(),
    trucks: [roller(1), heavy],
    blocks: [Block { id: 1, from: 0, to: 9.99, lane: 1 }],
  }

  expect readings(project, [from_left(roller(1), 1800), from_left(heavy, 1000, lane: 1)])
    == [(0, 250), (0, 500), (0, 750), (1, 1000)]
}

test "a truck halts at its own first peak, to cross an area on the second" {
  // The pier has 99.8 kN·m from 4.29 m and 187.8 from 11.5 m, and then 207 from inside the area.
  project = Project {
    ..simple_span(stage_rise: 50),
    spans: [span(20), span(21)],
    sections: [Section { id: 1, name: "Pier", at: 20, sense: :hogging, target: 200 }],
    blocks: [Block { id: 1, from: 21, to: 35 }],
  }

  expect fronts(project, from_left(roller(1), 3800)) == [429, 1150, 3800]
}

test "a truck halts short of where it would be beyond a limit between two sampled positions" {
  // The pier has over 96 kN·m from 5.55 to 5.99 m, and the rise would allow 5.77 m.
  project = Project {
    ..simple_span(stage_rise: 50),
    spans: List.filled(2, Span { ..span(10), hogging_limit: 96 }),
    sections: [Section { id: 1, name: "Near", at: 7, target: 212 }],
    sample_step: 5,
  }

  expect fronts(project, from_left(roller(1), 700)) == [554, 700]
}

test "each truck has twenty halts of its own" {
  found = readings(simple_span(target: 100, stage_rise: 10), abreast([1000, 1000]))
  expect found.size == 42 and found[19..=21] == [(0, 400), (0, 1000), (1, 20)]
  expect found[40..] == [(1, 400), (1, 1000)]
}

test "a case is left out if earlier ones reach all its targets, which each join the first that does" {
  sections = List.filled_by(5, index => Section {
    id: index + 1,
    name: "S{index + 1}",
    at: project.Metres.units([1000, 400, 200, 400, 1600][index]),
    target: [500, 320, 180, 200, 321][index],
  })

  site = Site(Project { ..simple_span(stage_rise: 200), sections })

  // From 10 m, S4 has just its 200 kN·m. From 2 m, S3 has its 180. Nothing gives S5 its 321.
  (last, is_optional, expected) =
    each(([3, 4], true, "1 4, 2 3"), ([3, 4], false, "1, 2, 3 4"), ([4, 5], true, "1, 2, 4 5"))
  orders: List<Order> = [
    Order { goals: [1], arrivals: abreast([1000]), is_optional: true },
    Order { goals: [2], arrivals: abreast([400, 200]), is_optional: true },
    Order { goals: last.map(id => Size(id)), arrivals: abreast([200]), is_optional },
  ]
  cases = stage(site, orders).cases
  expect cases.map(case => case.goals.map(id => "{id}").join(" ")).join(", ") == expected
}

fn draw_order(project: Project, edit rng: random.Rng) -> Order? {
  var arrivals = List<Placement>()
  for _ in 0..16 {
    tried = arrivals + [drawn.placement(project, edit rng)]
    if first_refused(Site(project), tried) is none { arrivals = tried }
  }

  goal = try project.sections.first_where(section => section.target is not none)
  if arrivals.is_empty() { none } else { Order { goals: [goal.id], arrivals } }
}

test "on any bridge, halts keep the rules, and keep the rise unless an area or the count forbids" {
  set_time_limit(3m)
  var rng = random.new(1), halts = 0, steep = 0
  for _ in 0..150 {
    project = Project { ..drawn.project(edit rng), stage_rise: rng.between(10, 30) }
    orders = [0, 1].filter_map(_ => draw_order(project, edit rng))
    var plan = Plan(Site(project))
    for case in stage(plan.site, orders).cases { plan.add(case) }

    expect audit.staging_faults(project, plan.cases) == []
    halts += plan.cases.sum(case => case.readings.count(at => not case.is_final(at)))
    steep += audit.count_steep(project, audit.rises(project, plan.cases))
  }

  expect halts >= 200 and steep >= 10
}
