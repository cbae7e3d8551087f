import random
import ../model/audit
import ../model/beam
import ../model/drawn
import ../model/fixtures { from_left, from_right, roller, span }
import ../model/marks { Marks }
import ../model/plan { Plan, first_refused }
import ../model/project { Bending, Block, Metres, Section, Span, StageRise }
import ../testing/projects { simple_span }

// 100 kN at x metres from either end bends the middle by 50x kN·m.
fn three_lanes(target: Bending = 500, stage_rise: StageRise = 25) -> Project {
  Project { ..simple_span(target: target, limit: 100_000), lanes: 3, stage_rise }
}

// Each reading's place in the order and its front axle, for one case that's for the first section.
fn readings(project: Project, arrivals: List<Placement>) -> List<(Int, Int)> {
  case = stage(Site(project), [Order { section_ids: [1], arrivals }]).cases[0]
  case.readings.map(at => (Int(at.arrival), Int(at.front)))
}

fn fronts(project: Project, parked: Placement) -> List<Int> {
  readings(project, [parked]).map(reading => reading.1)
}

fn abreast(places: [Int]) -> List<Placement> {
  List.filled_by(places.size, lane => from_left(roller(lane + 1), places[lane], lane: lane))
}

test "a truck goes as far as the rise allows, to the centimetre and from either end" {
  expect fronts(three_lanes(), from_left(roller(1), 1000)) == [250, 500, 750, 1000]
  expect fronts(three_lanes(target: 499), from_right(roller(1), 1000))
    == [1751, 1502, 1253, 1004, 1000]
}

test "trucks share a stage for as long as it stays gentle" {
  expect readings(three_lanes(), abreast([100, 150, 200])) == [(1, 150), (2, 200)]
}

test "a truck doesn't halt just to save a stage" {
  // With a halt at 5 m, these would take two stages.
  expect readings(three_lanes(stage_rise: 50), abreast([300, 300, 300]))
    == [(0, 300), (1, 300), (2, 300)]
}

test "but a truck that has to halt may share a stage with the one before" {
  expect readings(three_lanes(stage_rise: 40), abreast([500, 500]))
    == [(0, 400), (1, 300), (1, 500)]
}

test "a truck is read where it parks if the next would take a target's bending off" {
  project = Project { ..three_lanes(target: 400, stage_rise: 200), spans: [span(20), span(20)] }
  expect readings(project, [from_left(roller(1), 1000), from_right(roller(2), 3000)])
    == [(0, 1000), (1, 3000)]
}

test "an area is only in the way in its own lane, and a truck halts on either side of it" {
  project = Project { ..three_lanes(), blocks: [Block { id: 1, from: 2, to: 6, lane: 1 }] }
  expect fronts(project, from_left(roller(1), 1000)) == [250, 500, 750, 1000]
  expect fronts(project, from_left(roller(1), 1000, lane: 1)) == [199, 601, 851, 1000]
}

test "a steep stage has no truck that it needn't have" {
  project = Project { ..three_lanes(), blocks: [Block { id: 1, from: 0, to: 6, lane: 1 }] }
  expect readings(project, abreast([100, 601, 100])) == [(0, 100), (1, 601), (2, 100)]
}

// The first truck has to halt at 7.50 m, and could then pass the middle's peak of 500 kN·m unread.
// The second can't halt until it gives 600, in its own case or on top of the first's 100.
test "a truck halts at a peak if that's what keeps a later crossing of an area gentle" {
  project = Project {
    ..three_lanes(),
    trucks: [roller(1), roller(2), roller(3, weight: 120)],
    blocks: [Block { id: 1, from: 0, to: 9.99, lane: 1 }],
  }

  first = from_left(roller(1), 1800)
  orders: List<Order> = each(
    [Order { section_ids: [1], arrivals: [first, from_left(roller(2), 1000, lane: 1)] }],
    [
      Order { section_ids: [1], arrivals: [first] },
      Order { section_ids: [1], arrivals: [from_left(roller(3, weight: 120), 1000, lane: 1)] },
    ],
  )
  staging = stage(Site(project), orders)
  expect staging.cases[0].halts(0).map(at => at.front) == [250, 500, 750, 1000]
  expect staging.excess == 0
}

test "but not if that crossing would be steep all the same" {
  heavy = roller(2, weight: 106)
  project = Project {
    ..three_lanes(),
    trucks: [roller(1), heavy],
    blocks: [Block { id: 1, from: 0, to: 9.99, lane: 1 }],
  }

  expect readings(project, [from_left(roller(1), 1800), from_left(heavy, 1000, lane: 1)])
    == [(0, 250), (0, 500), (0, 750), (1, 1000)]
}

test "a truck halts at its own first peak, to cross an area on the second" {
  // The pier has 99.8 kN·m from 4.29 m and 187.8 from 11.5 m, and then 207 from inside the area.
  project = Project {
    ..three_lanes(stage_rise: 50),
    spans: [span(20), span(21)],
    sections: [Section { id: 1, name: "Pier", at: 20, sense: :hogging, target: 200 }],
    blocks: [Block { id: 1, from: 21, to: 35 }],
  }

  expect fronts(project, from_left(roller(1), 3800)) == [429, 1150, 3800]
}

test "a truck halts short of where it would be beyond a limit between two sampled positions" {
  // The pier has over 96 kN·m from 5.55 to 5.99 m, and the rise would allow 5.77 m.
  project = Project {
    ..three_lanes(stage_rise: 50),
    spans: List.filled(2, Span { ..span(10), hogging_limit: 96 }),
    sections: [Section { id: 1, name: "Near", at: 7, target: 212 }],
    sample_step: 5,
  }

  expect fronts(project, from_left(roller(1), 700)) == [554, 700]
}

test "each truck has twenty halts of its own" {
  found = readings(three_lanes(target: 100, stage_rise: 10), abreast([1000, 1000]))
  expect found.size == 42 and found[19..=21] == [(0, 400), (0, 1000), (1, 20)]
  expect found[40..] == [(1, 400), (1, 1000)]
}

test "a case is left out if earlier ones reach all its targets, which each join the first that does" {
  sections = List.filled_by(5, index => Section {
    id: index + 1,
    name: "S{index + 1}",
    at: project.Metres.units([1000, 400, 200, 400, 1600][index]),
    target: [500, 320, 180, 200, 321][index],
  })

  site = Site(Project { ..three_lanes(stage_rise: 200), sections })

  // From 10 m, S4 has just its 200 kN·m. From 2 m, S3 has its 180. Nothing gives S5 its 321.
  (last, is_optional, expected) =
    each(([3, 4], true, "1 4, 2 3"), ([3, 4], false, "1, 2, 3 4"), ([4, 5], true, "1, 2, 4 5"))
  orders: List<Order> = [
    Order { section_ids: [1], arrivals: abreast([1000]), is_optional: true },
    Order { section_ids: [2], arrivals: abreast([400, 200]), is_optional: true },
    Order { section_ids: last.map(id => Size(id)), arrivals: abreast([200]), is_optional },
  ]
  cases = stage(site, orders).cases
  expect cases.map(case => case.section_ids.map(id => "{id}").join(" ")).join(", ") == expected
}

test "a truck goes to the furthest mark that the rise allows, counted from the left abutment" {
  project = Project { ..three_lanes(), marks: :every_metre }
  expect fronts(project, from_left(roller(1), 1000)) == [200, 400, 600, 800, 1000]
  expect fronts(Project { ..project, spans: [span(20.3)] }, from_right(roller(1), 1000))
    == [1800, 1600, 1400, 1200, 1000]
}

test "it goes to the next mark if the rise allows none" {
  project = Project { ..three_lanes(target: 100), marks: :every_metre }
  expect fronts(project, from_left(roller(1), 300)) == [100, 200, 300]
}

test "it halts at the last mark before an area and the first after it" {
  project = Project {
    ..three_lanes(),
    marks: :every_50_cm,
    blocks: [Block { id: 1, from: 2, to: 6 }],
  }

  expect fronts(project, from_left(roller(1), 1000)) == [150, 650, 900, 1000]
}

test "it halts at the mark with the most by a peak, though no mark there is a sampled position" {
  // The middle has 497 kN·m from 10 m. The second truck can't stop until it gives 597.
  heavy = roller(2, weight: 120)
  project = Project {
    ..three_lanes(target: 560),
    spans: [span(20.3)],
    trucks: [roller(1), heavy],
    sections: [Section { id: 1, name: "Middle", at: 10.2, target: 560 }],
    blocks: [Block { id: 1, from: 0, to: 9.99, lane: 1 }],
    marks: :every_metre,
  }

  staging = stage(Site(project), [
    Order { section_ids: [1], arrivals: [from_right(roller(1), 200)] },
    Order { section_ids: [1], arrivals: [from_left(heavy, 1000, lane: 1)] },
  ])
  expect staging.cases[0].halts(0).map(at => at.front) == [1800, 1600, 1400, 1200, 1000]
  expect staging.excess == 0
}

test "a mark that's beyond a limit isn't taken for a peak" {
  // The pier has over 96 kN·m from 5.55 to 5.99 m, and just 96 from 6 m.
  project = Project {
    ..three_lanes(),
    spans: List.filled(2, Span { ..span(10), hogging_limit: 96 }),
    sections: [Section { id: 1, name: "Near", at: 12, sense: :hogging, target: 100 }],
    sample_step: 5,
    marks: :every_25_cm,
  }

  site = Site(project)
  pass = Pass(site, [Order { section_ids: [1], arrivals: [from_left(roller(1), 900)] }], [])
  expect pass.hindsight.high_points[0]?.place.travel == 600
}

// In each stage a truck goes to the furthest mark that the rise allows, or to the next mark if none
// does. This is for a truck alone on the deck, with one target and no blocked area.
fn marks_by_walking(project: Project, parked: Placement, spacing: Int) -> List<Int> {
  section = project.sections[0]
  line = beam.Influence(project.spans, section.at.units)
  allowed = project.stage_rise * 10 * (section.target else panic("it has a target"))
  sampled = Set.of(audit.sampled_fronts(project, parked))
  var stops = List<Int>(), level = 0
  var front = if parked.end is :left { 0 } else { project.length() }
  while front != parked.front {
    var reach: Int? = none, is_gentle = true
    while front != parked.front and (is_gentle or reach is none) {
      front += if parked.end is :left { 1 } else { -1 }
      is_within = line.bending(parked.truck, parked.end, front) - level <= allowed
      if sampled.has(front) { is_gentle = is_gentle and is_within }
      if front % spacing == 0 and (reach is none or (is_gentle and is_within)) { reach = front }
    }

    front = if stops.size == 20 { parked.front } else { reach else panic("it parks on a mark") }
    stops.push(front)
    level = max(level, line.bending(parked.truck, parked.end, front))
  }

  stops
}

test "on any single span, a truck stops at the marks that a walk along the deck finds" {
  var rng = random.new(1), halts = 0
  for _ in 0..300 {
    (marks, spacing) =
      [(Marks.every_25_cm, 25), (Marks.every_50_cm, 50), (Marks.every_metre, 100)][rng.below(3)]
    (length, truck) = (rng.between(1000, 3000), drawn.truck(1, rng.between(1, 2), edit rng))
    project = Project {
      ..three_lanes(stage_rise: rng.between(10, 50)),
      spans: [span(Metres.units(length))],
      trucks: [truck],
      sections: [
        Section {
          id: 1,
          name: "S",
          at: Metres.units(rng.below(length)),
          target: rng.between(20, 600),
        },
      ],
      sample_step: Metres.units(rng.between(25, 300)),
      marks,
    }

    front = rng.between(1, (length - 1) / spacing) * spacing
    parked = if rng.chance(0.5) { from_left(truck, front) } else { from_right(truck, front) }
    expect fronts(project, parked) == marks_by_walking(project, parked, spacing)
    halts += fronts(project, parked).size - 1
  }

  expect halts >= 600
}

fn draw_order(project: Project, edit rng: random.Rng) -> Order? {
  var arrivals = List<Placement>()
  for _ in 0..16 {
    next = drawn.placement(project, edit rng)
    tried =
      arrivals + [Placement { ..next, front: next.front - next.front % project.marks.spacing }]
    if first_refused(Site(project), tried) is none { arrivals = tried }
  }

  section = try project.sections.first_where(each => each.target is not none)
  if arrivals.is_empty() { none } else { Order { section_ids: [section.id], arrivals } }
}

test "on any bridge, halts keep the rules, and keep the rise unless an area or the count forbids" {
  set_time_limit(3m)
  has_marks = each(false, true)
  var rng = random.new(1), halts = 0, steep = 0
  for _ in 0..150 {
    project = Project {
      ..drawn.project(edit rng, has_marks: has_marks),
      stage_rise: rng.between(10, 30),
    }

    orders = [0, 1].filter_map(_ => draw_order(project, edit rng))
    var plan = Plan(Site(project))
    for case in stage(plan.site, orders).cases { plan.add(case) }

    expect audit.staging_faults(project, plan.cases) == []
    halts += plan.cases.sum(case => case.readings.count(at => not case.is_final(at)))
    steep += audit.count_steep(project, audit.rises(project, plan.cases))
  }

  expect halts >= 200 and steep >= 10
}
