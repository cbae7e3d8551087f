import ../model/audit
import ../model/drawn
import ../model/editing
import ../model/examples { Example }
import ../model/fixtures { from_left, pin, roller, span, staged, van }
import ../model/marks { Marks }
import ../model/outcome { Target }
import ../model/pinning
import ../model/project { Bending, Block, Pin, Section, Span }
import ../testing/catalogs { catalog_for }
import ../testing/projects { simple_span }

fn percents(plan: Plan) -> List<Int> {
  project = plan.site.project
  targets = project.sections.filter_map(section => Target.for_section(project.spans, section))
  targets.map(target => target.outcome(plan.cases).percent)
}

fn stage_count(plan: Plan) -> Int { plan.cases.sum(case => case.readings.size) }

// Each roller can bend the middle of this span by at most 500 kN·m.
fn four_rollers(target: Bending, limit: Bending = 9000) -> Project {
  Project {
    ..simple_span(target: target, limit: limit),
    trucks: [roller(1), roller(2), roller(3), roller(4)],
  }
}

test "the examples reach their targets, with two of them sharing a load case" {
  (example, stages) = each((Example.viaduct, 6), (Example.creek, 3))
  plan = propose(example.project()).plan
  expect percents(plan).all(percent => 100 <= percent <= 105)
  expect plan.cases[0].section_ids == [1, 2]
  expect stage_count(plan) == stages
}

test "a target takes the fewest stages that the rise allows" {
  (stage_rise, stages) = each((100, 1), (60, 2), (40, 3), (30, 4))
  plan = propose(Project { ..four_rollers(1000), stage_rise }).plan
  expect percents(plan) == [100] and stage_count(plan) == stages
}

test "with too few trucks, they all go where they help most" {
  // Two lanes each have rollers at 10 m and 7 m, or at 8.5 m and 11.5 m, which give 850 kN·m.
  expect percents(propose(four_rollers(3400)).plan) == [50]
}

test "a limit holds a target back, and is used to the full" {
  expect percents(propose(four_rollers(1000, limit: 750)).plan) == [75]
}

test "trucks stay out of a block" {
  // The nearest berths are 6.75 m and 13.25 m, which each give 337.5 kN·m.
  plan = propose(Project { ..four_rollers(2700), blocks: [Block { id: 1, from: 7, to: 13 }] }).plan
  expect percents(plan) == [50]
}

test "a target is reached steeply, if blocks leave no gentler way" {
  // Wherever it may park, a roller gives over 400 kN·m.
  blocks: List<Block> = [Block { id: 1, from: 0, to: 8 }, Block { id: 2, from: 12, to: 20 }]
  plan = propose(Project { ..four_rollers(100), blocks }).plan
  expect percents(plan) == [412] and plan.cases[0].readings.map(at => at.front) == [801, 825]
}

test "part of a target is achieved, though the truck goes far beyond it on its way" {
  // The roller gives 500 kN·m as it passes the middle, and 19.5 at the first place where it may
  // halt.
  project = Project { ..four_rollers(20), access: :left, lanes: 1 }
  plan = propose(Project { ..project, blocks: [Block { id: 1, from: 0, to: 19.6 }] }).plan
  expect percents(plan) == [97]
}

test "there's no load case where no truck can help" {
  project = each(
    Project { ..four_rollers(1000), trucks: [] },
    Project { ..four_rollers(1000), blocks: [Block { id: 1, from: 0, to: 20 }] },
    Project { ..four_rollers(1000), sections: [Section { id: 1, name: "Off", at: 25, target: 9 }] },
    Project { ..four_rollers(1000), sections: [] },
  )
  expect propose(project).plan.cases.is_empty()
}

test "pinned trucks stay put, in whichever order they were pinned" {
  proposal = propose(Project { ..four_rollers(1000), pins: [pin(1, 2.37), pin(2, 16.01)] })
  arrivals = proposal.plan.cases[0].arrivals
  expect arrivals.has(from_left(roller(1), 237)) and arrivals.has(from_left(roller(2), 1601))
  expect percents(proposal.plan) == [100] and proposal.broken_pins.is_empty()
}

test "a free truck takes the best mark, from either end" {
  access = each(project.Access.left, project.Access.right)
  plan = propose(Project {
    ..four_rollers(9000),
    spans: [span(20.3)],
    access,
    trucks: [roller(1)],
    sections: [Section { id: 1, name: "Middle", at: 10.3, target: 9000 }],
    marks: :every_metre,
  }).plan

  expect plan.cases[0].arrivals.map(parked => parked.front) == [1000]
}

test "pins are judged at their marks" {
  // As they're given, the first two are too close together, and the second two aren't.
  project = Project { ..four_rollers(1000), gap: 2.5, marks: :every_metre }
  apart = propose(Project { ..project, pins: [pin(1, 5.4), pin(2, 7.6)] })
  expect apart.broken_pins == []
  expect [from_left(roller(1), 500), from_left(roller(2), 800)].all(
    parked => apart.plan.cases[0].arrivals.has(parked)
  )
  crowded = propose(Project { ..project, pins: [pin(1, 4.6), pin(2, 7.4)] })
  expect crowded.broken_pins == [BrokenPin { pin: pin(2, 7.4), reason: :too_close("T1") }]
}

test "a pin that crowds an earlier one is reported, and the earlier one is kept" {
  proposal = propose(Project { ..four_rollers(1000), pins: [pin(1, 5), pin(2, 7.99)] })
  expect proposal.broken_pins == [BrokenPin { pin: pin(2, 7.99), reason: :too_close("T1") }]
  expect proposal.plan.cases[0].arrivals.has(from_left(roller(1), 500))
}

test "a pin that overloads the deck is reported" {
  proposal = propose(Project { ..four_rollers(400, limit: 499), pins: [pin(1, 10)] })
  expect proposal.broken_pins == [BrokenPin { pin: pin(1, 10), reason: :overload(1000, :sagging) }]
  expect percents(proposal.plan) == [100]
}

test "of two pins that overload the deck between them, the older is kept" {
  // Either is safe alone. Together they give 760 kN·m at 8 m.
  (older, newer) = each((pin(1, 6), pin(2, 10)), (pin(2, 10), pin(1, 6)))
  proposal = propose(Project { ..four_rollers(700, limit: 750), pins: [older, newer] })
  expect proposal.broken_pins == [BrokenPin { pin: newer, reason: :overload(800, :sagging) }]
  expect proposal.plan.cases[0].arrivals.has(from_left(roller(older.truck), older.front.units))
}

test "older pins that balance each other are kept, though one is too heavy alone" {
  // At 8 m, T1 gives 413 kN·m and T2 takes off 77. T3 would add 413.
  pins: List<Pin> = [pin(1, 8), Pin { ..pin(2, 28), end: :right }, Pin { ..pin(3, 8), lane: 1 }]
  spans: List<Span> = [span(20, limit: 400), span(20, limit: 500)]
  proposal =
    propose(Project { ..four_rollers(300), spans, trucks: [roller(1), roller(2), roller(3)], pins })
  expect proposal.broken_pins.map(broken => broken.pin) == [pins[2]]
}

test "older pins that are only safe in another order outlast a newer one that's too heavy" {
  // T1 has further to go, but T2 can't pass it at 8 m, and so has to drive on first.
  older: List<Pin> = [Pin { ..pin(1, 8), end: :right, lane: 1 }, pin(2, 19)]
  project = Project {
    ..four_rollers(400),
    spans: [span(20, limit: 600), span(20, limit: 600)],
    trucks: [roller(1), roller(2), roller(3, weight: 900)],
    pins: older + [pin(3, 10)],
  }

  expect propose(Project { ..project, pins: older }).broken_pins == []
  expect propose(project).broken_pins.map(broken => broken.pin) == [pin(3, 10)]
}

test "an older pin that a free truck balances outlasts a newer one that's too heavy" {
  project = Project {
    ..four_rollers(400),
    spans: [Span { ..span(20), sagging_limit: 480 }, span(20)],
    trucks: [van(1), van(2), roller(3, weight: 900)],
    pins: [pin(1, 12), Pin { ..pin(3, 10), lane: 1 }],
    blocks: [Block { id: 1, from: 20, to: 40, lane: 1 }],
  }

  expect propose(Project { ..project, pins: [pin(1, 12)] }).broken_pins == []
  expect propose(project).broken_pins.map(broken => broken.pin) == [project.pins[1]]
}

test "a pin that isn't used is in no other pin's way" {
  proposal = propose(Project { ..four_rollers(400, limit: 499), pins: [pin(1, 10), pin(2, 8)] })
  expect proposal.broken_pins == [BrokenPin { pin: pin(1, 10), reason: :overload(1000, :sagging) }]
  expect proposal.plan.cases[0].arrivals == [from_left(roller(2), 800)]
}

fn with_quarter(project: Project, target: Bending) -> Project {
  Project {
    ..project,
    sections: project.sections + [Section { id: 2, name: "Quarter", at: 5, target }],
  }
}

fn sections_by_case(plan: Plan) -> List<List<Id>> { plan.cases.map(case => case.section_ids) }

test "two cases are merged if one serves both, but not at the cost of a target" {
  // A roller gives 375 kN·m at the quarter point only if it stands there, and 250 from the middle.
  (quarter, cases) = each((250, 1), (375, 2))
  project = Project { ..with_quarter(four_rollers(500), quarter), trucks: [roller(1)] }
  plan = propose(Project { ..project, stage_rise: 200 }).plan
  expect plan.cases.size == cases and percents(plan) == [100, 100]
}

test "two cases aren't merged if that would load a section less gently" {
  // One case would need two trucks, which would need both lanes. The second has no gentle way on.
  project = Project { ..with_quarter(four_rollers(500), 375), access: :left, gap: 100 }
  expect sections_by_case(propose(project).plan) == [[1, 2]]
  blocks: List<Block> = [
    Block { id: 1, from: 0, to: 6, lane: 1 },
    Block { id: 2, from: 11, to: 20 },
  ]
  expect sections_by_case(propose(Project { ..project, blocks }).plan) == [[1], [2]]
}

test "a truck takes the lane where no area forces a steep stage" {
  lane = each(0, 1)
  project = Project {
    ..four_rollers(500),
    access: :left,
    blocks: [Block { id: 1, from: 1, to: 8, lane }],
  }

  plan = propose(project).plan
  expect percents(plan) == [100] and plan.cases[0].arrivals.all(parked => parked.lane != lane)
}

test "a truck comes from the far end if each mark from the near one would be steep" {
  // The section gains 80 kN·m a metre from the left and 20 from the right, and 64 are allowed.
  (marks, end) = each((Marks.every_50_cm, project.End.left), (Marks.every_metre, project.End.right))
  sections: List<Section> = [Section { id: 1, name: "A", at: 4, target: 320 }]
  plan = propose(Project {
    ..four_rollers(320),
    trucks: [roller(1)],
    sections,
    stage_rise: 20,
    marks,
  }).plan

  expect plan.cases[0].arrivals.map(parked => (parked.end, parked.front)) == [(end, 400)]
}

test "a small target elsewhere doesn't hold the trucks back, however many stages it calls for" {
  (target, percent) = each((1700, 100), (3400, 50), (17_000, 10))
  project = Project { ..with_quarter(four_rollers(target), 20), stage_rise: 10 }
  expect percents(propose(project).plan)[0] == percent
}

test "a merged case keeps the pins of either target, and two with pins stay apart" {
  project = Project { ..with_quarter(four_rollers(500), 250), stage_rise: 200 }
  second = Pin { ..pin(2, 10), section: 2 }
  merged = propose(Project { ..project, pins: [second] }).plan
  expect sections_by_case(merged) == [[2, 1]]
    and merged.cases[0].arrivals == [from_left(roller(2), 1000)]
  apart = propose(Project { ..project, pins: [pin(1, 10), second] }).plan
  expect apart.cases.map(case => case.arrivals)
    == [[from_left(roller(1), 1000)], [from_left(roller(2), 1000)]]
}

test "the same project gives the same plan" {
  expect propose(four_rollers(900)).plan.cases == propose(four_rollers(900)).plan.cases
}

// A search panics if the plan turns down one of its cases, so this tests that the two agree too.
test "on any bridge, each pin is kept or reported, and the last stage has every truck" {
  set_time_limit(120s)
  var rng = random.new(each(0..60))
  project = drawn.awkward_project(edit rng)
  proposal = propose(project)
  for case in proposal.plan.cases { expect case.stage(case.readings.size - 1) == case.arrivals }

  for each_pin in project.pins {
    case = proposal.plan.cases.first_where(case => case.section_ids[0] == each_pin.section)
    is_kept = (case?.arrivals else []).any(parked => {
      (parked.truck.id, parked.lane, parked.end, parked.front)
        == (each_pin.truck, each_pin.lane, each_pin.end, each_pin.front.units)
    })

    expect is_kept or proposal.broken_pins.any(broken => broken.pin == each_pin)
  }
}

// What the audit finds at a section at each stage of each case, as percentages of its target.
fn audited_percents(project: Project, section: Section, cases: [LoadCase]) -> List<List<F64>> {
  target = F64(section.target else panic("it has a target"))
    * if section.sense is :sagging { 10.0 } else { -10.0 }
  cases.map(case => List.filled_by(case.readings.size, stage => {
    audit.bendings(project, audit.trucks_at(case, stage), [section.at.units])[0] / target
  }))
}

fn expect_to_pass_audit(project: Project, plan: Plan) {
  expect plan.site.project == project
  expect audit.staging_faults(project, plan.cases) == []
  for case in plan.cases {
    expect audit.faults(project, case.arrivals) == []
    expect audit.trucks_at(case, case.readings.size - 1) == case.arrivals
    turns =
      case.readings.map(at => (at.arrival, case.arrivals[at.arrival].end.direction * at.front))
    for stage in 1..turns.size { expect turns[stage - 1] < turns[stage] }
  }

  for section in project.sections {
    outcome = Target.for_section(project.spans, section)?.outcome(plan.cases) else continue
    audited = audited_percents(project, section, plan.cases)
    most = max(0.0, audited.flat_map(stages => stages).max() else 0.0)
    slack = audit.rounding / (10.0 * F64(section.target else 1))
    expect F64(outcome.percent) <= most + slack and most - slack < F64(outcome.percent + 1)
    expect (outcome.best.map(best => audited[best.case][best.stage]) else 0.0) >= most - 2.0 * slack
  }
}

test "the examples' plans pass the audit" {
  example = each(Example.viaduct, Example.overpass, Example.creek)
  project = Project { ..example.project(), marks: each(Marks.all) }
  expect_to_pass_audit(project, propose(project).plan)
}

test "on any bridge, the plan passes the audit of its limits, spacing and percentages" {
  set_time_limit(3m)
  has_marks = each(false, true)
  var rng = random.new(1), at_a_limit = 0, merged = 0, reached = 0, missed = 0
  for _ in 0..60 {
    project = drawn.project(edit rng, has_marks: has_marks)
    plan = propose(project).plan
    expect_to_pass_audit(project, plan)
    at_a_limit += plan.cases.count(
      case => case.readings.any(
        at => audit.usage_of_drive(project, case.arrivals[..=at.arrival]) > 0.99
      )
    )
    merged += plan.cases.count(case => case.section_ids.size > 1)
    reached += percents(plan).count(percent => percent >= 100)
    missed += percents(plan).count(percent => 0 < percent < 100)
  }

  // Plans that were empty, or far inside their limits, would pass any audit.
  expect at_a_limit >= 15 and merged >= 3 and reached >= 15 and missed >= 15
}

test "on any bridge, a plan that's kept comes back with the same pins unused, for the same reasons" {
  set_time_limit(120s)
  has_marks = each(false, true)
  var rng = random.new(1), unused = 0
  for _ in 0..40 {
    var project = drawn.project(edit rng, has_marks: has_marks)
    for _ in 0..6 {
      pinning.set(edit project, pinning.pin_for(rng.below(2), drawn.placement(project, edit rng)))
    }

    editing.drop_stale_pins(edit project)
    proposal = propose(project)
    expect_to_pass_audit(project, proposal.plan)
    if proposal.plan.cases.is_empty() { continue }
    restored = kept.restore(Site(Project { ..project, kept: kept.keep(proposal.plan.cases) }))
      else panic("the plan wasn't kept")
    expect restored.plan.cases == proposal.plan.cases
    expect restored.broken_pins.size == proposal.broken_pins.size
    for broken in proposal.broken_pins { expect restored.broken_pins.has(broken) }

    unused += proposal.broken_pins.count(broken => broken.reason is :overload(_, _))
  }

  expect unused >= 10
}

// The most of its target that any one truck can safely give the first section, as a percentage.
fn best_of_one_truck(project: Project) -> Int {
  site = Site(project)
  target = Target.for_section(project.spans, project.sections[0]) else panic("it has a target")
  catalog = catalog_for(project)
  var best = 0
  for route, way in catalog.routes {
    for berth in 0..way.berths.size {
      alone = catalog.placement(catalog.choose(route, berth, 0))
      case = staged([alone], [1])
      percent = target.outcome([case]).percent
      if percent > best and plan.first_refused(site, case.arrivals) is none { best = percent }
    }
  }

  best
}

// The targets are small, and the blocks keep trucks from the ends, where they'd add little.
test "on any bridge, a target that one truck can reach is reached, and one that it can help isn't 0%" {
  set_time_limit(3m)
  var rng = random.new(1), steep = 0
  for _ in 0..50 {
    var project = drawn.project(edit rng)
    length = project.length()
    project.sections = [
      Section { ..project.sections[0], target: rng.between(1, 1 << rng.below(9)) },
    ]
    project.stage_rise = rng.between(10, 50)
    project.blocks = []
    editing.add_block(edit project, 0, rng.below(length / 2), none)
    editing.add_block(edit project, length - rng.below(length / 2), length, none)
    (achieved, possible) = (percents(propose(project).plan)[0], best_of_one_truck(project))
    expect achieved >= if possible >= 100 { 100 } else { min(possible, 1) }
    if achieved > 400 { steep += 1 }
  }

  expect steep >= 5
}

// The targets are out of reach, so that the plans whose trucks get pinned are right at the limits.
test "on any bridge, a newer pin costs no older one its place, and moves nothing if it isn't used" {
  set_time_limit(3m)
  var rng = random.new(1), overloads = 0
  for _ in 0..50 {
    var project = drawn.project(edit rng)
    project.sections = [Section { ..project.sections[0], target: 5000 }]
    case = propose(project).plan.cases.first() else continue
    project.pins = case.arrivals.filter(_ => rng.chance(0.8)).map(each => pinning.pin_for(0, each))
    project.trucks.push(roller(9, weight: 700))
    project.lanes += 1
    newer = Pin {
      ..pinning.pin_for(0, drawn.placement(project, edit rng)),
      truck: 9,
      lane: project.lanes - 1,
    }

    before = propose(project)
    after = propose(Project { ..project, pins: project.pins + [newer] })
    expect after.broken_pins.all(broken => broken.pin == newer or before.broken_pins.has(broken))
    unused = after.broken_pins.first_where(broken => broken.pin == newer) else continue
    expect after.plan.cases == before.plan.cases
    if unused.reason is :overload(_, _) { overloads += 1 }
  }

  expect overloads >= 15
}

test "trucks come from the nearer end, where it makes no other difference" {
  sections: List<Section> = [Section { id: 1, name: "A", at: 16, target: 900 }]
  plan = propose(Project { ..four_rollers(900), trucks: [roller(1)], sections }).plan
  expect plan.cases[0].arrivals.map(parked => (parked.end, parked.front)) == [(:right, 1600)]
}

test "the largest project gets a plan" {
  set_time_limit(3m)
  rear_axles = List.filled(project.max_axles - 1, project.Axle { spacing: 1.5, weight: 80 })
  largest = Project {
    name: "Largest",
    spans: List.filled(project.max_spans, span(150, limit: 40_000)),
    lanes: project.max_lanes,
    trucks: List.filled_by(project.max_trucks, id => Truck { ..roller(id), rear_axles }),
    sections: List.filled_by(project.max_sections, id => Section {
      id,
      name: "S{id}",
      at: project.Metres.units((id + 1) * 7500),
      sense: project.Sense.all[id % 2],
      target: 25_000,
    }),
    sample_step: 0.25,
    marks: each(Marks.off, Marks.every_25_cm),
  }

  expect percents(propose(largest).plan).all(percent => percent >= 100)
}
