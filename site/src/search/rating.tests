import ../model/fixtures { from_left, roller, span, van }
import ../model/project { Bending, Block, Project, StageRise }
import ../model/rules

// On this 20 m span, 100 kN at x metres bends the middle by 50x kN·m.
fn rate_rollers(fronts: [Int], stage_rise: StageRise = 40, target: Bending = 1000) -> Rating {
  middle = Section { id: 1, name: "A", at: 10, target }
  site =
    Site(Project { name: "Test", spans: [span(20, limit: 2000)], sections: [middle], stage_rise })
  var catalog = Catalog(site), choices = List<Choice>()
  for id, front in fronts { choices.push(catalog.add_pin(from_left(roller(id), front))) }
  rate(catalog, [Goal.for_section(site, middle) else panic("it has a target")], choices)
}

test "trucks share a stage for as long as it stays gentle" {
  rating = rate_rollers([200, 200, 300, 600, 100, 700])
  expect rating.shares == [1.05] and rating.staging == Estimate { stages: 3, jumps: 0.0 }
}

test "a truck that's too much for one stage halts, and only jumps once it has run out of halts" {
  expect rate_rollers([100, 1000, 100], stage_rise: 25).staging
    == Estimate { stages: 4, jumps: 0.0 }
  expect rate_rollers([1000], stage_rise: 25, target: 80).staging
    == Estimate { stages: 21, jumps: 1.0 }
}

test "crossing an area counts as a jump, in that lane alone" {
  // From 1.75 to 6.25 m, the middle gains 225 kN·m, which is 50 more than is wanted.
  var catalog = Catalog(Site(Project {
    name: "Test",
    spans: [span(20)],
    sections: [Section { id: 1, name: "A", at: 10, target: 500 }],
    blocks: [Block { id: 1, from: 2, to: 6, lane: 1 }],
    stage_rise: 35,
  }))

  catalog.add_truck(roller(1))
  (berth, lane, percent) = each((39, 1, 10.0), (39, 0, 0.0), (6, 1, 0.0))
  expect (100.0 * rate(catalog, [], [catalog.choose(0, berth, lane)]).staging.jumps).round()
    == percent
}

test "usage counts the way on, and not only where a truck parks" {
  rating = rate_rollers([1800])
  expect rating.shares == [0.1] and rating.usage == 0.25
}

test "a berth is rated safe just when the rules would allow it" {
  site = Site(Project {
    name: "Test",
    spans: [span(12, limit: 230), span(9, limit: 230)],
    trucks: [van(1)],
  })

  var catalog = Catalog(site), allowed = Set<Bool>()
  catalog.add_truck(van(1))
  for route, way in catalog.routes {
    for berth in 0..way.berths.size {
      choice = catalog.choose(route, berth, 0)
      is_allowed = rules.refusal(site, [], catalog.placement(choice)) is none
      expect rate(catalog, [], [choice]).is_safe() == is_allowed
      _ = allowed.add(is_allowed)
    }
  }

  expect allowed.size == 2
}
