import ../model/fixtures { from_left, span, van }
import ../model/project { Project, Section }
import ../testing/catalogs { catalog_for }

// The most of a goal that any two trucks can safely reach in one lane, found by trying every pair.
fn most_by_brute_force(catalog: Catalog) -> F64 {
  var singles = List<Choice>(), most = 0.0
  for route, way in catalog.routes {
    for berth in 0..way.berths.size { singles.push(catalog.choose(route, berth, 0)) }
  }

  goals = catalog.goals
  for first in singles {
    for second in singles {
      if catalog.routes[first.route].truck.id >= catalog.routes[second.route].truck.id { continue }
      if not second.footprint.stays_clear_of(first.footprint, 300) { continue }
      rated = rate(catalog, goals, [first, second])
      if rated.is_safe() { most = max(most, rated.shares[0]) }
    }
  }

  most
}

test "for a target that's out of reach, it comes within 1% of the best pair of places" {
  section = each(
    Section { id: 1, name: "Span", at: 6, target: 700 },
    Section { id: 1, name: "Pier", at: 14, sense: :hogging, target: 500 },
  )
  limit = each(260, 330, 9000)
  spans: List<project.Span> = [span(14, limit: limit), span(12, limit: limit)]
  catalog = catalog_for(Project {
    name: "Test",
    spans,
    lanes: 1,
    trucks: [van(1), van(2)],
    sections: [section],
    stage_rise: 200,
  })

  var rng = random.new(1)
  draft = anneal(catalog, catalog.goals, [], edit rng) else panic("an empty deck is safe")
  expect draft.rating.is_safe()
  expect draft.rating.shares[0] >= most_by_brute_force(catalog) - 0.01
}

test "a pinned truck that's too heavy alone is kept if another can balance it" {
  spans: List<project.Span> = [project.Span { ..span(20), sagging_limit: 480 }, span(20)]
  section = Section { id: 1, name: "A", at: 8, target: 400 }
  var catalog =
    catalog_for(Project { name: "Test", spans, trucks: [van(1), van(2)], sections: [section] })
  pin = catalog.add_pin(from_left(van(1), 1200))
  expect not rate(catalog, [], [pin]).is_safe()

  var rng = random.new(1)
  draft = anneal(catalog, catalog.goals, [pin], edit rng) else panic("none was found")
  expect draft.choices.size == 2 and draft.choices[1] == pin
  expect draft.choices[0].footprint.low > 2000
}
