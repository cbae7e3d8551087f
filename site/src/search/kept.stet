// Keeps a plan as it stands while trucks are pinned or freed where they are, since a new search
// would move all the others. A kept plan is saved with the project, so it's checked again when it's
// read.
import ../model/pinning
import ../model/placement { Placement }
import ../model/plan { LoadCase, Plan, Position, first_refused }
import ../model/project { KeptCase, KeptHalt, Metres, Project }
import ../model/site { Site }
import ./pins
import ./search { Proposal }
import ./staging { Order }

pub fn keep(cases: [LoadCase]) -> List<KeptCase> {
  cases.map(case => KeptCase {
    goals: case.section_ids,
    arrivals: case.arrivals.map(parked => pinning.pin_for(case.section_ids[0], parked)),
    stage_sizes: case.readings.filter(at => case.is_final(at)).map(at => at.arrival + 1),
    halts: case.readings.filter(at => not case.is_final(at)).map(at => KeptHalt {
      truck: case.arrivals[at.arrival].truck.id,
      front: Metres.units(at.front),
    }),
  })
}

// Returns none if there's no kept plan, or if it breaks a rule or misses a pin that could be used.
pub fn restore(site: Site) -> Proposal? {
  claim if result is some(proposal) { identical(proposal.plan.site, site) }

  project = site.project
  if project.kept.is_empty() { return none }
  broken_pins = try pins.explain_unused(site, project.kept.flat_map(case => case.arrivals))
  var orders = List<Order>()
  for case in project.kept { orders.push(try order_of(project, case)) }

  var plan = Plan(site)
  for case in try load_cases(site, orders) {
    plan.add(case) catch _ { return none }
  }

  Proposal { plan, broken_pins }
}

fn order_of(project: Project, kept: KeptCase) -> Order? {
  has_targets = kept.goals.all(
    id => project.sections.any(section => section.id == id and section.target is not none)
  )
  if kept.goals.is_empty() or not has_targets or kept.arrivals.is_empty() { return none }
  var arrivals = List<Placement>()
  for place in kept.arrivals {
    if place.section != kept.goals[0] { return none }
    arrivals.push(
      pinning.placement_of(place, try project.trucks.first_where(truck => truck.id == place.truck))
    )
  }

  Order { section_ids: kept.goals, arrivals }
}

// A plan that was kept before there were halts is staged afresh.
fn load_cases(site: Site, orders: [Order]) -> List<LoadCase>? {
  if site.project.kept.any(case => case.halts is none) {
    if orders.any(order => first_refused(site, order.arrivals) is not none) { return none }
    return staging.stage(site, orders).cases
  }

  var cases = List<LoadCase>()
  for index, order in orders {
    cases.push(try with_kept_stages(order, site.project.kept[index]))
  }

  cases
}

fn with_kept_stages(order: Order, kept: KeptCase) -> LoadCase? {
  arrivals = order.arrivals
  var readings = List<Position>()
  for size in kept.stage_sizes {
    readings.push(Position {
      arrival: try Size.of(size - 1),
      front: (try arrivals.get(size - 1)).front,
    })
  }

  for halt in kept.halts else [] {
    arrival = try arrivals.find_where(parked => parked.truck.id == halt.truck)
    readings.push(Position { arrival, front: halt.front.units })
  }

  readings.sort_by(at => (at.arrival, arrivals[at.arrival].end.direction * at.front))
  case = LoadCase { section_ids: order.section_ids, arrivals, readings }
  if case.is_staged() { case } else { none }
}
