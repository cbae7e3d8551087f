// Keeps a plan as it stands while trucks are pinned or freed where they are, since a new search
// would move all the others. A kept plan is saved with the project, so it's checked again when it's
// read.
import ../model/pinning
import ../model/placement { Placement }
import ../model/plan { LoadCase, Plan, Position }
import ../model/project { KeptCase, KeptHalt, Metres, Project }
import ../model/site { Site }
import ./pins
import ./search { Proposal }

pub fn keep(cases: [LoadCase]) -> List<KeptCase> {
  cases.map(case => KeptCase {
    goals: case.goals,
    arrivals: case.arrivals.map(parked => pinning.pin_for(case.goals[0], parked)),
    stage_sizes: case.readings.filter(at => case.is_final(at)).map(at => at.arrival + 1),
    halts: case.readings.filter(at => not case.is_final(at)).map(at => KeptHalt {
      truck: case.arrivals[at.arrival].truck.id,
      front: Metres.units(at.front),
    }),
  })
}

// Returns none if there's no kept plan, or if it breaks a rule or misses a pin that could be used.
pub fn restore(site: Site) -> Proposal? {
  claim if result is some(proposal) { identical(proposal.plan.site, site) }

  project = site.project
  if project.kept.is_empty() { return none }
  broken_pins = try pins.explain_unused(site, project.kept.flat_map(case => case.arrivals))
  var plan = Plan(site)
  for case in project.kept {
    plan.add(try load_case(project, case)) catch _ { return none }
  }

  Proposal { plan, broken_pins }
}

fn load_case(project: Project, kept: KeptCase) -> LoadCase? {
  has_goals = kept.goals.all(
    id => project.sections.any(section => section.id == id and section.target is not none)
  )
  if kept.goals.is_empty() or not has_goals { return none }
  var arrivals = List<Placement>()
  for place in kept.arrivals {
    if place.section != kept.goals[0] { return none }
    arrivals.push(
      pinning.placement_of(place, try project.trucks.first_where(truck => truck.id == place.truck))
    )
  }

  var readings = List<Position>()
  for size in kept.stage_sizes {
    readings.push(Position {
      arrival: try Size.of(size - 1),
      front: (try arrivals.get(size - 1)).front,
    })
  }

  for halt in kept.halts else [] {
    arrival = try arrivals.find_where(parked => parked.truck.id == halt.truck)
    readings.push(Position { arrival, front: halt.front.units })
  }

  readings.sort_by(at => (at.arrival, arrivals[at.arrival].end.direction * at.front))
  case = LoadCase { goals: kept.goals, arrivals, readings }
  if case.is_staged() { case } else { none }
}
