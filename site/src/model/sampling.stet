// The positions at which a drive is checked. The rules, the search and the slider all use these.
import ./placement { travel_to }
import ./project { End, SampleStep, Truck }
import ./site { Site }

// `travel` is how far the front axle has gone past the abutment that it enters by. An influence
// line has a sharp peak at its own section, which steps alone would mostly miss.
pub spec fn is_sampled(site: Site, truck: Truck, end: End, travel: Int) -> Bool {
  travel % site.project.sample_step.units == 0 or is_crossing(site, truck, end, travel)
}

spec fn is_crossing(site: Site, truck: Truck, end: End, travel: Int) -> Bool {
  any check in site.checks {
    any axle in 0..=truck.rear_axles.size {
      travel - truck.behind_front(axle) == travel_to(end, check.at(), site.project.length())
    }
  }
}

// Every sampled travel from the abutment until just short of `stop`, in the order that they come.
pub fn travels(site: Site, truck: Truck, end: End, stop: Int) -> List<Int> {
  claim every travel: Int {
    result.has(travel) == (0 <= travel < stop and is_sampled(site, truck, end, travel))
  }

  Set.of(steps(site.project.sample_step, stop) + crossings(site, truck, end))
    .keys()
    .filter(travel => 0 <= travel < stop)
    .sorted()
}

fn steps(step: SampleStep, stop: Int) -> List<Int> {
  claim every travel in result { travel % step.units == 0 }
  claim every travel in 0..stop {
    if travel % step.units == 0 { result.has(travel) }
  }

  found = List.filled_by(max(stop, 0).ceil_div(step.units), count => count * step.units)
  prove every travel in 0..stop {
    if travel % step.units == 0 { found[travel / step.units] == travel }
  }

  found
}

// Each travel at which an axle is on a checked section.
fn crossings(site: Site, truck: Truck, end: End) -> List<Int> {
  claim every travel: Int { result.has(travel) == is_crossing(site, truck, end, travel) }

  (length, offsets) = (site.project.length(), truck.axle_offsets())
  site.checks.flat_map(check => offsets.map(behind => travel_to(end, check.at(), length) + behind))
}
