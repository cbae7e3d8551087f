// The berths of each truck, which are the places where the search may park it. Their bending is
// worked out ahead, so that the search can rate an arrangement by adding up a few lists.
import ../model/placement { Footprint, Placement, front_after }
import ../model/project { End, Lane, Truck }
import ../model/sampling
import ../model/site { Site }
import ./rating { Goal }

const most_berths = 400

// Each list has a bending for each of the site's checks. `highest` and `lowest` are the extremes
// from the abutment up to and including this berth. `jumps` adds up how far the truck has gone
// beyond the preferred rise between one chalk mark and the next, in whole targets.
pub data Berth {
  front: Int,
  parked: List<F64>,
  highest: List<F64>,
  lowest: List<F64>,
  jumps: F64 = 0.0,
}

// The most that a truck gives a goal on its way here.
pub fn Berth.peak(self, goal: Goal) -> F64 {
  if goal.bending > 0.0 { @highest[goal.check] } else { -@lowest[goal.check] }
}

// The berths on either side of a stretch of a lane where a truck can't stand. There's none before
// one that starts at the abutment.
pub data Leap { lane: Lane, before: Size?, after: Size }

// A free truck's berths are `pitch` centimetres apart. A pinned truck has just one.
pub type RouteKind = free(pitch: Int) | pinned

// One truck's berths from one end, in the order that it passes them.
pub data Route { truck: Truck, end: End, kind: RouteKind, berths: List<Berth>, leaps: List<Leap> }

// A truck's part in an arrangement, by its indexes in the catalog.
pub data Choice { route: Size, berth: Size, footprint: Footprint }

// `goals` are all the project's targets, since the rise applies to them in every case.
pub type Catalog {
  pub readonly site: Site,
  pub readonly goals: List<Goal>,
  pub readonly routes: List<Route>,
}

pub fn Catalog.new(take site: Site) -> Catalog {
  goals = site.project.sections.filter_map(section => Goal.for_section(site, section))
  Catalog { site, goals, routes: [] }
}

pub fn Catalog.add_truck(edit self, truck: Truck) {
  reach = @site.project.length() + truck.length()
  step = @site.project.marks.step()
  pitch = reach.ceil_div(most_berths * step) * step
  for end in End.all {
    if not @site.project.access.allows(end) { continue }
    start = @start(end)
    travels = List.filled_by((reach - start - 1) / pitch, index => start + (index + 1) * pitch)
    var berths = sweep(@site, truck, end, travels)
    if @site.project.marks is not :off { @note_jumps(edit berths, pitch) }
    @routes.push(Route {
      truck,
      end,
      kind: :free(pitch),
      berths,
      leaps: leaps(@site, truck, end, berths),
    })
  }
}

// The travel that a route's berths are counted from. That's the last mark before the deck, since
// the right abutment may be between two.
fn Catalog.start(self, end: End) -> Int {
  if end is :left {
    0
  } else {
    -(-@site.project.length()).floor_mod(@site.project.marks.spacing)
  }
}

// On a long deck there are several marks from one berth to the next, which share its rise.
fn Catalog.note_jumps(self, edit berths: List<Berth>, pitch: Int) {
  wanted = F64(@site.project.stage_rise * pitch / @site.project.marks.spacing) / 100.0
  var levels = @goals.map(_ => 0.0), total = 0.0
  for edit berth in berths {
    for index, goal in @goals {
      total += max(0.0, (berth.peak(goal) - levels[index]) / goal.bending.abs() - wanted)
      levels[index] = berth.peak(goal)
    }

    berth.jumps = total
  }
}

// A pin may be anywhere, so it gets a route of its own. Its leaps are left out, since no search
// can avoid them.
pub fn Catalog.add_pin(edit self, pin: Placement) -> Choice {
  berths = sweep(@site, pin.truck, pin.end, [pin.travel(@site.project.length())])
  @routes.push(Route { truck: pin.truck, end: pin.end, kind: :pinned, berths, leaps: [] })
  @choose(@routes.size - 1, 0, pin.lane)
}

pub fn Route.is_pin(self) -> Bool { @kind is :pinned }

pub fn Catalog.choose(self, route: Size, berth: Size, lane: Lane) -> Choice {
  way = @routes[route]
  footprint = Footprint(way.truck, lane, way.end, way.berths[berth].front)
  Choice { route, berth, footprint }
}

// The berth of a route that's nearest to having the middle of the truck's body at `middle`.
pub fn Catalog.choose_near(self, route: Size, middle: Int, lane: Lane) -> Choice {
  way = @routes[route]
  :free(pitch) = way.kind else panic("a pinned truck has no other berth")
  to_middle = if way.end is :left { middle } else { @site.project.length() - middle }
  travel = to_middle + (way.truck.to_tail() - way.truck.front_overhang.units) / 2
  berth = (travel - @start(way.end) + pitch / 2) / pitch - 1
  @choose(route, berth.clamp(0, way.berths.size - 1), lane)
}

pub fn Catalog.placement(self, choice: Choice) -> Placement {
  way = @routes[choice.route]
  front = way.berths[choice.berth].front
  Placement { truck: way.truck, lane: choice.footprint.lane, end: way.end, front }
}

// Drives a truck along the deck, and notes a berth at each of `travels`, which are in order.
fn sweep(site: Site, truck: Truck, end: End, travels: [Int]) -> List<Berth> {
  length = site.project.length()
  var highest = List.filled(site.checks.size, 0.0), lowest = List.filled(site.checks.size, 0.0)
  samples = sampling.travels(site, truck, end, travels.last() else 0)
  var berths = List<Berth>(), passed = 0
  for travel in travels {
    while passed < samples.size and samples[passed] < travel {
      passing = bendings(site, truck, end, front_after(end, samples[passed], length))
      widen(edit highest, edit lowest, passing)
      passed += 1
    }

    front = front_after(end, travel, length)
    var berth = Berth { front, parked: bendings(site, truck, end, front), highest, lowest }
    widen(edit berth.highest, edit berth.lowest, berth.parked)
    berths.push(berth)
  }

  berths
}

fn leaps(site: Site, truck: Truck, end: End, berths: [Berth]) -> List<Leap> {
  var found = List<Leap>()
  for lane in 0..site.project.lanes {
    var before: Size? = none
    for index, berth in berths {
      footprint = Footprint(truck, lane, end, berth.front)
      if site.project.blocks.any(block => footprint.is_barred_by(block)) { continue }
      if index > 0 and before != index - 1 { found.push(Leap { lane, before, after: index }) }
      before = index
    }
  }

  found
}

fn bendings(site: Site, truck: Truck, end: End, front: Int) -> List<F64> {
  site.checks.map(check => F64(check.line.bending(truck, end, front)))
}

fn widen(edit highest: List<F64>, edit lowest: List<F64>, bendings: [F64]) {
  for index, bending in bendings {
    highest[index] = max(highest[index], bending)
    lowest[index] = min(lowest[index], bending)
  }
}
