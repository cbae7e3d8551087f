// Divides a whole test into stages, once its trucks' final places and order are settled. It takes
// as few halts as keep the rise, and then lets trucks share a stage wherever they can.
import ../model/outcome { Target }
import ../model/placement { Placement, bending_under }
import ../model/plan { LoadCase, Position, max_halts }
import ../model/project { Id, Project }
import ../model/site { Site, per_kilo }
import ./halts { Drive, Sample, Steep, excess_of, highest }

// A load case that has no stages yet. Its trucks have to be allowed to drive on in this order. One
// that's optional is left out if earlier cases reach all its goals.
pub data Order { goals: List<Id>, arrivals: List<Placement>, is_optional: Bool = false }

// `excess` adds up how many percent the stages go beyond the preferred rise.
pub data Staging { cases: List<LoadCase>, excess: Int }

pub fn Staging.stage_count(self) -> Int { @cases.sum(case => case.readings.size) }

// A place for a reading, by its case among the orders and its truck in that case.
data Spot { order: Size, arrival: Size, travel: Int }

// The most that a target's section has had anywhere that it could have been read.
data Peak { bending: Int, spot: Spot }

// One pass through the test, which takes a reading at each spot that's `asked` for. Each of the
// `remedies` has the spots where readings would have spared it a steep stage.
type Pass {
  site: read Site,
  targets: List<Target>,
  asked: List<Spot>,
  levels: List<Int>,
  peaks: List<Peak?>,
  staging: Staging = Staging { cases: [], excess: 0 },
  remedies: List<List<Spot>> = [],
}

// A truck that goes as far as it can may pass a peak unread, and leave too low a level for a later
// crossing of a blocked area. So the test is staged again with a reading there, to see if it helps.
pub fn stage(site: Site, orders: [Order]) -> Staging {
  var best = Pass(site, orders, []), tried = List<List<Spot>>()
  loop {
    remedy = copy (best.remedies.first_where(each => not tried.has(each)) else return best.staging)
    next = Pass(site, orders, copy best.asked + remedy)
    if next.staging.excess < best.staging.excess { best = next }
    tried.push(remedy)
  }
}

fn Pass.new(site: Site, orders: [Order], asked: List<Spot>) -> Pass {
  project = site.project
  targets = project.sections.filter_map(section => Target.for_section(project.spans, section))
  var pass = Pass {
    site,
    targets,
    asked,
    levels: targets.map(_ => 0),
    peaks: List.filled(targets.size, none),
  }

  for index, order in orders {
    hosts = order.goals.filter_map(goal => pass.staging.first_to_reach(target_of(project, goal)))
    if order.is_optional and hosts.size == order.goals.size {
      for at, host in hosts { pass.staging.cases[host].goals.push(order.goals[at]) }
    } else {
      pass.add(index, order)
    }
  }

  pass
}

fn Staging.first_to_reach(self, target: Target) -> Size? {
  @cases.find_where(case => target.outcome([case]).is_reached())
}

fn Pass.add(edit self, index: Size, order: Order) {
  var case = LoadCase { goals: order.goals, arrivals: order.arrivals, readings: [] }
  needed = order.goals.map(goal => best_arrival(target_of(@site.project, goal), order.arrivals))
  targets = copy @targets
  for arrival, next in order.arrivals {
    drive = Drive(@site, targets, order.arrivals[..arrival], next)
    asked =
      @asked.filter(spot => (spot.order, spot.arrival) == (index, arrival)).map(spot => spot.travel)

    // The truck before is read in its final place if that spares this one a halt or a steep stage.
    var creep = drive.creep(@levels, asked)
    after_reading = drive.creep(highest(@levels, drive.standing), asked)
    if (after_reading.excess, after_reading.halts.size) < (creep.excess, creep.halts.size) {
      case.readings.push(case.final_place(arrival - 1))
      creep = after_reading
    }

    case.readings += creep.halts.map(front => Position { arrival, front })
    @staging.excess += creep.excess
    @levels = creep.levels
    is_needed = needed.has(arrival) or asked.has(drive.last().travel)
    if creep.ends_steeply or is_needed or arrival == order.arrivals.size - 1 {
      case.readings.push(case.final_place(arrival))
      @levels = highest(@levels, drive.last().bendings)
    }

    has_halts = creep.halts.size < max_halts
    for steep in creep.steep {
      if has_halts {
        @note_peaks(index, arrival, drive, drive.clear_samples(steep.from))
      }

      if @remedy(steep) is some(spots) { @remedies.push(spots) }
    }

    @note_peaks(
      index,
      arrival,
      drive,
      if has_halts { drive.clear_samples(drive.last().travel) } else { [drive.last()] },
    )
  }

  @staging.cases.push(case)
}

// A mark between two sampled positions may be beyond a limit, and the next best is then the peak.
fn Pass.note_peaks(edit self, order: Size, arrival: Size, drive: Drive, samples: [Sample]) {
  for index, edit peak in @peaks {
    var higher = List<Peak>()
    for sample in samples {
      if sample.bendings[index] <= (peak?.bending else 0) { continue }
      higher.push(Peak {
        bending: sample.bendings[index],
        spot: Spot { order, arrival, travel: sample.travel },
      })
    }

    higher.sort_by(each => -each.bending)
    peak = higher.first_where(each => drive.may_halt(each.spot.travel)) else continue
  }
}

// Returns none if the stage would be steep even so.
fn Pass.remedy(self, steep: Steep) -> List<Spot>? {
  var spots = List<Spot>()
  for index, target in @targets {
    if excess_of(@site.project, target, steep.peaks[index] - steep.levels[index]) == 0 { continue }
    peak = try @peaks[index]
    if excess_of(@site.project, target, steep.peaks[index] - peak.bending) > 0 { return none }
    spots.push(peak.spot)
  }

  spots
}

fn target_of(project: Project, goal: Id) -> Target {
  section = project.sections.first_where(each => each.id == goal) else panic("a goal is a section")
  Target.for_section(project.spans, section) else panic("a goal has a target")
}

// The last truck whose parking leaves a target reached, or else as near as it gets. A later one may
// take bending off, and no stage is saved at a target's expense.
fn best_arrival(target: Target, arrivals: [Placement]) -> Size {
  shares = List.filled_by(arrivals.size, arrival => {
    bending = target.sense.sign * bending_under(target.line, arrivals[..=arrival])
    bending.clamp(0, target.bending * per_kilo)
  })

  shares.find_last_where(share => shares.max() == share) else panic("a case has a truck")
}
