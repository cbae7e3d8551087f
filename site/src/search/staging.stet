// Divides a whole test into stages, once its trucks' final places and order are settled. It takes
// as few halts as keep the rise, and then lets trucks share a stage wherever they can.
import ../model/outcome { Target }
import ../model/placement { Placement, bending_under }
import ../model/plan { LoadCase, Position }
import ../model/project { Id, Project }
import ../model/site { Site, per_kilo }
import ./halts { Drive, highest }

// A load case that has no stages yet. Its trucks have to be allowed to drive on in this order. One
// that's optional is left out if earlier cases reach all its goals.
pub data Order { goals: List<Id>, arrivals: List<Placement>, is_optional: Bool = false }

// `excess` adds up how many percent the stages go beyond the preferred rise.
pub data Staging { cases: List<LoadCase>, excess: Int }

pub fn Staging.stage_count(self) -> Int { @cases.sum(case => case.readings.size) }

pub fn stage(site: Site, orders: [Order]) -> Staging {
  targets =
    site.project.sections.filter_map(section => Target.for_section(site.project.spans, section))
  var staging = Staging { cases: [], excess: 0 }, levels = targets.map(_ => 0)
  for order in orders {
    hosts = order.goals.filter_map(goal => staging.first_to_reach(target_of(site.project, goal)))
    if order.is_optional and hosts.size == order.goals.size {
      for index, host in hosts { staging.cases[host].goals.push(order.goals[index]) }
    } else {
      staging.add(site, targets, order, edit levels)
    }
  }

  staging
}

fn Staging.first_to_reach(self, target: Target) -> Size? {
  @cases.find_where(case => target.outcome([case]).is_reached())
}

fn Staging.add(edit self, site: Site, targets: [Target], order: Order, edit levels: List<Int>) {
  var case = LoadCase { goals: order.goals, arrivals: order.arrivals, readings: [] }
  needed = order.goals.map(goal => best_arrival(target_of(site.project, goal), order.arrivals))
  for arrival, next in order.arrivals {
    drive = Drive(site, targets, order.arrivals[..arrival], next)

    // The truck before is read in its final place if that spares this one a halt or a steep stage.
    var creep = drive.creep(levels)
    after_reading = drive.creep(highest(levels, drive.standing))
    if (after_reading.excess, after_reading.halts.size) < (creep.excess, creep.halts.size) {
      case.readings.push(case.final_place(arrival - 1))
      creep = after_reading
    }

    case.readings += creep.halts.map(front => Position { arrival, front })
    @excess += creep.excess
    levels = creep.levels
    if creep.ends_steeply or needed.has(arrival) or arrival == order.arrivals.size - 1 {
      case.readings.push(case.final_place(arrival))
      levels = highest(levels, drive.final_bendings())
    }
  }

  @cases.push(case)
}

fn target_of(project: Project, goal: Id) -> Target {
  section = project.sections.first_where(each => each.id == goal) else panic("a goal is a section")
  Target.for_section(project.spans, section) else panic("a goal has a target")
}

// The last truck whose parking leaves a target reached, or else as near as it gets. A later one may
// take bending off, and no stage is saved at a target's expense.
fn best_arrival(target: Target, arrivals: [Placement]) -> Size {
  shares = List.filled_by(arrivals.size, arrival => {
    bending = target.sense.sign * bending_under(target.line, arrivals[..=arrival])
    bending.clamp(0, target.bending * per_kilo)
  })

  shares.find_last_where(share => shares.max() == share) else panic("a case has a truck")
}
