// Divides a whole test into stages, once its trucks' final places and order are settled. It takes
// as few halts as keep the rise, and then lets trucks share a stage wherever they can.
import ../model/outcome { Target }
import ../model/placement { Placement, bending_under }
import ../model/plan { LoadCase, Position }
import ../model/project { Id, Project }
import ../model/site { Site, per_kilo }
import ./halts { Creep, Drive, highest }
import ./hindsight { Hindsight, ReadingPlace, Turn }

// A load case that has no stages yet. Its trucks have to be allowed to drive on in this order. One
// that's optional is left out if earlier cases reach all its targets.
pub data Order { section_ids: List<Id>, arrivals: List<Placement>, is_optional: Bool = false }

// `excess` adds up how many percent the stages go beyond the preferred rise.
pub data Staging { cases: List<LoadCase>, excess: Int }

pub fn Staging.stage_count(self) -> Int { @cases.sum(case => case.readings.size) }

// One pass through the test, which takes the `extra_readings` as well as those that it needs.
// `levels` are the targets' levels read so far.
type Pass {
  site: read Site,
  targets: List<Target>,
  extra_readings: List<ReadingPlace>,
  levels: List<Int>,
  hindsight: Hindsight,
  staging: Staging = Staging { cases: [], excess: 0 },
}

// The readings that one truck's drive takes. It may wait for a reading of the truck before, in that
// one's final place, then it creeps from halt to halt, and it may be read as it parks. `levels`
// have been read by then.
data Leg { waits_for_reading: Bool, creep: Creep, is_read_parked: Bool, levels: List<Int> }

// A truck that goes as far as it can may pass a peak unread, and leave too low a level for a later
// crossing of a blocked area. So the test is staged again with a reading there, to see if it helps.
pub fn stage(site: Site, orders: [Order]) -> Staging {
  var best = Pass(site, orders, []), tried = List<List<ReadingPlace>>()
  loop {
    remedies = best.hindsight.remedies
    remedy = copy (remedies.first_where(each => not tried.has(each)) else return best.staging)
    next = Pass(site, orders, copy best.extra_readings + remedy)
    if next.staging.excess < best.staging.excess { best = next }
    tried.push(remedy)
  }
}

fn Pass.new(site: Site, orders: [Order], extra_readings: List<ReadingPlace>) -> Pass {
  project = site.project
  targets = project.sections.filter_map(section => Target.for_section(project.spans, section))
  var pass = Pass {
    site,
    targets,
    extra_readings,
    levels: targets.map(_ => 0),
    hindsight: Hindsight(targets.size),
  }

  for index, order in orders {
    hosts = order.section_ids.filter_map(id => pass.staging.first_to_reach(target_of(project, id)))
    if order.is_optional and hosts.size == order.section_ids.size {
      for at, host in hosts {
        pass.staging.cases[host].section_ids.push(order.section_ids[at])
      }
    } else {
      pass.add(index, order)
    }
  }

  pass
}

fn Staging.first_to_reach(self, target: Target) -> Size? {
  @cases.find_where(case => target.outcome([case]).is_reached())
}

fn Pass.add(edit self, index: Size, order: Order) {
  var case = LoadCase { section_ids: order.section_ids, arrivals: order.arrivals, readings: [] }
  always_read = always_read_in(@site.project, order)
  targets = copy @targets
  for arrival, next in order.arrivals {
    turn = Turn { order: index, arrival }
    drive = Drive(@site, targets, order.arrivals[..arrival], next)
    asked_travels = @extra_readings.filter(place => place.turn == turn).map(place => place.travel)
    leg = Leg(drive, @levels, asked_travels, is_always_read: always_read.has(arrival))
    case.readings += leg.readings(case, arrival)
    @levels = leg.levels
    @staging.excess += leg.creep.excess
    @hindsight.learn(turn, drive, leg.creep)
  }

  @staging.cases.push(case)
}

fn Leg.new(drive: Drive, levels: List<Int>, asked_travels: [Int], is_always_read: Bool) -> Leg {
  // A truck only waits if that spares it a halt or a steep stage.
  at_once = drive.creep(levels, asked_travels)
  after_reading = drive.creep(highest(levels, drive.standing), asked_travels)
  waits_for_reading =
    (after_reading.excess, after_reading.halts.size) < (at_once.excess, at_once.halts.size)
  creep = if waits_for_reading { after_reading } else { at_once }

  parked = drive.last()
  is_read_parked = is_always_read or creep.ends_steeply or asked_travels.has(parked.travel)
  levels_after = if is_read_parked { highest(creep.levels, parked.bendings) } else { creep.levels }
  Leg { waits_for_reading, creep, is_read_parked, levels: levels_after }
}

fn Leg.readings(self, case: LoadCase, arrival: Size) -> List<Position> {
  var found = List<Position>()
  if @waits_for_reading { found.push(case.final_place(arrival - 1)) }
  found += @creep.halts.map(front => Position { arrival, front })
  if @is_read_parked { found.push(case.final_place(arrival)) }
  found
}

// The trucks that are read in their final places whatever the rise: the last, and the best for each
// of the case's targets.
fn always_read_in(project: Project, order: Order) -> List<Int> {
  order.section_ids.map(id => Int(best_arrival(target_of(project, id), order.arrivals)))
    + [order.arrivals.size - 1]
}

fn target_of(project: Project, id: Id) -> Target {
  section =
    project.sections.first_where(each => each.id == id) else panic("a case is for a section")
  Target.for_section(project.spans, section) else panic("a case is for a target")
}

// The last truck whose parking leaves a target reached, or else as near as it gets. A later one may
// take bending off, and no stage is saved at a target's expense.
fn best_arrival(target: Target, arrivals: [Placement]) -> Size {
  shares = List.filled_by(arrivals.size, arrival => {
    bending = target.sense.sign * bending_under(target.line, arrivals[..=arrival])
    bending.clamp(0, target.bending * per_kilo)
  })

  shares.find_last_where(share => shares.max() == share) else panic("a case has a truck")
}
