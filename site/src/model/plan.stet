// A plan can only hold load cases that keep the rules, so the search that proposes them needs no
// proof of its own.
import ./placement { Placement, bending_under }
import ./project { Id }
import ./rules { Refusal, is_within, may_drive_on }
import ./site { Site }

// Trucks drive on to an empty deck one at a time, in the order of `arrivals`. Each stage is a pause
// for readings, when as many of them as its size have parked. `goals` are the sections that it's
// for.
pub data LoadCase { goals: List<Id>, arrivals: List<Placement>, stage_sizes: List<Size> }
  where stage_sizes.all(size => size <= arrivals.size)

// The trucks that are on the deck at a stage.
pub fn LoadCase.stage(self, index: Size) -> [Placement] { @arrivals[..@stage_sizes[index]] }

// The trucks that drive on in a stage.
pub fn LoadCase.newcomers(self, index: Size) -> [Placement] {
  @stage(index)[if index == 0 { 0 } else { @stage_sizes[index - 1] }..]
}

pub fn LoadCase.stages_before(self, index: Size) -> List<List<Placement>> {
  List.filled_by(index, earlier => @stage(earlier))
}

// The stage in which a truck drives on.
pub fn LoadCase.stage_of(self, arrival: Size) -> Size {
  @stage_sizes.count(size => size <= arrival)
}

pub data Refused { arrival: Size, reason: Refusal }

spec fn is_allowed(site: Site, arrivals: [Placement]) -> Bool {
  every index in 0..arrivals.size { may_drive_on(site, arrivals[..index], arrivals[index]) }
}

pub type Plan { pub readonly site: Site, pub readonly cases: List<LoadCase> }
  claim every case in @cases { is_allowed(@site, case.arrivals) }

pub fn Plan.new(take site: Site) -> Plan { Plan { site, cases: [] } }

pub fn Plan.add(edit self, case: LoadCase) fails Refused {
  claim succeeds == is_allowed(@site, case.arrivals)
  claim if succeeds { @cases == old @cases + [case] } else { @cases == old @cases }

  if first_refused(@site, case.arrivals) is some(refused) { fail refused }
  @cases.push(case)
}

pub fn first_refused(site: Site, arrivals: [Placement]) -> Refused? {
  claim (result is none) == is_allowed(site, arrivals)

  for arrival in 0..arrivals.size {
    if rules.refusal(site, arrivals[..arrival], arrivals[arrival]) is some(reason) {
      return Refused { arrival, reason }
    }
  }

  none
}

// The rules are about one truck's arrival. These two say what follows for a whole stage.
pub proof fn no_stage_is_overloaded(plan: Plan, case: LoadCase, stage: Size) {
  require plan.cases.has(case), stage < case.stage_sizes.size
  claim every check in plan.site.checks {
    is_within(check, bending_under(check.line, case.stage(stage)))
  }

  // A stage is the moment when its last truck has parked.
  spec size = case.stage_sizes[stage]
  if size > 0 {
    prove may_drive_on(plan.site, case.arrivals[..size - 1], case.arrivals[size - 1])
    prove case.stage(stage) == case.arrivals[..size - 1] + [case.arrivals[size - 1]]
  }
}

pub proof fn no_stage_repeats_or_crowds_a_truck(plan: Plan, case: LoadCase, stage: Size) {
  require plan.cases.has(case), stage < case.stage_sizes.size

  spec trucks = case.stage(stage)
  claim every later in 0..trucks.size {
    every earlier in 0..later {
      trucks[earlier].truck.id != trucks[later].truck.id
        and are_apart(trucks[earlier], trucks[later], plan.site.project.gap.units)
    }
  }

  prove every later in 0..trucks.size {
    every earlier in 0..later {
      are_apart(trucks[earlier], trucks[later], plan.site.project.gap.units)
    }
  } by {
    axles_are_in_footprint(trucks[later])
    axles_are_in_footprint(trucks[earlier])
  }
}

spec fn is_in_footprint(parked: Placement) -> Bool {
  every axle in 0..=parked.truck.rear_axles.size {
    parked.footprint().low <= axle_at(parked, axle) <= parked.footprint().high
  }
}

proof fn axles_are_in_footprint(parked: Placement) { claim is_in_footprint(parked) }

spec fn axle_at(parked: Placement, axle: Int) -> Int {
  behind = parked.truck.rear_axles[..axle].sum(each => each.spacing.units)
  if parked.end is :left { parked.front - behind } else { parked.front + behind }
}

// No axle of one truck is within `gap` of an axle of the other, in the same lane.
spec fn are_apart(one: Placement, other: Placement, gap: Int) -> Bool {
  one.lane != other.lane or every mine in 0..=one.truck.rear_axles.size {
    every theirs in 0..=other.truck.rear_axles.size {
      (axle_at(one, mine) - axle_at(other, theirs)).abs() >= gap
    }
  }
}
