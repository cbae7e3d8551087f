// The rules are about one truck's arrival, and go by the room that it takes up. These say again,
// for whole stages and each part of a truck, what must never happen in any plan.
import ./marks { Marks }
import ./placement { Placement, bending_under }
import ./plan { LoadCase, Plan }
import ./rules { is_within }

pub proof fn no_stage_is_overloaded(plan: Plan, case: LoadCase, stage: Size) {
  require plan.cases.has(case), stage < case.readings.size
  claim every check in plan.site.checks {
    is_within(check, bending_under(check.line, case.stage(stage)))
  }
}

pub proof fn no_stage_repeats_or_crowds_a_truck(plan: Plan, case: LoadCase, stage: Size) {
  require plan.cases.has(case), stage < case.readings.size

  spec trucks = case.stage(stage)
  claim every later in 0..trucks.size {
    every earlier in 0..later {
      trucks[earlier].truck.id != trucks[later].truck.id
        and are_apart(trucks[earlier], trucks[later], plan.site.project.gap.units)
    }
  }
}

// The trucks that had parked stay where they are.
pub proof fn every_stage_adds_a_truck_or_moves_one_forward(
  plan: Plan,
  case: LoadCase,
  stage: Size,
) {
  require plan.cases.has(case), 0 < stage < case.readings.size

  spec before = case.stage(stage - 1)
  spec after = case.stage(stage)
  spec last = before.size - 1
  claim after.size >= before.size and every index in 0..last { after[index] == before[index] }
  claim is_on_the_way(before[last], after[last])
  claim after.size > before.size or after[last].front != before[last].front
}

// Only the truck that came on last can be short of its final place, and in the end none is.
pub proof fn trucks_finish_one_at_a_time(plan: Plan, case: LoadCase, stage: Size) {
  require plan.cases.has(case), stage < case.readings.size

  spec trucks = case.stage(stage)
  spec last = trucks.size - 1
  claim 0 <= last < case.arrivals.size and is_on_the_way(trucks[last], case.arrivals[last])
  claim every index in 0..last { trucks[index] == case.arrivals[index] }
  claim if stage == case.readings.size - 1 { trucks == case.arrivals }
}

pub proof fn no_truck_halts_more_than_twenty_times(plan: Plan, case: LoadCase, arrival: Size) {
  require plan.cases.has(case), arrival < case.arrivals.size
  claim case.readings.count(
    at => at.arrival == arrival and at.front != case.arrivals[arrival].front
  ) <= 20
}

// `passing` is the later truck anywhere on its way to where it parks.
pub proof fn no_truck_crowds_another_on_its_way(
  plan: Plan,
  case: LoadCase,
  earlier: Size,
  later: Size,
  passing: Placement,
) {
  require plan.cases.has(case), earlier < later < case.arrivals.size
  require is_on_the_way(passing, case.arrivals[later])
  claim are_apart(case.arrivals[earlier], passing, plan.site.project.gap.units)
}

pub proof fn no_truck_enters_a_block(
  plan: Plan,
  case: LoadCase,
  arrival: Size,
  passing: Placement,
) {
  require plan.cases.has(case), arrival < case.arrivals.size
  require is_on_the_way(passing, case.arrivals[arrival])

  spec is_standing = passing.front == case.arrivals[arrival].front
    or any at in case.readings { at.arrival == arrival and at.front == passing.front }
  claim every block in plan.site.project.blocks {
    if (is_standing or not block.can_cross) and (block.lane is none or block.lane == passing.lane) {
      every at: Int {
        if block.from.units <= at <= block.to.units or block.to.units <= at <= block.from.units {
          not covers(passing, at)
        }
      }
    }
  }
}

// This is each place where a driver is told to stop, and each that a prediction is for.
pub proof fn no_truck_stops_between_marks(plan: Plan, case: LoadCase) {
  require plan.cases.has(case)

  spec marks = plan.site.project.marks
  claim every at in case.stops() { is_chalked(marks, at.front) }
  claim every stage in 0..case.readings.size {
    every standing in case.stage(stage) { is_chalked(marks, standing.front) }
  }
}

spec fn is_chalked(marks: Marks, at: Int) -> Bool {
  match marks {
    :off => true
    :every_25_cm => at % 25 == 0
    :every_50_cm => at % 50 == 0
    :every_metre => at % 100 == 0
  }
}

// The truck has the weights and spacings that were entered, and its way on is one that exists.
pub proof fn no_truck_is_made_up_or_has_no_way_on(plan: Plan, case: LoadCase, arrival: Size) {
  require plan.cases.has(case), arrival < case.arrivals.size

  spec project = plan.site.project
  spec parked = case.arrivals[arrival]
  claim project.trucks.has(parked.truck) and parked.lane < project.lanes
  claim (project.access, parked.end) is not (:left, :right) | (:right, :left)
}

spec fn is_on_the_way(passing: Placement, parked: Placement) -> Bool {
  identical(passing, Placement { ..parked, front: passing.front })
    and if parked.end is :left {
      passing.front <= parked.front
    } else {
      passing.front >= parked.front
    }
}

pub spec fn axle_at(parked: Placement, axle: Int) -> Int {
  behind = parked.truck.rear_axles[..axle].sum(each => each.spacing.units)
  if parked.end is :left { parked.front - behind } else { parked.front + behind }
}

// Whether some part of a truck is over this place, from its nose to its tail.
spec fn covers(parked: Placement, at: Int) -> Bool {
  (first, last) = (axle_at(parked, 0), axle_at(parked, parked.truck.rear_axles.size))
  (nose, tail) = (parked.truck.front_overhang.units, parked.truck.rear_overhang.units)
  if parked.end is :left {
    last - tail <= at <= first + nose
  } else {
    first - nose <= at <= last + tail
  }
}

// So whatever is claimed of a truck's body is true of each of its axles.
pub proof fn a_truck_covers_its_axles(parked: Placement) {
  claim every axle in 0..=parked.truck.rear_axles.size { covers(parked, axle_at(parked, axle)) }
}

// No part of one truck is within `gap` of any part of the other, in the same lane.
spec fn are_apart(one: Placement, other: Placement, gap: Int) -> Bool {
  one.lane != other.lane or every mine: Int {
    every theirs: Int {
      if covers(one, mine) and covers(other, theirs) { (mine - theirs).abs() >= gap }
    }
  }
}
