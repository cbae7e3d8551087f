// Works out what a load case does from the brief alone, an axle at a time, with the force method.
// Like that method, it calls none of the model's functions.
import ./placement { Placement }
import ./plan { LoadCase }
import ./project { Project, Sense }
import ./reference { axle_loads, supports }

// The model rounds each truck's bending to a whole N·m, so the two can differ by this much.
pub const rounding = 0.5 * F64(project.max_trucks)

// The sections and the tenth points.
pub fn checked_places(project: Project) -> List<Int> {
  var places = project.sections.map(section => section.at.units)
  for index, span in project.spans {
    for tenth in 0..=10 {
      places.push(supports(project.spans)[index] + span.length.units * tenth / 10)
    }
  }

  places
}

// In N·m. It's infinite where nothing was entered.
pub fn limit_at(project: Project, at: Int, sense: Sense) -> F64 {
  ends = supports(project.spans)
  var entered = List<Int>()
  for index, span in project.spans {
    if ends[index] <= at <= ends[index + 1] {
      entered.push(if sense is :sagging { span.sagging_limit } else { span.hogging_limit })
    }
  }

  for section in project.sections {
    own = if sense is :sagging { section.sagging_limit } else { section.hogging_limit }
    if section.at.units == at and own is some(limit) { entered.push(limit) }
  }

  entered.min().map(limit => F64(limit) * 1000.0) else F64.infinity()
}

// In N·m.
pub fn bendings(project: Project, trucks: [Placement], places: [Int]) -> List<F64> {
  reference.bendings(project.spans, trucks.flat_map(axle_loads), places)
}

// The largest share of a limit that these trucks use at any of these places, where 1 is all of it.
pub fn usage(project: Project, trucks: [Placement], places: [Int]) -> F64 {
  var most = 0.0
  for index, bending in bendings(project, trucks, places) {
    limit = limit_at(project, places[index], if bending > 0.0 { :sagging } else { :hogging })
    most = max(most, (bending.abs() - rounding) / limit)
  }

  most
}

// Where a truck's front axle is, a centimetre at a time from its abutment until it's about to park,
// whenever it has gone a whole number of steps or has an axle on a checked place.
pub fn sampled_fronts(project: Project, parked: Placement) -> List<Int> {
  places = Set.of(checked_places(project))
  axles = axle_loads(parked).map(axle => axle.at - parked.front)
  abutment = if parked.end is :left { 0 } else { supports(project.spans)[project.spans.size] }
  var fronts = List<Int>(), front = abutment
  while if parked.end is :left { front < parked.front } else { front > parked.front } {
    is_at_a_step = (front - abutment) % project.sample_step.units == 0
    if is_at_a_step or axles.any(axle => places.has(front + axle)) { fronts.push(front) }
    front += if parked.end is :left { 1 } else { -1 }
  }

  fronts
}

// The largest share of a limit at a checked place, as the last of these trucks drives on and parks.
pub fn usage_of_drive(project: Project, trucks: [Placement]) -> F64 {
  (earlier, last) = (trucks[..trucks.size - 1], trucks[trucks.size - 1])
  places = checked_places(project)
  var most = usage(project, trucks, places)
  for front in sampled_fronts(project, last) {
    most = max(most, usage(project, earlier + [Placement { ..last, front }], places))
  }

  most
}

// The rules that these trucks break, if they drive on in this order.
pub fn faults(project: Project, arrivals: [Placement]) -> List<Text> {
  var found = List<Text>()
  for index, next in arrivals {
    if not has_a_way_on(project, next) { found.push("no way on") }
    if not is_on_a_mark(project, next) { found.push("between marks") }
    if is_in_a_block(project, next) { found.push("blocked") }
    if usage_of_drive(project, arrivals[..index + 1]) > 1.0 { found.push("overloaded") }
    for other in arrivals[..index] {
      if other.truck.name == next.truck.name { found.push("repeated") }
      if crowds(project, next, other) { found.push("crowded") }
    }
  }

  found
}

// Whether a truck has room to park among others, if it may drive on before or after each of them.
pub fn has_room(project: Project, others: [Placement], next: Placement) -> Bool {
  is_on_a_mark(project, next)
    and has_a_way_on(project, next)
    and not is_in_a_block(project, next)
    and others.all(other => not crowds(project, next, other) or not crowds(project, other, next))
}

// The trucks that are on the deck at a stage's reading.
pub fn trucks_at(case: LoadCase, stage: Size) -> List<Placement> {
  reading = case.readings[stage]
  var trucks: List<Placement> = case.arrivals[..=reading.arrival]
  trucks[reading.arrival].front = reading.front
  trucks
}

// The trucks that are on the deck each time that one parks or halts in a stage.
pub fn standstills(case: LoadCase, stage: Size) -> List<List<Placement>> {
  before = if stage == 0 { List<Placement>() } else { trucks_at(case, stage - 1) }
  after = trucks_at(case, stage)
  var found = List<List<Placement>>()
  for index, standing in after {
    if before.get(index) != standing { found.push(after[..=index]) }
  }

  found
}

// The trucks that are on the deck at the reading before a stage, at each of its sampled positions,
// as each of its trucks parks, and at its own reading.
pub fn moments(project: Project, case: LoadCase, stage: Size) -> List<List<Placement>> {
  before = if stage == 0 { List<Placement>() } else { trucks_at(case, stage - 1) }
  after = trucks_at(case, stage)
  var found: List<List<Placement>> = [before]
  for index in max(before.size - 1, 0)..after.size {
    passed = before.get(index).map(halted => sampled_fronts(project, halted).size) else 0
    for front in sampled_fronts(project, after[index])[passed..] + [after[index].front] {
      found.push(after[..index] + [Placement { ..after[index], front }])
    }
  }

  found
}

// For each stage of each case, its rise at each section, where 1 is the whole target. That's 0 if
// the section has no target, or stays below its level read.
pub fn rises(project: Project, cases: [LoadCase]) -> List<List<List<F64>>> {
  var levels = project.sections.map(_ => 0.0)
  cases.map(case => List.filled_by(case.readings.size, stage => {
    var found = project.sections.map(_ => 0.0)
    for trucks in moments(project, case, stage) {
      for index, share in shares(project, trucks) {
        found[index] = max(found[index], share - levels[index])
      }
    }

    for index, share in shares(project, trucks_at(case, stage)) {
      levels[index] = max(levels[index], share)
    }

    found
  }))
}

// The margin is for the model's rounding, with targets of at least 100 kN·m.
const rise_margin = rounding / 100_000.0

pub fn is_steep(project: Project, stage_rises: [F64], margin: F64 = rise_margin) -> Bool {
  stage_rises.any(rise => rise > F64(project.stage_rise) / 100.0 + margin)
}

// The rules for halts that these cases break.
pub fn staging_faults(project: Project, cases: [LoadCase]) -> List<Text> {
  var found = List<Text>()
  for index, stages in rises(project, cases) {
    case = cases[index]
    for stage, reading in case.readings {
      trucks = trucks_at(case, stage)
      is_halt = trucks != case.arrivals[..trucks.size]
      halts_before = case.readings[..stage].count(other => other.arrival == reading.arrival)
      if is_halt and not may_stand(project, trucks) { found.push("halts where it can't park") }
      if is_halt and halts_before >= 20 { found.push("too many halts") }
      if is_halt and not is_needed(project, cases, index, stage) { found.push("needless halt") }
      if is_steep(project, stages[stage])
          and halts_before < 20
          and could_halt(project, case, stage) {
        found.push("needlessly steep")
      }
    }
  }

  found
}

// Whether the last of these trucks may stand where it is.
fn may_stand(project: Project, trucks: [Placement]) -> Bool {
  last = trucks[trucks.size - 1]
  is_on_a_mark(project, last)
    and has_a_way_on(project, last)
    and not is_in_a_block(project, last)
    and usage(project, trucks, checked_places(project)) <= 1.0
}

// Whether some stage would be steep, or steeper, without this reading.
fn is_needed(project: Project, cases: [LoadCase], index: Size, stage: Size) -> Bool {
  var without: List<LoadCase> = cases
  _ = without[index].readings.remove(stage)
  after = rises(project, without)
  is_steep(project, after[index][stage], margin: -rise_margin)
    or count_steep(project, after) > count_steep(project, rises(project, cases))
}

pub fn count_steep(project: Project, all: [List<List<F64>>]) -> Int {
  all.sum(stages => stages.count(stage => is_steep(project, stage)))
}

// Whether a stage passes any place where its last truck could have stood for a reading.
fn could_halt(project: Project, case: LoadCase, stage: Size) -> Bool {
  var trucks = trucks_at(case, stage)
  last = trucks.size - 1
  before = if stage == 0 { List<Placement>() } else { trucks_at(case, stage - 1) }
  length = supports(project.spans)[project.spans.size]
  from = before.get(last).map(halted => Int(halted.front))
    else if trucks[last].end is :left { 0 } else { length }
  to = Int(trucks[last].front)
  for front in min(from, to) + 1..max(from, to) {
    trucks[last].front = front
    if may_stand(project, trucks) { return true }
  }

  false
}

// How much of each section's target these trucks give it.
fn shares(project: Project, trucks: [Placement]) -> List<F64> {
  all = bendings(project, trucks, project.sections.map(section => section.at.units))
  List.filled_by(all.size, index => {
    section = project.sections[index]
    share = all[index] / (1000.0 * F64(section.target else return 0.0))
    if section.sense is :sagging { share } else { -share }
  })
}

fn has_a_way_on(project: Project, next: Placement) -> Bool {
  length = supports(project.spans)[project.spans.size]
  project.trucks.has(next.truck)
    and next.lane < project.lanes
    and (project.access is :both or project.access.name == next.end.name)
    and axle_loads(next).any(axle => axle.at > 0)
    and axle_loads(next).any(axle => axle.at < length)
}

fn is_on_a_mark(project: Project, parked: Placement) -> Bool {
  cents = parked.front.abs() % 100
  match project.marks {
    :off => true
    :every_25_cm => cents is 0 | 25 | 50 | 75
    :every_50_cm => cents is 0 | 50
    :every_metre => cents == 0
  }
}

// Where a truck's nose and tail are.
fn bumpers(parked: Placement) -> List<Int> {
  axles = axle_loads(parked)
  forward = if parked.end is :left { 1 } else { -1 }
  [
    axles[0].at + forward * parked.truck.front_overhang.units,
    axles[axles.size - 1].at - forward * parked.truck.rear_overhang.units,
  ]
}

// How near a bumper comes to a place, as it drives in from far beyond its abutment.
fn nearest_approach(next: Placement, bumper: Int, place: Int) -> Int {
  max(0, if next.end is :left { place - bumper } else { bumper - place })
}

fn crowds(project: Project, next: Placement, other: Placement) -> Bool {
  next.lane == other.lane and bumpers(next).any(mine => {
    bumpers(other).any(theirs => nearest_approach(next, mine, theirs) < project.gap.units)
  })
}

fn is_in_a_block(project: Project, next: Placement) -> Bool {
  ends = bumpers(next)
  project.blocks.any(block => {
    edges = [block.from.units, block.to.units]
    reaches_it = ends.any(bumper => edges.any(edge => nearest_approach(next, bumper, edge) == 0))
    is_to_one_side = ends.all(bumper => edges.all(edge => bumper < edge))
      or ends.all(bumper => edges.all(edge => bumper > edge))
    (block.lane else next.lane) == next.lane
      and (not is_to_one_side or (reaches_it and not block.can_cross))
  })
}
