// A plan can only hold load cases that keep the rules, so the search that proposes them needs no
// proof of its own.
import ./beam { Influence }
import ./placement { Front, Placement, bending_under }
import ./project { Id }
import ./rules { Refusal, may_drive_on, may_park }
import ./site { Site }

// For one truck, in one case.
pub const max_halts = 20

// How far a load case has got. The truck with this place in the order has its front axle at
// `front`, and those before it have parked.
pub data Position { arrival: Size, front: Front }

// Trucks drive on to an empty deck one at a time, in the order of `arrivals`, which are their final
// places. Each of the `readings` ends a stage, and is a halt if its truck has further to go.
// `section_ids` are the targets that the case is for. Its pins belong to the first.
pub data LoadCase { section_ids: List<Id>, arrivals: List<Placement>, readings: List<Position> }
  where readings.all(reading => reading.arrival < arrivals.size)

pub fn LoadCase.final_place(self, arrival: Size) -> Position {
  Position { arrival, front: @arrivals[arrival].front }
}

pub fn LoadCase.is_final(self, at: Position) -> Bool { at.front == @arrivals[at.arrival].front }

pub fn LoadCase.comes_before(self, one: Position, other: Position) -> Bool {
  if one.arrival != other.arrival { return one.arrival < other.arrival }
  if @arrivals[one.arrival].end is :left {
    one.front < other.front
  } else {
    one.front > other.front
  }
}

pub fn LoadCase.halts(self, arrival: Size) -> List<Position> {
  @readings.filter(reading => reading.arrival == arrival and not @is_final(reading))
}

// Each halt and final place, in order.
pub fn LoadCase.stops(self) -> List<Position> {
  claim every at in @readings { result.has(at) }
  claim every at in result {
    @readings.has(at) or (at.arrival < @arrivals.size and @is_final(at))
  }

  var found = List<Position>()
  for arrival in 0..@arrivals.size {
    invariant every at in @readings { at.arrival >= arrival or found.has(at) }

    found += @halts(arrival) + [@final_place(arrival)]
  }

  found
}

// Every stage adds a truck or moves one forward, and the last has them all in their final places.
pub fn LoadCase.is_staged(self) -> Bool {
  if @arrivals.is_empty() or @readings.last() != @final_place(@arrivals.size - 1) { return false }
  for stage, reading in @readings {
    if @comes_before(@final_place(reading.arrival), reading) { return false }
    if not @readings[..stage].all(earlier => @comes_before(earlier, reading)) { return false }
    if @halts(reading.arrival).size > max_halts { return false }
  }

  true
}

// The truck that came on last.
pub fn LoadCase.latest(self, at: Position) -> Placement {
  Placement { ..@arrivals[at.arrival], front: at.front }
}

// The trucks that are on the deck, in the order that they came on.
pub fn LoadCase.trucks_at(self, at: Position) -> List<Placement> {
  @arrivals[..at.arrival] + [@latest(at)]
}

// For each truck, the bending from those that have parked before it drives on, in N·m.
pub fn LoadCase.standing_bendings(self, line: Influence) -> List<Int> {
  List.filled_by(@arrivals.size, arrival => bending_under(line, @arrivals[..arrival]))
}

// The trucks that are on the deck at a stage's reading.
pub fn LoadCase.stage(self, index: Size) -> List<Placement> { @trucks_at(@readings[index]) }

// The trucks that drive on in a stage. There are none if it only moves one forward.
pub fn LoadCase.newcomers(self, index: Size) -> [Placement] {
  claim @arrivals[..=@readings[index].arrival]
    == if index == 0 { result } else { @arrivals[..=@readings[index - 1].arrival] + result }

  first = if index == 0 { 0 } else { @readings[index - 1].arrival + 1 }
  @arrivals[first..=@readings[index].arrival]
}

pub fn LoadCase.stages_before(self, index: Size) -> List<List<Placement>> {
  List.filled_by(index, earlier => @stage(earlier))
}

// The stage that gets to this position.
pub fn LoadCase.stage_of(self, at: Position) -> Size {
  claim if @is_staged()
      and at.arrival < @arrivals.size
      and not @comes_before(@final_place(at.arrival), at) {
    result < @readings.size
      and not @comes_before(@readings[result], at)
      and (result == 0 or @comes_before(@readings[result - 1], at))
  }

  @readings.partition_point(reading => @comes_before(reading, at))
}

pub data Refused { arrival: Size, reason: Refusal }

pub spec fn is_allowed(site: Site, arrivals: [Placement]) -> Bool {
  every index in 0..arrivals.size { may_drive_on(site, arrivals[..index], arrivals[index]) }
}

// A truck that halts is held to every rule of parking.
pub spec fn may_take_readings(site: Site, case: LoadCase) -> Bool {
  every at in case.readings { may_park(site, case.arrivals[..at.arrival], case.latest(at)) }
}

pub type Plan { pub readonly site: Site, pub readonly cases: List<LoadCase> }
  claim every case in @cases { is_allowed(@site, case.arrivals) }
  claim every case in @cases { may_take_readings(@site, case) }
  claim every case in @cases { case.is_staged() }

pub fn Plan.new(take site: Site) -> Plan {
  claim identical(result.site, site) and result.cases.is_empty()

  Plan { site, cases: [] }
}

pub fn Plan.add(edit self, case: LoadCase) fails Refused {
  require case.is_staged()
  claim identical(@site, old @site)
  claim succeeds == (is_allowed(@site, case.arrivals) and may_take_readings(@site, case))
  claim if succeeds { @cases == old @cases + [case] } else { @cases == old @cases }

  if first_refused(@site, case.arrivals) is some(refused) { fail refused }
  if first_refused_reading(@site, case) is some(refused) { fail refused }
  @cases.push(case)
}

fn first_refused_reading(site: Site, case: LoadCase) -> Refused? {
  claim (result is none) == may_take_readings(site, case)

  for at in case.readings {
    if rules.refusal_to_park(site, case.arrivals[..at.arrival], case.latest(at)) is some(reason) {
      return Refused { arrival: at.arrival, reason }
    }
  }

  none
}

pub fn first_refused(site: Site, arrivals: [Placement]) -> Refused? {
  claim (result is none) == is_allowed(site, arrivals)

  for arrival in 0..arrivals.size {
    if rules.refusal(site, arrivals[..arrival], arrivals[arrival]) is some(reason) {
      return Refused { arrival, reason }
    }
  }

  none
}
