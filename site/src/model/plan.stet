// A plan can only hold load cases that keep the rules, so the search that proposes them needs no
// proof of its own.
import ./placement { Placement }
import ./project { Id }
import ./rules { Refusal, may_drive_on }
import ./site { Site }

// Trucks drive on to an empty deck one at a time, in the order of `arrivals`. Each stage is a pause
// for readings, when as many of them as its size have parked. `goals` are the sections that it's
// for.
pub data LoadCase { goals: List<Id>, arrivals: List<Placement>, stage_sizes: List<Size> }
  where stage_sizes.all(size => size <= arrivals.size)

pub spec fn LoadCase.is_staged(self) -> Bool {
  not @arrivals.is_empty() and stages_grow_to(@stage_sizes, @arrivals.size)
}

// Every stage adds a truck, and the last has them all.
pub spec fn stages_grow_to(sizes: [Size], trucks: Int) -> Bool {
  (every stage, size in sizes {
    size > 0 and every earlier in 0..stage { sizes[earlier] < size }
  }) and (sizes.last() else 0) == trucks
}

// The trucks that are on the deck at a stage.
pub fn LoadCase.stage(self, index: Size) -> [Placement] { @arrivals[..@stage_sizes[index]] }

// The trucks that drive on in a stage.
pub fn LoadCase.newcomers(self, index: Size) -> [Placement] {
  claim if @is_staged() { not result.is_empty() }
  claim @stage(index) == if index == 0 { result } else { @stage(index - 1) + result }

  @stage(index)[if index == 0 { 0 } else { @stage_sizes[index - 1] }..]
}

pub fn LoadCase.stages_before(self, index: Size) -> List<List<Placement>> {
  List.filled_by(index, earlier => @stage(earlier))
}

// The stage in which a truck drives on.
pub fn LoadCase.stage_of(self, arrival: Size) -> Size {
  claim if @is_staged() and arrival < @arrivals.size {
    result < @stage_sizes.size
      and arrival < @stage_sizes[result]
      and (result == 0 or @stage_sizes[result - 1] <= arrival)
  }

  @stage_sizes.count(size => size <= arrival)
}

pub data Refused { arrival: Size, reason: Refusal }

pub spec fn is_allowed(site: Site, arrivals: [Placement]) -> Bool {
  every index in 0..arrivals.size { may_drive_on(site, arrivals[..index], arrivals[index]) }
}

pub type Plan { pub readonly site: Site, pub readonly cases: List<LoadCase> }
  claim every case in @cases { is_allowed(@site, case.arrivals) }
  claim every case in @cases { case.is_staged() }

pub fn Plan.new(take site: Site) -> Plan {
  claim identical(result.site, site) and result.cases.is_empty()

  Plan { site, cases: [] }
}

pub fn Plan.add(edit self, case: LoadCase) fails Refused {
  proved require case.is_staged()
  claim identical(@site, old @site)
  claim succeeds == is_allowed(@site, case.arrivals)
  claim if succeeds { @cases == old @cases + [case] } else { @cases == old @cases }

  if first_refused(@site, case.arrivals) is some(refused) { fail refused }
  @cases.push(case)
}

pub fn first_refused(site: Site, arrivals: [Placement]) -> Refused? {
  claim (result is none) == is_allowed(site, arrivals)

  for arrival in 0..arrivals.size {
    if rules.refusal(site, arrivals[..arrival], arrivals[arrival]) is some(reason) {
      return Refused { arrival, reason }
    }
  }

  none
}
