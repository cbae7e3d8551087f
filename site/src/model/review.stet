// What each stage of a load case does to the deck, for the drawing and the field sheet.
import ./beam { Influence }
import ./rise { Rise }
import ./placement { Placement, bending_under }
import ./plan { LoadCase, Plan, Position }
import ./project { Project, Sense, support_at }
import ./rules
import ./site { Check, Site, check_at }
import ./steepness
import ./timeline

// The extremes of bending at a check while a stage's trucks drive on and park, in N·m.
pub data Swing { at: Int, lowest: Int, highest: Int }

// The share of a limit that's used, which is `used` out of `limit`. Both are sizes, in N·m.
pub data Usage { at: Int, sense: Sense, used: Int, limit: Int } where limit > 0

// `tightest` is the nearest that a checked section comes to a limit. `peak_over_limit` is the worst
// place between them that's beyond one as any of the stage's trucks halts or parks. `rise` is at
// the target's section where the stage is steepest.
pub data StageReview { swings: List<Swing>, tightest: Usage, peak_over_limit: Usage?, rise: Rise? }

pub fn Usage.new(check: Check, bending: Int) -> Usage {
  claim result.at == check.line.section and (result.sense is :hogging) == (bending < 0)

  spec limit = if bending < 0 { check.hogging_limit } else { check.sagging_limit }
  claim if limit > 0 {
    (result.percent() - 1) * limit < bending.abs() * 100 <= result.percent() * limit
  }

  claim if check.sagging_limit > 0 and check.hogging_limit > 0 {
    (result.percent() > 100) == not rules.is_within(check, bending)
  }

  sense = if bending < 0 { Sense.hogging } else { Sense.sagging }
  Usage { at: check.at(), sense, used: bending.abs(), limit: check.limit(sense) }
}

// It's rounded up, so that the margin is never overstated.
pub fn Usage.percent(self) -> Int { (@used * 100).ceil_div(@limit) }

fn Usage.is_more_than(self, other: Usage) -> Bool { @used * other.limit > other.used * @limit }

pub fn review_plan(plan: Plan) -> List<List<StageReview>> {
  // No stage is steeper than its review says.
  claim result.size == plan.cases.size and every index, case in plan.cases {
    result[index].size == case.readings.size and every stage, review in result[index] {
      steepness.is_within_percent(
        plan.site,
        plan.cases[..index],
        case,
        stage,
        review.rise?.percent() else 0,
      )
    }
  }

  // Wherever one of a stage's trucks halts or parks, no corner of the diagram is further over a
  // limit than the peak that its review reports.
  claim every index, case in plan.cases {
    every stage, review in result[index] {
      reports_every_peak(plan.site.project, case, stage, review.peak_over_limit)
    }
  }

  List.filled_by(
    plan.cases.size,
    index => review_stages(plan.site, plan.cases[..index], plan.cases[index]),
  )
}

spec fn reports_every_peak(project: Project, case: LoadCase, stage: Int, peak: Usage?) -> Bool {
  every stop in case.stops() {
    if case.stage_of(stop) == stage {
      every corner in corners(project, case.trucks_at(stop)) {
        check = check_at(project, corner.0)
        rules.is_within(check, corner.1)
          or (peak is some(worst) and Usage(check, corner.1).percent() <= worst.percent())
      }
    }
  }
}

// `earlier` are the cases that come before this one.
pub fn review_stages(site: Site, earlier: [LoadCase], case: LoadCase) -> List<StageReview> {
  film = timeline.frames(site, case)
  rises = rise.steepest(site, earlier, case)
  List.filled_by(case.readings.size, stage => {
    // A stage starts from the reading before it.
    drive = case.readings[max(stage - 1, 0)..stage]
      + film.filter(frame => frame.stage == stage).map(frame => frame.at)
    swings = site.checks.map(check => swing(check, case, drive))
    StageReview {
      swings,
      tightest: tightest(site, swings),
      peak_over_limit: worst_peak(site.project, case, stage),
      rise: rises[stage],
    }
  })
}

// Of checked sections that are equally near to a limit, this is the leftmost.
fn tightest(site: Site, swings: [Swing]) -> Usage {
  var nearest = Usage(site.checks[0], 0)
  for index, check in site.checks {
    for bending in [swings[index].lowest, swings[index].highest] {
      usage = Usage(check, bending)
      if usage.is_more_than(nearest) { nearest = usage }
    }
  }

  nearest
}

fn worst_peak(project: Project, case: LoadCase, stage: Size) -> Usage? {
  claim reports_every_peak(project, case, stage, result)

  var found = List<Usage>()
  stops = case.stops()
  for index, stop in stops {
    invariant every done in stops[..index] {
      if case.stage_of(done) == stage { has_every_peak(project, case.trucks_at(done), found) }
    }

    if case.stage_of(stop) == stage { found += peaks_over_limit(project, case.trucks_at(stop)) }
  }

  // Peaks that are shown as the same percentage are told apart to a millionth of their limits, and
  // after that the first is named.
  found.max_by(peak => (peak.percent(), peak.used * 1_000_000 / peak.limit))
}

spec fn has_every_peak(project: Project, trucks: [Placement], found: [Usage]) -> Bool {
  every corner in corners(project, trucks) {
    check = check_at(project, corner.0)
    rules.is_within(check, corner.1) or found.has(Usage(check, corner.1))
  }
}

// The corners that are beyond a limit.
fn peaks_over_limit(project: Project, trucks: [Placement]) -> List<Usage> {
  claim has_every_peak(project, trucks, result)

  corners(project, trucks).filter_map(((at, bending)) => {
    check = check_at(project, at)
    if rules.exceeded(check, bending) is none { none } else { Usage(check, bending) }
  })
}

fn swing(check: Check, case: LoadCase, drive: [Position]) -> Swing {
  standing = case.standing_bendings(check.line)
  var lowest = Int.max_value(), highest = Int.min_value()
  for at in drive {
    moving = case.arrivals[at.arrival]
    bending = standing[at.arrival] + check.line.bending(moving.truck, moving.end, at.front)
    (lowest, highest) = (min(lowest, bending), max(highest, bending))
  }

  Swing { at: check.at(), lowest, highest }
}

// Under axle loads the diagram is straight between supports and axles, so these corners are exact.
// Each is a place and its bending.
pub fn corners(project: Project, trucks: [Placement]) -> List<(Int, Int)> {
  var places = List.filled_by(project.spans.size + 1, support => support_at(project.spans, support))
  for parked in trucks {
    for offset in parked.truck.axle_offsets() {
      places.push(parked.front - parked.end.direction * offset)
    }
  }

  places.retain(at => 0 <= at <= project.length())
  places.sorted().map(at => (at, bending_under(Influence(project.spans, at), trucks)))
}
