// Says again that no plan overloads the deck, in terms of the project as the engineer entered it.
// The rules share their helpers with the code that checks them, so this has its own definitions of
// a checked section, a limit and a sampled position. Keep them apart. Only the bending is the
// model's, and `Influence.bending` and `bending_under` have claims of their own.
import ./harms
import ./placement { Placement, bending_under }
import ./plan { LoadCase, Plan }
import ./project { Project }
import ./rules
import ./sampling
import ./site { Check, Site, keeps_limits }

pub proof fn sections_and_tenth_points_are_checked(site: Site, at: Int) {
  require is_section_or_tenth_point(site.project, at)
  claim any check in site.checks { check.line.section == at }
}

pub proof fn no_stage_exceeds_an_entered_limit(plan: Plan, case: LoadCase, stage: Size) {
  require plan.cases.has(case), stage < case.readings.size
  claim every check in plan.site.checks {
    is_bearable(plan.site.project, check.line.section, bending_under(check.line, case.stage(stage)))
  }

  limits_agree(plan.site)
}

// The earlier trucks have parked, and `passing` is the next one on its way.
pub proof fn no_drive_exceeds_an_entered_limit(
  plan: Plan,
  case: LoadCase,
  arrival: Size,
  passing: Placement,
) {
  require plan.cases.has(case), arrival < case.arrivals.size
  require is_driving_on(plan.site.project, passing, case.arrivals[arrival])
  require is_at_a_step(plan.site.project, passing)
    or has_an_axle_on_a_section(plan.site.project, passing)
  claim every check in plan.site.checks {
    standing = bending_under(check.line, case.arrivals[..arrival])
    moving = check.line.bending(passing.truck, passing.end, passing.front)
    is_bearable(plan.site.project, check.line.section, standing + moving)
  }

  // This position is one of those that were checked.
  spec project = plan.site.project
  spec parked = case.arrivals[..arrival]
  spec travel = passing.travel(project.length())
  prove sampling.is_sampled(plan.site, passing.truck, passing.end, travel)
  prove rules.may_drive_on(plan.site, parked, case.arrivals[arrival])
  prove every check in plan.site.checks {
    rules.is_within_after(plan.site, check, parked, case.arrivals[arrival], travel)
  }

  limits_agree(plan.site)
}

spec fn span_start(project: Project, index: Int) -> Int {
  project.spans[..index].sum(span => span.length.units)
}

spec fn is_section_or_tenth_point(project: Project, at: Int) -> Bool {
  (any section in project.sections { at == section.at.units }) or any index, span in project.spans {
    any tenth in 0..=10 {
      at == span_start(project, index) + span.length.units * tenth / 10
    }
  }
}

// The same truck has reached its abutment, and is short of where it parks.
spec fn is_driving_on(project: Project, passing: Placement, parked: Placement) -> Bool {
  identical(passing, Placement { ..parked, front: passing.front })
    and if parked.end is :left {
      0 <= passing.front < parked.front
    } else {
      parked.front < passing.front <= span_start(project, project.spans.size)
    }
}

// Its front axle is a whole number of steps from its abutment.
spec fn is_at_a_step(project: Project, passing: Placement) -> Bool {
  right_abutment = span_start(project, project.spans.size)
  driven = if passing.end is :left { passing.front } else { right_abutment - passing.front }
  driven % project.sample_step.units == 0
}

spec fn has_an_axle_on_a_section(project: Project, passing: Placement) -> Bool {
  any axle in 0..=passing.truck.rear_axles.size {
    is_section_or_tenth_point(project, harms.axle_at(passing, axle))
  }
}

// Whether a bending in N·m is within every limit in kN·m that was entered for this place.
spec fn is_bearable(project: Project, at: Int, bending: Int) -> Bool {
  spans_bear_it = every index, span in project.spans {
    if 0 <= at - span_start(project, index) <= span.length.units {
      -span.hogging_limit * 1000 <= bending <= span.sagging_limit * 1000
    }
  }

  spans_bear_it and every section in project.sections {
    if section.at.units == at {
      (if section.sagging_limit is some(limit) { bending <= limit * 1000 })
        and (if section.hogging_limit is some(limit) { -bending <= limit * 1000 })
    }
  }
}

proof fn limits_agree(site: Site) {
  claim every check in site.checks {
    every bending: Int {
      if rules.is_within(check, bending) { is_bearable(site.project, check.line.section, bending) }
    }
  }
}
