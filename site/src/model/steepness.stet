// Says again what a stage's rise is, in the engineer's own terms, for the claims that none is
// understated. It has its own definitions of a level read and of what belongs to a stage, so keep
// them apart from the model's.
import ./beam { Influence }
import ./placement { bending_under }
import ./plan { LoadCase, Position }
import ./project { Project, Section }
import ./sampling
import ./site { Site }

// No target's section goes more than this percentage of its target above its level read. `earlier`
// are the cases before this one.
pub spec fn is_within_percent(
  site: Site,
  earlier: [LoadCase],
  case: LoadCase,
  stage: Int,
  percent: Int,
) -> Bool {
  every section in site.project.sections {
    if section.target is some(target) {
      rises_by_at_most(site, section, earlier, case, stage, percent * target * 10)
    }
  }
}

// `most` is in N·m.
pub spec fn rises_by_at_most(
  site: Site,
  section: Section,
  earlier: [LoadCase],
  case: LoadCase,
  stage: Int,
  most: Int,
) -> Bool {
  every at: Position {
    if is_checked_in_stage(site, case, stage, at) {
      was_read(
        site.project,
        section,
        earlier,
        case,
        stage,
        bending(site.project, section, case, at) - most,
      )
    }
  }
}

// Whether the level read is at least `level` as a stage begins.
pub spec fn was_read(
  project: Project,
  section: Section,
  earlier: [LoadCase],
  case: LoadCase,
  stage: Int,
  level: Int,
) -> Bool {
  level <= 0
    or (any other in earlier {
      any at in other.readings { level <= bending(project, section, other, at) }
    })
    or any before in 0..stage {
      level <= bending(project, section, case, case.readings[before])
    }
}

// In N·m, and in the target's sense.
pub spec fn bending(project: Project, section: Section, case: LoadCase, at: Position) -> Int {
  line = Influence(project.spans, section.at.units)
  latest = case.arrivals[at.arrival]
  total = bending_under(line, case.arrivals[..at.arrival])
    + line.bending(latest.truck, latest.end, at.front)
  if section.sense is :sagging { total } else { -total }
}

// It's past the reading before, and no further than the stage's own.
pub spec fn is_checked_in_stage(site: Site, case: LoadCase, stage: Int, at: Position) -> Bool {
  at.arrival < case.arrivals.size
    and not is_past(case, at, case.readings[stage])
    and (stage == 0 or is_past(case, at, case.readings[stage - 1]))
    and is_standing_or_sampled(site, case, at)
}

spec fn is_past(case: LoadCase, at: Position, other: Position) -> Bool {
  at.arrival > other.arrival
    or (at.arrival == other.arrival
      and if case.arrivals[at.arrival].end is :left {
        at.front > other.front
      } else {
        at.front < other.front
      })
}

pub spec fn is_standing_or_sampled(site: Site, case: LoadCase, at: Position) -> Bool {
  (next, length) = (case.arrivals[at.arrival], site.project.length())
  travel = if next.end is :left { at.front } else { length - at.front }
  at.front == next.front
    or case.readings.has(at)
    or (0 <= travel < next.travel(length)
      and sampling.is_sampled(site, next.truck, next.end, travel))
}
