// A project, with the sections at which its bending is checked.
import ./beam { Influence }
import ./project { Project, Section, Sense, Span, support_at }

// Limits are entered in kN·m, and bending is worked out in N·m.
pub const per_kilo = 1000

// This is only left in force at a section that's off the deck, which never bends.
const no_limit = 1_000_000 * per_kilo

// A checked section. Both limits are sizes, in N·m.
pub data Check { line: Influence, sagging_limit: Int, hogging_limit: Int }

pub fn Check.at(self) -> Int { @line.section }

pub fn Check.limit(self, sense: Sense) -> Int {
  if sense is :sagging { @sagging_limit } else { @hogging_limit }
}

pub type Site { pub readonly project: Project, pub readonly checks: List<Check> }
  // Each of the engineer's sections is checked, and so is every tenth point of every span.
  claim every section in @project.sections {
    any check in @checks { check.at() == section.at.units }
  }
  claim every index in 0..@project.spans.size {
    every tenth in 0..=10 {
      any check in @checks { check.at() == tenth_point(@project.spans, index, tenth) }
    }
  }
  claim every check in @checks { keeps_limits(@project, check) }
  claim every check in @checks { has_entered_limits(@project, check) }
  claim every check in @checks { identical(check.line, Influence(@project.spans, check.at())) }

// No limit that was entered for this place is tighter than the check's. A pier is in both its
// spans.
pub spec fn keeps_limits(project: Project, check: Check) -> Bool {
  keeps_spans = every index, span in project.spans {
    if support_at(project.spans, index) <= check.at() <= support_at(project.spans, index + 1) {
      0 < check.sagging_limit <= span.sagging_limit * 1000
        and 0 < check.hogging_limit <= span.hogging_limit * 1000
    }
  }

  keeps_sections = every section in project.sections {
    if section.at.units == check.at() {
      (if section.sagging_limit is some(limit) { check.sagging_limit <= limit * 1000 })
        and (if section.hogging_limit is some(limit) { check.hogging_limit <= limit * 1000 })
    }
  }

  keeps_spans and keeps_sections and check.sagging_limit > 0 and check.hogging_limit > 0
}

// Each of the check's limits is one that was entered for this place, and so is no tighter than the
// engineer asked, or else it's the largest that can be entered.
spec fn has_entered_limits(project: Project, check: Check) -> Bool {
  is_entered(project, check.at(), :sagging, check.sagging_limit)
    and is_entered(project, check.at(), :hogging, check.hogging_limit)
}

spec fn is_entered(project: Project, at: Int, sense: Sense, limit: Int) -> Bool {
  is_a_spans = any index, span in project.spans {
    support_at(project.spans, index) <= at <= support_at(project.spans, index + 1)
      and limit == 1000 * if sense is :sagging { span.sagging_limit } else { span.hogging_limit }
  }

  is_a_sections = any section in project.sections {
    section.at.units == at
      and (if sense is :sagging { section.sagging_limit } else { section.hogging_limit })
        is some(own)
      and limit == 1000 * own
  }

  is_a_spans or is_a_sections or limit == 1_000_000_000
}

pub fn Site.new(project: Project) -> Site {
  claim identical(result.project, project)

  Site { project, checks: checked_places(project).map(at => check_at(project, at)) }
}

fn tenth_point(spans: [Span], index: Size, tenth: Int) -> Int {
  support_at(spans, index) + spans[index].length.units * tenth / 10
}

// From left to right, with no repeats.
fn checked_places(project: Project) -> List<Int> {
  claim every section in project.sections { result.has(section.at.units) }
  claim every index in 0..project.spans.size {
    every tenth in 0..=10 { result.has(tenth_point(project.spans, index, tenth)) }
  }

  var places = project.sections.map(section => section.at.units)
  for index in 0..project.spans.size {
    invariant every done in 0..index {
      every tenth in 0..=10 { places.has(tenth_point(project.spans, done, tenth)) }
    }

    places += tenth_points(project.spans, index)
  }

  without_repeats(places).sorted()
}

fn tenth_points(spans: [Span], index: Size) -> List<Int> {
  claim result.size == 11
    and every tenth in 0..=10 { result[tenth] == tenth_point(spans, index, tenth) }

  List.filled_by(11, tenth => tenth_point(spans, index, tenth))
}

fn without_repeats(places: [Int]) -> List<Int> {
  claim every at in places { result.has(at) }

  var kept = List<Int>()
  for at in places {
    if not kept.has(at) { kept.push(at) }
  }

  kept
}

// The check for any place, with the tightest of the limits that apply there.
pub fn check_at(project: Project, at: Int) -> Check {
  claim result.at() == at and keeps_limits(project, result) and has_entered_limits(project, result)
  claim identical(result.line, Influence(project.spans, at))

  var sagging_limit = no_limit, hogging_limit = no_limit
  for index, span in project.spans {
    if at < support_at(project.spans, index) or at > support_at(project.spans, index + 1) {
      continue
    }

    sagging_limit = min(sagging_limit, span.sagging_limit * per_kilo)
    hogging_limit = min(hogging_limit, span.hogging_limit * per_kilo)
  }

  for section in project.sections {
    if section.at.units != at { continue }
    if section.sagging_limit is some(limit) { sagging_limit = min(sagging_limit, limit * per_kilo) }
    if section.hogging_limit is some(limit) { hogging_limit = min(hogging_limit, limit * per_kilo) }
  }

  Check { line: Influence(project.spans, at), sagging_limit, hogging_limit }
}
