// Decides whether one more truck may drive on. The spec functions say what the engineer is
// promised, and are kept apart from the code that's proved to agree with them.
import ./placement { Placement, bending_under, front_after }
import ./project { Name, Sense }
import ./site { Check, Site }

pub type Refusal =
  | not_in_fleet
  | no_such_lane
  | end_closed
  | off_deck
  | blocked
  | already_on
  | too_close(other: Name)
  | overload(at: Int, sense: Sense)

pub spec fn is_within(check: Check, bending: Int) -> Bool {
  -check.hogging_limit <= bending <= check.sagging_limit
}

pub spec fn is_within_after(
  site: Site,
  check: Check,
  parked: [Placement],
  next: Placement,
  steps: Int,
) -> Bool {
  front = front_after(next.end, steps * site.project.sample_step.units, site.project.length())
  moving = check.line.bending(next.truck, next.end, front)
  is_within(check, bending_under(check.line, parked) + moving)
}

// The limits hold with the truck at every whole number of steps past its abutment, and parked.
pub spec fn keeps_limit(site: Site, check: Check, parked: [Placement], next: Placement) -> Bool {
  samples = next.travel(site.project.length()).ceil_div(site.project.sample_step.units)
  (every steps in 0..samples { is_within_after(site, check, parked, next, steps) })
    and parked.size < Size.max_items()  // A proof's lists have no limit, so it has to be told.
    and is_within(check, bending_under(check.line, parked + [next]))
}

pub spec fn has_room(site: Site, parked: [Placement], next: Placement) -> Bool {
  project = site.project
  project.trucks.has(next.truck)
    and next.lane < project.lanes
    and project.access.allows(next.end)
    and next.footprint().is_on_deck(project.length())
    and (every block in project.blocks { not next.footprint().is_barred_by(block) })
    and every other in parked {
      other.truck.id != next.truck.id
        and next.footprint().stays_clear_of(other.footprint(), project.gap.units)
    }
}

pub spec fn may_drive_on(site: Site, parked: [Placement], next: Placement) -> Bool {
  has_room(site, parked, next)
    and every check in site.checks { keeps_limit(site, check, parked, next) }
}

// Says why `next` can't join the trucks that are parked, or returns none if it can.
pub fn refusal(site: Site, parked: [Placement], next: Placement) -> Refusal? {
  claim (result is none) == may_drive_on(site, parked, next)

  if lack_of_room(site, parked, next) is some(reason) { return reason }
  for check in site.checks {
    if overload(site, check, parked, next) is some(sense) { return :overload(check.at(), sense) }
  }

  none
}

pub fn lack_of_room(site: Site, parked: [Placement], next: Placement) -> Refusal? {
  claim (result is none) == has_room(site, parked, next)

  project = site.project
  footprint = next.footprint()
  if not project.trucks.has(next.truck) { return :not_in_fleet }
  if next.lane >= project.lanes { return :no_such_lane }
  if not project.access.allows(next.end) { return :end_closed }
  if not footprint.is_on_deck(project.length()) { return :off_deck }
  if project.blocks.any(block => footprint.is_barred_by(block)) { return :blocked }
  for other in parked {
    if other.truck.id == next.truck.id { return :already_on }
    if not footprint.stays_clear_of(other.footprint(), project.gap.units) {
      return :too_close(other.truck.name)
    }
  }

  none
}

fn overload(site: Site, check: Check, parked: [Placement], next: Placement) -> Sense? {
  claim (result is none) == keeps_limit(site, check, parked, next)

  length = site.project.length()
  standing = bending_under(check.line, parked)
  step = site.project.sample_step.units
  for steps in 0..next.travel(length).ceil_div(step) {
    invariant every earlier in 0..steps { is_within_after(site, check, parked, next, earlier) }

    moving = check.line.bending(next.truck, next.end, front_after(next.end, steps * step, length))
    if exceeded(check, standing + moving) is some(sense) { return sense }
  }

  exceeded(check, bending_under(check.line, parked + [next]))
}

// Which of the check's limits this bending is beyond, if either.
pub fn exceeded(check: Check, bending: Int) -> Sense? {
  if bending > check.sagging_limit { return :sagging }
  if bending < -check.hogging_limit { return :hogging }
  none
}
