// Decides whether one more truck may drive on, or halt. The spec functions say what the engineer is
// promised, and are kept apart from the code that's proved to agree with them.
import ./placement { Placement, bending_under, front_after }
import ./project { Name, Sense }
import ./sampling { is_sampled }
import ./site { Check, Site }

pub type Refusal =
  | not_in_fleet
  | no_such_lane
  | end_closed
  | off_deck
  | between_marks
  | blocked
  | already_on
  | too_close(other: Name)
  | overload(at: Int, sense: Sense)

pub spec fn is_within(check: Check, bending: Int) -> Bool {
  -check.hogging_limit <= bending <= check.sagging_limit
}

pub spec fn is_within_after(
  site: Site,
  check: Check,
  parked: [Placement],
  next: Placement,
  travel: Int,
) -> Bool {
  front = front_after(next.end, travel, site.project.length())
  moving = check.line.bending(next.truck, next.end, front)
  is_within(check, bending_under(check.line, parked) + moving)
}

// The limits hold with the truck at every sampled position on its way, and parked.
pub spec fn keeps_limit(site: Site, check: Check, parked: [Placement], next: Placement) -> Bool {
  keeps_it_on_the_way = every travel in 0..next.travel(site.project.length()) {
    if is_sampled(site, next.truck, next.end, travel) {
      is_within_after(site, check, parked, next, travel)
    }
  }

  keeps_it_on_the_way
    and parked.size < Size.max_items()  // A proof's lists have no limit, so it has to be told.
    and is_within(check, bending_under(check.line, parked + [next]))
}

pub spec fn has_room(site: Site, parked: [Placement], next: Placement) -> Bool {
  project = site.project
  project.trucks.has(next.truck)
    and next.lane < project.lanes
    and project.access.allows(next.end)
    and next.is_on_deck(project.length())
    and project.marks.has(next.front)
    and (every block in project.blocks { not next.footprint().is_barred_by(block) })
    and every other in parked {
      other.truck.id != next.truck.id
        and next.footprint().stays_clear_of(other.footprint(), project.gap.units)
    }
}

pub spec fn may_drive_on(site: Site, parked: [Placement], next: Placement) -> Bool {
  has_room(site, parked, next)
    and every check in site.checks { keeps_limit(site, check, parked, next) }
}

// Whether `next` may stand here, leaving aside the bending on its way.
pub spec fn may_park(site: Site, parked: [Placement], next: Placement) -> Bool {
  has_room(site, parked, next)
    and parked.size < Size.max_items()
    and every check in site.checks { is_within(check, bending_under(check.line, parked + [next])) }
}

// Says why `next` can't join the trucks that are parked, or returns none if it can.
pub fn refusal(site: Site, parked: [Placement], next: Placement) -> Refusal? {
  claim (result is none) == may_drive_on(site, parked, next)

  if lack_of_room(site, parked, next) is some(reason) { return reason }
  travels = sampling.travels(site, next.truck, next.end, next.travel(site.project.length()))
  for check in site.checks {
    if overload(site, check, parked, next, travels) is some(sense) {
      return :overload(check.at(), sense)
    }
  }

  none
}

pub fn refusal_to_park(site: Site, parked: [Placement], next: Placement) -> Refusal? {
  claim (result is none) == may_park(site, parked, next)

  if lack_of_room(site, parked, next) is some(reason) { return reason }
  trucks = parked + [next]
  for check in site.checks {
    if exceeded(check, bending_under(check.line, trucks)) is some(sense) {
      return :overload(check.at(), sense)
    }
  }

  none
}

pub fn lack_of_room(site: Site, parked: [Placement], next: Placement) -> Refusal? {
  claim (result is none) == has_room(site, parked, next)

  project = site.project
  footprint = next.footprint()
  if not project.trucks.has(next.truck) { return :not_in_fleet }
  if next.lane >= project.lanes { return :no_such_lane }
  if not project.access.allows(next.end) { return :end_closed }
  if not next.is_on_deck(project.length()) { return :off_deck }
  if not project.marks.has(next.front) { return :between_marks }
  if project.blocks.any(block => footprint.is_barred_by(block)) { return :blocked }
  for other in parked {
    if other.truck.id == next.truck.id { return :already_on }
    if not footprint.stays_clear_of(other.footprint(), project.gap.units) {
      return :too_close(other.truck.name)
    }
  }

  none
}

// Which of the check's limits is first exceeded, with the truck at each of `travels` and parked.
fn overload(
  site: Site,
  check: Check,
  parked: [Placement],
  next: Placement,
  travels: [Int],
) -> Sense? {
  proved require every travel: Int {
    travels.has(travel)
      == (0 <= travel < next.travel(site.project.length())
        and is_sampled(site, next.truck, next.end, travel))
  }

  claim (result is none) == keeps_limit(site, check, parked, next)

  length = site.project.length()
  standing = bending_under(check.line, parked)
  for index, travel in travels {
    invariant every earlier in travels[..index] {
      is_within_after(site, check, parked, next, earlier)
    }

    moving = check.line.bending(next.truck, next.end, front_after(next.end, travel, length))
    if exceeded(check, standing + moving) is some(sense) { return sense }
  }

  exceeded(check, bending_under(check.line, parked + [next]))
}

// Which of the check's limits this bending is beyond, if either.
pub fn exceeded(check: Check, bending: Int) -> Sense? {
  if bending > check.sagging_limit { return :sagging }
  if bending < -check.hogging_limit { return :hogging }
  none
}
