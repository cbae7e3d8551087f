// Making and finding pins.
import ./marks { Marks }
import ./placement { Front, Placement }
import ./project { End, Id, Metres, Pin, Project, Truck }
import ./rules
import ./site { Site }

pub fn pin_for(section: Id, parked: Placement) -> Pin {
  Pin {
    section,
    truck: parked.truck.id,
    lane: parked.lane,
    end: parked.end,
    front: Metres.units(parked.front),
  }
}

pub fn placement_of(pin: Pin, truck: Truck) -> Placement {
  Placement { truck, lane: pin.lane, end: pin.end, front: pin.front.units }
}

// A pinned truck parks at the mark nearest its pin, which keeps the position that it was given.
pub fn at_mark(pinned: Placement, marks: Marks) -> Placement {
  Placement { ..pinned, front: marks.nearest(pinned.front, pinned.end) }
}

// Whether a pin would be for the same bridge, truck and section in both projects.
pub fn is_same_test(one: Project, other: Project) -> Bool {
  one.name == other.name
    and one.trucks.map(truck => (truck.id, truck.name))
      == other.trucks.map(truck => (truck.id, truck.name))
    and one.sections.map(section => (section.id, section.at))
      == other.sections.map(section => (section.id, section.at))
}

pub fn find(project: Project, section: Id, truck: Id) -> Pin? {
  project.pins.first_where(pin => pin.section == section and pin.truck == truck)
}

pub fn unpin(edit project: Project, section: Id, truck: Id) {
  project.pins.retain(pin => pin.section != section or pin.truck != truck)
}

// The newest pin goes last, so it's the one that gives way in a clash.
pub fn set(edit project: Project, pin: Pin) {
  unpin(edit project, pin.section, pin.truck)
  project.pins.push(pin)
}

// The same stretch of lane between its outer axles, with the truck coming from this end.
pub fn facing(parked: Placement, end: End) -> Placement {
  front = if end == parked.end { parked.front } else { parked.last_axle() }
  Placement {
    ..parked,
    end,
    front: front.clamp(placement.leftmost_front, placement.rightmost_front),
  }
}

// Moves a truck along to the nearest mark, but not so far that its last axle leaves the deck.
pub fn moved_to(parked: Placement, front: Int, deck_length: Int, marks: Marks) -> Placement {
  (length, spacing) = (parked.truck.length(), marks.spacing)
  (low, high) = if parked.end is :left { (0, deck_length + length) } else { (-length, deck_length) }

  // The search may use any mark that's on the deck, however near to its end.
  margin = if marks is :off { 25 } else { 1 }
  (first, last) = ((low + margin).ceil_div(spacing), (high - margin).floor_div(spacing))
  Placement {
    ..parked,
    front: marks.nearest(front, parked.end).clamp(first * spacing, last * spacing),
  }
}

// The place whose front axle is nearest to `at`, where a truck has room beside those that are
// there. Ties go to the left, then to the first lane, and then to the left end.
pub fn free_place(site: Site, others: [Placement], truck: Truck, at: Int) -> Placement? {
  claim if result is some(found) { found.truck == truck and fits(site, others, found) }
  claim every place: Placement {
    if identical(place.truck, truck) and fits(site, others, place) {
      result is some(found) and (found.front - at).abs() <= (place.front - at).abs()
    }
  }

  places = stopping_places(site.project, truck)
  prove every place: Placement {
    if identical(place.truck, truck) and fits(site, others, place) { places.has(place.front) }
  }

  fronts = places.sorted_by(each => (each - at).abs())
  for index, front in fronts {
    invariant every place: Placement {
      if identical(place.truck, truck) and fits(site, others, place) {
        any later in index..fronts.size { fronts[later] == place.front }
      }
    }

    if free_lane(site, others, truck, front) is some(found) { return found }
  }

  none
}

// From left to right, the marks or centimetres at which a front axle may leave its truck on the
// deck.
fn stopping_places(project: Project, truck: Truck) -> List<Int> {
  spec reach = truck.length()
  claim every front: Int {
    result.has(front) == (-reach <= front < project.length() + reach and project.marks.has(front))
  }

  (low, high) = (-truck.length(), project.length() + truck.length())
  all = List.filled_by(high - low, index => low + index)
  prove every front in low..high { all[front - low] == front }
  all.filter(front => project.marks.has(front))
}

// The first lane and end that have room for a truck with its front axle here.
fn free_lane(site: Site, others: [Placement], truck: Truck, front: Front) -> Placement? {
  claim match result {
    some(found) => found.truck == truck and found.front == front and fits(site, others, found)
    none => every place: Placement {
      not (identical(place.truck, truck) and place.front == front and fits(site, others, place))
    }
  }

  for lane in 0..site.project.lanes {
    for end in End.all {
      candidate = Placement { truck: copy truck, lane, end, front }
      if clash(site, others, candidate) is none { return candidate }
    }
  }

  none
}

spec fn fits(site: Site, others: [Placement], next: Placement) -> Bool {
  rules.has_room(site, [], next) and every other in others {
    rules.has_room(site, [next], other) or rules.has_room(site, [other], next)
  }
}

// Why there's no room for `next` among these trucks, in whichever order they drive on.
pub fn clash(site: Site, others: [Placement], next: Placement) -> rules.Refusal? {
  claim (result is none) == fits(site, others, next)

  if rules.lack_of_room(site, [], next) is some(reason) { return reason }
  for other in others {
    if rules.lack_of_room(site, [copy next], other) is none { continue }
    if rules.lack_of_room(site, [copy other], next) is some(reason) { return reason }
  }

  none
}
