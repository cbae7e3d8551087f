// Whether there's room for one more truck beside others, and the nearest place where there is.
import ./placement { Front, Placement }
import ./project { End, Project, Truck }
import ./rules
import ./site { Site }

// The place whose front axle is nearest to `at`, where a truck has room beside those that are
// there. Ties go to the left, then to the first lane, and then to the left end.
pub fn free_place(site: Site, others: [Placement], truck: Truck, at: Int) -> Placement? {
  claim if result is some(found) { found.truck == truck and fits(site, others, found) }
  claim every place: Placement {
    if identical(place.truck, truck) and fits(site, others, place) {
      result is some(found) and (found.front - at).abs() <= (place.front - at).abs()
    }
  }

  places = stopping_places(site.project, truck)
  prove every place: Placement {
    if identical(place.truck, truck) and fits(site, others, place) { places.has(place.front) }
  }

  fronts = places.sorted_by(each => (each - at).abs())
  for index, front in fronts {
    invariant every place: Placement {
      if identical(place.truck, truck) and fits(site, others, place) {
        any later in index..fronts.size { fronts[later] == place.front }
      }
    }

    if free_lane(site, others, truck, front) is some(found) { return found }
  }

  none
}

// From left to right, the marks or centimetres at which a front axle may leave its truck on the
// deck.
fn stopping_places(project: Project, truck: Truck) -> List<Int> {
  spec reach = truck.length()
  claim every front: Int {
    result.has(front) == (-reach <= front < project.length() + reach and project.marks.has(front))
  }

  (low, high) = (-truck.length(), project.length() + truck.length())
  all = List.filled_by(high - low, index => low + index)
  prove every front in low..high { all[front - low] == front }
  all.filter(front => project.marks.has(front))
}

// The first lane and end that have room for a truck with its front axle here.
fn free_lane(site: Site, others: [Placement], truck: Truck, front: Front) -> Placement? {
  claim match result {
    some(found) => found.truck == truck and found.front == front and fits(site, others, found)
    none => every place: Placement {
      not (identical(place.truck, truck) and place.front == front and fits(site, others, place))
    }
  }

  for lane in 0..site.project.lanes {
    for end in End.all {
      candidate = Placement { truck: copy truck, lane, end, front }
      if clash(site, others, candidate) is none { return candidate }
    }
  }

  none
}

spec fn fits(site: Site, others: [Placement], next: Placement) -> Bool {
  rules.has_room(site, [], next) and every other in others {
    rules.has_room(site, [next], other) or rules.has_room(site, [other], next)
  }
}

// Why there's no room for `next` among these trucks, in whichever order they drive on.
pub fn clash(site: Site, others: [Placement], next: Placement) -> rules.Refusal? {
  claim (result is none) == fits(site, others, next)

  if rules.lack_of_room(site, [], next) is some(reason) { return reason }
  for other in others {
    if rules.lack_of_room(site, [copy next], other) is none { continue }
    if rules.lack_of_room(site, [copy other], next) is some(reason) { return reason }
  }

  none
}
