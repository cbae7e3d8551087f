// Finds an arrangement around the trucks that the engineer has pinned.
import random
import ../model/pinning
import ../model/placement { Placement }
import ../model/plan
import ../model/project { Pin, Project }
import ../model/room
import ../model/rules { Refusal }
import ../model/site { Site }
import ./anneal { Draft, anneal }
import ./catalog { Catalog, Choice }
import ./rating { Goal, rate }

// A pin that the plan can't honour.
pub data BrokenPin { pin: Pin, reason: Refusal }

data Held { pin: Pin, placement: Placement }

// A pin that would break a rule is added to `broken`, and its truck is free to go elsewhere.
pub fn solve(
  edit catalog: Catalog,
  goal: Goal,
  edit broken: List<BrokenPin>,
  rng: random.Rng,
) -> Draft {
  var pins = catalog.site.project.pins.filter(pin => pin.section == goal.section)
  loop {
    // This starts afresh each time, since a pin that's given up may make room for a newer one.
    (held, crowded) = pins_with_room(catalog.site, pins)
    choices = held.map(each => catalog.add_pin(each.placement))
    if arrange(catalog, goal, choices, rng) is some(draft) {
      broken += crowded
      return draft
    }

    index = first_too_many(catalog, goal, choices, rng)
    reason = overload(catalog.site, held[..index + 1].map(each => each.placement))
      else panic("pins that are safe by themselves are an arrangement")
    broken.push(BrokenPin { pin: held[index].pin, reason })
    pins.retain(pin => pin != held[index].pin)
  }
}

// Every try starts from the same numbers, so the same pins always give the same answer, whichever
// others were tried first.
fn arrange(catalog: Catalog, goal: Goal, pinned: [Choice], rng: random.Rng) -> Draft? {
  var numbers = copy rng
  anneal(catalog, [goal], in_driving_order(catalog, pinned), edit numbers)
}

// Whether `pin` may be what keeps out one of the unused pins. Only a search can tell for sure,
// since that one may need another order, or a free truck to balance it.
pub fn may_keep_out(project: Project, pin: Pin, unused: [BrokenPin]) -> Bool {
  newer = project.pins[(project.pins.find(pin) else panic("it's one of the project's")) + 1..]
  unused.any(broken => {
    broken.pin.section == pin.section and newer.has(broken.pin) and match broken.reason {
      :overload(_, _) => true
      :too_close(name) => project.trucks.any(truck => truck.id == pin.truck and truck.name == name)
      else => false
    }
  })
}

// Says why each of the project's pins that isn't among `places` can't be used. Returns none if one
// of them is safe with just the older ones, furthest first.
pub fn explain_unused(site: Site, places: [Pin]) -> List<BrokenPin>? {
  var used = List<Held>(), broken = List<BrokenPin>()
  for pin in site.project.pins {
    truck = try site.project.trucks.first_where(each => each.id == pin.truck)
    placement = pinning.at_mark(pinning.placement_of(pin, truck), site.project.marks)
    if places.has(pinning.pin_for(pin.section, placement)) {
      used.push(Held { pin, placement })
      continue
    }

    older = used.filter(each => each.pin.section == pin.section).map(each => each.placement)
    reason = room.clash(site, older, placement) else try overload(site, older + [placement])
    broken.push(BrokenPin { pin, reason })
  }

  broken
}

// The pins that have room, oldest first, and the rest. Of two that clash, the older one is kept.
fn pins_with_room(site: Site, pins: [Pin]) -> (List<Held>, List<BrokenPin>) {
  var held = List<Held>(), crowded = List<BrokenPin>()
  for pin in pins {
    truck = site.project.trucks.first_where(each => each.id == pin.truck) else continue
    placement = pinning.at_mark(pinning.placement_of(pin, truck), site.project.marks)
    match room.clash(site, held.map(each => each.placement), placement) {
      some(reason) => crowded.push(BrokenPin { pin, reason })
      none => held.push(Held { pin, placement })
    }
  }

  (held, crowded)
}

fn in_driving_order(catalog: Catalog, choices: [Choice]) -> List<Choice> {
  choices.sorted_by(choice => turn(catalog.site, catalog.placement(choice)))
}

// Trucks can't overtake, so the one that goes furthest goes first.
fn turn(site: Site, parked: Placement) -> Int { -parked.travel(site.project.length()) }

// Of pins that overload the deck, as many of the oldest are kept as can be used together. This is
// the index of the next one.
fn first_too_many(catalog: Catalog, goal: Goal, pinned: [Choice], rng: random.Rng) -> Size {
  var usable: Size = pinned.size - 1
  while not rate(catalog, [], in_driving_order(catalog, pinned[..usable])).is_safe() { usable -= 1 }

  // More of them may be safe in another order, or with a free truck to balance them.
  while usable + 1 < pinned.size and arrange(catalog, goal, pinned[..usable + 1], rng) is not none {
    usable += 1
  }

  usable
}

// Why these pinned trucks, which all have room, can't drive on by themselves.
fn overload(site: Site, pinned: [Placement]) -> Refusal? {
  plan.first_refused(site, pinned.sorted_by(parked => turn(site, parked)))?.reason
}
