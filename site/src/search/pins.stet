// Finds an arrangement around the trucks that the engineer has pinned.
import random
import ../model/pinning
import ../model/placement { Placement }
import ../model/plan
import ../model/project { Pin, Project }
import ../model/room
import ../model/rules { Refusal }
import ../model/site { Site }
import ./anneal { Draft, anneal }
import ./catalog { Catalog, Choice }
import ./rating { Goal, rate }

// A pin that the plan can't honour.
pub data BrokenPin { pin: Pin, reason: Refusal }

data PlacedPin { pin: Pin, placement: Placement }

fn PlacedPin.of(project: Project, pin: Pin) -> PlacedPin? {
  PlacedPin { pin, placement: try pinning.place_for(project, pin) }
}

// The trucks of the older pins that are in the same load case.
fn PlacedPin.rivals(self, older: [PlacedPin]) -> List<Placement> {
  older.filter(each => each.pin.section == @pin.section).map(each => each.placement)
}

// Why it has no room. Of two pins that clash, the older one is kept.
fn PlacedPin.clash(self, site: Site, older: [PlacedPin]) -> Refusal? {
  room.clash(site, @rivals(older), @placement)
}

// A pin that would break a rule is added to `broken`, and its truck is free to go elsewhere.
pub fn solve(
  edit catalog: Catalog,
  goal: Goal,
  edit broken: List<BrokenPin>,
  rng: random.Rng,
) -> Draft {
  var pins = catalog.site.project.pins.filter(pin => pin.section == goal.section)
  loop {
    // This starts afresh each time, since a pin that's given up may make room for a newer one.
    (placed, crowded) = pins_with_room(catalog.site, pins)
    choices = placed.map(each => catalog.add_pin(each.placement))
    if arrange(catalog, goal, choices, rng) is some(draft) {
      broken += crowded
      return draft
    }

    index = first_too_many(catalog, goal, choices, rng)
    reason = overload(catalog.site, placed[..index + 1].map(each => each.placement))
      else panic("pins that are safe by themselves are an arrangement")
    broken.push(BrokenPin { pin: placed[index].pin, reason })
    pins.retain(pin => pin != placed[index].pin)
  }
}

// Every try starts from the same numbers, so the same pins always give the same answer, whichever
// others were tried first.
fn arrange(catalog: Catalog, goal: Goal, pinned: [Choice], rng: random.Rng) -> Draft? {
  var numbers = copy rng
  anneal(catalog, [goal], in_driving_order(catalog, pinned), edit numbers)
}

// Whether `pin` may be what keeps out one of the unused pins. Only a search can tell for sure,
// since that one may need another order, or a free truck to balance it.
pub fn may_keep_out(project: Project, pin: Pin, unused: [BrokenPin]) -> Bool {
  newer = project.pins[(project.pins.find(pin) else panic("it's one of the project's")) + 1..]
  unused.any(broken => {
    broken.pin.section == pin.section and newer.has(broken.pin) and match broken.reason {
      :overload(_, _) => true
      :too_close(name) => project.trucks.any(truck => truck.id == pin.truck and truck.name == name)
      else => false
    }
  })
}

// Says why each of the project's pins that isn't among `places` can't be used. Returns none if one
// of them is safe with just the older ones, furthest first.
pub fn explain_unused(site: Site, places: [Pin]) -> List<BrokenPin>? {
  var used = List<PlacedPin>(), broken = List<BrokenPin>()
  for pin in site.project.pins {
    next = try PlacedPin.of(site.project, pin)
    if places.has(pinning.pin_for(pin.section, next.placement)) {
      used.push(next)
      continue
    }

    reason = next.clash(site, used) else try overload(site, next.rivals(used) + [next.placement])
    broken.push(BrokenPin { pin, reason })
  }

  broken
}

// The pins that have room, oldest first, and the rest.
fn pins_with_room(site: Site, pins: [Pin]) -> (List<PlacedPin>, List<BrokenPin>) {
  var placed = List<PlacedPin>(), crowded = List<BrokenPin>()
  for next in pins.filter_map(pin => PlacedPin.of(site.project, pin)) {
    match next.clash(site, placed) {
      some(reason) => crowded.push(BrokenPin { pin: next.pin, reason })
      none => placed.push(next)
    }
  }

  (placed, crowded)
}

fn in_driving_order(catalog: Catalog, choices: [Choice]) -> List<Choice> {
  choices.sorted_by(choice => turn(catalog.site, catalog.placement(choice)))
}

// Trucks can't overtake, so the one that goes furthest goes first.
fn turn(site: Site, parked: Placement) -> Int { -parked.travel(site.project.length()) }

// Of pins that overload the deck, as many of the oldest are kept as can be used together. This is
// the index of the next one.
fn first_too_many(catalog: Catalog, goal: Goal, pinned: [Choice], rng: random.Rng) -> Size {
  var usable: Size = pinned.size - 1
  while not rate(catalog, [], in_driving_order(catalog, pinned[..usable])).is_safe() { usable -= 1 }

  // More of them may be safe in another order, or with a free truck to balance them.
  while usable + 1 < pinned.size and arrange(catalog, goal, pinned[..usable + 1], rng) is not none {
    usable += 1
  }

  usable
}

// Why these pinned trucks, which all have room, can't drive on by themselves.
fn overload(site: Site, pinned: [Placement]) -> Refusal? {
  plan.first_refused(site, pinned.sorted_by(parked => turn(site, parked)))?.reason
}
