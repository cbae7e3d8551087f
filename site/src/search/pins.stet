// Finds an arrangement around the trucks that the engineer has pinned.
import random
import ../model/pinning
import ../model/placement { Placement }
import ../model/plan
import ../model/project { Pin }
import ../model/rules { Refusal }
import ../model/site { Site }
import ./anneal { Draft, anneal }
import ./catalog { Catalog, Choice }
import ./rating { Goal, rate }

// A pin that the plan can't honour.
pub data BrokenPin { pin: Pin, reason: Refusal }

data Held { pin: Pin, placement: Placement }

// A pin that would break a rule is added to `broken`, and its truck is free to go elsewhere.
pub fn solve(
  edit catalog: Catalog,
  goal: Goal,
  edit broken: List<BrokenPin>,
  edit rng: random.Rng,
) -> Draft {
  var pins = catalog.site.project.pins.filter(pin => pin.section == goal.section)
  loop {
    // This starts afresh each time, since a pin that's given up may make room for a newer one.
    (held, crowded) = pins_with_room(catalog.site, pins)
    choices = held.map(each => catalog.add_pin(each.placement))
    if anneal(catalog, [goal], in_driving_order(catalog, choices), edit rng) is some(draft) {
      broken += crowded
      return draft
    }

    given_up = first_too_many(catalog, held, choices)
    broken.push(given_up)
    pins.retain(pin => pin != given_up.pin)
  }
}

// Says why each of the project's pins that isn't among `places` can't be used. Returns none if one
// of them could be.
pub fn explain_unused(site: Site, places: [Pin]) -> List<BrokenPin>? {
  var used = List<Held>(), broken = List<BrokenPin>()
  for pin in site.project.pins {
    truck = try site.project.trucks.first_where(each => each.id == pin.truck)
    placement = pinning.placement_of(pin, truck)
    if places.has(pin) {
      used.push(Held { pin, placement })
      continue
    }

    older = used.filter(each => each.pin.section == pin.section).map(each => each.placement)
    reason = pinning.clash(site, older, placement) else try overload(site, older + [placement])
    broken.push(BrokenPin { pin, reason })
  }

  broken
}

// The pins that have room, oldest first, and the rest. Of two that clash, the older one is kept.
fn pins_with_room(site: Site, pins: [Pin]) -> (List<Held>, List<BrokenPin>) {
  var held = List<Held>(), crowded = List<BrokenPin>()
  for pin in pins {
    truck = site.project.trucks.first_where(each => each.id == pin.truck) else continue
    placement = pinning.placement_of(pin, truck)
    match pinning.clash(site, held.map(each => each.placement), placement) {
      some(reason) => crowded.push(BrokenPin { pin, reason })
      none => held.push(Held { pin, placement })
    }
  }

  (held, crowded)
}

fn in_driving_order(catalog: Catalog, choices: [Choice]) -> List<Choice> {
  choices.sorted_by(choice => turn(catalog.site, catalog.placement(choice)))
}

// Trucks can't overtake, so the one that goes furthest goes first.
fn turn(site: Site, parked: Placement) -> Int { -parked.travel(site.project.length()) }

// Of pins that overload the deck, as many of the oldest are kept as are safe together. This is the
// next one.
fn first_too_many(catalog: Catalog, held: [Held], choices: [Choice]) -> BrokenPin {
  var safe: Size = held.size - 1
  while not rate(catalog, [], in_driving_order(catalog, choices[..safe])).is_safe() { safe -= 1 }

  reason = overload(catalog.site, held[..safe + 1].map(each => each.placement))
    else panic("pins that are safe by themselves are an arrangement")
  BrokenPin { pin: held[safe].pin, reason }
}

// Why these pinned trucks, which all have room, can't drive on by themselves.
fn overload(site: Site, pinned: [Placement]) -> Refusal? {
  plan.first_refused(site, pinned.sorted_by(parked => turn(site, parked)))?.reason
}
