// Finds an arrangement around the trucks that the engineer has pinned.
import random
import ../model/pinning
import ../model/placement { Placement }
import ../model/plan
import ../model/project { Pin }
import ../model/rules { Refusal }
import ../model/site { Site }
import ./anneal { Draft, anneal }
import ./catalog { Catalog }
import ./rating { Goal }

// A pin that the plan can't honour.
pub data BrokenPin { pin: Pin, reason: Refusal }

data Held { pin: Pin, placement: Placement }

// A pin that would break a rule is added to `broken`, and its truck is free to go elsewhere.
pub fn solve(
  edit catalog: Catalog,
  goal: Goal,
  edit broken: List<BrokenPin>,
  edit rng: random.Rng,
) -> Draft {
  var held = pins_with_room(catalog.site, goal, edit broken)
  loop {
    start = held.map(each => catalog.add_pin(each.placement))
    if anneal(catalog, [goal], start, edit rng) is some(draft) { return draft }
    refused = plan.first_refused(catalog.site, held.map(each => each.placement))
      else panic("pins that are safe by themselves are an arrangement")
    broken.push(BrokenPin { pin: held.remove(refused.arrival).pin, reason: refused.reason })
  }
}

// In an order in which they can drive on. Of two pins that clash, the earlier one is kept.
fn pins_with_room(site: Site, goal: Goal, edit broken: List<BrokenPin>) -> List<Held> {
  var held = List<Held>()
  for pin in site.project.pins {
    if pin.section != goal.section { continue }
    truck = site.project.trucks.first_where(each => each.id == pin.truck) else continue
    placement = pinning.placement_of(pin, truck)
    match pinning.clash(site, held.map(each => each.placement), placement) {
      some(reason) => broken.push(BrokenPin { pin, reason })
      none => held.push(Held { pin, placement })
    }
  }

  held.sort_by(each => -each.placement.travel(site.project.length()))
  held
}
