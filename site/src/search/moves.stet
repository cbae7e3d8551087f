// The small random changes that the search tries on an arrangement. Pinned trucks only ever change
// their turn.
import random
import ../model/project { Id }
import ./catalog { Catalog, Choice }
import ./rating { Goal }

type Move = add | remove | relocate | nudge | shift_lane | change_lane | substitute | reorder

// A move is listed more often the more often it helps.
const move_bag: List<Move> = [
  :add, :add, :remove, :relocate, :relocate, :nudge, :nudge, :nudge, :shift_lane, :change_lane,
  :substitute, :substitute, :reorder,
]

// Returns false if the change leaves no room for some truck, and `choices` is then of no use.
pub fn vary(
  catalog: Catalog,
  goals: [Goal],
  edit choices: List<Choice>,
  edit rng: random.Rng,
) -> Bool {
  move = if choices.is_empty() { Move.add } else { move_bag[rng.below(move_bag.size)] }
  index = rng.below(max(choices.size, 1))
  if move is not :add | :reorder and catalog.routes[choices[index].route].is_pin() { return false }
  match move {
    :add => add_truck(catalog, goals, edit choices, edit rng)
    :remove => _ = choices.remove(index)
    :relocate => {
      _ = choices.remove(index)
      add_truck(catalog, goals, edit choices, edit rng)
    }
    :nudge => choices[index] = shifted(catalog, choices[index], some_berths(edit rng))
    :shift_lane =>
      shift_lane(catalog, edit choices, choices[index].footprint.lane, some_berths(edit rng))
    :change_lane => choices[index].footprint.lane = rng.below(catalog.site.project.lanes)
    :substitute => substitute(catalog, edit choices, index, edit rng)
    :reorder => choices.swap(index, rng.below(choices.size))
  }

  put_leaders_first(edit choices)
  has_room(catalog, choices)
}

// Mostly a berth or two either way, and now and then up to sixteen.
fn some_berths(edit rng: random.Rng) -> Int {
  count = 1 + rng.below(1 << rng.below(5))
  if rng.below(2) == 0 { count } else { -count }
}

// Moves a truck to the right by a number of berths.
fn shifted(catalog: Catalog, choice: Choice, berths: Int) -> Choice {
  way = catalog.routes[choice.route]
  berth = (choice.berth + berths * way.end.direction).clamp(0, way.berths.size - 1)
  catalog.choose(choice.route, berth, choice.footprint.lane)
}

fn shift_lane(catalog: Catalog, edit choices: List<Choice>, lane: Int, berths: Int) {
  for edit choice in choices {
    if choice.footprint.lane == lane { choice = shifted(catalog, choice, berths) }
  }
}

fn truck_of(catalog: Catalog, choice: Choice) -> Id { catalog.routes[choice.route].truck.id }

fn spare_route(catalog: Catalog, choices: [Choice], edit rng: random.Rng) -> Size? {
  var spare = List<Size>()
  for route, way in catalog.routes {
    if way.is_pin() or choices.any(choice => truck_of(catalog, choice) == way.truck.id) { continue }
    spare.push(route)
  }

  spare.get(rng.below(max(spare.size, 1)))
}

// Adds a spare truck at the most helpful of a few berths. With only one to pick from, it may land
// where it works against the goals, which is how a counterweight is found.
fn add_truck(catalog: Catalog, goals: [Goal], edit choices: List<Choice>, edit rng: random.Rng) {
  route = spare_route(catalog, choices, edit rng) else return
  berths = catalog.routes[route].berths
  goal = goals[rng.below(goals.size)]
  var best = rng.below(berths.size)
  for _ in 0..rng.below(12) {
    other = rng.below(berths.size)
    gain = berths[other].parked[goal.check] - berths[best].parked[goal.check]
    if gain / goal.bending > 0.0 { best = other }
  }

  choice = catalog.choose(route, best, rng.below(catalog.site.project.lanes))
  choices.insert(rng.below(choices.size + 1), choice)
}

// Puts another truck in this one's place, or the same truck from the other end.
fn substitute(catalog: Catalog, edit choices: List<Choice>, index: Size, edit rng: random.Rng) {
  place = choices.remove(index).footprint
  route = spare_route(catalog, choices, edit rng) else return
  choices.insert(index, catalog.choose_near(route, place.middle(), place.lane))
}

// Trucks can't overtake, so of two that share a lane and an end, the one going further goes first.
pub fn put_leaders_first(edit choices: List<Choice>) {
  for first in 0..choices.size {
    for second in first + 1..choices.size {
      (one, other) = (choices[first].footprint, choices[second].footprint)
      is_further = (other.low - one.low) * one.end.direction > 0
      if one.lane == other.lane and one.end == other.end and is_further {
        choices.swap(first, second)
      }
    }
  }
}

fn has_room(catalog: Catalog, choices: [Choice]) -> Bool {
  project = catalog.site.project
  for index, choice in choices {
    if project.blocks.any(block => choice.footprint.is_barred_by(block)) { return false }
    for earlier in choices[..index] {
      if not choice.footprint.stays_clear_of(earlier.footprint, project.gap.units) { return false }
    }
  }

  true
}
