// Projects that are drawn at random, with no two spans or axles alike.
import random
import ./fixtures { roller, van }
import ./marks { Marks }
import ./placement { Placement, front_after }
import ./plan { LoadCase, Position }
import ./project {
  Access, Axle, Block, End, Id, Kilonewtons, Metres, Pin, Project, Ratio, Section, Sense, Span,
  Truck, max_axles, max_lanes, support_at,
}

pub fn spans(count: Size, edit rng: random.Rng) -> List<Span> {
  List.filled_by(count, _ => Span {
    length: Metres.units(rng.between(500, 3000)),
    stiffness: Ratio.units(rng.between(40, 250)),
    sagging_limit: rng.between(300, 3000),
    hogging_limit: rng.between(300, 3000),
  })
}

pub fn truck(id: Id, axles: Size, edit rng: random.Rng) -> Truck {
  Truck {
    id,
    name: "T{id}",
    front_weight: Kilonewtons.units(rng.between(200, 900)),
    rear_axles: List.filled_by(axles - 1, _ => Axle {
      spacing: Metres.units(rng.between(50, 400)),
      weight: Kilonewtons.units(rng.between(200, 900)),
    }),
    front_overhang: Metres.units(rng.below(250)),
    rear_overhang: Metres.units(rng.below(250)),
  }
}

// Its limits are low enough for the trucks to reach, and so are some of its targets.
pub fn project(edit rng: random.Rng, has_marks: Bool = false) -> Project {
  deck = spans(rng.between(1, 4), edit rng)
  length = deck.sum(span => span.length.units)
  Project {
    name: "Drawn",
    spans: deck,
    lanes: rng.between(1, 3),
    access: if rng.chance(0.6) { :both } else { Access.all[rng.below(3)] },
    trucks: List.filled_by(rng.between(2, 5), id => truck(id, rng.between(1, max_axles), edit rng)),
    sections: List.filled_by(rng.between(1, 4), id => section(id, length, edit rng)),
    blocks: List.filled_by(rng.below(3), id => block(id, length, edit rng)),
    gap: Metres.units(rng.between(100, 600)),
    sample_step: Metres.units(rng.between(25, 300)),
    stage_rise: rng.between(20, 90),
    seed: u32(rng.below(1000)),
    marks: if has_marks { Marks.all[rng.between(1, Marks.all.size - 1)] } else { :off },
  }
}

fn section(id: Id, length: Int, edit rng: random.Rng) -> Section {
  Section {
    id,
    name: "S{id}",
    at: Metres.units(rng.below(length)),
    sense: if rng.chance(0.7) { :sagging } else { :hogging },
    target: if rng.chance(0.8) { rng.between(100, 1500) } else { none },
    sagging_limit: if rng.chance(0.3) { rng.between(200, 2000) } else { none },
    hogging_limit: if rng.chance(0.3) { rng.between(200, 2000) } else { none },
  }
}

fn block(id: Id, length: Int, edit rng: random.Rng) -> Block {
  from = rng.between(300, length)
  Block {
    id,
    from: Metres.units(from),
    to: Metres.units(from + rng.between(-300, 300)),
    lane: if rng.chance(0.7) { rng.below(2) } else { none },
    can_cross: rng.chance(0.7),
  }
}

// Input that `project` never has, for the search to cope with: pins that may be anywhere, spans
// down to 2 m, limits that one truck exceeds, tiny targets and sections that are off the deck.
pub fn awkward_project(edit rng: random.Rng) -> Project {
  deck = List.filled_by(rng.between(1, 3), _ => Span {
    length: Metres.units(rng.between(200, 3000)),
    sagging_limit: rng.between(50, 1500),
    hogging_limit: rng.between(50, 1500),
  })

  length = support_at(deck, deck.size)
  sections = List.filled_by(2, id => Section {
    id,
    name: "S{id}",
    at: Metres.units(rng.below(length + 100)),
    sense: Sense.all[rng.below(2)],
    target: rng.between(1, 1500),
  })

  pins = List.filled_by(rng.below(4), _ => Pin {
    section: rng.below(2),
    truck: rng.below(3),
    lane: rng.below(2),
    end: End.all[rng.below(2)],
    front: Metres.units(rng.below(length + 600) - 300),
  })

  from = Metres.units(rng.below(length))
  Project {
    name: "Test",
    spans: deck,
    lanes: rng.between(1, 2),
    access: Access.all[rng.below(3)],
    trucks: [van(0), van(1), roller(2)],
    sections,
    blocks: [Block { id: 1, from, to: from + 2, lane: rng.below(2), can_cross: rng.chance(0.5) }],
    pins,
    sample_step: Metres.units(rng.between(25, 500)),
  }
}

// A truck of the fleet in any place, which may well break a rule.
pub fn placement(on: Project, edit rng: random.Rng) -> Placement {
  Placement {
    truck: on.trucks[rng.below(on.trucks.size)],
    lane: rng.below(if rng.chance(0.9) { on.lanes } else { max_lanes }),
    end: End.all[rng.below(2)],
    front: rng.between(-300, on.spans.sum(span => span.length.units) + 300),
  }
}

// Up to four trucks, which keep no rule. Each may halt, and some share a stage.
pub fn load_case(on: Project, edit rng: random.Rng) -> LoadCase {
  arrivals = List.filled_by(rng.between(1, 4), _ => placement(on, edit rng))
  var readings = List<Position>()
  for arrival, parked in arrivals {
    var travel = rng.between(1, on.length())
    while travel < parked.travel(on.length()) {
      readings.push(Position { arrival, front: front_after(parked.end, travel, on.length()) })
      travel += rng.between(on.length() / 10, on.length())
    }

    if arrival == arrivals.size - 1 or rng.chance(0.5) {
      readings.push(Position { arrival, front: parked.front })
    }
  }

  section_ids = on.sections.filter(_ => rng.chance(0.6)).map(each => each.id)
  LoadCase { section_ids, arrivals, readings }
}
