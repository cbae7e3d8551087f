// Projects to start from. Their numbers are made up, but are of a likely size.
import ./project { Axle, AxleWeight, Block, Id, Project, Section, Span, Truck }

pub table Example | label: Str {
  viaduct         | "Three-span river bridge"
  overpass        | "Two-span overpass with tight limits"
  creek           | "Single-span creek bridge"
  blank           | "Blank project"
}

pub fn Example.project(self) -> Project {
  match self {
    :viaduct => viaduct()
    :overpass => overpass()
    :creek => creek()
    :blank => Project {
      name: "New load test",
      spans: [Span { length: 20, sagging_limit: 2500, hogging_limit: 2500 }],
      gap: 1,
    }
  }
}

// A tipper with a steering axle and a tandem behind.
pub fn tipper(id: Id, front_weight: AxleWeight, rear: AxleWeight) -> Truck {
  rear_axles: List<Axle> = [
    Axle { spacing: 3.8, weight: rear },
    Axle { spacing: 1.35, weight: rear },
  ]
  Truck { id, name: "T{id}", front_weight, rear_axles, front_overhang: 1.5, rear_overhang: 1.8 }
}

// A rigid lorry with two steering axles and a tandem.
fn eight_wheeler(id: Id, front: AxleWeight, rear: AxleWeight) -> Truck {
  rear_axles: List<Axle> = [
    Axle { spacing: 1.9, weight: front },
    Axle { spacing: 3.2, weight: rear },
    Axle { spacing: 1.35, weight: rear },
  ]
  Truck {
    id,
    name: "T{id}",
    front_weight: front,
    rear_axles,
    front_overhang: 1.5,
    rear_overhang: 1.8,
  }
}

fn viaduct() -> Project {
  side = Span { length: 22, sagging_limit: 3100, hogging_limit: 2900 }
  Project {
    name: "Alder River Bridge",
    spans: [
      side,
      Span { length: 30, stiffness: 1.2, sagging_limit: 3700, hogging_limit: 2900 },
      side,
    ],
    trucks: [
      tipper(1, 68, 96.5),
      tipper(2, 66.5, 98),
      tipper(3, 70, 94),
      tipper(4, 67, 95.5),
      eight_wheeler(5, 65, 93),
      eight_wheeler(6, 64, 95.5),
    ],
    sections: [
      Section { id: 1, name: "Side span", at: 9, target: 2400 },
      Section { id: 2, name: "Pier 1", at: 22, sense: :hogging, target: 2500 },
      Section { id: 3, name: "Main span", at: 37, target: 3200 },
      Section { id: 4, name: "Splice", at: 58, sagging_limit: 1500, hogging_limit: 1900 },
    ],
    blocks: [Block { id: 1, from: 47, to: 54, lane: 1 }],
    gap: 1,
  }
}

fn overpass() -> Project {
  span = Span { length: 26, sagging_limit: 3000, hogging_limit: 2600 }
  Project {
    name: "Quarry Road Overpass",
    spans: [span, span],
    trucks: [tipper(1, 68, 96.5), tipper(2, 66.5, 98), tipper(3, 70, 94), tipper(4, 67, 95.5)],
    sections: [
      Section { id: 1, name: "West span", at: 10.5, target: 2600 },
      Section { id: 2, name: "Pier", at: 26, sense: :hogging, target: 2200 },
      Section { id: 3, name: "Repair", at: 38, sagging_limit: 1500 },
      Section { id: 4, name: "East span", at: 41.5, target: 2600 },
    ],
    gap: 1,
    stage_rise: 50,
  }
}

fn creek() -> Project {
  Project {
    name: "Miller's Creek Bridge",
    spans: [Span { length: 18, sagging_limit: 2200, hogging_limit: 500 }],
    access: :left,
    trucks: [tipper(1, 52, 71), tipper(2, 54, 69.5), tipper(3, 68, 96.5), tipper(4, 66.5, 98)],
    sections: [
      Section { id: 1, name: "Midspan", at: 9, target: 1900 },
      Section { id: 2, name: "Quarter point", at: 4.5, target: 1400 },
    ],
    gap: 1,
  }
}
