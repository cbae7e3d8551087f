// Small bridges and trucks whose bending can be worked out by hand.
import ./placement { Placement }
import ./plan { LoadCase, Position }
import ./project {
  Axle, AxleWeight, Bending, FrontPosition, Id, Lane, Pin, Span, SpanLength, Truck,
}

pub fn span(length: SpanLength, limit: Bending = 100_000) -> Span {
  Span { length, sagging_limit: limit, hogging_limit: limit }
}

// A truck that's a single axle, which is a point load.
pub fn roller(id: Id, weight: AxleWeight = 100) -> Truck {
  Truck { id, name: "T{id}", front_weight: weight, rear_axles: [] }
}

// 50 kN in front, and 100 kN four metres behind.
pub fn van(id: Id) -> Truck {
  Truck { id, name: "T{id}", front_weight: 50, rear_axles: [Axle { spacing: 4, weight: 100 }] }
}

// Its nose is 1.5 m ahead of its front axle, and its tail is 6.95 m behind that axle.
pub fn tipper(id: Id) -> Truck {
  rear_axles: List<Axle> = [
    Axle { spacing: 3.8, weight: 96.5 },
    Axle { spacing: 1.35, weight: 96.5 },
  ]
  Truck { id, name: "T{id}", front_weight: 68, rear_axles, front_overhang: 1.5, rear_overhang: 1.8 }
}

// The most axles that a truck can have. They weigh 10, 20 and so on up to 90 kN, and are 0, 3, 4,
// 6, 10, 11, 13, 16 and 18 metres behind the front.
pub fn low_loader(id: Id) -> Truck {
  rear_axles: List<Axle> = [
    Axle { spacing: 3, weight: 20 },
    Axle { spacing: 1, weight: 30 },
    Axle { spacing: 2, weight: 40 },
    Axle { spacing: 4, weight: 50 },
    Axle { spacing: 1, weight: 60 },
    Axle { spacing: 2, weight: 70 },
    Axle { spacing: 3, weight: 80 },
    Axle { spacing: 2, weight: 90 },
  ]
  Truck { id, name: "T{id}", front_weight: 10, rear_axles }
}

pub fn from_left(truck: Truck, front: Int, lane: Lane = 0) -> Placement {
  Placement { truck, lane, end: :left, front }
}

pub fn from_right(truck: Truck, front: Int, lane: Lane = 0) -> Placement {
  Placement { truck, lane, end: :right, front }
}

// From the left, in the case for the section whose id is 1.
pub fn pin(truck: Id, front: FrontPosition, lane: Lane = 0) -> Pin {
  Pin { section: 1, truck, lane, end: :left, front }
}

// A case with no halts, whose stages have this many of its trucks.
pub fn staged(arrivals: List<Placement>, sizes: [Size], section_ids: List<Id> = []) -> LoadCase {
  readings = sizes.map(size => Position { arrival: size - 1, front: arrivals[size - 1].front })
  LoadCase { section_ids, arrivals, readings }
}

// A case whose readings are each a truck's place in the order, and where its front axle is.
pub fn read_at(
  arrivals: List<Placement>,
  places: [(Size, Int)],
  section_ids: List<Id> = [],
) -> LoadCase {
  readings = places.map(((arrival, front)) => Position { arrival, front })
  LoadCase { section_ids, arrivals, readings }
}
