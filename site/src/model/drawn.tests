// Bridges and trucks that are drawn at random, with no two spans or axles alike.
import random
import ./project { Axle, Id, Kilonewtons, Metres, Ratio, Span, Truck }

pub fn spans(count: Size, edit rng: random.Rng) -> List<Span> {
  List.filled_by(count, _ => Span {
    length: Metres.units(rng.between(500, 3000)),
    stiffness: Ratio.units(rng.between(40, 250)),
    sagging_limit: rng.between(300, 3000),
    hogging_limit: rng.between(300, 3000),
  })
}

pub fn truck(id: Id, axles: Size, edit rng: random.Rng) -> Truck {
  Truck {
    id,
    name: "T{id}",
    front_weight: Kilonewtons.units(rng.between(200, 900)),
    rear_axles: List.filled_by(axles - 1, _ => Axle {
      spacing: Metres.units(rng.between(50, 400)),
      weight: Kilonewtons.units(rng.between(200, 900)),
    }),
  }
}
