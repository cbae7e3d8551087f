// The bending of an elastic beam that's continuous over rigid supports, and pinned at both ends.
// Sagging is positive.
import ./project { End, Span, Truck, support_at }

// An influence line: the bending at one section, for a unit load anywhere on the deck.
pub type Influence { pub readonly section: Int, pieces: List<Piece> }

// The part of an influence line that lies over one span, in centimetres. `left` and `right` say how
// much of the load's term at each of the span's supports reaches the section.
type Piece { start: F64, length: F64, left: F64, right: F64 }

pub fn Influence.new(spans: [Span], section: Int) -> Influence {
  claim result.section == section

  shares = solve_three_moments(spans, support_shares(spans, section))
  pieces = List.filled_by(spans.size, index => {
    length = F64(spans[index].length.units)
    scale = -flexibility(spans[index]) / (length * length)
    start = F64(support_at(spans, index))
    Piece { start, length, left: shares[index] * scale, right: shares[index + 1] * scale }
  })

  Influence { section, pieces }
}

fn flexibility(span: Span) -> F64 { F64(span.length.units) / F64(span.stiffness.units) }

// Between two supports, their moments are shared out along a straight line.
fn support_shares(spans: [Span], section: Int) -> List<F64> {
  var shares = List.filled(spans.size + 1, 0.0)
  for index, span in spans {
    along = F64(section - support_at(spans, index)) / F64(span.length.units)
    if 0.0 <= along <= 1.0 { (shares[index], shares[index + 1]) = (1.0 - along, along) }
  }

  shares
}

// Solves Clapeyron's equations, which have a row for each pier, by elimination. They're symmetric,
// so solving once for a section's shares gives what a load's term at any support does to it.
fn solve_three_moments(spans: [Span], terms: [F64]) -> List<F64> {
  var solution = List.filled(spans.size + 1, 0.0), carry = List.filled(spans.size + 1, 0.0)
  for pier in 1..spans.size {
    (before, after) = (flexibility(spans[pier - 1]), flexibility(spans[pier]))
    pivot = 2.0 * (before + after) - before * carry[pier - 1]
    carry[pier] = after / pivot
    solution[pier] = (terms[pier] - before * solution[pier - 1]) / pivot
  }

  for pier in reverse 1..spans.size { solution[pier] -= carry[pier] * solution[pier + 1] }

  solution
}

// The bending for a unit load at `load`, in centimetres. A load that's off the deck gives none.
fn Influence.ordinate(self, load: F64) -> F64 {
  for piece in @pieces {
    a = load - piece.start
    b = piece.length - a
    if a < 0.0 or b < 0.0 { continue }
    x = F64(@section) - piece.start
    simply_supported = max(0.0, min(x * b, a * (piece.length - x))) / piece.length
    continuity = a * b * (piece.left * (piece.length + b) + piece.right * (piece.length + a))
    return simply_supported + continuity
  }

  0.0
}

// Within ten kilometres, which is far beyond any place that a truck can be.
spec fn is_near_a_deck(front: Int) -> Bool { front.abs() <= 1_000_000 }

// The weight of each axle up to this one, times the ordinate where it stands. The front axle is 0.
spec fn Influence.total_to(self, truck: Truck, end: End, front: Int, axle: Int) -> F64 {
  require is_near_a_deck(front), 0 <= axle <= truck.rear_axles.size

  if axle == 0 { return F64(truck.front_weight.units) * @ordinate(F64(front)) }
  at = if end is :left {
    front - truck.behind_front(axle)
  } else {
    front + truck.behind_front(axle)
  }

  @total_to(truck, end, front, axle - 1)
    + F64(truck.rear_axles[axle - 1].weight.units) * @ordinate(F64(at))
}

// The bending from one truck whose front axle is at `front`, in N·m. It's rounded to a whole
// number, so that several trucks add up to the same answer in any order.
pub fn Influence.bending(self, truck: Truck, end: End, front: Int) -> Int {
  claim if is_near_a_deck(front) {
    @total_to(truck, end, front, truck.rear_axles.size).round().to_int() == result
  }

  // A weight is in tenths of a kN and an ordinate in centimetres, so their product is in N·m.
  var at = front
  var total = F64(truck.front_weight.units) * @ordinate(F64(at))
  for index, axle in truck.rear_axles {
    invariant at == front - end.direction * truck.behind_front(index)
    invariant if is_near_a_deck(front) { identical(total, @total_to(truck, end, front, index)) }

    at -= end.direction * axle.spacing.units
    total += F64(axle.weight.units) * @ordinate(F64(at))
  }

  total.round().to_int() else panic("a truck's bending is finite")
}
