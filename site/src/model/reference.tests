// A second way to work out bending, for tests to compare with. It takes the piers away, and finds
// the reactions that push the deck back up to them. It calls none of the model's functions, so that
// one slip can't be in both.
import ./placement { Placement }
import ./project { Span }

// A downward force in kN, at a place in centimetres.
pub data Load { at: Int, weight: F64 }

// Front axle first.
pub fn axle_loads(parked: Placement) -> List<Load> {
  var at: Int = parked.front
  var loads: List<Load> = [Load { at, weight: F64(parked.truck.front_weight.units) / 10.0 }]
  for axle in parked.truck.rear_axles {
    if parked.end is :left { at -= axle.spacing.units } else { at += axle.spacing.units }
    loads.push(Load { at, weight: F64(axle.weight.units) / 10.0 })
  }

  loads
}

// The abutments and the piers, from left to right.
pub fn supports(spans: [Span]) -> List<Int> {
  var places: List<Int> = [0]
  for span in spans { places.push(places[places.size - 1] + span.length.units) }

  places
}

// The bending at each of these sections, in N·m.
pub fn bendings(spans: [Span], loads: [Load], sections: [Int]) -> List<F64> {
  length = supports(spans)[spans.size]
  on_deck = loads.filter(load => 0 <= load.at <= length)
  forces = on_deck + pier_reactions(spans, on_deck)
  sections.map(section => {
    var bending = 0.0
    if not 0 <= section <= length { return bending }
    for force in forces {
      bending += force.weight * unpropped(F64(length), F64(force.at), F64(section))
    }

    bending * 10.0
  })
}

// They push up, so their weights are mostly negative.
fn pier_reactions(spans: [Span], loads: [Load]) -> List<Load> {
  piers = supports(spans)[1..spans.size]
  var rows = piers.map(pier => {
    var sag = 0.0
    for load in loads { sag += load.weight * deflection(spans, load.at, pier) }

    piers.map(at => deflection(spans, at, pier)) + [sag]
  })

  for pivot in 0..piers.size {
    for row in 0..piers.size {
      if row == pivot { continue }
      factor = rows[row][pivot] / rows[pivot][pivot]
      for column in 0..=piers.size { rows[row][column] -= factor * rows[pivot][column] }
    }
  }

  List.filled_by(piers.size, index => Load {
    at: piers[index],
    weight: -rows[index][piers.size] / rows[index][index],
  })
}

// The bending of the whole deck as one simple span, for a unit load.
fn unpropped(length: F64, load: F64, x: F64) -> F64 {
  if x < load { x * (length - load) / length } else { load * (length - x) / length }
}

// How far a unit load at `load` deflects that simple span at `pier`, by virtual work. Simpson's
// rule is exact here, since both diagrams are straight between the cuts.
fn deflection(spans: [Span], load: Int, pier: Int) -> F64 {
  ends = supports(spans)
  length = F64(ends[spans.size])
  var total = 0.0
  for index, span in spans {
    cuts = [ends[index], load.clamp(ends[index], ends[index + 1]), ends[index + 1]]
    for cut in 0..2 {
      (from, to) = (F64(cuts[cut]), F64(cuts[cut + 1]))
      for (x, weight) in [(from, 1.0), ((from + to) / 2.0, 4.0), (to, 1.0)] {
        work = unpropped(length, F64(load), x) * unpropped(length, F64(pier), x)
        total += weight * (to - from) / 6.0 * work / F64(span.stiffness.units)
      }
    }
  }

  total
}
