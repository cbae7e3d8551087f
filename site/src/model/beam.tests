import ./fixtures { roller, span, van }
import ./project { SpanLength, Stiffness }

// The bending from 100 kN, in N·m.
fn point_load(spans: [Span], section: Int, load: Int) -> Int {
  Influence(spans, section).bending(roller(1), :left, load)
}

test "a simple span has PL/4 under a load at its middle, and nothing at its ends" {
  expect point_load([span(20)], 1000, 1000) == 500_000
  expect point_load([span(20)], 500, 1500) == 125_000
  expect point_load([span(20)], 0, 1000) == 0
  expect point_load([span(20)], 2000, 1000) == 0
}

test "two equal spans have the textbook 13PL/64 and -3PL/32" {
  spans = [span(20), span(20)]
  expect point_load(spans, 1000, 1000) == 406_250
  expect point_load(spans, 2000, 1000) == -187_500
  expect point_load(spans, 3000, 1000) == -93_750
}

test "three equal spans have the textbook 0.2, -0.1 and 0.025 PL" {
  spans = [span(10), span(10), span(10)]
  expect [500, 1000, 2000].map(section => point_load(spans, section, 500))
    == [200_000, -100_000, 25_000]
}

test "a load or a section that's off the deck has no bending" {
  off = each(-300, 4001)
  expect point_load([span(20), span(20)], 1000, off) == 0
  expect point_load([span(20), span(20)], off, 1000) == 0
}

test "a truck's rear axles trail toward the end that it came from" {
  quarter_point = Influence([span(20)], 500)
  expect quarter_point.bending(van(1), :left, 1000) == 50 * 2500 + 100 * 3500
  expect quarter_point.bending(van(1), :right, 1000) == 50 * 2500 + 100 * 1500
  expect quarter_point.bending(van(1), :left, 2200) == 100 * 500
}

// The bending of the whole deck as one simple span, for a unit load.
fn unpropped(length: F64, load: F64, x: F64) -> F64 {
  if x < load { x * (length - load) / length } else { load * (length - x) / length }
}

// How far a unit load at `load` deflects that simple span at `point`, by virtual work. Simpson's
// rule is exact here, since both diagrams are straight between the cuts.
fn deflection(spans: [Span], load: Int, point: Int) -> F64 {
  length = F64(support_at(spans, spans.size))
  var total = 0.0
  for index, each_span in spans {
    (start, end) = (support_at(spans, index), support_at(spans, index + 1))
    cuts = [start, load.clamp(start, end), end].sorted()
    for cut in 0..2 {
      (from, to) = (F64(cuts[cut]), F64(cuts[cut + 1]))
      for (x, weight) in [(from, 1.0), ((from + to) / 2.0, 4.0), (to, 1.0)] {
        work = unpropped(length, F64(load), x) * unpropped(length, F64(point), x)
        total += weight * (to - from) / 6.0 * work / F64(each_span.stiffness.units)
      }
    }
  }

  total
}

// A second method: take the piers away, and find the reactions that push the deck back up to them.
fn by_reactions(spans: [Span], section: Int, load: Int) -> F64 {
  piers = List.filled_by(spans.size - 1, index => support_at(spans, index + 1))
  var rows = piers.map(pier => (piers + [load]).map(at => deflection(spans, at, pier)))
  for pivot in 0..piers.size {
    for row in 0..piers.size {
      if row == pivot { continue }
      factor = rows[row][pivot] / rows[pivot][pivot]
      for column in 0..=piers.size { rows[row][column] -= factor * rows[pivot][column] }
    }
  }

  length = F64(support_at(spans, spans.size))
  var bending = unpropped(length, F64(load), F64(section))
  for index, pier in piers {
    bending -= rows[index][piers.size] / rows[index][index]
      * unpropped(length, F64(pier), F64(section))
  }

  bending * 1000.0
}

test "any beam agrees with the force method" (
  first: SpanLength,
  others: List<(SpanLength, Stiffness)>,
  section_share: u8,
  load_share: u8,
) {
  var spans: List<Span> = [span(first)]
  for (length, stiffness) in others { spans.push(Span { ..span(length), stiffness }) }
  spans.truncate(project.max_spans)
  length = support_at(spans, spans.size)
  (section, load) = (length * section_share / 255, length * load_share / 255)
  expect (F64(point_load(spans, section, load)) - by_reactions(spans, section, load)).abs() < 2.0
}
