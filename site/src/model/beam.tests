import random
import ./drawn
import ./fixtures { low_loader, roller, span, van }
import ./placement { Placement }
import ./project { SpanLength, Stiffness }
import ./reference { Load }

// The bending from 100 kN, in N·m.
fn point_load(spans: [Span], section: Int, load: Int) -> Int {
  Influence(spans, section).bending(roller(1), :left, load)
}

test "a simple span has PL/4 under a load at its middle, and nothing at its ends" {
  expect point_load([span(20)], 1000, 1000) == 500_000
  expect point_load([span(20)], 500, 1500) == 125_000
  expect point_load([span(20)], 0, 1000) == 0
  expect point_load([span(20)], 2000, 1000) == 0
}

test "two equal spans have the textbook 13PL/64 and -3PL/32" {
  spans = [span(20), span(20)]
  expect point_load(spans, 1000, 1000) == 406_250
  expect point_load(spans, 2000, 1000) == -187_500
  expect point_load(spans, 3000, 1000) == -93_750
}

test "three equal spans have the textbook 0.2, -0.1 and 0.025 PL" {
  spans = [span(10), span(10), span(10)]
  expect [500, 1000, 2000].map(section => point_load(spans, section, 500))
    == [200_000, -100_000, 25_000]
}

test "a load or a section that's off the deck has no bending" {
  off = each(-300, 4001)
  expect point_load([span(20), span(20)], 1000, off) == 0
  expect point_load([span(20), span(20)], off, 1000) == 0
}

test "a truck's rear axles trail toward the end that it came from" {
  quarter_point = Influence([span(20)], 500)
  expect quarter_point.bending(van(1), :left, 1000) == 50 * 2500 + 100 * 3500
  expect quarter_point.bending(van(1), :right, 1000) == 50 * 2500 + 100 * 1500
  expect quarter_point.bending(van(1), :left, 2200) == 100 * 500
}

test "each of nine axles counts, at its own place" {
  // From the left they stand at 19, 16, 15, 13, 9, 8, 6, 3 and 1 m, and one kN at x metres bends
  // this section by 0.75x kN·m before it and 0.25(20 - x) after it.
  quarter_point = Influence([span(20)], 500)
  expect quarter_point.bending(low_loader(1), :left, 1900)
    == 10 * 250
      + 20 * 1000
      + 30 * 1250
      + 40 * 1750
      + 50 * 2750
      + 60 * 3000
      + 70 * 3500
      + 80 * 2250
      + 90 * 750

  // From the right they stand at 1, 4, 5, 7, 11, 12, 14, 17 and 19 m.
  expect quarter_point.bending(low_loader(1), :right, 100)
    == 10 * 750
      + 20 * 3000
      + 30 * 3750
      + 40 * 3250
      + 50 * 2250
      + 60 * 2000
      + 70 * 1500
      + 80 * 750
      + 90 * 250
}

test "the axles that are on the deck count, though the front one or the last is off it" {
  quarter_point = Influence([span(20)], 500)
  expect quarter_point.bending(low_loader(1), :left, 3500) == 80 * 250 + 90 * 750
  expect quarter_point.bending(low_loader(1), :right, 1650) == 10 * 875 + 20 * 125
}

test "any beam agrees with the force method" (
  first: SpanLength,
  others: List<(SpanLength, Stiffness)>,
  section_share: u8,
  load_share: u8,
) {
  var spans: List<Span> = [span(first)]
  for (length, stiffness) in others { spans.push(Span { ..span(length), stiffness }) }
  spans.truncate(project.max_spans)
  length = support_at(spans, spans.size)
  (section, load) = (length * section_share / 255, length * load_share / 255)
  expected = reference.bendings(spans, [Load { at: load, weight: 100.0 }], [section])[0]
  expect (F64(point_load(spans, section, load)) - expected).abs() < 2.0
}

test "a truck with any number of axles agrees with the force method, all the way across" (
  seed: u32,
) {
  var rng = random.new(seed)
  spans = drawn.spans(rng.between(1, project.max_spans), edit rng)
  length = reference.supports(spans)[spans.size]
  section = rng.between(0, length)
  for axles in 1..=project.max_axles {
    truck = drawn.truck(1, axles, edit rng)
    for end in End.all {
      for front in -3300..length + 3300 by 1100 {
        loads = reference.axle_loads(Placement { truck, lane: 0, end, front })
        expected = reference.bendings(spans, loads, [section])[0]

        // Half of a N·m is the model's rounding.
        expect (F64(Influence(spans, section).bending(truck, end, front)) - expected).abs() < 0.51
      }
    }
  }
}
