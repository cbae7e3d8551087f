// Reads the drawings back, in metres and kN·m.
import test_tabs { BrowserTab, css }
import ../model/fixtures { low_loader, pin, roller, span, tipper }
import ../model/project { KeptCase, Project, Span, Truck }
import ../testing/page { drawing_width, finish_search, open_project, saved_project, type_in }
import ../testing/projects { over_a_pier, pinned_span, simple_span }

with test_tabs

fn number(tab: BrowserTab, selector: Str, name: Str) -> F64 {
  (tab.attribute(css(selector), name) else "").to_float() else panic("{selector} has no {name}")
}

fn metres(tab: BrowserTab, x: F64) -> Int {
  (left, right) = (number(tab, ".beam", "x1"), number(tab, ".beam", "x2"))
  length = F64(saved_project(tab).length()) / 100.0
  ((x - left) / (right - left) * length).round().to_int() else panic("the beam has no length")
}

// To the nearest ten, going by the first span's sagging limit, which these tests set to 1,000.
fn bending(tab: BrowserTab, y: F64) -> Int {
  zero = number(tab, ".beam", "y1")
  thousand = number(tab, ".limit.sagging:not(.sagging ~ .sagging)", "y1") - zero
  10 * (((y - zero) / thousand * 100.0).round().to_int() else panic("the axis has no height"))
}

fn read_line(tab: BrowserTab, selector: Str) -> List<Text> {
  (tab.attribute(css(selector), "points") else "").split(' ').list().map(point => {
    [some(x), some(y)] =
      point.split(',').list().map(part => part.to_float()) else panic("not a point")
    "{metres(tab, x)}: {bending(tab, y)}"
  })
}

test "the diagram has the bending of this stage and of those before" {
  tab = open_project(Project { ..pinned_span(), spans: [span(20, limit: 1000)] })

  // The left reaction is 170 kN, and the shear falls by 100 kN at 4 m, 8 m and 14 m.
  expect read_line(tab, ".diagram .bending") == ["0: 0", "4: 680", "8: 960", "14: 780", "20: 0"]
  expect read_line(tab, ".diagram .bending + .earlier") == ["0: 0", "14: 420", "20: 0"]
  expect read_line(tab, ".diagram .earlier + .earlier") == ["0: 0", "8: 720", "14: 660", "20: 0"]
  expect tab.texts(css(".diagram .figure")) == ["900"]
  expect number(tab, ".diagram .goal", "cy") == number(tab, ".diagram .reading", "cy")
}

test "hogging is drawn above the beam, with its own target and limits" {
  tab = open_project(over_a_pier())
  expect read_line(tab, ".diagram .bending") == ["0: 0", "10: 650", "20: -300", "40: 0"]
  expect bending(tab, number(tab, ".diagram .goal", "cy")) == -280
  expect bending(tab, number(tab, ".own-limit", "y1")) == -400
  expect bending(tab, number(tab, ".limit.hogging ~ .limit.hogging", "y1")) == -500
  expect tab.texts(css(".predictions td")) == ["A: Pier", "−280", "−300"]
}

test "the band has the extremes of the drive on" {
  // The pier's worst is 0.0962 PL, and half of that reaches the middle of the other span.
  band = read_line(open_project(over_a_pier()), ".diagram .swing")
  expect ["10: 650", "10: -150", "20: 0", "20: -310", "30: 650", "30: -150"].all(
    point => band.has(point)
  )
}

test "a block is drawn where it lies, and a truck faces away from its end" {
  tab = open_project(over_a_pier())
  (left, across) = (number(tab, ".block rect", "x"), number(tab, ".block rect", "width"))
  expect (metres(tab, left), metres(tab, left + across)) == (25, 31)
  expect number(tab, ".block rect", "y") > number(tab, ".lane-line", "y1")
  expect metres(tab, number(tab, ".flag circle", "cx")) == 20
  expect tab.attribute(css(".shape > g:first-child"), "transform") == "scale(-1 1)"
}

// A number from each of the elements that match, in order.
fn numbers(tab: BrowserTab, selector: Str, name: Str) -> List<F64> {
  List.filled_by(tab.count(css(selector)), index => {
    number(tab, "{selector}:nth-child({index + 1} of {selector})", name)
  })
}

test "each span's limits are drawn over that span, and the axis is labelled truly" {
  tab = open_project(Project {
    ..simple_span(),
    spans: [
      Span { length: 20, sagging_limit: 1000, hogging_limit: 500 },
      Span { length: 12, sagging_limit: 800, hogging_limit: 700 },
    ],
  })

  expect numbers(tab, ".limit.sagging", "y1").map(y => bending(tab, y)) == [1000, 800]
  expect numbers(tab, ".limit.hogging", "y1").map(y => bending(tab, y)) == [-500, -700]
  expect numbers(tab, ".limit.sagging", "x1").map(x => metres(tab, x)) == [0, 20]
  expect numbers(tab, ".limit.hogging", "x2").map(x => metres(tab, x)) == [20, 32]
  expect numbers(tab, ".tick", "y").map(y => bending(tab, y)) == [-500, 0, 500, 1000]
  expect tab.texts(css(".tick")) == ["−500", "0", "500", "1,000"]
}

test "a truck is drawn in its lane, with a wheel at each axle" {
  tab = open_project(Project {
    ..simple_span(),
    trucks: [low_loader(1)],
    kept: [KeptCase { goals: [1], arrivals: [pin(1, 19, lane: 1)], stage_sizes: [1], halts: [] }],
  })

  // The second lane's road is 63 pixels below the first's, and a metre is 30 pixels.
  left = number(tab, ".beam", "x1")
  expect tab.attribute(css(".shape"), "transform") == "translate({left + 570.0} 156)"
  expect numbers(tab, ".wheel", "cx").map(x => metres(tab, left - x))
    == [0, 3, 4, 6, 10, 11, 13, 16, 18]
}

test "the trucks are drawn where they park" {
  tab = open_project(pinned_span())
  expect tab.is_visible(css("[aria-label='T2 in lane 1 from the left, front axle at 8.00 m']"))

  // The deck is 600 pixels long, in the middle of the drawing.
  left = (drawing_width(tab) - 600) / 2
  expect tab.attribute(css(".shape.paint-1"), "transform") == "translate({left + 420} 93)"
  expect tab.attribute(css(".shape.paint-3"), "transform") == "translate({left + 120} 93)"
}

test "a truck that's just been moved is drawn there, and labelled until it's been checked" {
  tab = open_project(pinned_span())
  type_in(tab, "Front axle of T1", "12")
  expect tab.texts(css(".diagram .figure, .moment")) == ["1,000", "Not checked yet"]
  finish_search(tab)
  expect tab.texts(css(".diagram .figure, .moment")) == ["1,000", "Stage 1.3: hold for readings"]
}

// Where the drawing has a truck's tail and nose, in pixels ahead of its front axle.
fn body(tab: BrowserTab) -> (F64, F64) {
  tail = number(tab, ".chassis", "x")
  (tail.round(), (tail + number(tab, ".chassis", "width")).round())
}

test "a truck's body is drawn at its own length, on the plan and on the sheet" {
  (truck, expected) = each(
    (Truck { ..tipper(1), rear_overhang: 1.85 }, (-210.0, 45.0)),
    (Truck { ..tipper(1), front_overhang: 0, rear_overhang: 9.85 }, (-450.0, 0.0)),
    (Truck { ..roller(1), front_overhang: 0.5, rear_overhang: 0.2 }, (-6.0, 15.0)),
  )

  // A metre is 30 pixels.
  tab = open_project(Project { ..simple_span(), trucks: [truck], pins: [pin(1, 18)] })
  expect body(tab) == expected and number(tab, ".body", "x").round() == expected.0
  tab.click("Field sheet")
  expect body(tab) == expected
}

test "a truck that would be too short to see is drawn longer, with its nose in its place" {
  truck = Truck { ..roller(1), front_overhang: 0.1 }
  expect body(open_project(Project { ..simple_span(), trucks: [truck] })) == (-15.0, 3.0)
}
