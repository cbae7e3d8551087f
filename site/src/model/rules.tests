import ./fixtures { from_left, from_right, roller, span, tipper, van }
import ./project { Bending, Block, Project }

fn yard() -> Project {
  Project { name: "Test", spans: [span(40)], trucks: [van(1), van(2)], gap: 3 }
}

test "a truck has to be in the fleet, in a lane, on the deck, and from an open end" {
  site = Site(Project { ..yard(), access: :left })
  expect refusal(site, [], from_left(van(1), 2000)) is none
  expect refusal(site, [], from_left(van(3), 2000)) == :not_in_fleet
  expect refusal(site, [], from_left(van(1), 2000, lane: 2)) == :no_such_lane
  expect refusal(site, [], from_right(van(1), 2000)) == :end_closed
  expect refusal(site, [], from_left(van(1), 0)) == :off_deck
  expect refusal(site, [], from_left(van(1), 4399)) is none
  expect refusal(site, [], from_left(van(1), 4400)) == :off_deck
}

test "a nose or a tail alone doesn't put a truck on the deck" {
  site = Site(Project { ..yard(), trucks: [tipper(1)] })
  for (travel, reason) in [
    (0, some(Refusal.off_deck)),
    (1, none),
    (4514, none),
    (4515, some(Refusal.off_deck)),
  ] {
    expect refusal(site, [], from_left(tipper(1), travel)) == reason
    expect refusal(site, [], from_right(tipper(1), 4000 - travel)) == reason
  }
}

test "a front axle parks on a mark, from either end and beyond the deck" {
  site = Site(Project { ..yard(), spans: [span(20.3)], marks: :every_50_cm })
  for parked in [from_left(van(1), 1050), from_left(van(1), 2150), from_right(van(1), -150)] {
    expect refusal(site, [], parked) is none
    for off_by in [-1, 1, 25, 30] {
      expect refusal(site, [], Placement { ..parked, front: parked.front + off_by })
        == :between_marks
    }
  }
}

test "a truck can't be on the deck twice, even in another lane" {
  expect refusal(Site(yard()), [from_left(van(1), 3000)], from_left(van(1), 900, lane: 1))
    == :already_on
}

test "the gap is kept to the centimetre, behind a truck and nose to nose" {
  (site, parked) = (Site(yard()), [from_left(van(1), 2000)])
  expect refusal(site, parked, from_left(van(2), 1300)) is none
  expect refusal(site, parked, from_left(van(2), 1301)) == :too_close("T1")
  expect refusal(site, parked, from_right(van(2), 2300)) is none
  expect refusal(site, parked, from_right(van(2), 2299)) == :too_close("T1")
  expect refusal(site, parked, from_left(van(2), 2000, lane: 1)) is none
}

test "a truck can't drive through one that's parked" {
  (site, parked) = (Site(yard()), [from_left(van(1), 2000)])
  expect refusal(site, parked, from_left(van(2), 3900)) == :too_close("T1")
  expect refusal(site, parked, from_right(van(2), 100)) == :too_close("T1")
}

test "no part of a truck parks in a block, though it may cross it" {
  (from, to) = each((18, 20), (20, 18))
  block = Block {
    id: 1,
    from: project.Metres.units(from * 100),
    to: project.Metres.units(to * 100),
    lane: 0,
  }

  site = Site(Project { ..yard(), blocks: [block] })
  expect [1799, 1800, 2100, 2400, 2401].map(
    front => refusal(site, [], from_left(van(1), front)) is none
  ) == [true, false, false, false, true]
  expect refusal(site, [], from_left(van(1), 2100, lane: 1)) is none
}

test "a closed block can't be crossed, so a truck has to come from the other end" {
  site = Site(Project { ..yard(), blocks: [Block { id: 1, from: 18, to: 20, can_cross: false }] })
  expect refusal(site, [], from_left(van(1), 3000, lane: 1)) == :blocked
  expect refusal(site, [], from_right(van(1), 3000, lane: 1)) is none
  expect refusal(site, [], from_right(van(1), 500)) == :blocked
}

fn weak_span(limit: Bending) -> Site {
  Site(Project { name: "Test", spans: [span(20, limit: limit)], trucks: [roller(1), roller(2)] })
}

test "bending may equal a limit, but not exceed it" {
  expect refusal(weak_span(500), [], from_left(roller(1), 1000)) is none
  expect refusal(weak_span(499), [], from_left(roller(1), 1000)) == :overload(1000, :sagging)
}

test "a place that's safe to park is refused if the way there isn't" {
  expect refusal(weak_span(499), [], from_right(roller(1), 1800)) is none
  expect refusal(weak_span(499), [], from_left(roller(1), 1800)) == :overload(1000, :sagging)
}

test "the trucks that are parked count toward the limit" {
  parked = [from_left(roller(1), 1000)]
  expect refusal(weak_span(750), parked, from_left(roller(2), 500, lane: 1)) is none
  expect refusal(weak_span(750), parked, from_left(roller(2), 501, lane: 1))
    == :overload(1000, :sagging)
}

test "hogging over a pier is checked" {
  spans: List<project.Span> = [project.Span { ..span(20), hogging_limit: 187 }, span(20)]
  site = Site(Project { name: "Test", spans, trucks: [roller(1)] })
  expect refusal(site, [], from_left(roller(1), 1000)) == :overload(2000, :hogging)
}
