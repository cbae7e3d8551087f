import random
import ./audit
import ./drawn
import ./fixtures { from_left, from_right, read_at, roller, span, staged }
import ./project { Block, Project }

fn empty_plan() -> Plan {
  Plan(Site(Project {
    name: "Test",
    spans: [span(20, limit: 750)],
    trucks: [roller(1), roller(2)],
  }))
}

test "a case that keeps the rules is added" {
  var plan = empty_plan()
  arrivals: List<Placement> = [from_left(roller(1), 1000), from_left(roller(2), 500)]
  plan.add(staged(arrivals, [1, 2]))
  expect plan.cases.size == 1
  expect plan.cases[0].stage(0) == [from_left(roller(1), 1000)]
}

test "the same places in the other order are refused, with the truck that's at fault" {
  var plan = empty_plan()
  arrivals: List<Placement> = [from_left(roller(2), 500), from_left(roller(1), 1000)]
  expect plan.add(staged(arrivals, [2])) fails Refused { arrival: 1, reason: :too_close("T2") }

  expect plan.cases.is_empty()
}

test "a truck can't halt off the deck, or in an area that it may cross" {
  project = Project { ..empty_plan().site.project, blocks: [Block { id: 1, from: 4, to: 6 }] }
  (front, reason) = each((0, Refusal.off_deck), (400, Refusal.blocked), (600, Refusal.blocked))
  var plan = Plan(Site(project))
  arrivals: List<Placement> = [from_left(roller(1), 1000)]
  expect plan.add(read_at(arrivals, [(0, front), (0, 1000)])) fails Refused { arrival: 0, reason }
  plan.add(read_at(arrivals, [(0, 1), (0, 399), (0, 601), (0, 1000)]))
}

test "a truck can't halt between two marks" {
  var plan = Plan(Site(Project { ..empty_plan().site.project, marks: :every_metre }))
  arrivals: List<Placement> = [from_left(roller(1), 1000)]
  expect plan.add(read_at(arrivals, [(0, 250), (0, 1000)])) fails Refused {
    arrival: 0,
    reason: :between_marks,
  }

  plan.add(read_at(arrivals, [(0, 200), (0, 1000)]))
}

test "a truck can't halt beyond a limit, though it may pass there between two sampled positions" {
  // The pier has 96 kN·m from the tenth point at 6 m, and 96.2 from 5.77 m.
  spans = List.filled(2, project.Span { ..span(10), hogging_limit: 96 })
  var plan = Plan(Site(Project { name: "Test", spans, trucks: [roller(1)], sample_step: 5 }))
  arrivals: List<Placement> = [from_left(roller(1), 900)]
  plan.add(read_at(arrivals, [(0, 600), (0, 900)]))
  expect plan.add(read_at(arrivals, [(0, 577), (0, 900)])) fails Refused {
    arrival: 0,
    reason: :overload(1000, :hogging),
  }
}

test "stages only go forward, and end with every truck in its final place" {
  arrivals: List<Placement> = [from_left(roller(1), 1000), from_right(roller(2), 1500)]
  expect read_at(arrivals, [(0, 200), (0, 201), (1, 1800), (1, 1799), (1, 1500)]).is_staged()
  expect not read_at(arrivals, [(0, 200), (0, 200), (1, 1500)]).is_staged()
  expect not read_at(arrivals, [(1, 1799), (1, 1800), (1, 1500)]).is_staged()
  expect not read_at(arrivals, [(1, 1800), (0, 200), (1, 1500)]).is_staged()
  expect not read_at(arrivals, [(0, 1001), (1, 1500)]).is_staged()
  expect not read_at(arrivals, [(0, 1000), (1, 1501)]).is_staged()
  expect not read_at(arrivals, []).is_staged()
}

test "each truck may halt twenty times" {
  arrivals: List<Placement> = [from_left(roller(1), 1000), from_left(roller(2), 500)]
  count = each(20, 21)
  halts = List.filled_by(20 + count, index => (Size(min(index / 20, 1)), index + 1))
  expect read_at(arrivals, halts + [(1, 500)]).is_staged() == (count == 20)
}

test "the check refuses just the arrangements in which the audit finds a fault" {
  var rng = random.new(1), verdicts = Map<Text, Int>()
  for _ in 0..300 {
    project = drawn.project(edit rng)
    site = Site(project)
    var arrivals = List<Placement>()
    for _ in 0..6 {
      tried = arrivals + [drawn.placement(project, edit rng)]
      faults = audit.faults(project, tried)
      expect (first_refused(site, tried) is none) == faults.is_empty()
      if faults.is_empty() { arrivals = tried }
      if faults.size <= 1 {
        verdicts.get_or_insert(faults.first() else "allowed", 0) += 1
      }
    }
  }

  // Each rule is often the only one that's broken.
  for verdict in ["allowed", "no way on", "blocked", "overloaded", "repeated", "crowded"] {
    expect (verdicts.get(verdict) else 0) >= 20
  }
}
