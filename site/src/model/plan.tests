import random
import ./audit
import ./drawn
import ./fixtures { from_left, roller, span }
import ./project { Project }

fn empty_plan() -> Plan {
  Plan(Site(Project {
    name: "Test",
    spans: [span(20, limit: 750)],
    trucks: [roller(1), roller(2)],
  }))
}

test "a case that keeps the rules is added" {
  var plan = empty_plan()
  arrivals: List<Placement> = [from_left(roller(1), 1000), from_left(roller(2), 500)]
  plan.add(LoadCase { goals: [], arrivals, stage_sizes: [1, 2] })
  expect plan.cases.size == 1
  expect plan.cases[0].stage(0) == [from_left(roller(1), 1000)]
}

test "the same places in the other order are refused, with the truck that's at fault" {
  var plan = empty_plan()
  arrivals: List<Placement> = [from_left(roller(2), 500), from_left(roller(1), 1000)]
  expect plan.add(LoadCase { goals: [], arrivals, stage_sizes: [2] }) fails Refused {
    arrival: 1,
    reason: :too_close("T2"),
  }

  expect plan.cases.is_empty()
}

test "the check refuses just the arrangements in which the audit finds a fault" {
  var rng = random.new(1), verdicts = Map<Text, Int>()
  for _ in 0..300 {
    project = drawn.project(edit rng)
    site = Site(project)
    var arrivals = List<Placement>()
    for _ in 0..6 {
      tried = arrivals + [drawn.placement(project, edit rng)]
      faults = audit.faults(project, tried)
      expect (first_refused(site, tried) is none) == faults.is_empty()
      if faults.is_empty() { arrivals = tried }
      if faults.size <= 1 {
        verdicts.get_or_insert(faults.first() else "allowed", 0) += 1
      }
    }
  }

  // Each rule is often the only one that's broken.
  for verdict in ["allowed", "no way on", "blocked", "overloaded", "repeated", "crowded"] {
    expect (verdicts.get(verdict) else 0) >= 20
  }
}
