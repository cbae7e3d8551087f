import ./fixtures { roller, span }
import ./project { Pin }

test "new sections go to each midspan and pier in turn" {
  var project = Project { name: "Test", spans: [span(20, limit: 1000), span(30, limit: 2000)] }
  for _ in 0..4 { add_section(edit project) }

  expect project.sections.map(
    each => "{each.name} at {each.at}, {each.target else 0} {each.sense.name}"
  )
    == [
      "Span 1 at 10.00, 700 sagging",
      "Pier 1 at 20.00, 1400 hogging",
      "Span 2 at 35.00, 1400 sagging",
      "Section 4 at 5.00, 0 sagging",
    ]
}

test "every example has a spacing of 1 m, and its trucks and new ones have a tipper's overhangs" {
  var project = each(examples.Example.all).project()
  add_truck(edit project)
  expect project.gap == 1
  expect project.trucks.all(truck => truck.front_overhang == 1.5 and truck.rear_overhang == 1.8)
}

test "a new truck never takes a name that's in use" {
  var project = Project {
    name: "Test",
    spans: [span(20)],
    trucks: [Truck { ..roller(1), name: each("T2", "t 2") }],
  }

  add_truck(edit project)
  expect project.trucks[1] == Truck { ..roller(2), name: "T3" }
}

test "a pin is dropped with its truck or its target" {
  kept = Pin { section: 1, truck: 1, lane: 0, end: :left, front: 5 }
  var project = Project {
    name: "Test",
    spans: [span(20)],
    trucks: [roller(1)],
    sections: [
      Section { id: 1, name: "A", at: 9, target: 10 },
      Section { id: 2, name: "B", at: 5 },
    ],
    pins: [Pin { ..kept, truck: 2 }, kept, Pin { ..kept, section: 2 }],
  }

  drop_stale_pins(edit project)
  expect project.pins == [kept]
}
