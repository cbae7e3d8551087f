// Drives whose worst bending falls between two steps.
import test_tabs { css }
import ../testing/page { open_project, unused_pins, verdicts }
import ../testing/projects { weak_section }
import ./fixtures { pin, roller, span }
import ./project { Axle, KeptCase, Project, Section, Span }

with test_tabs

test "a truck stops short of a section that it would overload between two steps" {
  old_plan = KeptCase { goals: [1], arrivals: [pin(1, 15)], stage_sizes: [1] }
  tab = open_project(Project {
    ..weak_section(380),
    kept: if each(false, true) { [old_plan] } else { [] },
  })

  expect tab.value("Front axle of T1") == "6.00"
  expect verdicts(tab) == ["40%", "Not reached: best at stage 1.1"]
}

test "a stage's nearest limit counts the moment when an axle is on the section" {
  tab = open_project(Project { ..weak_section(469), pins: [pin(1, 15)] })
  expect unused_pins(tab) == [] and tab.value("Front axle of T1") == "15.00"
  expect tab.has_text(css(".tightest"), "with 100% of the sagging limit at 7.50 m")
}

test "a pin isn't used if its front axle would overload a section as it crosses it" {
  expect unused_pins(open_project(Project { ..weak_section(468), pins: [pin(1, 15)] })) == [
    "The pin for T1 at 15.00 m in lane 1, for Far, isn't used: parking or driving there would exceed the sagging limit at 7.50 m.",
  ]
}

test "nor if a rear axle would" {
  // With the front axle at 11.5 m, the section has 862.5 kN·m.
  truck = Truck { ..roller(1, weight: 50), rear_axles: [Axle { spacing: 4, weight: 150 }] }
  tab = open_project(Project { ..weak_section(800), trucks: [truck], pins: [pin(1, 19)] })
  expect unused_pins(tab) == [
    "The pin for T1 at 19.00 m in lane 1, for Far, isn't used: parking or driving there would exceed the sagging limit at 7.50 m.",
  ]
}

test "nor if an axle on one checked section would overload another" {
  // From the tenth point at 6 m, the pier has 96 kN·m. From 5 m it has 93.75.
  tab = open_project(Project {
    ..weak_section(3000),
    spans: List.filled(2, Span { ..span(10, limit: 3000), hogging_limit: 95 }),
    sections: [Section { id: 1, name: "Near", at: 9, target: 20 }],
    pins: [pin(1, 9)],
  })

  expect unused_pins(tab) == [
    "The pin for T1 at 9.00 m in lane 1, for Near, isn't used: parking or driving there would exceed the hogging limit at 10.00 m.",
  ]
}
