// Drives whose worst bending falls between two steps.
import test_tabs { css, wait }
import ./model/fixtures { low_loader, pin, roller, span }
import ./model/project { Axle, Bending, KeptCase, Project, Section, Span, Truck }
import ./testing/page { open_project, unused_pins, verdicts }
import ./testing/projects { single_lane }

with test_tabs

// 100 kN gives 468.75 kN·m at the weak section as it crosses it, but only 375 from 10 m.
fn weak_section(limit: Bending) -> Project {
  Project {
    ..single_lane(),
    trucks: [roller(1)],
    sections: [
      Section { id: 1, name: "Far", at: 15, target: 370 },
      Section { id: 2, name: "Weak", at: 7.5, sagging_limit: limit },
    ],
    sample_step: 5,
    stage_rise: 200,
  }
}

test "a truck stops short of a section that it would overload between two steps" {
  old_plan = KeptCase { goals: [1], arrivals: [pin(1, 15)], stage_sizes: [1] }
  tab = open_project(Project {
    ..weak_section(380),
    kept: if each(false, true) { [old_plan] } else { [] },
  })

  expect tab.value("Front axle of T1") == "6.00"
  expect verdicts(tab) == ["40%", "Not reached: best at stage 1.1"]
}

test "a stage's nearest limit counts the moment when an axle is on the section" {
  tab = open_project(Project { ..weak_section(469), pins: [pin(1, 15)] })
  expect unused_pins(tab) == [] and tab.value("Front axle of T1") == "15.00"
  expect tab.has_text(css(".tightest"), "with 100% of the sagging limit at 7.50 m")
}

test "a pin isn't used if its front axle would overload a section as it crosses it" {
  expect unused_pins(open_project(Project { ..weak_section(468), pins: [pin(1, 15)] })) == [
    "The pin for T1 at 15.00 m in lane 1, for Far, isn't used: parking or driving there would exceed the sagging limit at 7.50 m.",
  ]
}

test "nor if a rear axle would" {
  // With the front axle at 11.5 m, the section has 862.5 kN·m.
  truck = Truck { ..roller(1, weight: 50), rear_axles: [Axle { spacing: 4, weight: 150 }] }
  tab = open_project(Project { ..weak_section(800), trucks: [truck], pins: [pin(1, 19)] })
  expect unused_pins(tab) == [
    "The pin for T1 at 19.00 m in lane 1, for Far, isn't used: parking or driving there would exceed the sagging limit at 7.50 m.",
  ]
}

test "nor if an axle on one checked section would overload another" {
  // From the tenth point at 6 m, the pier has 96 kN·m. From 5 m it has 93.75.
  tab = open_project(Project {
    ..weak_section(3000),
    spans: List.filled(2, Span { ..span(10, limit: 3000), hogging_limit: 95 }),
    sections: [Section { id: 1, name: "Near", at: 9, target: 20 }],
    pins: [pin(1, 9)],
  })

  expect unused_pins(tab) == [
    "The pin for T1 at 9.00 m in lane 1, for Near, isn't used: parking or driving there would exceed the hogging limit at 10.00 m.",
  ]
}

test "the slider stops where an axle is on a section" {
  tab = open_project(Project { ..weak_section(469), pins: [pin(1, 15)] })

  // Before it come 0, 2, 4, 5 and 6 m.
  tab.type("Sampled position", "5")
  expect tab.texts(css(".diagram .figure, .moment"))
    == ["187", "468", "Stage 1.1: T1 driving on, at 7.50 m"]
}

test "a drive takes as long to play, however many positions it has" {
  truck = each(roller(1), low_loader(1))
  tab = open_project(Project { ..weak_section(3000), trucks: [truck], pins: [pin(1, 16)] })
  tab.click("Play")
  wait(1900ms)
  expect tab.has_text(css(".moment"), "driving on")
  wait(200ms)
  expect tab.texts(css(".moment")) == ["Stage 1.1: hold for readings"]
}
