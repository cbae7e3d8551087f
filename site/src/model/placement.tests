// Trucks whose bodies reach beyond their axles.
import test_tabs
import ../testing/page { open_project, unused_pins }
import ../testing/projects { single_lane }
import ./fixtures { pin, tipper }
import ./project { Pin, Project, Section }

with test_tabs

fn tippers_in_one_lane() -> Project {
  Project {
    ..single_lane(),
    trucks: [tipper(1), tipper(2)],
    sections: [Section { id: 1, name: "Middle", at: 10, target: 1200 }],
    gap: 1,
  }
}

// Where the plan parks the truck of the newest of these pins, or else why that pin isn't used.
fn fate(project: Project, pins: List<Pin>) -> Text {
  tab = open_project(Project { ..project, pins })
  reason = unused_pins(tab).first()?.cut(':').1
  fate = reason.map(words => "{words.trim()}")
    else tab.value("Front axle of T{pins[pins.size - 1].truck}")
  tab.close()
  fate
}

const too_close = "it's too close to T1, or can't get past it."
const blocked = "a blocked area is in the way."

test "a nose may be just the minimum spacing from the tail ahead" {
  expect fate(tippers_in_one_lane(), [pin(1, 18), pin(2, 8.55)]) == "8.55"
  expect fate(tippers_in_one_lane(), [pin(1, 18), pin(2, 8.56)]) == too_close
}

test "or from the nose of a truck that faces it" {
  project = Project { ..tippers_in_one_lane(), access: :both }
  expect fate(project, [pin(1, 8), Pin { ..pin(2, 12), end: :right }]) == "12.00"
  expect fate(project, [pin(1, 8), Pin { ..pin(2, 11.99), end: :right }]) == too_close
}

test "a nose can't touch a closed area" {
  project = Project {
    ..tippers_in_one_lane(),
    blocks: [Block { id: 1, from: 12, to: 14, can_cross: false }],
  }

  expect fate(project, [pin(1, 10.49)]) == "10.49"
  expect fate(project, [pin(1, 10.5)]) == blocked
}

test "a tail can't stay on the edge of an area that may be crossed" {
  project = Project { ..tippers_in_one_lane(), blocks: [Block { id: 1, from: 4, to: 6 }] }
  expect fate(project, [pin(1, 12.96)]) == "12.96"
  expect fate(project, [pin(1, 12.95)]) == blocked
}
