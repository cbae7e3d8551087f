// Making and finding pins, and where they park their trucks.
import ./marks { Marks }
import ./placement { Placement }
import ./project { Id, Metres, Pin, Project, Truck }

pub fn pin_for(section: Id, parked: Placement) -> Pin {
  Pin {
    section,
    truck: parked.truck.id,
    lane: parked.lane,
    end: parked.end,
    front: Metres.units(parked.front),
  }
}

pub fn placement_of(pin: Pin, truck: Truck) -> Placement {
  Placement { truck, lane: pin.lane, end: pin.end, front: pin.front.units }
}

// A pinned truck parks at the mark nearest its pin, which keeps the position that it was given.
pub fn at_mark(pinned: Placement, marks: Marks) -> Placement {
  Placement { ..pinned, front: marks.nearest(pinned.front, pinned.end) }
}

// Where a pin parks its truck, or none if the project has no such truck.
pub fn place_for(project: Project, pin: Pin) -> Placement? {
  truck = try project.trucks.first_where(each => each.id == pin.truck)
  at_mark(placement_of(pin, truck), project.marks)
}

// Whether a pin would be for the same bridge, truck and section in both projects.
pub fn is_same_test(one: Project, other: Project) -> Bool {
  one.name == other.name
    and one.trucks.map(truck => (truck.id, truck.name))
      == other.trucks.map(truck => (truck.id, truck.name))
    and one.sections.map(section => (section.id, section.at))
      == other.sections.map(section => (section.id, section.at))
}

pub fn find(project: Project, section: Id, truck: Id) -> Pin? {
  project.pins.first_where(pin => pin.section == section and pin.truck == truck)
}

pub fn unpin(edit project: Project, section: Id, truck: Id) {
  project.pins.retain(pin => pin.section != section or pin.truck != truck)
}

// The newest pin goes last, so it's the one that gives way in a clash.
pub fn set(edit project: Project, pin: Pin) {
  unpin(edit project, pin.section, pin.truck)
  project.pins.push(pin)
}
