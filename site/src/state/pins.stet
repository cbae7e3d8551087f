// Pins trucks in the load case that's on show.
import widgets/toasts
import ../model/editing
import ../model/moving
import ../model/pinning
import ../model/placement { Placement }
import ../model/project { End, Id, Lane, Pin, Project, Truck }
import ../model/room
import ../search/kept
import ../search/pins { may_keep_out }
import ./planner
import ./playback
import ./workspace

// A case's pins belong to its first target.
live section = if planner.can_steer { playback.case?.section_ids.first() } else { none }

fn honoured_pin(truck: Id) -> Pin? {
  pin = try pinning.find(workspace.project, try @section, truck)
  if planner.broken_pins.any(broken => broken.pin == pin) { none } else { pin }
}

pub fn is_pinned(parked: Placement) -> Bool { honoured_pin(parked.truck.id) is not none }

// Where a truck's pin has it, which may be between marks.
fn as_pinned(truck: Truck) -> Placement? {
  honoured_pin(truck.id).map(pin => pinning.placement_of(pin, truck))
}

// Where a truck is to be. While a search catches up with a new pin, that isn't where the plan has
// it.
pub fn intended(parked: Placement) -> Placement {
  as_pinned(parked.truck).map(pinned => pinning.at_mark(pinned, workspace.project.marks))
    else parked
}

pub fn pin_at(parked: Placement) {
  id = @section else return
  playback.show_case(playback.case_index)
  workspace.change(it => pinning.set(edit it, pinning.pin_for(id, parked)))
}

// These start from the pin's own position and not from its mark, so that it isn't forgotten.
pub fn change_lane(parked: Placement, lane: Lane) {
  pin_at(Placement { ..(as_pinned(parked.truck) else parked), lane })
}

pub fn change_end(parked: Placement, end: End) {
  pin_at(moving.facing(as_pinned(parked.truck) else parked, end))
}

pub fn toggle(parked: Placement) {
  if is_pinned(parked) { free(parked) } else { pin_in_place(parked) }
}

pub fn pin_in_place(parked: Placement) {
  id = @section else return
  var next = copy workspace.project
  pinning.set(edit next, pinning.pin_for(id, parked))
  save_in_place(next, needs_search: false)
}

// There's a new search if another pin may have been waiting for this one to go.
pub fn free(parked: Placement) {
  id = @section else return
  var next = copy workspace.project
  freed = pinning.find(next, id, parked.truck.id) else return
  needs_search = may_keep_out(next, freed, planner.broken_pins)
  pinning.unpin(edit next, id, parked.truck.id)
  save_in_place(next, needs_search: needs_search)
}

// Saves a change to the pins that moves no truck. A plan that's up to date still holds, so it's
// kept.
fn save_in_place(take next: Project, needs_search: Bool) {
  next.kept = if needs_search or planner.is_searching { [] } else { kept.keep(planner.cases) }
  editing.drop_stale_pins(edit next)
  playback.show_case(playback.case_index)
  workspace.replace_project(next)
}

// Its notice may be from the last search, so this leaves any other pin that the truck has by now.
pub fn remove(unused: Pin) {
  workspace.change(it => it.pins.retain(each => each != unused))
}

pub fn remove_all() { workspace.change(it => it.pins.clear()) }

// Pins a truck that the case doesn't use, as near to its first section as there's room.
pub fn bring_on(truck: Truck) {
  case = playback.case else return
  at = planner.site.project.sections.first_where(each => each.id == case.section_ids[0])?.at.units
    else 0
  match room.free_place(planner.site, case.arrivals.map(intended), truck, at) {
    some(place) => pin_at(place)
    none => toasts.show("There's no room on the deck for {truck.name}.", kind: :warning)
  }
}
