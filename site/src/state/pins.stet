// Pins trucks in the load case that's on show.
import browser
import widgets/toasts
import ../model/editing
import ../model/moving
import ../model/pinning
import ../model/placement { Placement }
import ../model/project { End, FrontPosition, Id, Lane, Pin, Truck }
import ../model/room
import ../search/kept
import ../search/pins { may_keep_out }
import ./planner
import ./playback
import ./workspace

// A case's pins belong to its first goal.
live section = if planner.can_steer { playback.case?.goals.first() } else { none }

// A truck as it was shown when it, or its pin button, was pressed.
pub data Press { parked: Placement, was_pinned: Bool }

// A truck as it was shown before its position was typed. Pressing anything makes that take effect,
// and the page may hear of the press only afterwards, but in the same instant. Once that's over, a
// new press has nothing to do with it.
data Typing { before: Press, is_over: Bool = false }

var typing: Typing? = none

fn honoured_pin(truck: Id) -> Pin? {
  pin = try pinning.find(workspace.project, try @section, truck)
  if planner.broken_pins.any(broken => broken.pin == pin) { none } else { pin }
}

pub fn is_pinned(parked: Placement) -> Bool { honoured_pin(parked.truck.id) is not none }

// Where a truck's pin has it, which may be between marks.
fn as_pinned(truck: Truck) -> Placement? {
  honoured_pin(truck.id).map(pin => pinning.placement_of(pin, truck))
}

// Where a truck is to be. While a search catches up with a new pin, that isn't where the plan has
// it.
pub fn intended(parked: Placement) -> Placement {
  as_pinned(parked.truck).map(pinned => pinning.at_mark(pinned, workspace.project.marks))
    else parked
}

pub fn pin(parked: Placement) {
  id = @section else return
  playback.show_case(playback.case_index)
  workspace.change(it => pinning.set(edit it, pinning.pin_for(id, parked)))
}

pub action type_front(parked: Placement, front: FrontPosition) {
  restart if running

  @typing = Typing { before: as_shown(parked) }
  pin(Placement { ..parked, front: front.units })
  await sleep(0s)
  if edit @typing is some(typed) { typed.is_over = true }
}

// These start from the pin's own position and not from its mark, so that it isn't forgotten.
pub fn change_lane(parked: Placement, lane: Lane) {
  pin(Placement { ..(as_pinned(parked.truck) else parked), lane })
}

pub fn change_end(parked: Placement, end: End) {
  pin(moving.facing(as_pinned(parked.truck) else parked, end))
}

fn as_shown(parked: Placement) -> Press { Press { parked, was_pinned: is_pinned(parked) } }

fn before_typing(truck: Truck) -> Press? {
  typed = try @typing
  if typed.before.parked.truck.id == truck.id { typed.before } else { none }
}

pub fn press(parked: Placement) -> Press {
  if @typing?.is_over == true { @typing = none }
  shown = before_typing(parked.truck) else as_shown(parked)

  // A finger wouldn't leave the field until after its tap.
  if browser.document.active_element is some(focused) { focused.blur() }
  shown
}

// Frees a truck that was shown as pinned. One that wasn't is pinned where it stood, unless a
// position has just been typed for it.
pub fn click(pressed: Press) {
  if pressed.was_pinned or before_typing(pressed.parked.truck) is none {
    set_pinned(pressed.parked, not pressed.was_pinned)
  }
}

pub fn toggle(parked: Placement) { set_pinned(parked, not is_pinned(parked)) }

// Pins a truck where it stands, or frees it. A plan that's up to date still holds, so it's kept,
// unless another pin may have been waiting for this one to go.
fn set_pinned(parked: Placement, should_pin: Bool) {
  id = @section else return
  var next = copy workspace.project, needs_search = planner.is_searching
  if should_pin {
    pinning.set(edit next, pinning.pin_for(id, parked))
  } else {
    held = pinning.find(next, id, parked.truck.id) else return
    needs_search = needs_search or may_keep_out(next, held, planner.broken_pins)
    pinning.unpin(edit next, id, parked.truck.id)
  }

  next.kept = if needs_search { [] } else { kept.keep(planner.cases) }
  editing.drop_stale_pins(edit next)
  playback.show_case(playback.case_index)
  workspace.replace_project(next)
}

// Its notice may be from the last search, so this leaves any other pin that the truck has by now.
pub fn remove(held: Pin) { workspace.change(it => it.pins.retain(each => each != held)) }

pub fn remove_all() { workspace.change(it => it.pins.clear()) }

// Pins a truck that the case doesn't use, as near to its first section as there's room.
pub fn bring_on(truck: Truck) {
  case = playback.case else return
  at = planner.site.project.sections.first_where(each => each.id == case.goals[0])?.at.units else 0
  match room.free_place(planner.site, case.arrivals.map(intended), truck, at) {
    some(place) => pin(place)
    none => toasts.show("There's no room on the deck for {truck.name}.", kind: :warning)
  }
}
