// A press on a truck or on its pin button: what it remembers, and what letting go does. A search or
// a typed position may change the page under the pointer, so a press goes by what was shown as it
// began.
import browser
import ../model/marks { Marks }
import ../model/moving { DeckPoint }
import ../model/placement { Placement }
import ../model/project { FrontPosition, Id, Lane, Truck }
import ./pins
import ./planner
import ./playback
import ./workspace

// How far a click may slide, in the window's pixels.
const most_slide = 6.0

// A mouse or a finger, and the pixel of the window that it's at. A slide is measured there, since
// the drawing may shift under a pointer that's still.
pub data Pointer { id: Int, x: F64, y: F64 }

// A truck in its final place, and whether it was shown as pinned.
data Shown { parked: Placement, was_pinned: Bool }

data ButtonPress { start: Pointer, shown: Shown }

// A press on the drawing is a click until it has slid too far, and is a drag from then on. A truck
// that's drawn at a halt can be clicked, but doesn't follow a drag.
data TruckPress {
  start: Pointer,
  shown: Shown,
  is_halted: Bool,
  from: DeckPoint,
  to: DeckPoint,
  is_drag: Bool = false,
}

// A position that has just been typed, with its truck as it was shown before. Once it's over, a new
// press has nothing to do with it.
data Typing { before: Shown, is_over: Bool = false }

// What letting go does to the truck.
type Effect = nothing | free | pin_in_place | change_lane(Lane) | pin_at(Placement)

var on_button: ButtonPress? = none
var on_truck: TruckPress? = none
var typing: Typing? = none

// Where the truck that's pressed on the drawing is to be drawn.
pub live dragged_truck = @on_truck?.dragged(planner.site.project.length(), workspace.project.marks)

pub fn Pointer.new(event: PointerEvent) -> Pointer {
  Pointer { id: event.id, x: event.client_x, y: event.client_y }
}

fn Pointer.has_slid_from(self, start: Pointer) -> Bool {
  (@x - start.x).hypot(@y - start.y) > most_slide
}

fn click_effect(shown: Shown) -> Effect {
  if shown.was_pinned { :free } else { :pin_in_place }
}

// A drag never frees a truck.
fn TruckPress.effect(self, deck_length: Int, marks: Marks) -> Effect {
  if not @is_drag { return click_effect(@shown) }
  if @is_back(deck_length) {
    return if @shown.was_pinned { :nothing } else { :pin_in_place }
  }

  moved = @dragged(deck_length, marks) else return :nothing
  if @distance() == 0 { :change_lane(moved.lane) } else { :pin_at(moved) }
}

fn carry_out(effect: Effect, parked: Placement) {
  match effect {
    :nothing => {}
    :free => pins.free(parked)

    // A position that has just been typed has pinned it already.
    :pin_in_place => if before_typing(parked.truck) is none { pins.pin_in_place(parked) }
    :change_lane(lane) => pins.change_lane(parked, lane)
    :pin_at(moved) => pins.pin_at(moved)
  }
}

fn TruckPress.distance(self) -> Int { moving.to_nearest_step(@to.at - @from.at) }

fn TruckPress.dragged(self, deck_length: Int, marks: Marks) -> Placement? {
  if @is_halted { return none }
  if not @is_drag { return @shown.parked }
  truck = Placement { ..@shown.parked, lane: @to.lane }
  if @distance() == 0 { return truck }
  distance = if marks is :off { @distance() } else { @to.at - @from.at }
  moving.moved_to(truck, truck.front + distance, deck_length, marks)
}

// Whether a drag ends where it began. That's judged without the marks, since a short drag that
// falls back to the same one puts the pin on it.
fn TruckPress.is_back(self, deck_length: Int) -> Bool {
  if @is_halted { return @distance() == 0 and @to.lane == @from.lane }
  @dragged(deck_length, :off) == @shown.parked
}

pub fn begin_on_truck(start: Pointer, point: DeckPoint, parked: Placement, is_halted: Bool) {
  if @on_truck is not none or not planner.can_steer { return }
  playback.pause()
  @on_truck = TruckPress { start, shown: as_pressed(parked), is_halted, from: point, to: point }
  leave_field()
}

pub fn follow(pointer: Pointer, point: DeckPoint) {
  if edit @on_truck is some(pressed) and pressed.start.id == pointer.id {
    pressed.to = point
    if pointer.has_slid_from(pressed.start) { pressed.is_drag = true }
  }
}

pub fn release_truck(pointer: Pointer) {
  if @on_truck?.start.id != pointer.id { return }
  pressed = @on_truck.take() else return
  effect = pressed.effect(planner.site.project.length(), workspace.project.marks)
  carry_out(effect, pressed.shown.parked)
}

pub fn abandon_truck() { @on_truck = none }

pub fn begin_on_button(start: Pointer, parked: Placement) {
  @on_button = ButtonPress { start, shown: as_pressed(parked) }
  leave_field()
}

// A search may move the button's row from under the pointer, and then there's no click. So the
// whole page calls this, and `over` is the truck whose button the pointer is on, if any.
pub fn release_button(pointer: Pointer, over: Id? = none) {
  ButtonPress { start, shown } = @on_button.take() else return
  has_slid_off = pointer.has_slid_from(start) and over != shown.parked.truck.id
  if pointer.id == start.id and not has_slid_off { carry_out(click_effect(shown), shown.parked) }
}

pub fn abandon_button() { @on_button = none }

// A typed position takes effect as its field loses the focus. A mouse takes the focus as it goes
// down, but a finger wouldn't until after its tap.
fn leave_field() {
  if browser.document.active_element is some(focused) { focused.blur() }
}

// Pins a truck at a typed position, and remembers how it was shown in case a press ended the
// typing.
pub action type_front(parked: Placement, front: FrontPosition) {
  restart if running

  @typing = Typing { before: as_shown(parked) }
  pins.pin_at(Placement { ..parked, front: front.units })

  // The page may hear of that press only after this, but in the same instant. So wait for the
  // instant to pass, and then any press is a later one.
  await sleep(0s)
  if edit @typing is some(typed) { typed.is_over = true }
}

fn as_shown(parked: Placement) -> Shown { Shown { parked, was_pinned: pins.is_pinned(parked) } }

// A truck as the engineer saw it when this press began.
fn as_pressed(parked: Placement) -> Shown {
  if @typing?.is_over == true { @typing = none }
  before_typing(parked.truck) else as_shown(parked)
}

fn before_typing(truck: Truck) -> Shown? {
  typed = try @typing
  if typed.before.parked.truck.id == truck.id { typed.before } else { none }
}
