// What the pointer is doing on the deck. Nothing is saved until it's let go.
import ../model/editing
import ../model/marks { Marks, finest_step }
import ../model/moving
import ../model/placement { Placement }
import ../model/project { Block, Lane, Metres }
import ./pins { Press }
import ./planner
import ./playback
import ./workspace

// How far a click may slide, in the screen's pixels.
const most_slide = 6.0

// A place on the deck, and the pixel of the window that it was at. The drawing may shift under a
// pointer that's still.
pub data Spot { at: Int, lane: Lane, x: F64, y: F64 }

// A truck that the pointer is on, in its final place. If it's drawn at a halt, it can be clicked
// but not dragged.
pub data Grip { parked: Placement, is_halted: Bool }

// `from` is where the pointer went down, and `truck` is the one that it went down on. A drag with
// no truck marks out a block. One with a truck is a click until it has slid too far.
data Drag { pointer: Int, from: Spot, to: Spot, truck: Grip?, press: Press?, is_click: Bool = true }

var drag: Drag? = none

// Whether the next drag marks out a block.
pub var is_blocking = false

pub live dragged_truck = @drag?.moved_truck(planner.site.project.length(), workspace.project.marks)
pub live marked_block = @drag?.block(planner.site.project.length())

pub fn is_click(right: F64, down: F64) -> Bool { right.hypot(down) <= most_slide }

fn Drag.distance(self) -> Int { (@to.at - @from.at + finest_step / 2).floor_div(finest_step) * finest_step }

fn Drag.moved_truck(self, deck_length: Int, marks: Marks) -> Placement? {
  grip = try @truck
  if grip.is_halted { return none }
  if @is_click { return grip.parked }
  truck = Placement { ..grip.parked, lane: @to.lane }
  if @distance() == 0 { return truck }
  distance = if marks is :off { @distance() } else { @to.at - @from.at }
  moving.moved_to(truck, truck.front + distance, deck_length, marks)
}

// A drag that crosses from one lane to another blocks them all.
fn Drag.block(self, deck_length: Int) -> Block? {
  from = on_deck(min(@from.at, @to.at), deck_length)
  to = on_deck(max(@from.at, @to.at), deck_length)
  if @truck is not none or from == to { return none }
  Block { id: 0, from, to, lane: if @from.lane == @to.lane { @to.lane } else { none } }
}

fn on_deck(at: Int, deck_length: Int) -> Metres {
  Metres.units(((at + finest_step / 2).floor_div(finest_step) * finest_step).clamp(0, deck_length))
}

pub fn toggle_blocking() { (@is_blocking, @drag) = (not @is_blocking, none) }

pub fn press(pointer: Int, spot: Spot, truck: Grip?) {
  if @drag is not none or not planner.can_steer or (truck is none and not @is_blocking) { return }
  playback.pause()
  grip = if @is_blocking { none } else { truck }
  pressed = grip.map(held => pins.press(held.parked))
  @drag = Drag { pointer, from: spot, to: spot, truck: grip, press: pressed }
}

pub fn follow(pointer: Int, spot: Spot) {
  if edit @drag is some(held) and held.pointer == pointer {
    held.to = spot
    if not is_click(spot.x - held.from.x, spot.y - held.from.y) { held.is_click = false }
  }
}

// Whether a truck is let go where it was. That's judged without the marks, since a short drag that
// falls back to the same one puts the pin on it.
fn Drag.is_back(self, grip: Grip, deck_length: Int) -> Bool {
  if grip.is_halted { return @distance() == 0 and @to.lane == @from.lane }
  @moved_truck(deck_length, :off) == grip.parked
}

// A click pins or frees a truck where it stands. A drag never frees one.
pub fn release(pointer: Int) {
  held = @drag else return
  if held.pointer != pointer { return }
  if held.truck is some(grip) and held.press is some(pressed) {
    if held.is_click {
      pins.click(pressed)
    } else if held.is_back(grip, planner.site.project.length()) {
      if not pressed.was_pinned { pins.click(pressed) }
    } else if @dragged_truck is some(moved) {
      if held.distance() == 0 { pins.change_lane(moved, moved.lane) } else { pins.pin(moved) }
    }
  } else if @marked_block is some(block) {
    workspace.change(it => editing.add_block(edit it, block.low(), block.high(), block.lane))
    @is_blocking = false
  }

  @drag = none
}

pub fn abandon() { @drag = none }

pub fn cancel() { (@is_blocking, @drag) = (false, none) }
