// Marks out a blocked area by a drag on the deck. Nothing is saved until the pointer is let go.
import ../model/editing
import ../model/moving { DeckPoint }
import ../model/project { Block, Metres }
import ./planner
import ./playback
import ./workspace

data AreaDrag { pointer: Int, from: DeckPoint, to: DeckPoint }

var drag: AreaDrag? = none

// Whether a drag marks out an area, and doesn't move a truck.
pub var is_on = false

pub live marked_block = @drag?.block(planner.site.project.length())

// A drag that crosses from one lane to another blocks them all.
fn AreaDrag.block(self, deck_length: Int) -> Block? {
  from = on_deck(min(@from.at, @to.at), deck_length)
  to = on_deck(max(@from.at, @to.at), deck_length)
  if from == to { return none }
  Block { id: 0, from, to, lane: if @from.lane == @to.lane { @to.lane } else { none } }
}

fn on_deck(at: Int, deck_length: Int) -> Metres {
  Metres.units(moving.to_nearest_step(at).clamp(0, deck_length))
}

pub fn toggle() { (@is_on, @drag) = (not @is_on, none) }

pub fn turn_off() { (@is_on, @drag) = (false, none) }

pub fn begin(pointer: Int, point: DeckPoint) {
  if @drag is not none or not planner.can_steer { return }
  playback.pause()
  @drag = AreaDrag { pointer, from: point, to: point }
}

pub fn follow(pointer: Int, point: DeckPoint) {
  if edit @drag is some(dragging) and dragging.pointer == pointer { dragging.to = point }
}

pub fn release(pointer: Int) {
  if @drag?.pointer != pointer { return }
  if @marked_block is some(block) {
    workspace.change(it => editing.add_block(edit it, block.low(), block.high(), block.lane))
    @is_on = false
  }

  @drag = none
}

pub fn abandon() { @drag = none }
