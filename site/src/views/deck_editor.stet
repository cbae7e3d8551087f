// The deck, where trucks are dragged to pin them and areas are marked out to block them.
import ../drawing/deck { BlockShape, Deck, TruckInLane }
import ../drawing/deck_layout { DeckLayout }
import ../model/moving { DeckPoint }
import ../model/placement { Placement }
import ../model/project { Project }
import ../state/blocking
import ../state/pins
import ../state/planner
import ../state/playback
import ../state/press { Pointer }
import ../state/workspace
import ./wording

// A truck that can be pressed, in its final place. It may be drawn at a halt.
data Grip { parked: Placement, is_halted: Bool }

pub view DeckEditor(layout: DeckLayout, trucks: List<Placement>) {
  // A truck hears of a press just before the deck, which knows where the pointer is.
  var pressed: Grip? = none

  // A new block shows at once, though the plan hasn't caught up with it.
  live project = Project { ..planner.site.project, blocks: workspace.project.blocks }

  <Deck
    project={@project}
    layout={layout}
    class="editor"
    class.blocking={blocking.is_on}
    role="group"
    aria-label="The deck"
    on.pointerdown={begin(event, layout, @pressed.take())}
    on.pointermove={
      point = point_of(event, layout)
      press.follow(Pointer(event), point)
      blocking.follow(event.id, point)
    }
    on.pointerup={
      press.release_truck(Pointer(event))
      blocking.release(event.id)
    }
    on.pointercancel={
      press.abandon_truck()
      blocking.abandon()
    }
  >
    if blocking.marked_block is some(block) { <BlockShape block={block} layout={layout}/> }
    for parked in trucks key parked.truck.id {
      grip = grip_on(parked)
      <g
        class="truck"
        class.parked={grip?.is_halted == false}
        class.halted={grip?.is_halted == true}
        role="button"
        tabindex="0"
        aria-label={wording.placement(parked)}
        aria-pressed={pins.is_pinned(parked)}
        aria-disabled={grip is none}
        on.pointerdown={@pressed = grip}
        on.keydown={press_key(event, grip else return)}
      >
        <TruckInLane
          parked={parked}
          fleet={@project.trucks}
          layout={layout}
          is_pinned={grip is not none and pins.is_pinned(parked)}
        />
      </g>
    }
  </Deck>
}

// There's none on a truck that's driving.
fn grip_on(drawn: Placement) -> Grip? {
  if playback.moving_truck != drawn.truck.id { return Grip { parked: drawn, is_halted: false } }
  Grip { parked: try playback.halted_truck, is_halted: true }
}

// `under` is the truck that the pointer went down on.
fn begin(event: PointerEvent, layout: DeckLayout, under: Grip?) {
  if event.button != 0 { return }
  point = point_of(event, layout)
  if blocking.is_on {
    blocking.begin(event.id, point)
  } else if under is some(grip) {
    press.begin_on_truck(Pointer(event), point, grip.parked, grip.is_halted)
  }
}

fn point_of(event: PointerEvent, layout: DeckLayout) -> DeckPoint {
  zoom = layout.scale.width / event.width
  DeckPoint { at: layout.scale.place(event.x * zoom), lane: layout.lane_at(event.y * zoom) }
}

fn press_key(event: KeyEvent, grip: Grip) {
  if grip.is_halted and event.key is not "Enter" | " " { return }
  (project, parked) = (planner.site.project, grip.parked)
  marks = workspace.project.marks
  step = marks.step() * if event.shift { 4 } else { 1 }
  match event.key {
    "ArrowLeft" =>
      pins.pin_at(moving.moved_to(parked, parked.front - step, project.length(), marks))
    "ArrowRight" =>
      pins.pin_at(moving.moved_to(parked, parked.front + step, project.length(), marks))
    "ArrowUp" => pins.change_lane(parked, max(parked.lane - 1, 0))
    "ArrowDown" => pins.change_lane(parked, min(parked.lane + 1, project.lanes - 1))
    "Enter" | " " => pins.toggle(parked)
    else => return
  }

  event.prevent_default()
}
