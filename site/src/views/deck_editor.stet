// The deck, where trucks are dragged to pin them and areas are marked out to block them.
import ../drawing/deck { BlockShape, Deck, TruckInLane }
import ../drawing/deck_layout { DeckLayout }
import ../model/moving
import ../model/placement { Placement }
import ../model/project { Project }
import ../state/gesture { Grip, Spot }
import ../state/pins
import ../state/planner
import ../state/playback
import ../state/workspace
import ./wording

pub view DeckEditor(layout: DeckLayout, trucks: List<Placement>) {
  // A truck hears of a press just before the deck, which knows where the pointer is.
  var pressed: Grip? = none

  // A new block shows at once, though the plan hasn't caught up with it.
  live project = Project { ..planner.site.project, blocks: workspace.project.blocks }

  <Deck
    project={@project}
    layout={layout}
    class="editor"
    class.blocking={gesture.is_blocking}
    role="group"
    aria-label="The deck"
    on.pointerdown={
      truck = @pressed.take()
      if event.button == 0 { gesture.press(event.id, spot_of(event, layout), truck) }
    }
    on.pointermove={gesture.follow(event.id, spot_of(event, layout))}
    on.pointerup={gesture.release(event.id)}
    on.pointercancel={gesture.abandon()}
  >
    if gesture.marked_block is some(block) { <BlockShape block={block} layout={layout}/> }
    for parked in trucks key parked.truck.id {
      grip = grip_on(parked)
      <g
        class="truck"
        class.parked={grip?.is_halted == false}
        class.halted={grip?.is_halted == true}
        role="button"
        tabindex="0"
        aria-label={wording.placement(parked)}
        aria-pressed={pins.is_pinned(parked)}
        aria-disabled={grip is none}
        on.pointerdown={@pressed = grip}
        on.keydown={press_key(event, grip else return)}
      >
        <TruckInLane
          parked={parked}
          fleet={@project.trucks}
          layout={layout}
          is_pinned={grip is not none and pins.is_pinned(parked)}
        />
      </g>
    }
  </Deck>
}

// There's none on a truck that's driving.
fn grip_on(drawn: Placement) -> Grip? {
  if playback.moving_truck != drawn.truck.id { return Grip { parked: drawn, is_halted: false } }
  Grip { parked: try playback.halted_truck, is_halted: true }
}

fn spot_of(event: PointerEvent, layout: DeckLayout) -> Spot {
  zoom = layout.scale.width / event.width
  Spot {
    at: layout.scale.place(event.x * zoom),
    lane: layout.lane_at(event.y * zoom),
    x: event.client_x,
    y: event.client_y,
  }
}

fn press_key(event: KeyEvent, grip: Grip) {
  if grip.is_halted and event.key is not "Enter" | " " { return }
  (project, parked) = (planner.site.project, grip.parked)
  marks = workspace.project.marks
  step = marks.step() * if event.shift { 4 } else { 1 }
  match event.key {
    "ArrowLeft" => pins.pin(moving.moved_to(parked, parked.front - step, project.length(), marks))
    "ArrowRight" => pins.pin(moving.moved_to(parked, parked.front + step, project.length(), marks))
    "ArrowUp" => pins.change_lane(parked, max(parked.lane - 1, 0))
    "ArrowDown" => pins.change_lane(parked, min(parked.lane + 1, project.lanes - 1))
    "Enter" | " " => pins.toggle(parked)
    else => return
  }

  event.prevent_default()
}
