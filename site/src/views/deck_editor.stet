// The deck, where trucks are dragged to pin them and areas are marked out to block them.
import ../drawing/deck { BlockShape, Deck, TruckInLane }
import ../drawing/deck_layout { DeckLayout }
import ../model/pinning
import ../model/placement { Placement }
import ../model/project { Project }
import ../state/gesture { Spot }
import ../state/pins
import ../state/planner
import ../state/playback
import ../state/workspace
import ./wording

pub view DeckEditor(layout: DeckLayout, trucks: List<Placement>) {
  // A truck hears of a press just before the deck, which knows where the pointer is.
  var pressed: Placement? = none

  // A new block shows at once, though the plan hasn't caught up with it.
  live project = Project { ..planner.site.project, blocks: workspace.project.blocks }

  <Deck
    project={@project}
    layout={layout}
    class="editor"
    class.blocking={gesture.is_blocking}
    role="group"
    aria-label="The deck"
    on.pointerdown={
      truck = @pressed.take()
      if event.button == 0 { gesture.press(event.id, spot_of(event, layout), truck) }
    }
    on.pointermove={gesture.follow(event.id, spot_of(event, layout))}
    on.pointerup={gesture.release(event.id)}
    on.pointercancel={gesture.abandon()}
  >
    if gesture.marked_block is some(block) { <BlockShape block={block} layout={layout}/> }
    for parked in trucks key parked.truck.id {
      is_parked = playback.moving_truck != parked.truck.id
      <g
        class="truck"
        class.parked={is_parked}
        role="button"
        tabindex="0"
        aria-label={wording.placement(parked)}
        aria-pressed={pins.is_pinned(parked)}
        aria-disabled={not is_parked}
        on.pointerdown={if is_parked { @pressed = parked }}
        on.keydown={if is_parked { press_key(event, parked) }}
      >
        <TruckInLane
          parked={parked}
          fleet={@project.trucks}
          layout={layout}
          is_pinned={is_parked and pins.is_pinned(parked)}
        />
      </g>
    }
  </Deck>
}

fn spot_of(event: PointerEvent, layout: DeckLayout) -> Spot {
  zoom = layout.scale.width / event.width
  Spot { at: layout.scale.place(event.x * zoom), lane: layout.lane_at(event.y * zoom) }
}

fn press_key(event: KeyEvent, parked: Placement) {
  project = planner.site.project
  step = if event.shift { 4 * gesture.snap } else { gesture.snap }
  match event.key {
    "ArrowLeft" => pins.pin(pinning.moved_to(parked, parked.front - step, project.length()))
    "ArrowRight" => pins.pin(pinning.moved_to(parked, parked.front + step, project.length()))
    "ArrowUp" => pins.pin(Placement { ..parked, lane: max(parked.lane - 1, 0) })
    "ArrowDown" => pins.pin(Placement { ..parked, lane: min(parked.lane + 1, project.lanes - 1) })
    "Enter" | " " => pins.toggle(parked)
    else => return
  }

  event.prevent_default()
}
