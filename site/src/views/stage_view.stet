// The drawings of the moment that's on show.
import ../drawing/axis { Axis }
import ../drawing/deck_layout { DeckLayout }
import ../drawing/diagram { Chart, Diagram, Legend }
import ../drawing/scale { Scale }
import ../model/placement { Placement }
import ../state/pins
import ../state/planner
import ../state/playback
import ../state/press
import ../state/screen
import ./deck_editor { DeckEditor }

live trucks = playback.trucks.map(as_drawn)

// A truck is drawn where it's being put, before a search has checked that.
fn as_drawn(planned: Placement) -> Placement {
  if press.dragged_truck is some(dragged) and dragged.truck.id == planned.truck.id {
    return dragged
  }

  if playback.moving_truck == planned.truck.id { planned } else { pins.intended(planned) }
}

pub view StageView() {
  live project = planner.site.project
  live layout = DeckLayout(Scale(screen.drawing_width, @project.length()), @project.lanes)
  live axis = Axis(250.0, @project, planner.reviews.flat_map(stages => stages))

  <DeckEditor layout={@layout} trucks={@trucks}/>
  <Diagram
    aria-label="Bending along the bridge"
    project={@project}
    chart={Chart { scale: @layout.scale, axis: @axis }}
    trucks={@trucks}
    earlier={playback.earlier_stages}
    swings={playback.review?.swings else []}
  />
  <Legend/>
}
