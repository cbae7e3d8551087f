// The drawings of the moment that's on show.
import ../drawing/curve { Axis }
import ../drawing/deck { Deck, TruckInLane }
import ../drawing/deck_layout { DeckLayout }
import ../drawing/diagram { Chart, Diagram, Legend }
import ../drawing/scale { Scale }
import ../state/planner
import ../state/playback
import ./wording

var window_width = Window.size().0

task follow_window {
  loop {
    await Window.wait_for(["resize"])
    @window_width = Window.size().0
  }
}

// About the width that the style sheet gives the drawings, so that their text is a readable size.
live width = F64(
  (if @window_width > 1000 { @window_width - 400 } else { @window_width - 30 }).clamp(340, 1400)
)

pub view StageView() {
  live project = planner.site.project
  live layout = DeckLayout(Scale(@width, @project.length()), @project.lanes)
  live axis = Axis(250.0, @project, planner.reviews.flat_map(stages => stages))

  <Deck project={@project} layout={@layout} role="group" aria-label="The deck">
    for parked in playback.trucks key parked.truck.id {
      <g class="truck" role="img" aria-label={wording.placement(parked)}>
        <TruckInLane parked={parked} layout={@layout}/>
      </g>
    }
  </Deck>
  <Diagram
    aria-label="Bending along the bridge"
    project={@project}
    chart={Chart { scale: @layout.scale, axis: @axis }}
    trucks={playback.trucks}
    earlier={playback.earlier_stages}
    swings={playback.review?.swings else []}
  />
  <Legend/>
}
