// The controls that step or play through a load case.
import icons { Icon }
import ../model/plan { LoadCase }
import ../state/planner
import ../state/playback
import ../state/press
import ./wording

pub view StageBar(case: LoadCase) {
  <div class="stage-bar">
    <button class="primary play" on.click={playback.toggle_playing()}>
      if playback.is_playing {
        <Icon name={icons.pause}/>"Pause"
      } else {
        <Icon name={icons.play}/>"Play"
      }
    </button>
    <div class="stages" role="group" aria-label="Stages">
      for stage in 0..case.readings.size {
        number = wording.stage_number(playback.case_index, stage)
        <button
          aria-label="Stage {number}"
          aria-pressed={stage == playback.stage}
          on.click={playback.show_stage(playback.case_index, stage)}
        >
          <strong>{number}</strong>
          <small>{moves(case, stage)}</small>
        </button>
      }
    </div>
    <div class="scrubber">
      <small class="moment">{moment(case)}</small>
      <input
        type="range"
        aria-label="Sampled position"
        aria-valuetext={moment(case)}
        min="0"
        max={playback.film.size - 1}
        value={playback.position}
        on.input={playback.show_frame(value)}
      />
    </div>
  </div>
}

// As in "T1 parks + T2, T3 halts at 2.50 m".
fn moves(case: LoadCase, stage: Size) -> Text {
  (at, newcomers) = (case.readings[stage], case.newcomers(stage))
  var words = List<Text>()
  if stage > 0 and not case.is_final(case.readings[stage - 1]) {
    words.push(case.latest(case.readings[stage - 1]).truck.name)
    if case.is_final(at) or not newcomers.is_empty() { words.push("parks") }
  }

  if not newcomers.is_empty() { words.push("+ {wording.truck_names(newcomers)}") }
  if not case.is_final(at) { words.push("halts at {wording.metres(at.front)}") }
  words.join(" ")
}

fn moment(case: LoadCase) -> Text {
  if press.dragged_truck is some(dragged) {
    return "Trying {dragged.truck.name} at {wording.metres(dragged.front)}: not checked yet"
  }

  if planner.is_searching { return "Not checked yet" }
  frame = playback.frame else return ""
  number = wording.stage_number(playback.case_index, frame.stage)
  (name, place) = (case.arrivals[frame.at.arrival].truck.name, wording.metres(frame.at.front))
  if not frame.is_reading { return "Stage {number}: {name} driving on, at {place}" }
  if case.is_final(frame.at) { return "Stage {number}: hold for readings" }
  "Stage {number}: hold for readings, with {name} halted at {place}"
}
