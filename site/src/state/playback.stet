// Which moment of the plan is on show.
import ../model/project { Id }
import ../model/timeline
import ./planner

const crossing_time_ms = 2500.0
const pause_for_reading = 900ms

// A load case is remembered by one of its targets, which outlasts a new search.
var chosen_section: Id? = none

// None is the end of the case.
var chosen_frame: Size? = none

pub var is_playing = false

pub live case_index =
  planner.cases.find_where(case => case.section_ids.any(id => @chosen_section == id)) else 0

pub live case = planner.cases.get(@case_index)
pub live film = @case.map(shown => timeline.frames(planner.site, shown)) else []
pub live position = min(@chosen_frame else @film.size, @film.size - 1)
pub live frame = @film.get(@position)

pub live trucks = if @case is some(case) and @frame is some(frame) {
  case.trucks_at(frame.at)
} else {
  []
}

// The truck that's short of its final place, whether it's driving or has halted.
pub live moving_truck: Id? = if @case is some(case)
    and @frame is some(frame)
    and not case.is_final(frame.at) {
  case.arrivals[frame.at.arrival].truck.id
} else {
  none
}

// The final place of the truck that has halted.
pub live halted_truck = if @frame is some(frame)
    and frame.is_reading
    and @moving_truck is not none {
  @case?.arrivals.get(frame.at.arrival)
} else {
  none
}

pub live stage = @frame?.stage else 0
pub live review = planner.reviews.get(@case_index)?.get(@stage)
pub live earlier_stages = @case.map(shown => shown.stages_before(@stage)) else []

pub fn show_last_stage() { (@chosen_frame, @is_playing) = (none, false) }

pub fn show_frame(index: Size) { (@chosen_frame, @is_playing) = (index, false) }

pub fn pause() { @is_playing = false }

pub fn show_case(index: Size) {
  @chosen_section = planner.cases[index].section_ids[0]
  show_last_stage()
}

pub fn show_stage(index: Size, stage: Size) {
  show_case(index)
  @chosen_frame = @film.find_where(frame => frame.stage == stage and frame.is_reading)
}

pub fn toggle_playing() {
  if @film.is_empty() { return }
  if not @is_playing and @position == @film.size - 1 { @chosen_frame = 0 }
  @is_playing = not @is_playing
}

// How long it takes to get to the next frame. They're unevenly spaced, and a truck keeps one speed.
fn time_to_next_ms() -> F64 {
  (here, next) = (@film[@position].at, @film[@position + 1].at)
  distance = if here.arrival == next.arrival { (next.front - here.front).abs() } else { 0 }
  crossing_time_ms * F64(distance) / F64(planner.site.project.length())
}

// Plays to the end of the case. Frames are skipped to keep the pace, but never one that's a
// reading.
task play {
  run while @is_playing

  var last_time = await Window.next_frame(), unplayed_ms = 0.0
  while @position < @film.size - 1 {
    now = await Window.next_frame()
    unplayed_ms += min(now - last_time, 100.0)
    last_time = now
    while @position < @film.size - 1 and unplayed_ms >= time_to_next_ms() {
      unplayed_ms -= time_to_next_ms()
      @chosen_frame = @position + 1
      if @film[@position].is_reading {
        await sleep(pause_for_reading)
        unplayed_ms = 0.0
      }
    }
  }

  @is_playing = false
}
