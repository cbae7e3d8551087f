// Which moment of the plan is on show.
import ../model/project { Id }
import ../model/timeline
import ./planner

// A load case is remembered by one of its targets, which outlasts a new search.
var chosen_section: Id? = none

// None is the end of the case.
var chosen_frame: Size? = none

pub live case_index =
  planner.cases.find_where(case => case.goals.any(id => @chosen_section == id)) else 0

pub live case = planner.cases.get(@case_index)
pub live film = @case.map(shown => timeline.frames(planner.site.project, shown)) else []
pub live position = min(@chosen_frame else @film.size, @film.size - 1)
pub live frame = @film.get(@position)

pub live trucks = if @case is some(case) and @frame is some(frame) {
  frame.trucks(case)
} else {
  []
}

pub live stage = @frame?.stage else 0
pub live review = planner.reviews.get(@case_index)?.get(@stage)
pub live earlier_stages = @case.map(shown => shown.stages_before(@stage)) else []

pub fn show_last_stage() { @chosen_frame = none }

pub fn show_case(index: Size) {
  @chosen_section = planner.cases[index].goals[0]
  show_last_stage()
}

pub fn show_stage(index: Size, stage: Size) {
  show_case(index)
  @chosen_frame = @film.find_where(frame => frame.stage == stage and frame.is_reading)
}
