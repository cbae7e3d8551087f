// The main screen: how the targets fare, and then one load case at a time.
import ../state/planner
import ./targets { Targets }

pub view PlanView() {
  <div class="plan-heading">
    <h2 role="status">{headline()}</h2>
    if planner.percent_done is some(percent) {
      <progress aria-label="Search" max="100" value={percent}></progress>
    }
  </div>
  <div class="results" class.stale={planner.is_searching}>
    <Targets/>
  </div>
}

fn headline() -> Text {
  if planner.is_searching { return "Searching…" }
  if planner.cases.is_empty() { return "No plan yet" }
  stages = planner.cases.sum(case => case.stage_sizes.size).with_noun("stage", "stages")
  "{stages} in {planner.cases.size.with_noun("load case", "load cases")}"
}
