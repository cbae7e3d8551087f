// The main screen: how the targets fare, and then one load case at a time.
import widgets/tabs
import ../state/planner
import ../state/playback
import ./notices { BrokenPins }
import ./order_table { OrderTable }
import ./stage_bar { StageBar }
import ./stage_view { StageView }
import ./wording
import ./targets { Targets }

pub view PlanView() {
  <div class="plan-heading">
    <h2 role="status">{headline()}</h2>
    if planner.percent_done is some(percent) {
      <progress aria-label="Search" max="100" value={percent}></progress>
    }
  </div>
  <div class="results" class.stale={planner.is_searching}>
    <Targets/>
    <section class="panel" aria-label="Load case">
      if not planner.cases.is_empty() { <CaseTabs/> }
      <tabs.Panel id="cases">
        <StageView/>
        if playback.case is some(case) { <StageBar case={case}/> }
      </tabs.Panel>
    </section>
    <BrokenPins/>
    if playback.case is some(case) {
      <section class="panel" aria-labelledby="order">
        <h3 id="order">"Loading order for case {playback.case_index + 1}"</h3>
        <OrderTable case={case}/>
      </section>
    }
  </div>
}

view CaseTabs() {
  <tabs.Tabs
    id="cases"
    class="case-tabs"
    aria-label="Load cases"
    items={List.filled_by(planner.cases.size, index => index)}
    selected={playback.case_index}
    on.select={playback.show_case(value)}
  >
    view label(index) {
      case = planner.cases.get(index) else return
      "Case {index + 1}: {wording.case_title(planner.site.project, case)}"
    }
  </tabs.Tabs>
}

fn headline() -> Text {
  if planner.is_searching { return "Searching…" }
  if planner.cases.is_empty() { return "No plan yet" }
  stages = planner.cases.sum(case => case.stage_sizes.size).with_noun("stage", "stages")
  "{stages} in {planner.cases.size.with_noun("load case", "load cases")}"
}
