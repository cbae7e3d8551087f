// The main screen: how the targets fare, and then one load case at a time.
import icons { Icon }
import widgets/tabs
import ../model/plan { LoadCase }
import ../state/blocking
import ../state/planner
import ../state/playback
import ../state/press
import ../state/screen
import ../state/workspace
import ./listings
import ./notices { BrokenPins, Cautions }
import ./order_table { OrderTable }
import ./stage_bar { StageBar }
import ./stage_view { StageView }
import ./targets { Targets }
import ./text_table { TextTable }
import ./wording

pub view PlanView() {
  <div class="plan-heading">
    <h2 role="status">{headline()}</h2>
    <div class="advice">
      if planner.percent_done is some(percent) {
        <progress aria-label="Search" max="100" value={percent}></progress>
      } else if planner.broken_pins.is_empty() or blocking.is_on {
        <p class="hint">{advice()}</p>
      } else {
        <p class="warning">
          "{planner.broken_pins.size.with_noun("pin", "pins")} can't be used. See why under the drawing."
        </p>
      }
    </div>
    <a class="button ghost to-setup" href="#setup-panel">"Setup"</a>
    <button
      data-tip="Try other arrangements, with the same pins"
      disabled={planner.is_searching}
      on.click={workspace.change(it => it.seed +%= 1)}
    >
      <Icon name={icons.refresh_cw}/>"Search again"
    </button>
  </div>
  <div class="results" class.stale={planner.is_searching}>
    <Targets/>
    <section class="panel" aria-label="Load case">
      <header>
        if not planner.cases.is_empty() { <CaseTabs/> }
        <button
          class="small"
          aria-pressed={blocking.is_on}
          on.click={
            press.abandon_truck()
            blocking.toggle()
          }
        >
          <Icon name={icons.construction}/>"Block off an area"
        </button>
      </header>
      <tabs.Panel id="cases">
        <StageView/>
        if playback.case is some(case) { <StageBar case={case}/> }
      </tabs.Panel>
    </section>
    <BrokenPins/>
    if playback.case is some(case) { <CaseDetails index={playback.case_index} case={case}/> }
  </div>
}

view CaseDetails(index: Size, case: LoadCase) {
  live predictions = listings.predictions(planner.site.project, index, case)

  <Cautions index={index}/>
  <div class="details">
    <section class="panel loading" aria-labelledby="order">
      <h3 id="order">"Loading order for case {index + 1}"</h3>
      <OrderTable case={case}/>
    </section>
    <section class="panel" aria-labelledby="predictions">
      <h3 id="predictions">{@predictions.title}</h3>
      for part, listing in listings.in_parts(@predictions, screen.panel_width) key part {
        <TextTable class="predictions" listing={listing}/>
      }
      if playback.review is some(review) {
        <p class="hint tightest">
          "Stage {wording.stage_number(index, playback.stage)} comes nearest to a limit with {wording.usage(review.tightest)}, counting its drive on."
        </p>
      }
    </section>
  </div>
}

view CaseTabs() {
  <tabs.Tabs
    id="cases"
    class="case-tabs"
    aria-label="Load cases"
    items={List.filled_by(planner.cases.size, index => index)}
    selected={playback.case_index}
    on.select={playback.show_case(value)}
  >
    view label(index) {
      case = planner.cases.get(index) else return
      "Case {index + 1}: {wording.case_title(planner.site.project, case)}"
    }
  </tabs.Tabs>
}

fn headline() -> Text {
  if planner.is_searching { return "Searching…" }
  if planner.cases.is_empty() { return "No plan yet" }
  stages = planner.cases.sum(case => case.readings.size).with_noun("stage", "stages")
  "{stages} in {planner.cases.size.with_noun("load case", "load cases")}"
}

fn advice() -> Text {
  project = planner.site.project
  if blocking.is_on {
    return "Drag along a lane, or across lanes to block them all. Escape cancels."
  }

  if project.trucks.is_empty() { return "Add your weighed trucks, under Trucks." }
  if project.sections.all(section => section.target is none) {
    return "Give a section a target, under Targets."
  }

  if planner.cases.is_empty() {
    return "The search found no way toward a target within your limits and blocked areas."
  }

  "Drag a truck to pin it somewhere else, or click to pin it where it is."
}
