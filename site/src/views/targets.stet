// A card for each target, which says how much of it the plan achieves.
import icons { Icon }
import ../model/outcome { Outcome, Target }
import ../model/project { Section }
import ../state/planner
import ../state/playback
import ./wording

const nearly_all = 97  // As a percentage of a limit.

pub view Targets() {
  live project = planner.site.project

  <ul class="targets" aria-label="Targets">
    for index, section in @project.sections key section.id {
      target = Target.for_section(@project.spans, section) else continue
      <li><TargetCard index={index} section={section} outcome={target.outcome(planner.cases)}/></li>
    }
  </ul>
}

view TargetCard(index: Size, section: Section, outcome: Outcome) {
  <button
    class="plain target"
    class.missed={not outcome.is_reached()}
    aria-label="{section.name}: {outcome.percent}% of its target"
    on.click={if outcome.best is some(best) { playback.show_stage(best.case, best.stage) }}
  >
    <span class="letter">{wording.letter(index)}</span>
    <span class="name">{section.name}</span>
    <strong class="percent">"{outcome.percent}%"</strong>
    <span class="meter"><span style.width="{min(outcome.percent, 100)}%"></span></span>
    <small class="amount">
      "{wording.kilo(outcome.bending)} of {(section.target else 0).with_commas()} kN·m {section.sense.name}"
    </small>
    <small class="verdict">
      <Icon name={if outcome.is_reached() { icons.check } else { icons.triangle_alert }}/>
      {wording.verdict(section, outcome, planner.site.project.length())}
    </small>
    if obstacle(outcome) is some(reason) { <small class="obstacle">{reason}</small> }
  </button>
}

// What's likely to be in the way of a target that's missed.
fn obstacle(outcome: Outcome) -> Text? {
  if outcome.is_reached() { return none }
  best = try outcome.best
  reviews = try planner.reviews.get(best.case)
  tightest = try reviews.map(stage => stage.tightest).max_by(usage => usage.percent())
  if tightest.percent() >= nearly_all { return "Its case uses {wording.usage(tightest)}." }
  is_whole_fleet = planner.cases[best.case].arrivals.size == planner.site.project.trucks.size
  if is_whole_fleet { "Its case uses every truck." } else { none }
}
