// The bending along the bridge, against the limits and the targets.
import ../model/beam { Influence }
import ../model/placement { Placement, bending_under }
import ../model/project { Project, Section, Sense, support_at }
import ../model/review { Swing, corners }
import ../model/site { per_kilo }
import ../views/wording
import ./axis { Axis }
import ./scale { Scale, points }

pub data Chart { scale: Scale, axis: Axis }

fn Chart.line(self, bendings: [(Int, Int)]) -> Text {
  points(bendings.map(((at, bending)) => (@scale.x(at), @axis.y(bending))))
}

// `earlier` has the trucks of each stage that came before, and `swings` is how far the bending
// ranges while this stage's trucks drive on.
pub view Diagram(
  project: Project,
  chart: Chart,
  trucks: List<Placement>,
  earlier: List<List<Placement>>,
  swings: List<Swing>,
  ...svg,
) {
  band = swings.map(swing => (swing.at, swing.highest))
    + swings.reversed().map(swing => (swing.at, swing.lowest))

  <svg class="diagram" viewBox="0 0 {chart.scale.width} {chart.axis.height}" role="img" ...>
    <Grid project={project} chart={chart}/>
    <Limits project={project} chart={chart}/>
    <polygon class="swing" points={chart.line(band)}/>
    <polygon class="bending" points={chart.line(corners(project, trucks))}/>
    for index, stage in earlier key index {
      <polyline class="earlier" points={chart.line(corners(project, stage))}/>
    }
    <line
      class="beam"
      x1={chart.scale.x(0)}
      x2={chart.scale.x(project.length())}
      y1={chart.axis.y(0)}
      y2={chart.axis.y(0)}
    />
    for section in project.sections {
      bending = bending_under(Influence(project.spans, section.at.units), trucks)
      further_on = bending_under(Influence(project.spans, section.at.units + 100), trucks)
      <SectionMarks
        section={section}
        chart={chart}
        bending={bending}
        is_growing={further_on.abs() > bending.abs()}
      />
    }
  </svg>
}

view Grid(project: Project, chart: Chart) {
  (left, right) = (chart.scale.x(0), chart.scale.x(project.length()))

  for tick in chart.axis.ticks() {
    y = chart.axis.y(tick)
    <line class="rule" x1={left} x2={right} y1={y} y2={y}/>
    <text class="tick" x={left - 6.0} y={y}>{wording.kilo(tick)}</text>
  }
  for support in 0..=project.spans.size {
    x = chart.scale.x(support_at(project.spans, support))
    <line class="rule" x1={x} x2={x} y1="0" y2={chart.axis.height}/>
  }
  <g class="senses" transform="translate({right + 18.0} {chart.axis.y(0)}) rotate(-90)">
    if chart.axis.y(0) > 50.0 { <text x="8">"Hogging"</text> }
    <text class="sagging" x="-8">"Sagging"</text>
  </g>
}

view Limits(project: Project, chart: Chart) {
  for index, span in project.spans key index {
    (left, width) =
      (chart.scale.x(support_at(project.spans, index)), chart.scale.pixels(span.length.units))
    (top, bottom) =
      (chart.axis.y(-span.hogging_limit * per_kilo), chart.axis.y(span.sagging_limit * per_kilo))
    <rect class="beyond" x={left} y="0" width={width} height={max(top, 0.0)}/>
    <rect
      class="beyond"
      x={left}
      y={bottom}
      width={width}
      height={max(chart.axis.height - bottom, 0.0)}
    />
    <line class="limit hogging" x1={left} x2={left + width} y1={top} y2={top}/>
    <line class="limit sagging" x1={left} x2={left + width} y1={bottom} y2={bottom}/>
  }
}

// The figure goes on the side where the curve falls away, so that the two don't cross.
view SectionMarks(section: Section, chart: Chart, bending: Int, is_growing: Bool) {
  (x, y) = (chart.scale.x(section.at.units), chart.axis.y(bending))

  <line class="section" x1={x} x2={x} y1="0" y2={chart.axis.height}/>
  for sense in Sense.all {
    limit =
      (if sense is :sagging { section.sagging_limit } else { section.hogging_limit }) else continue
    level = chart.axis.y(sense.sign * limit * per_kilo)
    <line class="own-limit" x1={x - 11.0} x2={x + 11.0} y1={level} y2={level}/>
  }
  if section.target is some(target) {
    <circle class="goal" cx={x} cy={chart.axis.y(section.sense.sign * target * per_kilo)} r="7"/>
  }
  <circle class="reading" cx={x} cy={y} r="3.5"/>
  <text
    class="figure"
    class.before={is_growing}
    x={x + if is_growing { -11.0 } else { 11.0 }}
    y={y + if bending < 0 { -6.0 } else { 10.0 }}
  >
    {wording.kilo(bending)}
  </text>
}

pub view Legend() {
  <ul class="legend" aria-label="Key to the diagram">
    <li>
      <svg viewBox="0 0 18 12"><rect class="bending" x="1" y="1" width="16" height="10"/></svg>
      "Bending (kN·m)"
    </li>
    <li>
      <svg viewBox="0 0 18 12"><rect class="swing" width="18" height="12"/></svg>
      "Range as this stage drives on"
    </li>
    <li>
      <svg viewBox="0 0 18 12"><line class="earlier" x2="18" y1="6" y2="6"/></svg>"Earlier stages"
    </li>
    <li><svg viewBox="0 0 18 12"><circle class="goal" cx="9" cy="6" r="4.5"/></svg>"Target"</li>
    <li><svg viewBox="0 0 18 12"><line class="limit" x2="18" y1="6" y2="6"/></svg>"Limit"</li>
  </ul>
}
