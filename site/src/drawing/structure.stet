// The bridge itself: its lanes, girder and supports, and the flags on its sections.
import ../model/project { Project, support_at }
import ../views/wording
import ./deck_layout { DeckLayout, lanes_top }
import ./scale { points }

pub view Structure(project: Project, layout: DeckLayout) {
  scale = layout.scale
  (left, right) = (scale.x(0), scale.x(project.length()))
  (top, under, bottom) = (layout.girder_top(), layout.girder_bottom(), layout.height())

  <rect class="water" x={left} y={bottom - 9.0} width={right - left} height="9"/>
  <polygon
    class="bank"
    points={points([(0.0, top), (left, top), (left, under), (left + 26.0, bottom), (0.0, bottom)])}
  />
  <polygon
    class="bank"
    points={points([
      (scale.width, top),
      (right, top),
      (right, under),
      (right - 26.0, bottom),
      (scale.width, bottom),
    ])}
  />
  <rect class="approach" x="0" y={lanes_top} width={scale.width} height={top - lanes_top}/>
  <rect class="road" x={left} y={lanes_top} width={right - left} height={top - lanes_top}/>
  for lane in 0..project.lanes {
    y = layout.lane_top(lane)
    if lane > 0 {
      <line class="lane-line" x1="0" x2={scale.width} y1={y} y2={y}/>
    }
    <text class="lane-name" x="6" y={y + 13.0}>"Lane {lane + 1}"</text>
  }
  <rect class="girder" x={left} y={top} width={right - left} height={under - top}/>
  for support in 0..=project.spans.size {
    x = scale.x(support_at(project.spans, support))
    <rect class="pier" x={x - 6.0} y={under + 6.0} width="12" height={bottom - under - 6.0}/>
    <polygon
      class="bearing"
      points={points([(x, under), (x + 5.0, under + 6.0), (x - 5.0, under + 6.0)])}
    />
  }
  for index, span in project.spans key index {
    middle = scale.x(support_at(project.spans, index) + span.length.units / 2)
    if scale.pixels(span.length.units) > 60.0 {
      <text class="span-length" x={middle} y={under + 17.0}>
        {wording.metres(span.length.units)}
      </text>
    }
  }
}

pub view SectionFlags(project: Project, layout: DeckLayout) {
  for index, section in project.sections key section.id {
    x = layout.scale.x(section.at.units)
    <g class="flag">
      <line x1={x} x2={x} y1="26" y2={layout.girder_bottom()}/>
      <circle cx={x} cy="17" r="9"/>
      <text class="initial" x={x} y="17">{wording.letter(index)}</text>
      if has_room_for_name(project, layout, index) {
        <text class="name" x={x + 13.0} y="17">{section.name}</text>
      }
    </g>
  }
}

fn has_room_for_name(project: Project, layout: DeckLayout, index: Size) -> Bool {
  section = project.sections[index]
  start = layout.scale.x(section.at.units)
  end = start + 24.0 + 6.5 * F64(section.name.char_count())
  end < layout.scale.width
    and not project.sections.any(
      other => other.id != section.id and start <= layout.scale.x(other.at.units) < end
    )
}
