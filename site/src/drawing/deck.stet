// The bridge with its trucks and blocks.
import ../model/placement { Placement }
import ../model/project { Block, Project, Truck }
import ./deck_layout { DeckLayout }
import ./structure { SectionFlags, Structure }
import ./truck_shape { TruckShape }

// `children` are drawn on top.
pub view Deck(project: Project, layout: DeckLayout, children: view(), ...svg) {
  <svg class="deck" viewBox="0 0 {layout.scale.width} {layout.height()}" ...>
    <Structure project={project} layout={layout}/>
    for block in project.blocks { <BlockShape block={block} layout={layout}/> }
    <SectionFlags project={project} layout={layout}/>
    children()
  </svg>
}

pub view BlockShape(block: Block, layout: DeckLayout) {
  if (block.lane else 0) >= layout.lanes { return }

  top = layout.lane_top(block.lane else 0) + 2.0
  height = layout.lane_height() * F64(if block.lane is none { layout.lanes } else { 1 }) - 4.0
  (left, width) =
    (layout.scale.x(block.low()), max(layout.scale.pixels(block.high() - block.low()), 2.0))

  <g class="block" class.closed={not block.can_cross}>
    <rect x={left} y={top} width={width} height={height} rx="3"/>
    if width > 66.0 {
      <text x={left + width / 2.0} y={top + height / 2.0}>
        if block.can_cross { "No parking" } else { "Closed" }
      </text>
    }
  </g>
}

pub view TruckInLane(
  parked: Placement,
  fleet: List<Truck>,
  layout: DeckLayout,
  is_pinned: Bool = false,
) {
  <TruckShape
    parked={parked}
    fleet={fleet}
    scale={layout.scale}
    road={layout.lane_top(parked.lane + 1) - 4.0}
    height={layout.truck_height}
    is_pinned={is_pinned}
  />
}
