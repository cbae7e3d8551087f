// Where a case's trucks halt, for the drawing that has them in their final places.
import ../model/placement { Placement }
import ../model/plan { LoadCase }
import ../views/wording
import ./deck_layout { DeckLayout }
import ./truck_shape { paint }

// In pixels.
const label_width = 30.0

data HaltSymbol { key stage: Size, truck: Size, lane: Int, x: F64, has_label: Bool }

// `index` is the case's place in the plan.
pub view HaltSymbols(index: Size, case: LoadCase, layout: DeckLayout) {
  for symbol in symbols(case, layout) {
    <g
      class="halt-symbol paint-{paint(symbol.truck)}"
      transform="translate({symbol.x} {layout.lane_top(symbol.lane + 1)})"
    >
      <polygon points="0,-10 4.5,-1 -4.5,-1"/>
      if symbol.has_label {
        <text y="-13">{wording.stage_number(index, symbol.stage)}</text>
      }
    </g>
  }
}

fn symbols(case: LoadCase, layout: DeckLayout) -> List<HaltSymbol> {
  var found = List<HaltSymbol>()
  for stage, at in case.readings {
    if case.is_final(at) { continue }
    (halted, x) = (case.arrivals[at.arrival], layout.scale.x(at.front))
    is_crowded = found.any(
      other => other.has_label and other.lane == halted.lane and (other.x - x).abs() < label_width
    ) or case.arrivals.any(parked => parked.lane == halted.lane and hides_name(parked, layout, x))
    found.push(HaltSymbol {
      stage,
      truck: halted.truck.id,
      lane: halted.lane,
      x,
      has_label: not is_crowded,
    })
  }

  found
}

// A label only fits below a truck's name if the truck is drawn tall.
fn hides_name(parked: Placement, layout: DeckLayout, x: F64) -> Bool {
  layout.truck_height < 40.0
    and (layout.scale.x(parked.footprint().middle()) - x).abs() < 1.5 * label_width
}
