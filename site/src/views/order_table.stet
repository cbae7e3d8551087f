// The loading order of a case. Changing where a truck parks pins it there.
import fields
import icons { Icon }
import extra/data_table { column }
import ../drawing/truck_shape { paint }
import ../model/pinning
import ../model/placement { Placement }
import ../model/plan { LoadCase }
import ../model/project { FrontPosition, Metres }
import ../state/pins
import ../state/planner
import ../state/playback
import ./number_input { NumberInput }
import ./wording

data Row { arrival: Size, truck: Size, stage: Text }
Row is fields.Fields

const columns: List<data_table.Column> = [
  column("stage", "Stage", sortable: false),
  column("name", "Truck", has_data: false),
  column("end", "Drives on from", has_data: false),
  column("lane", "Lane", has_data: false),
  column("front", "Front axle (m)", has_data: false),
  column("pin", "Pin", has_data: false),
]

pub view OrderTable(case: LoadCase) {
  live rows = List.filled_by(case.arrivals.size, arrival => Row {
    arrival,
    truck: case.arrivals[arrival].truck.id,
    stage: wording.stage_number(playback.case_index, case.stage_of(case.final_place(arrival))),
  })

  live table = data_table.table(@rows, row => "{row.truck}", columns)
  live spares = planner.site.project.trucks.filter(
    truck => not case.arrivals.any(parked => parked.truck.id == truck.id)
  )

  <data_table.Table table={@table} label="Loading order" class="order" cards={false}>
    view cell(row, field) {
      parked = case.arrivals.get(row.arrival) else return
      if field == "stage" {
        {row.stage}
      } else {
        <OrderCell parked={pins.intended(parked)} field={field}/>
      }
    }
  </data_table.Table>
  <footer class="row">
    for truck in @spares {
      <button class="small" on.click={pins.bring_on(truck)}>
        <Icon name={icons.plus}/>"Bring on {truck.name}"
      </button>
    }
    if not planner.site.project.pins.is_empty() {
      <button class="small ghost end" on.click={pins.remove_all()}>
        "Remove the pins of every case"
      </button>
    }
  </footer>
}

view OrderCell(parked: Placement, field: Str) {
  name = parked.truck.name
  front: FrontPosition = Metres.units(parked.front)

  match field {
    "name" => <span class="truck-name">
      <span class="swatch paint-{paint(parked.truck.id)}"></span>{name}
    </span>
    "end" => <select
      aria-label="End for {name}"
      value={parked.end}
      on.change={pins.pin(pinning.facing(parked, value))}
    >
      <option value="left">"The left"</option>
      <option value="right">"The right"</option>
    </select>
    "lane" => <select
      aria-label="Lane for {name}"
      value={parked.lane}
      on.change={pins.pin(Placement { ..parked, lane: value })}
    >
      for lane in 0..planner.site.project.lanes { <option value="{lane}">"{lane + 1}"</option> }
    </select>
    "front" => <NumberInput
      class="front"
      label="Front axle of {name}"
      takes={:front_position}
      value={front}
      on.change={pins.pin(Placement { ..parked, front: value.units })}
    />
    else => <button
      class="small pin"
      aria-label="Pin {name}"
      aria-pressed={pins.is_pinned(parked)}
      on.click={pins.toggle(parked)}
    >
      <Icon name={icons.pin}/>
      if pins.is_pinned(parked) { "Pinned" } else { "Pin" }
    </button>
  }
}
