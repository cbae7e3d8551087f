// The loading order of a case, with a row for each halt and final place. Changing where a truck
// parks pins it there.
import fields
import icons { Icon }
import extra/data_table { column }
import ../drawing/truck_shape { paint }
import ../model/placement { Placement }
import ../model/plan { LoadCase }
import ../model/project { FrontPosition, Metres, Truck }
import ../state/pins
import ../state/planner
import ../state/playback
import ../state/press { Pointer }
import ./number_input { NumberInput }
import ./text_table { one_page }
import ./wording

// `id` follows the truck, so that its fields keep the focus through a search.
data Row { id: Text, index: Size, stage: Text }
Row is fields.Fields

const columns: List<data_table.Column> = [
  column("stage", "Stage", sortable: false),
  column("name", "Truck", has_data: false),
  column("end", "Drives on from", has_data: false),
  column("lane", "Lane", has_data: false),
  column("front", "Front axle (m)", has_data: false),
  column("last", "Last axle (m)", has_data: false),
  column("rise", "Steepest rise", has_data: false),
  column("pin", "Pin", has_data: false),
]

pub view OrderTable(case: LoadCase) {
  live stops = case.stops()
  live rows = List.filled_by(@stops.size, index => {
    at = @stops[index]
    truck = case.arrivals[at.arrival].truck.id
    Row {
      id: if case.is_final(at) { "{truck}" } else { "{truck} at {at.front}" },
      index,
      stage: wording.stage_number(playback.case_index, case.stage_of(at)),
    }
  })

  live table = data_table.table(@rows, row => row.id, columns, one_page)
  live spares = planner.site.project.trucks.filter(
    truck => not case.arrivals.any(parked => parked.truck.id == truck.id)
  )

  <data_table.Table table={@table} label="Loading order" class="order" cards={false}>
    view cell(row, field) {
      at = @stops.get(row.index) else return
      if field == "stage" {
        {row.stage}
      } else if field == "rise" {
        review = planner.reviews.get(playback.case_index)?.get(case.readings.find(at) else return)
          else return
        {wording.rise(planner.site.project, review.rise)}
      } else if case.is_final(at) {
        <OrderCell parked={pins.intended(case.latest(at))} field={field}/>
      } else {
        <HaltCell halted={case.latest(at)} field={field}/>
      }
    }
  </data_table.Table>
  <footer class="row">
    for truck in @spares {
      <button class="small" on.click={pins.bring_on(truck)}>
        <Icon name={icons.plus}/>"Bring on {truck.name}"
      </button>
    }
    if not planner.site.project.pins.is_empty() {
      <button class="small ghost end" on.click={pins.remove_all()}>
        "Remove the pins of every case"
      </button>
    }
  </footer>
}

view TruckName(truck: Truck) {
  <span class="truck-name"><span class="swatch paint-{paint(truck.id)}"></span>{truck.name}</span>
}

view HaltCell(halted: Placement, field: Str) {
  match field {
    "name" => <TruckName truck={halted.truck}/>
    "end" => <span class="fixed">"The {halted.end.name}"</span>
    "lane" => <span class="fixed">"{halted.lane + 1}"</span>
    "front" => <span class="fixed front">"{Metres.units(halted.front)}"</span>
    "last" => "{Metres.units(halted.last_axle())}"
    else => <span class="halt">"Halt"</span>
  }
}

view OrderCell(parked: Placement, field: Str) {
  name = parked.truck.name
  front: FrontPosition = Metres.units(parked.front)

  match field {
    "name" => <TruckName truck={parked.truck}/>
    "end" => <select
      aria-label="End for {name}"
      value={parked.end}
      on.change={pins.change_end(parked, value)}
    >
      <option value="left">"The left"</option>
      <option value="right">"The right"</option>
    </select>
    "lane" => <select
      aria-label="Lane for {name}"
      value={parked.lane}
      on.change={pins.change_lane(parked, value)}
    >
      for lane in 0..planner.site.project.lanes { <option value="{lane}">"{lane + 1}"</option> }
    </select>
    "front" => <NumberInput
      class="front"
      label="Front axle of {name}"
      takes={:front_position}
      value={front}
      on.change={press.type_front(parked, value)}
    />
    "last" => "{Metres.units(parked.last_axle())}"
    else => <button
      class="small pin"
      aria-label="Pin {name}"
      aria-pressed={pins.is_pinned(parked)}
      on.pointerdown={if event.button == 0 { press.begin_on_button(Pointer(event), parked) }}
      on.pointerup={press.release_button(Pointer(event), over: parked.truck.id)}
      on.touchend={event.prevent_default()}  // A tap's click could land on what has moved here.
      on.keydown={press_key(event, parked)}
      on.click={if event.click_count == 0 { pins.toggle(parked) }}
    >
      <Icon name={icons.pin}/>
      if pins.is_pinned(parked) { "Pinned" } else { "Pin" }
    </button>
  }
}

// A key acts as it goes down, and only once. That leaves `on.click` for a screen reader's clicks.
fn press_key(event: KeyEvent, parked: Placement) {
  if event.key is not "Enter" | " " { return }
  event.prevent_default()
  if not event.repeat { pins.toggle(parked) }
}
