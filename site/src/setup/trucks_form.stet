import icons { Icon }
import widgets/toasts
import ../drawing/truck_shape { paint }
import ../model/editing
import ../model/project { Name, Truck, max_axles, max_trucks }
import ../state/workspace { change }
import ../views/number_input { NumberInput }
import ./parts { AddButton, Field, Item }

pub view TrucksForm() {
  live trucks = workspace.project.trucks

  <p class="hint">
    "Enter each axle as it was weighed, front first, with its distance from the axle ahead. Overhangs run from the first axle to the nose, and from the last to the tail."
  </p>
  for index, truck in @trucks key truck.id { <TruckItem index={index} truck={truck}/> }
  <AddButton
    noun="truck"
    count={@trucks.size}
    most={max_trucks}
    on.add={change(it => editing.add_truck(edit it))}
  />
}

fn rename(index: Size, typed: Name) {
  name = typed.trim()
  for at, other in workspace.project.trucks {
    if at != index and editing.reads_the_same(other.name, name) {
      toasts.show("Another truck is already called {other.name}.", kind: :warning)
      return
    }
  }

  change(it => it.trucks[index].name = name)
}

view TruckItem(index: Size, truck: Truck) {
  <Item name={truck.name} on.remove={change(it => _ = it.trucks.remove(index))}>
    view heading() {
      <span class="swatch paint-{paint(truck.id)}"></span>
      <input
        class="title"
        aria-label="Name of truck {index + 1}"
        value={truck.name}
        on.change={rename(index, value)}
      />
      <small class="gross">"{truck.weight()} kN"</small>
      <button
        class="ghost icon small"
        aria-label="Take an axle off {truck.name}"
        data-tip="Take off the last axle"
        disabled={truck.rear_axles.is_empty()}
        on.click={change(it => _ = it.trucks[index].rear_axles.pop())}
      >
        <Icon name={icons.minus}/>
      </button>
      <button
        class="ghost icon small"
        aria-label="Add an axle to {truck.name}"
        data-tip="Add an axle"
        disabled={truck.rear_axles.size + 1 >= max_axles}
        on.click={change(it => editing.add_axle(edit it.trucks[index]))}
      >
        <Icon name={icons.plus}/>
      </button>
    }
    <Axles index={index} truck={truck}/>
    <div class="fields">
      <Field label="Front overhang" unit="m">
        <NumberInput
          label="Front overhang of {truck.name}"
          takes={:overhang}
          value={truck.front_overhang}
          on.change={change(it => it.trucks[index].front_overhang = value)}
        />
      </Field>
      <Field label="Rear overhang" unit="m">
        <NumberInput
          label="Rear overhang of {truck.name}"
          takes={:overhang}
          value={truck.rear_overhang}
          on.change={change(it => it.trucks[index].rear_overhang = value)}
        />
      </Field>
    </div>
  </Item>
}

view Axles(index: Size, truck: Truck) {
  <div class="axles">
    <div class="axle">
      <NumberInput
        label="Weight of axle 1 of {truck.name}"
        takes={:axle_weight}
        value={truck.front_weight}
        on.change={change(it => it.trucks[index].front_weight = value)}
      />
      <small class="front">"Front"</small>
    </div>
    for at, axle in truck.rear_axles key at {
      <div class="axle">
        <NumberInput
          label="Weight of axle {at + 2} of {truck.name}"
          takes={:axle_weight}
          value={axle.weight}
          on.change={change(it => it.trucks[index].rear_axles[at].weight = value)}
        />
        <NumberInput
          label="Spacing of axle {at + 2} of {truck.name}"
          takes={:axle_spacing}
          value={axle.spacing}
          on.change={change(it => it.trucks[index].rear_axles[at].spacing = value)}
        />
      </div>
    }
    <div class="axle units"><small>"kN"</small><small>"m"</small></div>
  </div>
}
