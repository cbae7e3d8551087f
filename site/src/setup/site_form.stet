import icons { Icon }
import ../model/editing
import ../model/marks { Marks }
import ../model/project { Access, Block, max_lanes }
import ../state/workspace { change }
import ../views/number_input { NumberInput }
import ./parts { Field, Item }

pub view SiteForm() {
  live project = workspace.project

  <div class="fields">
    <Field label="Lanes">
      <select aria-label="Lanes" value={@project.lanes} on.change={change(it => it.lanes = value)}>
        for count in 1..=max_lanes { <option value="{count}">"{count}"</option> }
      </select>
    </Field>
    <Field label="Drive on from">
      <select
        aria-label="Drive on from"
        value={@project.access}
        on.change={change(it => it.access = value)}
      >
        for access in Access.all { <option value={access.name}>{access.label}</option> }
      </select>
    </Field>
    <Field label="Minimum spacing" unit="m">
      <NumberInput
        label="Minimum spacing"
        takes={:gap}
        value={@project.gap}
        on.change={change(it => it.gap = value)}
      />
    </Field>
    <Field label="Check a drive every" unit="m">
      <NumberInput
        label="Check a drive every"
        takes={:sample_step}
        value={@project.sample_step}
        on.change={change(it => it.sample_step = value)}
      />
    </Field>
  </div>
  <p class="hint">
    "Spacing is between the bodies of two trucks in a lane, overhangs included. A drive is also checked whenever an axle stands on a section or a tenth point."
  </p>
  <Field label="Preferred rise in a stage" unit="% of target">
    <NumberInput
      label="Preferred rise in a stage"
      takes={:stage_rise}
      value={@project.stage_rise}
      on.change={change(it => it.stage_rise = value)}
    />
  </Field>
  <p class="hint">
    "A smaller rise gives gentler stages, and more of them. Trucks halt for readings to keep it at every target, and the plan says where they can't."
  </p>
  <Field label="Chalk marks every">
    <select
      aria-label="Chalk marks every"
      value={@project.marks}
      on.change={change(it => it.marks = value)}
    >
      for marks in Marks.all { <option value={marks.name}>{marks.label}</option> }
    </select>
  </Field>
  <p class="hint">
    "Front axles park and halt on marks, which are measured from the left abutment. A pinned truck takes the mark nearest its pin."
  </p>

  <h3>"Blocked areas"</h3>
  for index, block in @project.blocks key block.id { <BlockItem index={index} block={block}/> }
  <button on.click={change(it => editing.add_block(edit it, 0, 200, none))}>
    <Icon name={icons.plus}/>"Add a blocked area"
  </button>
}

view BlockItem(index: Size, block: Block) {
  name = "area {index + 1}"

  <Item name={name} on.remove={change(it => _ = it.blocks.remove(index))}>
    view heading() { <strong>"Area {index + 1}"</strong> }
    <div class="fields three">
      <Field label="From" unit="m">
        <NumberInput
          label="Start of {name}"
          takes={:chainage}
          value={block.from}
          on.change={change(it => it.blocks[index].from = value)}
        />
      </Field>
      <Field label="To" unit="m">
        <NumberInput
          label="End of {name}"
          takes={:chainage}
          value={block.to}
          on.change={change(it => it.blocks[index].to = value)}
        />
      </Field>
      <Field label="Lane">
        <select
          aria-label="Lane of {name}"
          value={block.lane}
          on.change={change(it => it.blocks[index].lane = value)}
        >
          <option value="">"All"</option>
          for lane in 0..max(workspace.project.lanes, (block.lane else 0) + 1) {
            <option value="{lane}">"{lane + 1}"</option>
          }
        </select>
      </Field>
    </div>
    <label>
      <input
        type="checkbox"
        aria-label="Trucks may drive across {name}"
        checked={block.can_cross}
        on.change={change(it => it.blocks[index].can_cross = checked)}
      />
      "Trucks may drive across it"
    </label>
  </Item>
}
