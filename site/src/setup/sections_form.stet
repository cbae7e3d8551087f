import ../model/editing
import ../model/project { Section, Sense, max_sections }
import ../state/workspace { change }
import ../views/number_input { NumberInput }
import ../views/wording
import ./parts { AddButton, Field, Item }

pub view SectionsForm() {
  live sections = workspace.project.sections

  <p class="hint">
    "List your instrumented sections. Leave a target blank to only watch one. A limit here can tighten the span's, but not loosen it."
  </p>
  for index, section in @sections key section.id { <SectionItem index={index} section={section}/> }
  <AddButton
    noun="section"
    count={@sections.size}
    most={max_sections}
    on.add={change(it => editing.add_section(edit it))}
  />
}

view SectionItem(index: Size, section: Section) {
  name = "section {wording.letter(index)}"

  <Item name={name} on.remove={change(it => _ = it.sections.remove(index))}>
    view heading() {
      <span class="letter">{wording.letter(index)}</span>
      <input
        class="title"
        aria-label="Name of {name}"
        value={section.name}
        on.change={change(it => it.sections[index].name = value)}
      />
    }
    <div class="fields three">
      <Field label="From left" unit="m">
        <NumberInput
          label="Position of {name}"
          takes={:chainage}
          value={section.at}
          on.change={change(it => it.sections[index].at = value)}
        />
      </Field>
      <Field label="Target" unit="kN·m">
        <NumberInput
          label="Target of {name}"
          takes={:bending}
          placeholder="None"
          value={section.target}
          on.change={change(it => it.sections[index].target = value)}
        />
      </Field>
      <Field label="Sense">
        <select
          aria-label="Sense of {name}"
          value={section.sense}
          on.change={change(it => it.sections[index].sense = value)}
        >
          for sense in Sense.all { <option value={sense.name}>{sense.label}</option> }
        </select>
      </Field>
    </div>
    <div class="fields">
      <Field label="Sagging limit" unit="kN·m">
        <NumberInput
          label="Sagging limit of {name}"
          takes={:bending}
          placeholder="As the span"
          value={section.sagging_limit}
          on.change={change(it => it.sections[index].sagging_limit = value)}
        />
      </Field>
      <Field label="Hogging limit" unit="kN·m">
        <NumberInput
          label="Hogging limit of {name}"
          takes={:bending}
          placeholder="As the span"
          value={section.hogging_limit}
          on.change={change(it => it.sections[index].hogging_limit = value)}
        />
      </Field>
    </div>
    if wording.section_problem(workspace.project, section) is some(problem) {
      <small class="warning">{problem}</small>
    }
  </Item>
}
