import ../model/editing
import ../model/project { Span, max_spans }
import ../state/workspace { change }
import ../views/number_input { NumberInput }
import ./parts { AddButton, Field, Item }

pub view BridgeForm() {
  live spans = workspace.project.spans

  <Field label="Name">
    <input
      aria-label="Project name"
      value={workspace.project.name}
      on.change={change(it => it.name = value)}
    />
  </Field>
  <p class="hint">
    "Spans run from left to right, as one continuous beam. Their limits are on the bending that the trucks add, and are checked at every tenth point and at your sections."
  </p>
  for index, span in @spans key index {
    <SpanItem index={index} span={span} can_remove={@spans.size > 1}/>
  }
  <AddButton
    noun="span"
    count={@spans.size}
    most={max_spans}
    on.add={change(it => editing.add_span(edit it))}
  />
}

view SpanItem(index: Size, span: Span, can_remove: Bool) {
  name = "span {index + 1}"

  <Item name={name} can_remove={can_remove} on.remove={change(it => _ = it.spans.remove(index))}>
    view heading() { <strong>"Span {index + 1}"</strong> }
    <div class="fields">
      <Field label="Length" unit="m">
        <NumberInput
          label="Length of {name}"
          takes={:span_length}
          value={span.length}
          on.change={change(it => it.spans[index].length = value)}
        />
      </Field>
      <Field label="Stiffness" unit="relative EI">
        <NumberInput
          label="Stiffness of {name}"
          takes={:stiffness}
          value={span.stiffness}
          on.change={change(it => it.spans[index].stiffness = value)}
        />
      </Field>
      <Field label="Sagging limit" unit="kN·m">
        <NumberInput
          label="Sagging limit of {name}"
          takes={:bending}
          value={span.sagging_limit}
          on.change={change(it => it.spans[index].sagging_limit = value)}
        />
      </Field>
      <Field label="Hogging limit" unit="kN·m">
        <NumberInput
          label="Hogging limit of {name}"
          takes={:bending}
          value={span.hogging_limit}
          on.change={change(it => it.spans[index].hogging_limit = value)}
        />
      </Field>
    </div>
  </Item>
}
