// The pieces that the setup forms are made of.
import icons { Icon }

pub view Field(label: Str, unit: Str = "", children: view()) {
  <label class="field">
    <span>
      "{label} " if not unit.is_empty() { <small class="muted">"({unit})"</small> }
    </span>
    children()
  </label>
}

// One span, truck, section or block. `name` says which, to a screen reader.
pub view Item(name: Str, can_remove: Bool = true, on.remove, heading: view(), children: view()) {
  <div class="item" role="group" aria-label={name}>
    <header>
      heading()
      <button
        class="ghost icon small"
        aria-label="Remove {name}"
        data-tip="Remove"
        disabled={not can_remove}
        on.click={on.remove()}
      >
        <Icon name={icons.trash_2}/>
      </button>
    </header>
    children()
  </div>
}

pub view AddButton(noun: Str, count: Int, most: Int, on.add) {
  <button disabled={count >= most} on.click={on.add()}>
    if count >= most {
      "There's room for {most} {noun}s"
    } else {
      <Icon name={icons.plus}/>"Add a {noun}"
    }
  </button>
}
