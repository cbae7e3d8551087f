// Fields for numbers. Stet reads what's typed as the type of the field's value, in the engineer's
// own language, but outside a form it only says that a number isn't valid. This adds what would be.
import notices { Notices }

pub table Quantity | range: Str            | decimals: Int {
  span_length      | "2 to 150 m"          | 2
  stiffness        | "0.1 to 10"           | 2
  bending          | "1 to 1,000,000 kN·m" | 0
  axle_weight      | "1 to 1000 kN"        | 1
  axle_spacing     | "0.5 to 15 m"         | 2
  overhang         | "0 to 10 m"           | 2
  gap              | "1 to 100 m"          | 2
  sample_step      | "0.25 to 5 m"         | 2
  stage_rise       | "10 to 200 percent"   | 0
  chainage         | "0 to 1200 m"         | 2
  front_position   | "-120 to 1320 m"      | 2
}

fn Quantity.advice(self) -> Text {
  match @decimals {
    0 => "Enter a whole number from {@range}, in digits alone."
    1 => "Enter a number from {@range}, with at most one decimal."
    else => "Enter a number from {@range}, with at most two decimals."
  }
}

// A phone's number pads have no minus sign.
fn Quantity.keyboard(self) -> Str {
  if self is :front_position { "text" } else if @decimals == 0 { "numeric" } else { "decimal" }
}

// A notice only names its field by its label, and may outlast the field.
var visited = Map<Text, Quantity>()

pub view NumberInput(label: Str, takes: Quantity, ...input) {
  <input
    inputmode={takes.keyboard()}
    aria-label={label}
    title={takes.advice()}
    on.focus={@visited[label] = takes}
    ...
  />
}

// Stet goes on showing the notices that this draws nothing for.
pub view RefusedNumbers() {
  <Notices class="refusals">
    view show(notice) {
      label = @visited.keys().first_where(each => notice.text.starts_with("{each}: ")) else return
      if notice.kind is not :invalid { return }
      <span>"{notice.text} {@visited[label].advice()}"</span>
      <notices.Button class="link dismiss" notice={notice} choice={:dismiss}>
        "Dismiss"
      </notices.Button>
    }
  </Notices>
}
