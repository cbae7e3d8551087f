import test_tabs { BrowserTab, css }
import ../pages { open_project, saved_project, simple_span }

with test_tabs

fn type_in(tab: BrowserTab, label: Str, text: Str) {
  tab.type(label, text)
  tab.press("enter")
}

// What the page says of the field with this label, or "" if it has refused nothing.
fn refusal(tab: BrowserTab, label: Str) -> Text {
  tab.texts(css("[role=alert]")).first_where(text => text.starts_with("{label}: ")) else ""
}

test "a refused number says what the field takes" {
  (part, label, typed, advice) = each(
    ("Trucks", "Rear overhang of T1", "10.01", "from 0 to 10 m, with at most two decimals."),
    ("Bridge", "Length of span 1", "151", "from 2 to 150 m, with at most two decimals."),
  )

  tab = open_project(simple_span())
  tab.click(part)
  type_in(tab, label, typed)
  expect saved_project(tab) == simple_span()
  expect refusal(tab, label) == "{label}: This isn't valid. Enter a number {advice} Dismiss"
}
