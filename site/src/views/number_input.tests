import test_tabs { BrowserTab, css, open_blank_tab }
import ../model/fixtures { tipper }
import ../model/project { Block, Project }
import ../testing/page { open_project, saved_project, type_in }
import ../testing/projects { simple_span }

with test_tabs

// What the page says of the field with this label, or "" if it has refused nothing.
fn refusal(tab: BrowserTab, label: Str) -> Text {
  tab.texts(css("[role=alert]")).first_where(text => text.starts_with("{label}: ")) else ""
}

test "a refused number says what the field takes" {
  (part, label, typed, advice) = each(
    ("Trucks", "Rear overhang of T1", "10.01", "from 0 to 10 m, with at most two decimals."),
    ("Bridge", "Length of span 1", "151", "from 2 to 150 m, with at most two decimals."),
  )

  tab = open_project(simple_span())
  tab.click(part)
  type_in(tab, label, typed)
  expect saved_project(tab) == simple_span()
  expect refusal(tab, label) == "{label}: This isn't valid. Enter a number {advice} Dismiss"
}

// The labels of all the fields on the screen that are typed in, but for names.
fn number_fields(tab: BrowserTab) -> List<Text> {
  labels = tab.screen().split('<').list()[1..].map(field => "{field.cut(':').0}")
  labels.filter(label => {
    not label.lower_ascii().contains("name")
      and tab.count(css("input[aria-label='{label}']:not([type])")) == 1
  })
}

data Promise { low: F64, high: F64, decimals: Int }

fn read_promise(advice: Str) -> Promise {
  words = advice.replace(",", "").replace("−", "-").split(' ').list().map(word => "{word}")
  [low, high] = words[words.find("from") else panic("there's no range")..].filter_map(
    word => word.to_float()
  ) else panic("a range has two ends")
  decimals =
    ["a whole number", "one decimal", "two decimals"].find_where(kind => advice.contains(kind))
  Promise { low, high, decimals: decimals else panic("it doesn't say how exact a number may be") }
}

// Types a number, and takes it back if it was accepted.
fn accepts(tab: BrowserTab, label: Str, text: Str) -> Bool {
  before = saved_project(tab)
  type_in(tab, label, text)
  is_accepted = saved_project(tab) != before
  expect refusal(tab, label).contains("Enter a") == not is_accepted
  if is_accepted { tab.click("Undo") }
  is_accepted
}

test "every number field takes just what it says that it takes" {
  set_time_limit(2m)
  (part, count) = each(("Bridge", 5), ("Trucks", 8), ("Targets", 5), ("Site", 6))
  blocks: List<Block> = [Block { id: 1, from: 1, to: 2, lane: 1 }]
  tab = open_project(Project { ..simple_span(), trucks: [tipper(1)], blocks })
  tab.click(part)
  labels = number_fields(tab)
  expect labels.size == count
  for label in labels {
    expect not accepts(tab, label, "many")
    Promise { low, high, decimals } = read_promise(refusal(tab, label))
    least = 0.1.pow(F64(decimals))
    verdicts = [low - least, low, low + least, high, high + least].map(
      number => accepts(tab, label, number.to_fixed(decimals))
    )
    expect (label, verdicts) == (label, [false, true, true, true, false])
    expect not accepts(tab, label, (low + least / 10.0).to_fixed(decimals + 1))
  }
}

test "a number is still read in the engineer's language" {
  tab = open_blank_tab()
  tab.set_language("de")
  tab.visit("/")
  type_in(tab, "Length of span 1", "22,5")
  expect saved_project(tab).spans[0].length == 22.5
}

test "a notice that isn't about a number is still shown" {
  tab = open_project(simple_span())
  tab.set_storage_full(true)
  type_in(tab, "Length of span 1", "22")
  expect tab.has_text(css("[role=alert]"), "Your changes couldn't be saved")
}
