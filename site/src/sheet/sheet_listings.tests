// Parks the trucks as a crew would, by what the field sheet says and nothing else, and audits that.
import random
import test_tabs { BrowserTab, css }
import ../model/audit
import ../model/drawn
import ../model/editing
import ../model/pinning
import ../model/placement { Placement }
import ../model/project { End, Section }
import ../model/reference
import ../testing/page { open_project, table_rows }

with test_tabs

fn read_number(cell: Str) -> F64 {
  cell.replace(",", "").replace("−", "-").to_float() else panic("that isn't a number")
}

fn read_centimetres(cell: Str) -> Int { (Metres.read(cell) else panic("that isn't a place")).units }

// The trucks that are on the deck at each of a case's readings.
fn follow_order(tab: BrowserTab, project: Project, number: Int) -> List<List<Placement>> {
  var parked = List<Placement>(), readings = List<List<Placement>>(), halted: Placement? = none
  rows = table_rows(tab, "Loading order for case {number}")[1..]
  for row in rows[1..rows.size - 1] {
    [stage, name, from, lane, front, last, then, _, _] = row else panic("a row has nine cells")
    next = Placement {
      truck: project.trucks.first_where(truck => truck.name == name) else panic("no such truck"),
      lane: (lane.to_int() else panic("no such lane")) - 1,
      end: End.from_name(from) else panic("no such end"),
      front: read_centimetres(front),
    }

    expect stage == "{number}.{readings.size + 1}"
    expect reference.axle_loads(next).last()?.at == read_centimetres(last)
    if halted is some(before) {
      expect before == Placement { ..next, front: before.front }
      expect (next.front - before.front) * next.end.direction > 0
    }

    expect audit.faults(project, parked + [next]) == []
    if then != "Next truck" { readings.push(parked + [next]) }
    halted = if then == "Halt for readings" { next } else { none }
    if halted is none { parked.push(next) }
  }

  expect readings.last() == parked
  order_out = parked.reversed().map(each => each.truck.name).join(", ")
  expect rows[0][6] == "Take a zero reading"
  expect rows[rows.size - 1][6] == "Back out {order_out}, and read the empty deck"
  readings
}

// In kN·m.
fn gauge(project: Project, section: Section, trucks: [Placement]) -> F64 {
  audit.bendings(project, trucks, [section.at.units])[0] / 1000.0
}

// Whether a figure is this one, rounded toward zero. The margin is for the model's own rounding.
fn is_cut_from(shown: F64, exact: F64) -> Bool {
  (shown - exact).abs() < 1.01 and shown.abs() < exact.abs() + 0.01
}

// Returns the number of cases.
fn expect_sound_sheet(project: Project) -> Size {
  tab = open_project(project)
  tab.click("Field sheet")
  cases = List.filled_by(tab.count(css(".case")), index => follow_order(tab, project, index + 1))
  for index, readings in cases {
    // A long case's predictions take several tables.
    tables = "table[aria-label^='Predicted bending in case {index + 1}']"
    for at, section in project.sections {
      predictions = tab.texts(css("{tables} tr:nth-child({at + 1}) td:nth-child(n + 3)"))
      expect predictions.size == readings.size
      for stage, trucks in readings {
        expect is_cut_from(read_number(predictions[stage]), gauge(project, section, trucks))
      }
    }
  }

  var stages = List<Text>()
  for index, readings in cases {
    stages += List.filled_by(readings.size, stage => "{index + 1}.{stage + 1}")
  }

  for at, row in table_rows(tab, "Sections and targets")[1..] {
    section = project.sections[at]
    target = F64(section.target else continue) * if section.sense is :sagging { 1.0 } else { -1.0 }
    shares =
      cases.flat_map(readings => readings.map(trucks => gauge(project, section, trucks) / target))
    percent = read_number(row[5].cut('%').0)
    expect is_cut_from(percent, 100.0 * max(0.0, shares.max() else 0.0))
    expect row[5].contains("Not reached") == (percent < 100.0)
    if shares.find_where(share => share >= 1.0) is some(first) {
      best = shares.find_where(share => shares.all(other => other <= share)) else panic("one is")
      later = if best > first { ", best at stage {stages[best]}" } else { "" }
      expect row[5].cut(' ').1 == "Reached at stage {stages[first]}{later}"
    }
  }

  tab.close()
  cases.size
}

test "a crew that follows the sheet keeps the rules, and gets the readings and percentages on it" {
  set_time_limit(3m)
  var rng = random.new(1)
  case_counts = List.filled_by(14, _ => expect_sound_sheet(drawn.project(edit rng)))
  expect case_counts.count(count => count > 1) >= 3
}

test "so does one that stops on chalk marks, though the pins are between them" {
  set_time_limit(3m)
  var rng = random.new(2), cases = 0
  for _ in 0..10 {
    var project = drawn.project(edit rng, has_marks: true)
    for _ in 0..4 {
      pinning.set(edit project, pinning.pin_for(0, drawn.placement(project, edit rng)))
    }

    editing.drop_stale_pins(edit project)
    cases += expect_sound_sheet(project)
  }

  expect cases >= 10
}
